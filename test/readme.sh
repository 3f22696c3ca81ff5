#!/bin/sh
# Runs each example in README.md. It has to print just the `output` block that follows it. If a
# `failure` block follows too, its test has to fail with those lines.
mkdir -p tmp
prefix=tmp/readme_
trap 'rm -f $prefix*' EXIT
status=0

# Each block goes in a file that has its example's number, and its language as the extension.
awk -v prefix=$prefix '
  /^```stet$/ { examples++ }
  /^```/ { language = substr($0, 4); next }
  language { sub(/^import testing\//, "import "); print > (prefix examples "." language) }
' README.md

for file in $prefix*.stet; do
  example=${file%.stet}
  stet run "$file" | diff "$example.output" - || { echo "$file prints something else"; status=1; }
  if [ -f "$example.failure" ]; then
    stet test "$file" 2>&1 | grep -Fx -f "$example.failure" | diff "$example.failure" - \
      || { echo "$file fails in another way"; status=1; }
  fi
done

exit $status

#!/bin/sh
# A step that could restore a copy of its clock could make a canceled timer fire. Steps are usually
# test code, which may copy values that other code can't, so this one is written in a .tests file.
mkdir -p tmp
file=tmp/one_clock.tests
trap 'rm -f $file' EXIT

cat > $file <<'END'
import awkward { Event, Limits, Program, VirtualClock }

fn step(edit has_fired: Bool, event: Event<Text>, edit clock: VirtualClock<Text>) {
  has_fired = event is :fired(_, _)
  if has_fired { return }
  id = clock.set("alarm", 1s)
  saved = copy clock
  clock.cancel(id)
  clock = saved
}

test "a canceled timer doesn't fire" {
  expect not awkward.run(Program { start: false, step }, Limits.calm(10s)).state
}
END

output=$(stet test $file 2>&1)
case $output in
  *"can't be copied"*) ;;
  *) echo "a step copied its clock: $output"; exit 1 ;;
esac

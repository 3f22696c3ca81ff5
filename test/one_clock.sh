#!/bin/sh
# The rules about timers only hold if a run keeps its own clock. A step that could restore a copy,
# for example, could make a canceled timer fire. So each way to get a second clock, or to drive the
# first, has to be refused. Steps are usually test code, which may copy values that other code
# can't, so these are written in a .tests file.
mkdir -p tmp
file=tmp/one_clock.tests
trap 'rm -f $file' EXIT
status=0

# Takes the words that stet has to say, and the body of a step.
expect() {
  cat > $file <<END
import awkward { Event, Limits, Program, VirtualClock }

fn step(edit _state: Int, _event: Event<Text>, edit clock: VirtualClock<Text>) {
  $2
}

fn trade(
  edit _state: Int,
  _event: Event<Text>,
  edit inner: VirtualClock<Text>,
  edit outer: VirtualClock<Text>,
) {
  swap(edit inner, edit outer)
}

test "it runs" { expect awkward.run(Program { start: 0, step }, Limits.calm(0s)).state == 0 }
END

  output=$(stet test $file 2>&1)
  case $output in
    *"$1"*) ;;
    *) echo "stet should say \"$1\" of: $2"; status=1 ;;
  esac
}

# An ordinary step is accepted, so the others are refused for what they do.
expect "test: passed" 'clock.set("alarm", 1s)'

# Copying it, with or without the word.
expect "can't be copied" 'id = clock.set("alarm", 1s); saved = copy clock; clock.cancel(id); clock = saved'
expect "can't be copied" 'var saved = copy clock; clock.finish(); swap(edit saved, edit clock)'
expect "can't be copied" 'var saved = clock; clock.finish(); swap(edit saved, edit clock)'

# Keeping it for a later step, or for another run.
expect "Frozen.of\` can't take" '_ = Frozen.of(copy clock)'
expect "function-stored" '_ = Program { start: 0, step: trade(_, _, _, edit clock) }'

# Making one, or reaching inside.
expect "not-public" 'clock = VirtualClock<Text>.new(Limits.calm(1s), [])'
expect "private-field" 'clock = VirtualClock { ..clock }'
expect "not-public" '_ = clock.advance()'
expect "private-field" '_ = clock.ledger'

exit $status

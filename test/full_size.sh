#!/bin/sh
# Runs the costliest searches at their full size in a built program, and checks each one's answer
# and its peak memory. The program is only written out here, since `stet prove` would otherwise
# prove the whole package again for each of its types.
mkdir -p tmp
program=tmp/full_size
trap 'rm -f $program $program.stet' EXIT

cat > $program.stet <<'END'
import awkward { Event, Limits, Program, Report, VirtualClock }
import unix

fn wait(edit target: Moment, event: Event<Text>, edit clock: VirtualClock<Text>) {
  if event is :start { target = clock.now() + 100ms }
  if clock.now() < target { clock.set("poll", 1ms) }
}

// A broadcast that forgets to drop repeats.
fn storm(edit _state: Int, event: Event<Int>, edit clock: VirtualClock<Int>, nodes: Int) {
  sender = if event is :fired(node, _) { node } else { 0 }
  for node in 0..nodes {
    if node != sender { clock.set(node, 10ms) }
  }
}

data Crowd { size: Size, fired: List<Int> = [] }

// Its timers all tie, and each is set again when it fires.
fn crowd_step(edit crowd: Crowd, event: Event<Int>, edit clock: VirtualClock<Int>) {
  match event {
    :start => for label in 0..crowd.size { clock.set(label, 1s) }
    :fired(label, _) => {
      crowd.fired.push(label)
      clock.set(label, 1h)
    }
  }
}

fn crowd_labels(crowd: Crowd) -> List<Int> { List.filled_by(crowd.size, label => label) }

fn show<Label: Owned + Copy + Shown>(report: Report<Label>) {
  Console.print(report.summary())
}

fn main() -> u8 {
  [most, name] = Env.args() else panic("it takes a limit in MB, and a case")
  match "{name}".split(' ').list() {
    ["wait"] => {
      program = Program { start: Moment.epoch(), step: wait }
      show(awkward.explore(program, Limits { run_for: 1h }, _ => true))
    }
    ["storm", nodes] => {
      program = Program { start: 0, step: storm(_, _, _, number(nodes)) }
      show(awkward.explore(program, Limits { run_for: 10s }, _ => true))
    }
    ["crowd"] => {
      program = Program { start: Crowd { size: 400 }, step: crowd_step, runs_forever: true }
      limits = Limits { ..Limits.calm(10s), swaps_ties: true }
      show(awkward.explore(program.expecting(crowd_labels), limits, crowd => crowd.fired.is_sorted()))
    }
    else => panic("there's no such case")
  }

  :ok(_, _, peak) = Process.resource_usage() else panic("the peak memory can't be read")
  Console.print("Its peak was {peak / 1_000_000} MB.")
  if peak / 1_000_000 < number("{most}") { 0 } else { 1 }
}

fn number(word: Str) -> Int { word.to_int() else panic("it isn't a number") }
END
stet build $program.stet -o $program || exit 1

# Takes a limit in MB, a case, and texts that it has to print. The cases run side by side.
expect() {
  (
    most=$1 name=$2
    shift 2
    output=$($program "$most" "$name") || { echo "$name should pass in $most MB: $output"; exit 1; }
    for text; do
      case $output in
        *"$text"*) ;;
        *) echo "$name should print \"$text\": $output"; exit 1 ;;
      esac
    done
  ) &
  running="$running $!"
}

expect 1000 "wait" "100 findings from" "And 99 more like it" \
  "If the calendar jumps back 999.900001s just before poll (#0, deadline 1ms), timers keep firing past max_firings: poll (#1000000, deadline 1000.001s)."

expect 1000 "storm 3" "1 finding from 1 plan:" \
  "Even on time, timers keep firing past max_firings: 0 (#1000000, deadline 190ms), 1 (#1000001, deadline 190ms), 1 (#1000002, deadline 190ms) and 999999 more."
expect 1000 "storm 20" "1 finding from 1 plan:" \
  "Even on time, timers keep being set past max_timers: 4 (#157894, deadline 50ms), 5 (#157895, deadline 50ms), 7 (#157896, deadline 50ms) and 2842108 more."
expect 1000 "storm 50" "1 finding from 1 plan:" "timers keep being set past max_timers"

all="79,800 findings from 79,801 plans:"
swap="If 1 (#1, deadline 1s) wins a tie with 0 (#0, deadline 1s),"
expect 500 "crowd" "$all" "$swap the check fails."

status=0
for id in $running; do wait "$id" || status=1; done
exit $status

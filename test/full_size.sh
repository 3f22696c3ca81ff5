#!/bin/sh
# Runs the costliest searches at their full size in a built program, and checks each one's answer
# and its peak memory. The program is only written out here, since `stet prove` would otherwise
# prove the whole package again for each of its types. A program can't import a .tests file, so it
# gets a copy of the one that it shares with the tests.
mkdir -p tmp
program=tmp/full_size
trap 'rm -f $program $program.stet tmp/costly.stet' EXIT

cp tests/costly.tests tmp/costly.stet
cat > $program.stet <<'END'
import awkward { Event, Limits, Program, Report, VirtualClock }
import unix
import ./costly { Slip, calendar_wait, check_crowd, storm, tied_crowd }

// Six timers fire in turn, and any that's over 20 ms late starts a storm.
fn late_storm(edit _state: Int, event: Event<Text>, edit clock: VirtualClock<Text>) {
  match event {
    :start => for second in 1..=6 { clock.set("wake", 1s * second) }
    :fired("wake", _) if clock.elapsed() % 1s <= 20ms => {}
    :fired(_, _) => for node in 0..20 { clock.set("node {node}", 10ms) }
  }
}

fn tick(edit _state: Int, _event: Event<Int>, edit clock: VirtualClock<Int>, period: Duration) {
  clock.set(0, period)
}

fn show<Label: Owned + Copy + Shown>(report: Report<Label>) {
  Console.print(report.summary())
}

fn main() -> u8 {
  [most, name] = Env.args() else panic("it takes a limit in MB, and a case")
  match "{name}".split(' ').list() {
    ["wait"] => show(awkward.explore(calendar_wait(), Limits { run_for: 1h }, _ => true))
    ["storm", nodes] => {
      show(awkward.explore(storm(number(nodes)), Limits { run_for: 10s }, _ => true))
    }
    ["late", "storm"] => {
      limits = Limits { ..Limits.calm(10s), max_lateness: 50ms }
      show(awkward.explore(Program { start: 0, step: late_storm }, limits, _ => true))
    }
    ["crowd", "that", word] => {
      slip = Slip.from_name(word) else panic("there's no such slip")
      limits = Limits {
        ..Limits.calm(10s),
        swaps_ties: true,
        max_immediate_firings: 10,
        max_firings: 500,
      }

      report = awkward.explore(tied_crowd(400, slip), limits, check_crowd)
      show(report)
      if report.findings.all(one => one.left_running().map(timer => timer.label) == [-1]) {
        Console.print("Each leaves just -1 running.")
      }
    }
    ["ticker", micros, "late", millis] => {
      period = 1us * number(micros)
      program = Program { start: 0, step: tick(_, _, _, period), runs_forever: true }
      limits = Limits { run_for: period * 2000, max_lateness: 1ms * number(millis) }
      report = awkward.explore(program, limits, _ => true)
      show(report)
      if report.plans_tried < 100_000 { Console.print("It took under 100,000 plans.") }
    }
    else => panic("there's no such case")
  }

  :ok(_, _, peak) = Process.resource_usage() else panic("the peak memory can't be read")
  Console.print("Its peak was {peak / 1_000_000} MB.")
  if peak / 1_000_000 < number("{most}") { 0 } else { 1 }
}

fn number(word: Str) -> Int { word.to_int() else panic("it isn't a number") }
END
stet build $program.stet -o $program || exit 1

# Takes a limit in MB, a case, and texts that it has to print. The cases run side by side.
expect() {
  (
    most=$1 name=$2
    shift 2
    output=$($program "$most" "$name") || { echo "$name should pass in $most MB: $output"; exit 1; }
    for text; do
      case $output in
        *"$text"*) ;;
        *) echo "$name should print \"$text\": $output"; exit 1 ;;
      esac
    done
  ) &
  running="$running $!"
}

finish() {
  status=0
  for id in $running; do wait "$id" || status=1; done
  exit $status
}

# This case takes about a minute, so only slow/calendar_wait.sh asks for it.
if [ "$1" = wait ]; then
  expect 1000 "wait" "100 findings from" "And 99 more like it" \
    "If the calendar jumps back 999.900001s just before poll (#0, deadline 1ms), timers keep firing past max_firings: poll (#1000000, deadline 1000.001s)."
  finish
fi

expect 1000 "storm 3" "1 finding from 1 plan:" \
  "Even on time, timers keep firing past max_firings: 0 (#1000000, deadline 190ms), 1 (#1000001, deadline 190ms), 1 (#1000002, deadline 190ms) and 999999 more."
expect 1000 "storm 20" "1 finding from 1 plan:" \
  "Even on time, timers keep being set past max_timers: 4 (#157894, deadline 50ms), 5 (#157895, deadline 50ms), 7 (#157896, deadline 50ms) and 2842108 more."
expect 1000 "storm 50" "1 finding from 1 plan:" "timers keep being set past max_timers"
expect 1000 "late storm" "6 findings from" "is 20.001ms late, timers keep being set past max_timers"

all="79,800 findings from 79,801 plans:"
swap="If 1 (#1, deadline 1s) wins a tie with 0 (#0, deadline 1s),"
expect 500 "crowd that fails_check" "$all" "$swap the check fails."
expect 500 "crowd that leaks_one" "$all" "Each leaves just -1 running." \
  "$swap timers are left running: -1 (#401, deadline 3601s)."
expect 500 "crowd that finishes" "$all" "$swap timers are left running:" "and 397 more."
expect 500 "crowd that lists_none" "$all" "$swap timers are left running:" "and 397 more."
expect 500 "crowd that stalls" "$all" "$swap timers keep firing past max_immediate" "and 398 more."
expect 500 "crowd that runs_away" "$all" "$swap timers keep firing past max_firings" "and 398 more."

expect 500 "ticker 100 late 50" "no problems" "under 100,000 plans"
expect 500 "ticker 1000 late 1000" "no problems" "under 100,000 plans"

finish

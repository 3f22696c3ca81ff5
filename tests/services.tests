// Services that list the timers they expect to have pending when their time runs out.
import awkward {
  Disturbance, Event, Finding, Limits, Problem, Program, Timer, TimerId, VirtualClock,
}
import ./helpers { at, refuse_to_list }
import ./programs { alarms, ticker }

const limits = Limits { ..Limits.calm(3500ms), max_lateness: 50ms }

fn listing<State>(_state: State, labels: [Text]) -> List<Text> { labels }

fn names(timers: [Timer<Text>]) -> Text {
  timers.map(timer => "{timer.label} #{timer.id}").join(", ")
}

// Each finding's plan, its pending timers and those left running, which a replay has to agree on.
fn leaks<State: Owned + Copy>(
  program: Program<State, Text>,
) -> List<(List<Disturbance>, Text, Text)> {
  awkward.explore(program, limits, _ => true).findings.map(finding => {
    replayed = awkward.replay(program, limits, finding.plan)
    expect finding.problem == :left_running
    expect program.left_running(replayed) == finding.left_running()
    (finding.plan, names(replayed.pending()), names(finding.left_running()))
  })
}

data Heart {
  extra: (Text, Duration) = ("probe", 1h),
  finishes_at_beat: Int? = none,
  beats: Int = 0,
  last_beat: Duration = 0s,
}

// It beats every second, and sets an extra timer after a beat that's over 20 ms late.
fn beat(edit heart: Heart, event: Event<Text>, edit clock: VirtualClock<Text>) {
  clock.set("beat", 1s)
  if event is :start { return }
  if clock.elapsed() - heart.last_beat > 1020ms { clock.set(heart.extra.0, heart.extra.1) }
  heart.last_beat = clock.elapsed()
  heart.beats += 1
  if heart.finishes_at_beat == heart.beats { clock.finish() }
}

fn heartbeat(start: Heart, labels: [Text]) -> Program<Heart, Text> {
  Program { start, step: beat, runs_forever: true }.expecting(listing(_, labels))
}

test "a timer that a late heartbeat leaks is left running" {
  expect leaks(heartbeat(Heart {}, ["beat"])) == [
    ([at(0, :late(20_001us))], "probe #2, beat #4", "probe #2"),
    ([at(1, :late(20_001us))], "probe #3, beat #4", "probe #3"),
    ([at(2, :late(20_001us))], "beat #3, probe #4", "probe #4"),
  ]
}

test "with no list, a service's leak goes unseen" {
  expect leaks(Program { start: Heart {}, step: beat, runs_forever: true }) == []
}

test "if a heartbeat doubles, the beat that was set first is excused" {
  expect leaks(heartbeat(Heart { extra: ("beat", 1s) }, ["beat"])) == [
    ([at(0, :late(20_001us))], "beat #5, beat #6", "beat #6"),
    ([at(1, :late(20_001us))], "beat #4, beat #5", "beat #5"),
    ([at(2, :late(20_001us))], "beat #3, beat #4", "beat #4"),
  ]
}

test "a label that's listed twice excuses two timers, and a spare entry is no problem" {
  expect leaks(heartbeat(Heart { extra: ("beat", 1s) }, ["beat", "probe", "beat"])) == []
}

test "an empty list excuses nothing, and nor does any if the program doesn't run for ever" {
  empty = heartbeat(Heart {}, [])
  expect leaks(empty) == [([], "beat #3", "beat #3")]

  report = awkward.explore(empty, limits, _ => true)
  expect report.findings[0].describe()
    == "Even on time, timers are left running: beat (#3, deadline 4s)."

  mortal = Program { ..heartbeat(Heart {}, ["beat"]), runs_forever: false }
  expect awkward.explore(mortal, limits, _ => true) == report
}

test "a list excuses nothing after finish" {
  expect leaks(heartbeat(Heart { finishes_at_beat: 2 }, ["beat"])) == [([], "beat #2", "beat #2")]
}

data Client { clears_mark: Bool, timeout: TimerId = 0, is_retrying: Bool = false }

fn call(edit client: Client, event: Event<Text>, edit clock: VirtualClock<Text>) {
  match event {
    :start => {
      clock.set("reply", 970ms)
      client.timeout = clock.set("timeout", 1s)
      clock.set("log", 1h)
    }
    :fired("reply", _) => {
      // It forgets to cancel the retry.
      clock.cancel(client.timeout)
      if client.clears_mark { client.is_retrying = false }
    }
    :fired(_, _) => {
      clock.set("retry", 1h)
      client.is_retrying = true
    }
  }
}

fn client_timers(client: Client) -> List<Text> {
  if client.is_retrying { ["log", "retry"] } else { ["log"] }
}

test "the list comes from each run's own final state, and an excused timer hides no leak" {
  program = Program {
    start: Client { clears_mark: true },
    step: call,
    runs_forever: true,
  }.expecting(client_timers)

  expect leaks(program) == [([at(0, :late(30_001us))], "log #2, retry #3", "retry #3")]
  expect leaks(Program { ..program, start: Client { clears_mark: false } }) == []
}

fn service<State: Owned + Copy>(
  program: Program<State, Text>,
  labels: [Text],
) -> Program<State, Text> {
  Program { ..program, runs_forever: true }.expecting(listing(_, labels))
}

fn beat_unless_late(edit last_step: Duration, _event: Event<Text>, edit clock: VirtualClock<Text>) {
  if clock.elapsed() - last_step <= 1020ms { clock.set("beat", 1s) }
  last_step = clock.elapsed()
}

test "a service whose timers die out passes, unless its check notices" {
  program = service(Program { start: 0s, step: beat_unless_late }, ["beat"])
  report = awkward.explore(program, limits, _ => true)
  expect report.passed() and report.plans_tried == 19

  run = awkward.replay(program, limits, [at(0, :late(21ms))])
  expect run.ending == :idle and run.ledger.elapsed == 1021ms
  expect awkward.explore(program, limits, last_step => last_step >= 3s).has(:check_failed)
}

test "an entry goes to the first pending timer that was set, and not the first that's due" {
  program = service(alarms([("a", 1s), ("a", 2h), ("a", 1h)]), ["a"])
  expect leaks(program) == [([], "a #1, a #2", "a #2")]
}

test "a finding's sentence names and counts only the timers that weren't excused" {
  program = service(alarms(List.filled_by(7, n => ("t{n}", 20s))), ["t6", "t0", "t2"])
  finding = awkward.explore(program, limits, _ => true).findings[0]
  replayed = awkward.replay(program, limits, finding.plan)
  expect finding.pending_count == 7 and names(program.excused(replayed)) == "t0 #0, t2 #2, t6 #6"
  expect finding.describe()
    == "Even on time, timers are left running: t1 (#1, deadline 20s), t3 (#3, deadline 20s), "
      + "t4 (#4, deadline 20s) and 1 more."
}

test "a run that fails its check and leaks has a finding for each" {
  program = service(alarms([("a", 1h), ("b", 1h)]), ["a"])
  found = awkward.explore(program, limits, _ => false).findings.map(finding => {
    excused = program.excused(awkward.replay(program, limits, finding.plan))
    (finding.problem, names(excused), names(finding.left_running()))
  })

  expect found == [(:check_failed, "a #0", ""), (:left_running, "a #0", "b #1")]
}

test "a run that's cut off isn't asked for its list, and is reported as if it had none" {
  (period, problem): (Duration, Problem) = each((0s, :stalled), (1us, :runaway))
  tight = Limits { ..limits, max_immediate_firings: 5, max_firings: 9 }
  plain = Program { ..ticker(period), runs_forever: true }
  report = awkward.explore(plain.expecting(refuse_to_list), tight, _ => true)
  expect report.has(problem) and report == awkward.explore(plain, tight, _ => true)
  expect report.findings[0].left_running() == []
  expect plain.left_running(awkward.run(plain, tight)) == []
}

test "a finding is plain data, which can be taken apart, rebuilt and printed" {
  finding = awkward.explore(ticker(1s), limits, _ => true).findings[0]
  expect finding is Finding { problem: :left_running, plan: [], disturbed: [], .. }
  expect Finding { ..finding, plan: [] }.left_running() == awkward.run(ticker(1s), limits).pending()
  expect Finding { ..finding, problem: :check_failed }.left_running() == []
  expect "{finding}".contains("tick")
}

// A Path has no `==`, so neither does this.
data Job { file: Path }

fn start_job(edit _state: Int, _event: Event<Job>, edit clock: VirtualClock<Job>) {
  clock.set(Job { file: "backup" }, 1h)
}

test "a program with no list needs no labels that can be compared, and can be compared and printed" {
  program = Program { start: 0, step: start_job }
  forever = Program { ..program, runs_forever: true }
  expect awkward.explore(program, limits, _ => true).findings[0].left_running().size == 1
  expect awkward.explore(forever, limits, _ => true).passed()
  expect program != forever
  expect "{program}".starts_with(`Program { start: 0, step: start_job, runs_forever: false`)
}

// This would take minutes if each timer looked through the whole list.
test "a list in the order in which its timers were set doesn't take long" {
  labels: List<Text> = List.filled_by(200_000, n => "timeout {n}")
  program = service(alarms(labels.map(label => (label, 1h)) + [("leak", 1h)]), labels)
  report = awkward.explore(program, limits, _ => true)
  expect report.findings.map(finding => names(finding.left_running())) == ["leak #200000"]
}

// Small programs that several test files run.
import awkward { Disturbance, Event, Limits, Program, TimerId, VirtualClock }

// What a program saw: each timer's label, with the elapsed time when it fired.
pub type Diary = List<(Text, Duration)>

// Sets the given timers at the start, and writes down their firings.
pub fn alarms(timers: List<(Text, Duration)>) -> Program<Diary, Text> {
  Program { start: [], step: alarms_step(_, _, _, timers) }
}

fn alarms_step(
  edit diary: Diary,
  event: Event<Text>,
  edit clock: VirtualClock<Text>,
  timers: [(Text, Duration)],
) {
  match event {
    :start => for (label, delay) in timers { clock.set(label, delay) }
    :fired(label, _) => diary.push((label, clock.elapsed()))
  }
}

// Replays four alarms, of which timers 1 and 2 are tied.
pub fn replay_alarms(plan: [Disturbance]) -> Diary {
  limits = Limits { run_for: 10s, max_lateness: 2s, max_disturbances: 3 }
  awkward.replay(alarms([("a", 1s), ("b", 2s), ("c", 2s), ("d", 5s)]), limits, plan).state
}

// Counts ticks for ever, and sets each one when the one before has fired.
pub fn ticker(period: Duration) -> Program<Int, Text> {
  Program { start: 0, step: ticker_step(_, _, _, period) }
}

fn ticker_step(
  edit ticks: Int,
  event: Event<Text>,
  edit clock: VirtualClock<Text>,
  period: Duration,
) {
  if event is :fired(_, _) { ticks += 1 }
  clock.set("tick", period)
}

pub data Caller { timeout: TimerId = 0, has_timed_out: Bool = false }

// Timer 0 is a reply that comes after this delay, and timer 1 is its timeout of a second, unless
// that's set first. If it finishes on a timeout, it forgets to cancel the reply.
pub fn request(
  reply_after: Duration,
  finishes_on_timeout: Bool = true,
  sets_timeout_first: Bool = false,
) -> Program<Caller, Text> {
  var timers: List<(Text, Duration)> = [("reply", reply_after), ("timeout", 1s)]
  if sets_timeout_first { timers.reverse() }
  Program { start: Caller {}, step: request_step(_, _, _, timers, finishes_on_timeout) }
}

fn request_step(
  edit caller: Caller,
  event: Event<Text>,
  edit clock: VirtualClock<Text>,
  timers: [(Text, Duration)],
  finishes_on_timeout: Bool,
) {
  match event {
    :start => for (label, delay) in timers {
      id = clock.set(label, delay)
      if label == "timeout" { caller.timeout = id }
    }
    :fired("reply", _) => clock.cancel(caller.timeout)
    :fired(_, _) => {
      caller.has_timed_out = true
      if finishes_on_timeout { clock.finish() }
    }
  }
}

pub fn got_reply(caller: Caller) -> Bool { not caller.has_timed_out }

// A program that wakes once a second, and ticks for ever if it wakes too late.
pub data Sleeper {
  // Each timer's label, and how late it may be.
  wakes: List<(Text, Duration)> = [("wake", 20ms)],
  period: Duration = 1ms,
  // If it wakes at least this late, each tick sets two more.
  doubles_from: Duration? = none,
  // If it wakes at least this late, its ticks have no delay.
  stalls_from: Duration? = none,
}

// Its state is how late it last woke.
pub fn tick_if_late(sleeper: Sleeper) -> Program<Duration, Text> {
  Program { start: 0s, step: sleeper_step(_, _, _, sleeper) }
}

fn sleeper_step(
  edit lateness: Duration,
  event: Event<Text>,
  edit clock: VirtualClock<Text>,
  sleeper: Sleeper,
) {
  :fired(label, id) = event else {
    for i, (wake, _) in sleeper.wakes { clock.set(wake, 1s * (i + 1)) }
    return
  }

  if label != "tick" {
    lateness = clock.elapsed() - 1s * (id + 1)
    if lateness <= sleeper.wakes[id].1 { return }
  }

  stalls = sleeper.stalls_from is some(from) and lateness >= from
  period = if stalls { 0s } else { sleeper.period }
  clock.set("tick", period)
  if sleeper.doubles_from is some(from) and lateness >= from { clock.set("tick", period) }
}

// Small programs that several test files run.
import awkward { Event, Program, TimerId, VirtualClock }

// What a program saw: each timer's label, with the elapsed time when it fired.
pub type Diary = List<(Text, Duration)>

// Sets the given timers at the start, and writes down their firings.
pub fn alarms(timers: List<(Text, Duration)>) -> Program<Diary, Text> {
  Program { start: [], step: alarms_step(_, _, _, timers) }
}

fn alarms_step(
  edit diary: Diary,
  event: Event<Text>,
  edit clock: VirtualClock<Text>,
  timers: [(Text, Duration)],
) {
  match event {
    :start => for (label, delay) in timers { clock.set(label, delay) }
    :fired(label, _) => diary.push((label, clock.elapsed()))
  }
}

// Counts ticks for ever, and sets each one when the one before has fired.
pub fn ticker(period: Duration) -> Program<Int, Text> {
  Program { start: 0, step: ticker_step(_, _, _, period) }
}

fn ticker_step(
  edit ticks: Int,
  event: Event<Text>,
  edit clock: VirtualClock<Text>,
  period: Duration,
) {
  if event is :fired(_, _) { ticks += 1 }
  clock.set("tick", period)
}

pub data Caller { timeout: TimerId = 0, has_timed_out: Bool = false }

// Timer 0 is a reply that comes after this delay, and timer 1 is its timeout of a second.
pub fn request(reply_after: Duration) -> Program<Caller, Text> {
  Program { start: Caller {}, step: request_step(_, _, _, reply_after) }
}

fn request_step(
  edit state: Caller,
  event: Event<Text>,
  edit clock: VirtualClock<Text>,
  reply_after: Duration,
) {
  match event {
    :start => {
      clock.set("reply", reply_after)
      state.timeout = clock.set("timeout", 1s)
    }
    :fired("reply", _) => clock.cancel(state.timeout)
    :fired(_, _) => {
      // It forgets to cancel the reply.
      state.has_timed_out = true
      clock.finish()
    }
  }
}

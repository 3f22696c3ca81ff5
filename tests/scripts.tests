// Programs that follow a generated script.
import awkward { Event, Program, VirtualClock }

// With so few values, timers often tie, and disturbances often find their timer.
pub type Small = Int where 0 <= it <= 4
pub type Request = set(Small) | set_in_past | cancel(Small) | finish

// The first list is for the start, and each of the others is for one firing.
pub type Script = List<List<Request>>

// The start sets a timer for each of these delays.
pub fn opening(delays: [Small]) -> Script { [delays.map(delay => Request.set(delay))] }

// After the opening, each firing makes the same number of requests.
pub fn script_of<n>(first: [Small], rest: [[Request; n]]) -> Script {
  opening(first) + rest.map(requests => requests.list())
}

// What the program has seen. A reading is a timer's id, the elapsed time and the calendar.
pub data Seen { timers_set: Size = 0, readings: List<(Int, Duration, Moment)> = [] }

// The script's delays are counted in this unit. A timer's label is its id, modulo `label_count`.
pub fn scripted(
  script: Script,
  unit: Duration,
  label_count: Int = Int.max_value(),
) -> Program<Seen, Int> {
  Program { start: Seen {}, step: follow(_, _, _, script, unit, label_count) }
}

fn follow(
  edit seen: Seen,
  event: Event<Int>,
  edit clock: VirtualClock<Int>,
  script: Script,
  unit: Duration,
  label_count: Int,
) {
  if event is :fired(label, id) {
    if label != id % label_count { panic("a timer fired with another's label") }
    seen.readings.push((id, clock.elapsed(), clock.now()))
  }

  for request in script.get(seen.readings.size) else return {
    label = seen.timers_set % label_count
    match request {
      :set(delay) => seen.timers_set = clock.set(label, unit * delay) + 1
      :set_in_past => seen.timers_set = clock.set(label, -unit) + 1
      :cancel(id) => if id < seen.timers_set { clock.cancel(id) }
      :finish => clock.finish()
    }
  }
}

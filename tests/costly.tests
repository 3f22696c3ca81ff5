// Programs that are costly to search. The tests run them small, and test/full_size.sh builds a copy
// of this file to run them at full size. So it can't use another test file, or what only tests may.
import awkward { Event, Program, VirtualClock }

// It polls until the calendar says that 100 ms have passed.
pub fn calendar_wait() -> Program<Moment, Text> {
  Program { start: Moment.epoch(), step: wait_step }
}

fn wait_step(edit target: Moment, event: Event<Text>, edit clock: VirtualClock<Text>) {
  if event is :start { target = clock.now() + 100ms }
  if clock.now() < target { clock.set("poll", 1ms) }
}

// Each node passes every message on to all the others. It counts its firings.
pub fn storm(nodes: Int) -> Program<Int, Int> {
  Program { start: 0, step: storm_step(_, _, _, nodes) }
}

fn storm_step(edit firings: Int, event: Event<Int>, edit clock: VirtualClock<Int>, nodes: Int) {
  if event is :fired(_, _) { firings += 1 }
  sender = if event is :fired(node, _) { node } else { 0 }
  for node in 0..nodes {
    if node != sender { clock.set(node, 10ms) }
  }
}

// What a crowd does when a timer first fires out of order.
pub type Slip = fails_check | leaks_one | finishes | lists_none | stalls | runs_away | floods

pub data Crowd { size: Size, slip: Slip, fired: List<Int> = [], has_slipped: Bool = false }

// A service whose timers all tie. Each is set again when it fires.
pub fn tied_crowd(size: Size, slip: Slip) -> Program<Crowd, Int> {
  service = Program { start: Crowd { size, slip }, step: crowd_step, runs_forever: true }
  service.expecting(crowd_labels)
}

fn crowd_step(edit crowd: Crowd, event: Event<Int>, edit clock: VirtualClock<Int>) {
  match event {
    :start => for label in 0..crowd.size { clock.set(label, 1s) }
    :fired(-1, _) => clock.set(-1, if crowd.slip == :stalls { 0s } else { 1us })
    :fired(label, _) => {
      is_first_slip = label != crowd.fired.size and not crowd.has_slipped
      crowd.fired.push(label)
      clock.set(label, 1h)
      if not is_first_slip { return }
      crowd.has_slipped = true
      match crowd.slip {
        :fails_check | :lists_none => {}
        :leaks_one => clock.set(-1, 1h)
        :finishes => clock.finish()
        :stalls | :runs_away => clock.set(-1, 0s)
        :floods => for _ in 0..200 { clock.set(-1, 1us) }
      }
    }
  }
}

fn crowd_labels(crowd: Crowd) -> List<Int> {
  if crowd.has_slipped and crowd.slip == :lists_none { return [] }
  List.filled_by(crowd.size, label => label)
}

pub fn check_crowd(crowd: Crowd) -> Bool { crowd.slip != :fails_check or crowd.fired.is_sorted() }

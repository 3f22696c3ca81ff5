// Compares the disturbances that the search picks with README.md's words, on generated runs.
import awkward { Disturbance, Kind, Ledger, Limits, TimerId }
import /core/choices { choices }
import ./scripts { Request, Seen, Small, script_of, scripted }

const limits = Limits {
  run_for: 200us,
  max_lateness: 25us,
  max_suspension: 120us,
  max_jump_forward: 100us,
  max_jump_back: 15us,
  max_lag: 30us,
  max_disturbances: 3,
}

fn is_tried(size: Duration, limit: Duration, edges: [Duration]) -> Bool {
  size == limit
    or (size < limit and ([1us, 10us, 100us].has(size) or edges.has(size) or edges.has(size - 1us)))
}

// These stand for the deadlines of timers that are only set if this one is late.
fn due_if_late(timer: TimerId) -> List<Duration> { [5us * timer, 3us * timer + 20us] }

// Whether this timer was set in the other's step, or in that of one which follows from it.
fn follows_from(ledger: Ledger<Int>, timer: TimerId, other: TimerId) -> Bool {
  actions = ledger.history.map(entry => entry.action)
  set = actions.find(:set(timer)) else panic("every timer was set")
  actions[..set].last_where(action => action is :fired(_)) is some(:fired(setter))
    and (setter == other or follows_from(ledger, setter, other))
}

// What's tried on this timer, which fires at this position in the history.
fn kinds_at(ledger: Ledger<Int>, position: Size, fired: TimerId) -> List<Kind> {
  now = ledger.history[position].at
  so_far = ledger.history[..=position].map(entry => entry.action)
  pending = ledger.timers.filter(timer => {
    so_far.has(:set(timer.id))
      and not so_far.has(:fired(timer.id))
      and not so_far.has(:canceled(timer.id))
  })

  step_before =
    ledger.history[..position].last_where(entry => entry.action is :fired(_))?.at else 0s
  passers = ledger.timers.filter(timer => not follows_from(ledger, timer.id, fired))
  due_times = passers.map(timer => timer.due) + due_if_late(fired)
  to_any = due_times.filter(due => due > now).map(due => due - now)
  to_pending = pending.map(timer => timer.due - now)

  var kinds = pending.filter(timer => timer.due <= now).map(timer => Kind.overtaken_by(timer.id))
  for micros in 1..=120 {
    size = 1us * micros
    if is_tried(size, limits.max_lateness, to_any) { kinds.push(:late(size)) }
    if is_tried(size, limits.max_suspension, to_pending) { kinds.push(:suspension(size)) }
    if is_tried(size, limits.max_jump_forward, []) { kinds.push(:jump_forward(size)) }
    if is_tried(size, limits.max_jump_back, [now - step_before]) { kinds.push(:jump_back(size)) }
    if is_tried(size, limits.max_lag, []) { kinds.push(:lag(size)) }
  }

  kinds
}

fn plain_choices(ledger: Ledger<Int>) -> List<Disturbance> {
  var found = List<Disturbance>()
  for position, entry in ledger.history {
    if entry.action is :disturbed(_) { found.clear() }
    :fired(timer) = entry.action else continue
    found.append(kinds_at(ledger, position, timer).map(kind => Disturbance { timer, kind }))
  }

  found
}

test "each firing is tried with just the sizes that are promised" (
  first: [Small; 8],
  rest: [[Request; 2]; 4],
  picks: [u16; 3],
) {
  set_time_limit(120s)
  program = scripted(script_of(first, rest), unit: 7us)
  var plan = List<Disturbance>()
  for pick in picks {
    run = awkward.replay(program, limits, plan) catch _ { return }
    (found, expected) = (choices(run.ledger, limits, due_if_late), plain_choices(run.ledger))
    expect Set.of(found) == Set.of(expected) and found.size == expected.size
    plan.push(found.get(Int(pick) % max(found.size, 1)) else return)
  }
}

// The timers that fired before this one, or none if it never fired.
fn fired_before(seen: Seen, timer: TimerId) -> List<Int>? {
  ids = seen.readings.map(reading => reading.0)
  copy ids[..try ids.find(timer)]
}

// This doesn't ask how sizes are picked. It finds the places by trying every size there is.
test "a late timer is tried in every place among the others that it can reach" (
  first: [Small; 3],
  rest: [[Request; 2]; 4],
  timer: Small,
) {
  set_time_limit(120s)
  program = scripted(script_of(first, rest), unit: 7us)
  only_late = Limits { ..Limits.calm(200us), max_lateness: 60us }
  var places = Set<List<Int>?>()
  for micros in 1..=60 {
    plan = [Disturbance { timer, kind: :late(1us * micros) }]
    run = awkward.replay(program, only_late, plan) catch :never_happened(_) { return }
    places.add(fired_before(run.state, timer))
  }

  for place in places {
    report = awkward.explore(program, only_late, seen => fired_before(seen, timer) != place)
    expect report.has(:check_failed)
  }
}

// Compares the clock with a slow, plain one, on generated programs and disturbances.
import awkward { Disturbance, Ending, Kind, Limits, Status }
import ./scripts { Request, Script, Small, opening, script_of, scripted }

const limits = Limits { run_for: 6s, max_lateness: 5s, max_lag: 5s, max_disturbances: 1000 }

data ModelTimer { id: Size, due: Duration, can_lag: Bool = false, status: Status = :pending }

data Model {
  timers: List<ModelTimer> = [],
  elapsed: Duration = 0s,
  calendar: Moment = limits.starts_at,
  end: Duration = limits.run_for,
  max_firings: Size = limits.max_firings,
  max_timers: Size = limits.max_timers,
  lag: Duration = 0s,
  is_finished: Bool = false,
  readings: List<(Int, Duration, Moment)> = [],
  plan: List<Disturbance> = [],
}

fn Model.obey(edit self, script: Script) {
  for request in script.get(@readings.size) else return {
    match request {
      :set(0) | :set_in_past => @timers.push(ModelTimer { id: @timers.size, due: @elapsed })
      :set(seconds) => {
        deadline = @elapsed + 1s * seconds
        @timers.push(ModelTimer { id: @timers.size, due: deadline + @lag, can_lag: true })
      }
      :cancel(id) => if @timers.get(id)?.status == :pending {
        @timers[id].status = :canceled(@elapsed)
      }
      :finish => @is_finished = true
    }
  }
}

fn Model.pass(edit self, time: Duration) {
  @elapsed += time
  @calendar += time
}

// The model makes up the plan as it goes, so that every disturbance in it happens.
type Whim =
  | none_now
  | late(Small)
  | swap(Small)
  | suspend(Small)
  | forward(Small)
  | back(Small)
  | lag(Small)

fn Model.kind_of(self, whim: Whim, others_ready: [ModelTimer]) -> Kind? {
  match whim {
    :none_now => none
    :late(n) => :late(1s * (n + 1))
    :swap(n) => :overtaken_by((try others_ready.get(n % max(others_ready.size, 1))).id)
    :suspend(n) => :suspension(1s * (n + 1))
    :forward(n) => :jump_forward(1s * (n + 1))
    :back(n) => :jump_back(1s * (n + 1))
    :lag(n) => :lag(1s * (n + 1))
  }
}

fn Model.run(edit self, script: Script, whims: [Whim]) -> Ending {
  var turn = 0
  @obey(script)
  while not @is_finished {
    pending = @timers.filter(timer => timer.status == :pending).sorted_by(timer => timer.due)
    first = pending.first() else return :idle
    if first.due > @elapsed {
      if @elapsed == @end { return :out_of_time }
      @pass(1s)
      continue
    }

    if @readings.size >= @max_firings { return :out_of_firings }
    if @timers.size > @max_timers { return :out_of_timers }

    var firing: Size? = first.id
    others_ready = pending[1..].filter(timer => timer.due <= @elapsed)
    whim = whims.get(turn) else :none_now
    turn += 1
    if @kind_of(whim, others_ready) is some(kind) {
      plan = @plan + [Disturbance { timer: first.id, kind }]
      if limits.allows(plan) {
        @plan = plan
        firing = @disturb(first.id, kind)
      }
    }

    id = firing else continue
    @timers[id].status = :fired(@elapsed)
    @readings.push((id, @elapsed, @calendar))
    @obey(script)
  }

  :finished
}

// Returns the timer that fires as a result, if one does.
fn Model.disturb(edit self, id: Size, kind: Kind) -> Size? {
  match kind {
    :overtaken_by(other) => return other
    :late(time) => {
      @timers[id].due = @elapsed + time
      @end += time
    }
    :suspension(time) => {
      @pass(time)
      @end += time
    }
    :jump_forward(time) => @calendar += time
    :jump_back(time) => @calendar -= time
    :lag(time) => {
      for edit timer in @timers {
        if timer.can_lag { timer.due += time }
      }

      @lag = time
      @end += time
    }
  }

  none
}

fn expect_same_run(take model: Model, script: Script, whims: [Whim]) {
  ending = model.run(script, whims)

  program = scripted(script, unit: 1s)
  allowed = Limits { ..limits, max_firings: model.max_firings, max_timers: model.max_timers }
  run = awkward.replay(program, allowed, model.plan)
  expect run.state.readings == model.readings
  expect run.ledger.timers.map(timer => timer.status) == model.timers.map(timer => timer.status)
  expect run.ending == ending and run.ledger.elapsed == model.elapsed
}

test "the clock agrees with a plain one" (first: [Small; 4], rest: Script, whims: List<Whim>) {
  expect_same_run(Model {}, opening(first) + rest, whims)
}

test "the clock cuts a run off just where a plain one does" (
  first: [Small; 2],
  rest: [[Request; 2]; 4],
  whims: List<Whim>,
  firings: Small,
  timers: Small,
) {
  model = Model { max_firings: 2 * firings, max_timers: 2 * timers }
  expect_same_run(model, script_of(first, rest), whims)
}

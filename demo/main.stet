// A worker holds a lease for 10 s, and renews it once, just before it runs out. It passes on a
// perfect clock. This finds what it takes to make it lose the lease, with and without a margin.
import awkward { Event, Limits, Program, TimerId, VirtualClock }

type Alarm = renew | expire | work_done

data Worker { renew_after: Duration, expiry: TimerId = 0, has_lost_lease: Bool = false }

fn step(edit worker: Worker, event: Event<Alarm>, edit clock: VirtualClock<Alarm>) {
  match event {
    :start => {
      worker.expiry = clock.set(:expire, after: 10s)
      clock.set(:renew, after: worker.renew_after)
      clock.set(:work_done, after: 12s)
    }
    :fired(:renew, _) => {
      clock.cancel(worker.expiry)
      worker.expiry = clock.set(:expire, after: 10s)
    }
    :fired(:expire, _) => worker.has_lost_lease = true
    :fired(:work_done, _) => {
      clock.cancel(worker.expiry)
      clock.finish()
    }
  }
}

fn kept_lease(worker: Worker) -> Bool { not worker.has_lost_lease }

fn main() {
  limits = Limits { run_for: 1m }

  Console.print("Renewing after 9.98 s:")
  hasty = Program { start: Worker { renew_after: 9980ms }, step }
  report = awkward.explore(hasty, limits, kept_lease)
  Console.print(report.summary())
  for finding in report.findings {
    Console.print(awkward.replay(hasty, limits, finding.plan).timeline())
  }

  Console.print("\nRenewing after 5 s:")
  careful = Program { start: Worker { renew_after: 5s }, step }
  Console.print(awkward.explore(careful, limits, kept_lease).summary())

  Console.print("\nRenewing after 5 s, when a suspension can be followed by a swap:")
  harsh = Limits { ..Limits.calm(1m), max_suspension: 6s, swaps_ties: true, max_disturbances: 2 }
  Console.print(awkward.explore(careful, harsh, kept_lease).summary())
}

// Decides which of the problems that a round of the search meets are worth a finding, and which of
// those are worth shrinking.

import ./disturbances { Disturbance }
import ./reports { Problem, Sort, sort_of }

internal type Sieve {
  // The problems that fewer disturbances cause.
  known: Set<Problem>,
  // Each problem that has got through, with the shape of its plan.
  shapes: Set<(Problem, List<Disturbance>)> = Set(),
  runaway_sorts: Set<Sort> = Set(),
}

internal type Treatment = drop | keep | shrink

internal fn Sieve.new(known: [Problem]) -> Sieve {
  claim every problem: Problem { result.has_met(problem) == known.has(problem) }

  Sieve { known: Set.of(known) }
}

// Says what to do about a problem that this plan causes, and remembers it.
internal fn Sieve.sift(edit self, problem: Problem, plan: [Disturbance]) -> Treatment {
  // Only a repeat is dropped.
  claim if result == :drop { (old self).has_met(problem) }
  claim every other: Problem {
    @has_met(other) == (other == problem or (old self).has_met(other))
  }

  if @known.has(problem) or not @shapes.add((problem, plan.map(one => one.shape()))) {
    return :drop
  }

  // Shrinking takes dozens of runs, and a runaway's are the longest that there are.
  if problem != :runaway or @runaway_sorts.add(sort_of(problem, plan)) { :shrink } else { :keep }
}

internal spec fn Sieve.has_met(self, problem: Problem) -> Bool {
  @known.has(problem) or any entry in @shapes { entry.0 == problem }
}

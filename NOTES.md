# Notes

## Rules that must always hold
1. No timer fires before its deadline.
2. No timer fires after I've canceled it, and none fires twice.
3. Elapsed time never goes backward, whatever the calendar does.
4. Every timer that I set is accounted for as fired, canceled or still pending.
5. A reported disturbance stays within my limits, and so does what it does to my timers and the calendar.
6. When I replay a reported disturbance, I get the problem that was reported.
7. A run always ends, even if my timers never let time advance.
8. My step is told of every timer that fires, and of no other.
9. The search never keeps quiet about a problem that one of its plans causes.
10. When my service gives a list of the timers that it expects and runs out of time, each pending timer is either excused by an entry of its own or counts as left running, and never both.
11. When I replay a finding, the same timers are left running.
12. A program that gives no list needs nothing more of its labels or its state, and lists have no effect on its report.
13. The lag on any one timer is never skipped and never doubled. Once it has begun, no timer with a delay fires sooner than its deadline plus the lag. None fires later than that by more than its own lateness and the run's suspensions.
14. If a lag as large as my limit, begun at any firing of a run on time that wasn't cut off, causes a problem, the report has that problem.
15. With lag off, it has no effect on my reports, on how many plans are tried, or on how long they take.
16. Rounding never adds, drops or reorders a finding, or changes the count of plans.
17. With rounding off, it has no effect on my reports, or on how long they take.
18. A run is only a runaway when it has reached `max_firings` or passed `max_timers`, and no timer fires after that.

## Other rules
- Time is counted in microseconds, and stands still during a step.
- A negative delay counts as zero. Timers that are due at the same time fire in the order in which they were set, unless they're swapped.
- A timer that's due exactly at the end of `run_for` still fires.
- Lateness and suspensions lengthen a run, so a repeating timer may fire more often than it does on time.
- A late timer can lag or be caught in a suspension too, and is then later than `max_lateness`.
- A lag begins just before the timer that it names would fire, and lasts for the rest of the run. Each pending timer becomes due that much later than it was, even one that's being held back, and each that's set afterward is due that long after its deadline. One that's overdue even so doesn't wait any longer.
- A timer that's set with no delay, or a negative one, never lags, even while it's held back. A lag may begin at it.
- A run has one lag at most, which lengthens it by its size, once. So `max_lag` counts just once toward the calendar's range.
- The count of immediate firings starts afresh whenever time elapses, even by lateness or a suspension. A jump in the calendar doesn't restart it.
- A run is cut off for `max_firings` or `max_timers` before the timer that's about to fire can be disturbed. Either limit comes before a stall.
- A program that runs for ever is checked when its time runs out.
- A service's list is worked out from that run's final state. Each entry excuses one pending timer with an equal label, and those that were set first are excused. Any other is left running. A spare entry isn't a problem, and an empty list excuses nothing.
- The list only counts when a program that runs for ever runs out of time. With no list, nothing is then left running. After `finish`, and in any other program, every pending timer is.
- A finding's sentence about timers left running names and counts only those that weren't excused.
- Limits apply to each disturbance, not to their total. So several suspensions with no step between them can together last longer than `max_suspension`.
- Timers that became overdue in a suspension are tied. They keep the order in which they were due unless a swap reorders them.
- A problem hides others of its kind that need more disturbances, until it's mended. An excused timer is no problem, so it hides nothing.
- A panic ends the search, and isn't a finding. The package needs no grants.
- Sizes are sampled. A delay is aimed so that the disturbed timer meets other deadlines, but not so that the timers it goes on to set do.
- A check that fails on time is reported just once, and the search goes on for the other problems.
- A run that's stalled or a runaway isn't checked or disturbed further. If that happens on time, there's no search. If it happens when a timer is as late as it may be, smaller sizes aren't aimed at that run's deadlines.
- Plans that cause the same problem and differ only in their sizes are reported once. A summary shows the smallest finding for each problem and sequence of kinds, and counts the rest. It goes by the total of the sizes that are reported, and a tie goes to the first in the report.
- With `round_to`, each of a finding's sizes is rounded up to a whole multiple of the unit, after any shrinking. If that would break rule 5 or 6, it keeps all of its exact sizes, even one that could have been rounded by itself. Its plan, its sentence and its "To replay it" line have the same sizes. Deadlines, the times in a timeline and a plan that I give to a replay aren't rounded.
- A rounded finding's timers and deadlines are those of the run with its round sizes. So it may leave other timers running than the exact sizes would.
- `round_to` can't be negative, and doesn't count toward the calendar's range.
- A jump in the calendar lasts for the rest of the run.
- Canceling an id that the run never gave out panics, and so does making limits that could take the calendar more than 18,000 years from 1970.

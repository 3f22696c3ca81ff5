# Notes

## Rules that must always hold
1. No timer fires before its deadline or after I've canceled it, and none fires twice.
2. Elapsed time never goes backward, whatever the calendar does.
3. Every timer that I set is accounted for as fired, canceled or still pending.
4. My step is told of every timer that fires, and of no other.
5. A run always ends, even if my timers never let time advance. It's only a runaway when it has reached `max_firings` or passed `max_timers`, and no timer fires after that.
6. A reported disturbance stays within my limits, and so does what it does to my timers and the calendar.
7. The lag on any one timer is never skipped and never doubled. Once it has begun, no timer with a delay fires sooner than its deadline plus the lag. None fires later than that by more than its own lateness and the run's suspensions.
8. When I replay a finding, I get the problem that was reported, and the same timers are left running.
9. The search never keeps quiet about a problem that one of its plans causes. Those plans include a lag as large as my limit, begun at any firing of a run on time that wasn't cut off.
10. When my service gives a list of the timers that it expects and runs out of time, each pending timer is either excused by an entry of its own or counts as left running, and never both.
11. Rounding never adds, drops or reorders a finding, or changes the count of plans.

## Other rules
- Time is counted in microseconds, and stands still during a step.
- A negative delay counts as zero. A timer that's due exactly at the end of `run_for` still fires.
- Unless they're swapped, timers fire in the order in which they were due, even after a suspension. Those that are due at the same time fire in the order in which they were set.
- Lateness and suspensions lengthen a run, so a repeating timer may fire more often than it does on time.
- A lag changes when timers are due, and not their deadlines. It also delays a timer that's being held back, unless that was set with no delay. One that's overdue after a suspension, even counting its lag, doesn't wait any longer. A lag may begin at a timer with no delay, though that one doesn't lag.
- A jump in the calendar lasts for the rest of the run.
- The count of immediate firings starts afresh whenever time elapses, even by lateness or a suspension. A jump in the calendar doesn't restart it.
- `max_firings` and `max_timers` are only looked at when a timer is about to fire, and before it can be disturbed. So a step is never cut short, and a run with nothing more to fire ends as usual. Either limit comes before a stall.
- A run that's stalled or a runaway isn't checked or disturbed further. If that happens on time, there's no search. If it happens when a timer is as late as it may be, smaller sizes aren't aimed at that run's deadlines.
- Lateness isn't aimed at the timers that the late one's own step sets, or that theirs go on to set.
- A check that fails on time is reported just once, and the search goes on for the other problems. An excused timer is no problem, so it hides nothing.
- A finding's `left_running()` has the timers that its sentence names and counts, which are those that weren't excused. It's empty in a finding of any other problem.
- Plans that cause the same problem and differ only in their sizes are reported once. A summary's smallest finding is the one whose reported sizes have the least total, and a tie goes to the first in the report.
- A runaway that isn't shrunk keeps the first sizes that the search found to cause it, and is still rounded.
- `round_to` is 0s (off) by default and in calm limits. It can't be negative, and needn't be a power of ten. Rounding comes after any shrinking, and costs at most one more run for each finding.
- A rounded finding's plan, sentence, timers and deadlines are those of the run with its round sizes, so it may leave other timers running than the exact sizes would. Deadlines, the times in a timeline and a plan that I give to a replay aren't rounded.
- Canceling an id that the run never gave out panics.
- Making limits that could take the calendar more than 18,000 years from 1970 panics. `max_lag` counts toward that just once, and `round_to` doesn't count.

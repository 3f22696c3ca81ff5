# Notes

## Open questions about the spec
- **When is a timer "left running"?** A service's heartbeat is meant to run for ever, and a request's timeout isn't. Here any timer that's pending when a run ends is reported, unless the user says that the program runs for ever. So a service that leaks a timer when its heartbeat is late gets "no problems". The alternative is to have the user say which labels may stay pending.
- **Do the limits apply to each disturbance, or to their total?** Here they apply to each one, and another limit says how many a run may have. So two jumps in one run can move the calendar twice as far as one, and two suspensions can come with no step between them.
- **Are timers that became overdue during a suspension tied?** Here they are, since they all fire at the same instant. They keep the order of their deadlines unless a swap reorders them.
- **Should one problem hide another of its kind?** Here, once a problem is found, plans with more disturbances don't report it. So a timer that's left running on time hides a different one that lateness leaves, until the first is mended. The alternative is to tell them apart by their labels.
- **Is a panic a finding?** Here a panic in the user's step or check ends the search, and nothing says which disturbance caused it. The alternative is to isolate each run, and report a panic as a fifth kind of problem.
- **How hard should the search look for a narrow range of sizes?** Here a delay is aimed so that the disturbed timer meets other deadlines, but not so that the timers it goes on to set do. Aiming those too would multiply the plans by their number.

## Rules that must always hold
1. No timer fires before its deadline.
2. No timer fires after I've canceled it, and none fires twice.
3. Elapsed time never goes backward, whatever the calendar does.
4. Every timer that I set is accounted for as fired, canceled or still pending.
5. A reported disturbance stays within my limits, and so does what it does to my timers and the calendar.
6. When I replay a reported disturbance, I get the problem that was reported.
7. A run always ends, even if my timers never let time advance.
8. My step is told of every timer that fires, and of no other.
9. The search never keeps quiet about a problem that one of its plans causes.

## Other rules
- Time is counted in microseconds, and stands still during a step.
- A negative delay counts as zero. Timers with the same deadline fire in the order in which they were set, unless they're swapped.
- A timer that's due exactly at the end of `run_for` still fires.
- Lateness and suspensions lengthen a run, so a repeating timer may fire more often than it does on time.
- A late timer can be caught in a suspension too, and is then later than `max_lateness`.
- The count of immediate firings starts afresh whenever time elapses, even by lateness or a suspension. A jump in the calendar doesn't restart it.
- A program that runs for ever is checked when its time runs out.
- A check that fails on time is reported just once, and the search goes on for the other problems.
- A run that's stalled or a runaway isn't checked or disturbed further. If that happens on time, there's no search. If it happens when a timer is as late as it may be, smaller sizes aren't aimed at that run's deadlines.
- Plans that cause the same problem and differ only in their sizes are reported once. A summary shows the smallest finding for each problem and sequence of kinds, and counts the rest.
- A jump in the calendar lasts for the rest of the run.
- Canceling an id that the run never gave out panics, and so does making limits that could take the calendar more than 18,000 years from 1970.

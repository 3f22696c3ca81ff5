# Notes

## Open questions about the spec
- **When is a timer "left running"?** A service's heartbeat is meant to run for ever, and a request's timeout isn't. Here any timer that's pending when a run ends is reported, unless the user says that the program runs for ever.
- **Do the limits apply to each disturbance, or to their total?** Here they apply to each one, and another limit says how many a run may have. So two jumps in one run can move the calendar twice as far as one.
- **Are timers that became overdue during a suspension tied?** Here they are, since they all fire at the same instant. They keep the order of their deadlines unless a swap reorders them.

## Rules that must always hold
1. No timer fires before its deadline.
2. No timer fires after I've canceled it, and none fires twice.
3. Elapsed time never goes backward, whatever the calendar does.
4. Every timer that I set is accounted for as fired, canceled or still pending.
5. A reported disturbance stays within my limits.
6. When I replay a reported disturbance, I get the problem that was reported.
7. A run always ends, even if my timers never let time advance.

# awkward

A virtual clock that runs timer-driven code under late firings, reordered ties, suspensions and jumps in the calendar clock. It's a package for Stet programs to use in their tests.

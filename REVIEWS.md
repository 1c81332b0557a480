# Reviews

## 2027-01-06, at 70242f1
**No bug found.**

### What was tried
- 4,000 random fires, over seeds, emergencies, rates from 1 to 10,000,000, handoffs and drivers in
  the kernel. Each printed what a build that skips no laps did, and its rows and columns added up.
- Up to 8 stops of each, most of them beside a kill, a restart, a panic, a reboot or the fire's end.
  The clock was exact, the story was the start of the whole one, and no account shrank with a later
  stop. A fire that was over by then printed the same as with no stop.
- 500 stopped comparisons, each row against its own `run`.
- 3,000 benches against the build that skips no laps, and the largest bench of each kind.
- Odd and out-of-range options, and an output that's full or closed. The exit codes were right.
- Speed. The slowest fire took 0.66 s, with four running at once. With no driver in the kernel, and
  with handoffs, the slow rates are the ones that README.md gives.
- 30,000 random sets of up to 16 programs, with and without skipping. They had huge words, servers
  that sleep, panics, and clocks near 2^60 and the end of time. None crashed or differed.

### For the owner to decide
NOTES.md allows both of these, so they aren't counted as bugs.

1. **A stopped run can tell of a restart that its report doesn't count.**
   `run --rate 35 --stop-after 92500` tells of three restarts, the last of them as
   `01:32.50  Kernel: restarted valves.` The report has 2 under `times`, and charges the valves
   12,798 of the 20,000 cycles. A student who checks by hand will find that the two disagree. It
   takes a stop on a tenth of a second, with that step under way. Should its news be left out?
2. **A stuck driver that still makes system calls is never killed.** One that received a call and
   then looped on `sleep_until` with a past time kept its caller waiting for the whole minute that
   was tried. A less urgent process never ran, and the kernel reported nothing. Two drivers that
   call each other also wait for good, in silence. No command line leads to either, but a student's
   own driver could. Should calls time out, or the kernel say so?

### What was called proved
`stet prove` still passed all 301 claims in a scratch copy that had these six slips together. The
committed program has none of them. README.md now says that these jobs are only tested.
- The kernel treats every `call` as a one-way `send`.
- It clears a waiting receiver's r0 and r4 just after delivering a message.
- It refuses every plain `reply`, even a good one.
- An exit doesn't end the process, and so wakes nobody.
- A sleeper's alarm is set for a time that never comes.
- Every number in the report's `all` column, including the grand total, is 1 too large.

# Reviews

## 2027-01-06, at 70242f1
**No bug found.**

### What was tried
- 4,000 random fires, over seeds, emergencies, rates from 1 to 10,000,000, handoffs and drivers in
  the kernel. Each printed what a build that skips no laps did, and its rows and columns added up.
- Up to 8 stops of each, most of them beside a kill, a restart, a panic, a reboot or the fire's end.
  The clock was exact, the story was the start of the whole one, and no account shrank with a later
  stop. A fire that was over by then printed the same as with no stop.
- 500 stopped comparisons, each row against its own `run`.
- 3,000 benches against the build that skips no laps, and the largest bench of each kind.
- Odd and out-of-range options, and an output that's full or closed. The exit codes were right.
- Speed. The slowest fire took 0.66 s, with four running at once. With no driver in the kernel, and
  with handoffs, the slow rates are the ones that README.md gives.
- 30,000 random sets of up to 16 programs, with and without skipping. They had huge words, servers
  that sleep, panics, and clocks near 2^60 and the end of time. None crashed or differed.

### For the owner to decide
NOTES.md allows both of these, so they aren't counted as bugs.

1. **A stopped run can tell of a restart that its report doesn't count.**
   `run --rate 35 --stop-after 92500` tells of three restarts, the last of them as
   `01:32.50  Kernel: restarted valves.` The report has 2 under `times`, and charges the valves
   12,798 of the 20,000 cycles. A student who checks by hand will find that the two disagree. It
   takes a stop on a tenth of a second, with that step under way. Should its news be left out?
2. **A stuck driver that still makes system calls is never killed.** One that received a call and
   then looped on `sleep_until` with a past time kept its caller waiting for the whole minute that
   was tried. A less urgent process never ran, and the kernel reported nothing. Two drivers that
   call each other also wait for good, in silence. No command line leads to either, but a student's
   own driver could. Should calls time out, or the kernel say so?

### What was called proved
`stet prove` still passed all 301 claims in a scratch copy that had these six slips together. The
committed program has none of them. README.md now says that these jobs are only tested.
- The kernel treats every `call` as a one-way `send`.
- It clears a waiting receiver's r0 and r4 just after delivering a message.
- It refuses every plain `reply`, even a good one.
- An exit doesn't end the process, and so wakes nobody.
- A sleeper's alarm is set for a time that never comes.
- Every number in the report's `all` column, including the grand total, is 1 too large.

## 2027-01-06, a second review, at 7a03a28
**One bug, in the scheduler.** It takes a student's own programs. No command line was found that
leads to it.

### Bug: a ready process can be starved by its equal
**Input.** Boot these with the default policy, and run for 60 seconds, which is 600,000,000 cycles.

    serving = assemble((edit code) => code.serve(2, (edit request) => {
      for _ in 0..36 { request.add(r0, 1) }
    }))
    asking = assemble((edit code) => code.forever((edit again) => again.call(2)))
    images: List<Image> = [
      Image { name: "server", priority: 2, grants: Grants(serves: [2]), program: serving },
      Image { name: "a", priority: 1, grants: Grants(calls: [2]), program: asking },
      Image { name: "b", priority: 1, grants: Grants(calls: [2]), program: asking },
    ]

**The right answer.** `a` and `b` make about as many calls as each other. They have the same program
and priority, and README.md says that "equals take turns of 5 ms". A test in src/kernel.tests is
named "a pair that hand off to each other still share the processor with an equal". No driver is
stuck here, and every call is answered, so it isn't the case that NOTES.md allows.

**What it did.** `b` didn't run one instruction in the whole minute, and there was no event. It's
the same whether or not laps are skipped.

| The server | Calls by `a` | Calls by `b` |
|-|-:|-:|
| 35 adds | 748,231 | 748,207 |
| **36 adds** | **1,493,726** | **0** |
| 37 adds | 744,000 | 743,947 |
| 36 adds, with handoffs off | 483,871 | 483,871 |

- The engine's own tank driver shows it too. Use `drivers.images(1000)[2]` as the server, and give
  each client 71 adds after its call. In a minute `a` makes 1,194,981 calls, and `b` never runs.
- Of the servers with 0 to 999 adds, eight left a client with no call between 1 s and 2 s: those
  with 36, 136, 261, 436, 636, 836, 886 and 918.

### What else was tried
- The first review compared the program with itself. This one compared 9,000 fires with a separate
  simulator in C, which runs one instruction at a time. Every line of the story, every account, the
  clock, the idle time and the round trips agreed. It was written after reading the code, so it
  would catch a slip, but not a wrong design.
- Those fires varied the rate, the handoffs, the drivers in the kernel, `--only` and the stop. Two
  thirds used seeds, picked from 60,000, in which emergencies fall in the same tenth of a second, or
  during a restart, or beside a reboot.
- The percentages of those reports, and the summaries of 2,200 stops from 1 to 200 ms, against exact
  arithmetic.
- Speed, at 95 rates for each of the 16 placements, with and without handoffs. The slowest fire took
  0.6 s, with three running at once. Each placement has one slow band, as README.md says.
- Repeated options, and numbers and names spelled in other ways. Nothing was wrong.

### For the owner to decide
**A percentage that's exactly halfway may round either way.** In
`run --calm --no-handoff --stop-after 2`, own work is 4.75% and prints as 4.8%, while idle is 59.15%
and prints as 59.1%. A student who checks by hand will get 59.2%. In the 2,200 short stops, 16
figures rounded a half down. No rule says how halves round, so this isn't counted as a bug.

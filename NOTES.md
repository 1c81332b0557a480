# Notes

## Rules that must always hold
1. No process reads or changes memory or a device, or uses an endpoint, that it wasn't granted. A
   driver in the kernel is granted every page, but only its own endpoints.
2. A call is answered at most once, and only by the driver that received it.
3. No process is lost. A live one is running, ready, asleep or waiting on a message, and never on a
   dead process. When a server is killed or exits, its callers and one-way senders get an error,
   whether they had been received, were still queued, or come while it's dead. A panic ends them
   instead.
4. The cycles charged add up exactly to the machine's clock, across panics too, and the report shows
   them all.
5. No process runs while a more urgent one is ready, and a waiting receiver gets the processor
   directly whenever that allows, unless handoffs are off.
6. Ready equals take turns, whatever servers they call. Equal clients of a server each wait at most
   5 ms for each of the others, and 1 ms more for the calls that are under way. README.md gives the
   limit, when a more urgent process interrupts them.
7. Passing a message never allocates.
8. Skipping the laps of a loop changes nothing but the speed.
9. No running process can crash the simulator.
10. Only a driver in the kernel can panic the machine, and an isolated process is killed alone.
11. No call, reply object, alarm or word stored before a panic has any effect after the reboot.
12. Up to its stop, a run goes exactly as it would have without `--stop-after`. Its story, but for
    the last line, is the start of the whole run's, and tells only of steps that finished. A fire
    that's out or lost by the stop, even at that moment, prints what it would without one.

## Other rules
These are the ones that neither SPEC.md nor README.md gives.

### Processes and messages
- There's room for 16 processes, each with one thread, and 16 endpoints, each with one server.
- An endpoint's senders are received by priority, and then in order of arrival. A server doesn't
  inherit its caller's priority.
- A bad answer neither kills the server nor panics the machine. `reply` reports it in `status`, and
  `reply_and_receive` drops it and goes on to receive.
- A process that exits causes no panic, and isn't restarted except by a reboot. One that's killed
  restarts with its registers cleared and its memory and devices as it left them, unless a panic
  comes first.
- A handoff passes on the rest of the time slice. A turn ends with that slice, or once a ready equal
  has been first in line for 5 ms, whoever ran in that time. A receiver whose turn is over still
  gets its handoff, and then pays for the timer and goes behind its equals.

### Charges
- A process pays for its own traps, for getting the processor, and for its own alarm, death and
  restart. A driver in the kernel pays for no trap even when it faults, a reboot charges no timer,
  and idle cycles belong to nobody.
- An isolated process pays for a space switch unless it was the last isolated process to have the
  processor.

### Time
- After a reboot, the programs' clock counts from the end of the restarts. The story, the report and
  `--stop-after` go by the whole run's.
- What a sensor or an emergency puts in a device while the machine is down is there at the reboot.
- The machine stops for good at cycle 9 × 10^18, after 28,000 years, so an alarm for a later time
  never rings.
- The control loop's period is rounded down to whole cycles, so `--rate 3000` asks for 3,000.3
  passes.

### Stops
- `--stop-after` takes 1 to 3,600,000 ms. An alarm that's due at that moment doesn't ring, a round
  trip that's cut short isn't counted, and stopping costs nothing.
- Each whole tenth of a second up to the stop moves the water and the fire, and a part of one
  doesn't. A tenth is told in full, unless a step that has news is under way both then and at the
  stop. The rest of that tenth's lines are then left out along with the news.
- `compare` counts only the kills and panics that each fire's story tells.

### The command
- The same options always give the same output.
- It exits with 0 for help or a report, even if the house is lost, with 2 for a bad command line,
  and with 3 if any of its output was lost.

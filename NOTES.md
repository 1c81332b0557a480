# Notes

## Rules that must always hold
1. No process reads or changes memory or a device, or uses an endpoint, that it wasn't granted. A
   driver in the kernel is granted every page, but only its own endpoints.
2. A call is answered at most once, and only by the driver that received it.
3. A caller whose driver dies is woken with an error, unless a panic ends the caller too. Nobody is
   left waiting on a dead driver.
4. The cycles charged add up exactly to the machine's clock, across panics too, and the report shows
   them all.
5. No process runs while a more urgent one is ready, and a waiting receiver gets the processor
   directly whenever that allows.
6. Passing a message never allocates.
7. Skipping the laps of a loop changes nothing but the speed.
8. No process is lost. A live one is running, ready, asleep or waiting on a message.
9. No running process can crash the simulator.
10. No call, reply object, alarm or word stored before a panic has any effect after the reboot.
11. Only a driver in the kernel can panic the machine. An isolated process is killed alone.
12. Up to its stop, a run goes exactly as it would have without `--stop-after`. Its story, but for
    the last line, is the start of the whole run's, and tells only of steps that finished.
13. Ready equals take turns, whatever servers they call. A client waits at most 5 ms for each other
    client of its priority, and 1 ms more.

## Other rules
- A process has exactly one thread.
- "A caller whose driver dies" covers a caller that the driver had received, one that was still
  queued, and one that calls before the driver has been restarted.
- A process pays for its own traps, for getting the processor, and for its own alarm, death and
  restart. Idle cycles belong to nobody.
- An endpoint has one server. Its senders are received by priority, and then in order of arrival.
- One-way senders get the same error as callers when the server dies, or exits.
- A process that exits isn't restarted, except by a reboot. One that's killed is, with its registers
  cleared and its memory and devices as it left them, unless a panic comes first.
- A driver in the kernel pays for no trap, even when it faults, and for no space switch. An isolated
  process pays for a space switch unless it was the last isolated process to have the processor.
- Whatever would kill a driver in the kernel panics the machine. An exit or a bad answer doesn't.
- In a panic each live process pays one teardown, and all memory and devices become 0. After 10 idle
  seconds every process pays one restart and no timer, and all start as at the first boot.
- Programs read and sleep by a clock that counts from the end of the last reboot's restarts, and
  calls are numbered from 1 again. The story and the report cover the whole run.
- What a sensor or an emergency puts in a device while the machine is down is there at the reboot.
- A bad answer doesn't kill the server. `reply` reports it in `status`, and `reply_and_receive`
  drops it and goes on to receive.
- A server doesn't inherit its caller's priority. After a handoff it uses the rest of the caller's
  time slice, and a process that loses the processor goes behind its equals.
- A turn ends with its time slice, or once a ready equal has been first in line for 5 ms, whoever
  ran in that time. A receiver whose turn is over still gets its handoff, and then pays for the
  timer and goes behind its equals. A process with no ready equal has only the slice to keep to.
- The machine stops for good at cycle 9 × 10^18, after 28,000 years, so an alarm for a later time
  never rings.
- There's room for 16 processes and 16 endpoints.
- The control loop's period is rounded down to whole cycles, so `--rate 3000` asks for 3,000.3
  passes.
- `--stop-after` takes 1 to 3,600,000 ms of the story's time, and the report's clock then reads
  exactly that. An alarm that's due at that moment doesn't ring, and stopping costs nothing.
- A step that's under way at the stop is charged the cycles that it has had, and doesn't finish: its
  round trip isn't counted, and its news isn't told. `times` leaves out a charge that was cut short.
- A part of a tenth of a second doesn't move the water or the fire. Every tenth up to the stop does,
  and is told in full, unless a step that has news is under way both then and at the stop. The story
  then ends just before that news, without the rest of that tenth's lines.
- A fire that's out or lost by the stop, even at that moment, prints what it would without one.
- For a stopped fire, `compare` shows the share of the house that's left, and counts the kills and
  panics that its story tells.
- The same options always give the same output. A run or a comparison exits with 0 even if the house
  is lost, with 2 for a bad command line, and with 3 if its output was lost. Help exits with 0, or
  with 3 if it was lost.

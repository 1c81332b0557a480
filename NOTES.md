# Notes

## Open questions about the spec
- SPEC.md speaks of both threads and processes. Here each process has exactly one thread.
- "A caller whose driver dies" is read widely. It covers a caller that the driver had received, one
  that was still queued, and one that calls before the driver has been restarted.
- Should a driver that's stuck, but not dead, be killed too? The watchdog only catches one that makes
  no traps. One that spins on a trap, or loses its reply object, blocks its callers for good, and
  the first kind also starves everyone less urgent. The alternative is a time limit on each call.
- Should a server run at its caller's priority? It doesn't, so a busy process whose priority is
  between the two holds up the caller for as long as it's busy. Of the engine's processes only the
  panel is less urgent than its client.

## Rules that must always hold
1. No process reads or changes memory or a device, or uses an endpoint, that it wasn't granted.
2. A call is answered at most once, and only by the driver that received it.
3. A caller whose driver dies is woken with an error. Nobody is left waiting on a dead driver.
4. The cycles charged add up exactly to the machine's clock, and the report shows them all.
5. No process runs while a more urgent one is ready, and a waiting receiver gets the processor
   directly whenever that allows.
6. Passing a message never allocates.
7. Skipping the laps of a loop changes nothing but the speed.
8. No process is lost. A live one is running, ready, asleep or waiting on a message.
9. No running process can crash the simulator.

## Other rules
- A process pays for its own traps, for getting the processor, and for its own alarm, death and
  restart. Idle cycles belong to nobody.
- An endpoint has one server. Its senders are received by priority, and then in order of arrival.
- One-way senders get the same error as callers when the server dies, or exits.
- A process that exits isn't restarted. One that's killed always is, with its registers cleared and
  its memory and devices as it left them.
- A bad answer doesn't kill the server. `reply` reports it in `status`, and `reply_and_receive` drops
  it and goes on to receive.
- Calls have no timeout. A live driver that never answers, or a cycle of calls, blocks its callers
  for good. The engine's drivers have neither.
- A server doesn't inherit its caller's priority. After a handoff it uses the rest of the caller's
  time slice, and a process that loses the processor goes behind its equals.
- The machine stops for good at cycle 9 × 10^18, after 28,000 years, so an alarm for a later time
  never rings.
- There's room for 16 processes and 16 endpoints.
- The control loop's period is rounded down to whole cycles, so `--rate 3000` asks for 3,000.3
  passes.
- The same options always give the same output. A run exits with 0 even if the house is lost, with 2
  for a bad command line, and with 3 if its output was lost.

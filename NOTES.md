# Notes

## Open questions about the spec
- SPEC.md speaks of both threads and processes. Here each process has exactly one thread.
- "A caller whose driver dies" is read widely. It covers a caller that the driver had received, one
  that was still queued, and one that calls before the driver has been restarted.

## Rules that must always hold
1. No process reads or changes memory or a device that it wasn't granted.
2. A call is answered at most once, and only by the driver that received it.
3. A caller whose driver dies is woken with an error. Nobody is left waiting on a dead driver.
4. The cycles charged add up exactly to the machine's clock.
5. No process runs while a more urgent one is ready, and a waiting receiver gets the processor
   directly whenever that allows.
6. Passing a message never allocates.

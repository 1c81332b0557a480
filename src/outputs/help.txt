usage: fire-engine COMMAND
Simulates a microkernel that runs a fire engine, and reports what its crossings cost.
  run      play out a fire
  compare  play the same fire with different drivers in the kernel
  bench    pass messages between one client and one server
  -h, --help

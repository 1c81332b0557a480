usage: fire-engine run [options]
play out a fire
  --seed N          decides when the emergencies happen (1 by default)
  --only NAME       have this emergency, and not all of them (one of hose-burst, hydrant-fails, flare-up, pump-sensor, valve-jam, tank-sensor, tank-echo) (can be repeated)
  --calm            have no emergencies
  --rate HZ         passes of the control loop in a second (1 to 10000000) (1000 by default)
  --no-handoff      always go through the ready queue
  --stop-after MS   stop this many milliseconds after the engine arrives (1 to 3600000)
  --in-kernel NAME  move this driver into the kernel (one of pump, valves, tank, panel, all) (can be repeated)
  -h, --help

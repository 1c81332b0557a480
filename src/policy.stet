// The kernel's settings. The times are in cycles.
import ./ledger { cycles_per_second }

pub const longest_span = 3600 * cycles_per_second

type Span = Int where 1 <= it <= longest_span

pub data Policy {
  allows_handoff: Bool = true,
  time_slice: Span = cycles_per_second / 200,

  // A process that uses this many cycles of its own without a trap is taken to be hung.
  watchdog_limit: Span = cycles_per_second / 50,

  // How long a process that was killed stays dead.
  restart_delay: Span = cycles_per_second / 4,

  // How long the machine is idle after a panic.
  reboot_delay: Span = 10 * cycles_per_second,
}

// What every part of the machine needs to know about a process.

// The kernel's tables have a fixed size, so that it never allocates once it has booted.
pub const max_processes = 16

pub type ProcessId = Int where 0 <= it < max_processes

// A higher priority is more urgent.
pub type Priority = u8

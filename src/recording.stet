// What one lap of the machine does to registers and memory. Its times count from the lap's start.
import ./bounded { Bounded }
import ./dataflow { Dataflow, Node, Term }
import ./grants { Word, page_size }
import ./instructions { Register }
import ./memory { Address, DeviceAddress, first_device_page, word_count }
import ./process { ProcessId }

// A lap that needs more room than this isn't skipped.
pub const max_cells = 96
pub const max_device_accesses = 32

const first_device = first_device_page * page_size

// Something that holds a word.
pub type Cell =
  | clock
  | latest_call(ProcessId)  // The reply object of the last call that the process made.
  | register(ProcessId, Register)
  | word(Address)

// A cell that the lap touches.
pub data Touched {
  cell: Cell = :clock,

  // This stands for what the cell held at the start, if the lap reads it before it writes it.
  input: Node? = none,

  // What it holds at the end, and who wrote that, if anyone did.
  term: Term = Term {},
  writer: ProcessId? = none,
}

// An instruction takes effect before a deadline if it begins before it, so that's the time in
// these.
pub data Load { address: DeviceAddress = first_device, time: Int = 0, node: Node = 0 }
pub data Store { address: DeviceAddress = first_device, time: Int = 0, term: Term = Term {} }

pub type Recording {
  pub flow: Dataflow = Dataflow.new(),
  pub cells: Bounded<Touched, max_cells> = Bounded(Touched {}),

  // A sensor is a device's register that the lap never stores to. These are inputs too.
  pub sensor_loads: Bounded<Load, max_device_accesses> = Bounded(Load {}),

  // The stores to devices, in order, and how many there are up to each register's last.
  stores: Bounded<Store, max_device_accesses> = Bounded(Store {}),
  stores_through: [u8; word_count - first_device] = [0; word_count - first_device],
}

pub fn Recording.new() -> Recording { Recording {} }

pub fn Recording.add_store(edit self, store: Store) {
  @flow.keep(store.term)
  @stores.push(store)
  @stores_through[store.address - first_device] = u8(@stores.size)
}

pub inline fn Recording.is_sensor(self, address: DeviceAddress) -> Bool {
  @stores_through[address - first_device] == 0
}

// Returns the last word that the current lap stores in the register before that time, if any.
pub inline fn Recording.stored_before(self, address: DeviceAddress, time: Int) -> Word? {
  for store in reverse @stores.items()[..@stores_through[address - first_device]] {
    if store.time < time and store.address == address { return @flow.value(store.term) }
  }

  none
}

// Returns what the last lap that was made left in the register.
pub inline fn Recording.stored_by_last_lap(self, address: DeviceAddress) -> Word {
  require not @is_sensor(address)

  @flow.last_value(@stores.items()[@stores_through[address - first_device] - 1].term)
}

// Has the loads from that time on read the sensors as they are in these words of memory.
pub inline fn Recording.read_sensors(edit self, words: [Word; word_count], from_time: Int) {
  for load in @sensor_loads.items() {
    if load.time >= from_time { @flow.set(load.node, words[load.address]) }
  }
}

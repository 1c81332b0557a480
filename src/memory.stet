// The machine's address space. The low pages are RAM, and each of the others holds the registers of
// one device, so one check guards both.
import ./grants { Grants, Page, Word, page_count, page_size }

pub const first_device_page = 24
pub const word_count = page_count * page_size

pub type Address = Int where 0 <= it < word_count
pub type DeviceAddress = Int where first_device_page * page_size <= it < word_count

pub type Memory { pub readonly words: [Word; word_count] = [0; word_count] }

pub fn Memory.new() -> Memory { Memory {} }

pub fn start_of(page: Page) -> Address { page * page_size }

pub fn is_device(address: Word) -> Bool { address >= first_device_page * page_size }

pub spec fn may_read(grants: Grants, address: Int) -> Bool {
  0 <= address < word_count and grants.pages[address / page_size] is :read_only | :read_write
}

pub spec fn may_write(grants: Grants, address: Int) -> Bool {
  0 <= address < word_count and grants.pages[address / page_size] is :read_write
}

// Whether every word that a process with these grants can't write is as it was.
pub spec fn stays_within(grants: Grants, before: Memory, after: Memory) -> Bool {
  every address in 0..word_count {
    may_write(grants, address) or after.words[address] == before.words[address]
  }
}

// Whether two memories agree on every word that a process with these grants can read.
pub spec fn look_alike(grants: Grants, one: Memory, another: Memory) -> Bool {
  every address in 0..word_count {
    if may_read(grants, address) { one.words[address] == another.words[address] }
  }
}

// Returns none if the address isn't granted.
pub fn Memory.load(self, grants: Grants, address: Word) -> Word? {
  claim (result is not none) == may_read(grants, address)
  claim if result is some(word) { word == @words[address] }

  if not 0 <= address < word_count { return none }
  if grants.pages[address / page_size] is :denied { return none }
  @words[address]
}

// Returns false if the address isn't granted.
pub fn Memory.store(edit self, grants: Grants, address: Word, word: Word) -> Bool {
  claim result == may_write(grants, address)
  claim every other in 0..word_count {
    @words[other] == if result and other == address { word } else { old @words[other] }
  }

  if not 0 <= address < word_count { return false }
  if grants.pages[address / page_size] is not :read_write { return false }
  @words[address] = word
  true
}

// This is the hardware's side of a register. No instruction leads here.
pub fn Memory.set_device_register(edit self, address: DeviceAddress, word: Word) {
  @words[address] = word
}

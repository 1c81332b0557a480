// A queue of processes, lowest rank first, and in order of arrival within a rank. The ready queue,
// the endpoints and the timer all use it.
import ./process { Priority, ProcessId, max_processes }

pub data Entry { process: ProcessId = 0, rank: Int = 0 }

// The front is at the end of the array, so looking at it and taking it both take constant time.
pub type Queue {
  pub readonly entries: [Entry; max_processes] = [Entry {}; max_processes],
  pub readonly size: Size = 0,
} where size <= max_processes
  // Nobody has a lower rank than those ahead of it.
  claim every i in 0..@size {
    every j in i..@size { @entries[j].rank <= @entries[i].rank }
  }

  // Nobody is in it twice, so there's always room for one that isn't in it.
  claim every process in 0..max_processes { @places(process) <= 1 }

pub spec fn Queue.waiting(self) -> [Entry] { @entries[..@size] }

// How many times the process is in the queue.
pub spec fn Queue.places(self, process: Int) -> Int {
  @waiting().count(entry => entry.process == process)
}

pub fn Queue.new() -> Queue { Queue {} }

// The rank that puts more urgent processes first.
pub fn by_urgency(priority: Priority) -> Int { -Int(priority) }

pub fn Queue.first(self) -> Entry? {
  if @size == 0 { none } else { @entries[@size - 1] }
}

pub fn Queue.add(edit self, process: ProcessId, rank: Int) {
  proved require @places(process) == 0
  claim never panics
  claim @size == old @size + 1
  claim every entry in @waiting() {
    entry == Entry { process, rank } or (old self).waiting().has(entry)
  }

  // Nobody is lost or doubled.
  claim every other in 0..max_processes {
    @places(other) == (old self).places(other) + Int(other == process)
  }

  // It goes behind all whose rank is no higher, and the others keep their order.
  spec before = (old self).waiting()
  spec behind = before.count(entry => entry.rank > rank)
  claim @waiting() == before[..behind] + [Entry { process, rank }] + before[behind..]

  proof has_room(before, process, max_processes)
  var at = @size
  while at > 0 and @entries[at - 1].rank <= rank {
    @entries[at] = @entries[at - 1]
    at -= 1
  }

  @entries[at] = Entry { process, rank }
  @size += 1
  prove @waiting() == before[..at] + [Entry { process, rank }] + before[at..]
  prove before[..at].count(entry => entry.rank > rank) == at
  prove before[at..].count(entry => entry.rank > rank) == 0
}

// Below any limit, there's at most one entry for each id, and none for the absent one.
proof fn has_room(waiting: [Entry], absent: ProcessId, limit: Int) {
  require 0 <= limit <= max_processes
  require every process in 0..max_processes {
    waiting.count(entry => entry.process == process) <= Int(process != absent)
  }

  claim waiting.count(entry => entry.process < limit) <= limit - Int(absent < limit)

  if limit > 0 {
    has_room(waiting, absent, limit - 1)
    prove waiting.count(entry => entry.process < limit)
      == waiting.count(entry => entry.process < limit - 1)
        + waiting.count(entry => entry.process == limit - 1)
  }
}

pub fn Queue.pop(edit self) -> ProcessId? {
  // It takes the one at the front, and nobody else.
  claim result == (old self).waiting().last()?.process
  claim @waiting() == (old self).waiting()[..max(old @size - 1, 0)]
  claim every process in 0..max_processes {
    @places(process) == (old self).places(process) - Int(result == process)
  }

  front = try @first()
  @size -= 1
  front.process
}

// Whether the same processes are waiting, with the same ranks.
pub inline fn Queue.is_like(self, other: Queue) -> Bool {
  @entries[..@size] == other.entries[..other.size]
}

// Returns the rank of whoever has this many ahead of it.
pub fn Queue.rank_after(self, ahead: Size) -> Int? {
  if ahead < @size { @entries[@size - 1 - ahead].rank } else { none }
}

// If this is like the earlier queue, except that some at the front have had the amount added to
// their ranks, returns how many have.
pub fn Queue.count_moved(self, earlier: Queue, amount: Int) -> Size? {
  claim if result is some(count) {
    count <= @size and @size == earlier.size and every i, entry in @waiting() {
      entry.process == earlier.entries[i].process
        and entry.rank == earlier.entries[i].rank + if i < @size - count { 0 } else { amount }
    }
  }

  if @size != earlier.size { return none }

  var moved: Size = 0
  for i in 0..@size {
    (now, then) = (@entries[i], earlier.entries[i])
    if moved == 0 and now == then { continue }
    if now.process != then.process or i128(now.rank) - then.rank != amount { return none }
    moved += 1
  }

  moved
}

// Has the first few leave in turn, and arrive again with the amount added to their ranks.
pub fn Queue.postpone(edit self, count: Size, amount: Int) {
  require count <= @size
  claim every process in 0..max_processes { @places(process) == (old self).places(process) }

  for _ in 0..count {
    front = @entries[@size - 1]
    @size -= 1
    @add(front.process, front.rank + amount)
  }
}

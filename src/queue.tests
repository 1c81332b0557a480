pub fn expect_alike(one: Queue, another: Queue) {
  expect one.entries[..one.size] == another.entries[..another.size]
}

test "processes leave in the order of a stable sort" (priorities: [Priority; max_processes]) {
  var queue = Queue.new()
  for process, priority in priorities { queue.add(process, by_urgency(priority % 4)) }

  expected = List.filled_by(max_processes, i => i).sorted_by(i => 3 - priorities[i] % 4)
  for process in expected { expect queue.pop() == process }
  expect queue.pop() is none
}

test "postponed processes go behind any that were already due at their new time" {
  var earlier = Queue.new()
  for process, rank in [10, 12, 40] { earlier.add(process, rank) }
  var queue = copy earlier
  queue.postpone(2, 5)
  expect queue.count_moved(earlier, 5) == 2 and queue.count_moved(earlier, 6) is none
  expect queue.rank_after(2) == 40 and queue.rank_after(3) is none

  queue.postpone(2, 25)
  for process in [2, 0, 1] { expect queue.pop() == process }
}

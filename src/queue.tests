test "processes leave in the order of a stable sort" (priorities: [Priority; max_processes]) {
  var queue = Queue.new()
  for process, priority in priorities { queue.add(process, by_urgency(priority % 4)) }

  expected = List.filled_by(max_processes, i => i).sorted_by(i => 3 - priorities[i] % 4)
  for process in expected { expect queue.pop() == process }
  expect queue.pop() is none
}

test "a grant ends exactly at its page's edges" {
  grants = Grants(writes: [1])
  var memory = Memory.new()
  expect memory.store(grants, 64, 7) and memory.store(grants, 127, 8)
  expect memory.load(grants, 64) == 7 and memory.load(grants, 127) == 8

  outside = each(63, 128, -1, -64, word_count, word_count + 64, Int.min_value(), Int.max_value())
  expect memory.load(grants, outside) is none and not memory.store(grants, outside, 9)
}

test "a page can be shared with a process that may only read it" {
  var memory = Memory.new()
  reader = Grants(reads: [0])
  expect memory.store(Grants(writes: [0]), 5, 42)
  expect not memory.store(reader, 5, 0)
  expect memory.load(reader, 5) == 42
}

test "a device can't be read without a grant" {
  var memory = Memory.new()
  sensor = start_of(first_device_page)
  memory.set_device_register(sensor, 700)
  expect is_device(sensor) and not is_device(sensor - 1)
  expect memory.load(Grants(reads: [first_device_page]), sensor) == 700
  expect memory.load(Grants(writes: [first_device_page + 1]), sensor) is none
}

import ./instructions { r, r0 }

// `driver` serves endpoint 0. `bob` and `cat` are more urgent than `ann`.
const driver = 0
const ann = 1
const bob = 2
const cat = 3

data Bench { exchange: Exchange, contexts: Contexts }

fn Bench.new() -> Bench {
  var priorities = [Priority(0); max_processes]
  priorities[..4].copy_from([9, 1, 2, 2])
  var servers: [ProcessId?; endpoint_count] = [none; endpoint_count]
  servers[0] = driver
  var exchange = Exchange.new(priorities, servers)
  for process in 0..4 { exchange.start(process) }
  Bench { exchange, contexts: [Context {}; max_processes] }
}

fn Bench.call(edit self, caller: ProcessId) -> Sent {
  @exchange.send(caller, 0, true, edit @contexts)
}

fn Bench.receive(edit self) -> Received { @exchange.receive(driver, 0, edit @contexts) }

// Has the driver take a call, and returns its reply object.
fn Bench.open_call(edit self, caller: ProcessId) -> Word {
  _ = @call(caller)
  _ = @receive()
  @contexts[driver].get(reply_object)
}

fn Bench.answer(edit self, name: Word, server: ProcessId = driver) -> ProcessId? {
  @contexts[server].set(reply_object, name)
  @exchange.reply(server, edit @contexts)
}

pub fn expect_alike(one: Exchange, another: Exchange) {
  expect one.states == another.states and one.calls_made == another.calls_made
  for endpoint, senders in one.senders { queue.expect_alike(senders, another.senders[endpoint]) }
}

test "four registers cross each way, and no others" {
  var bench = Bench.new()
  bench.contexts[ann].registers[..6].copy_from([1, 2, 3, 4, 5, 6])
  expect bench.receive() == :nothing and bench.call(ann) == :delivered(driver)
  expect bench.contexts[driver].registers[..6] == [1, 2, 3, 4, 0, 0]

  bench.contexts[driver].set(r0, 10)
  bench.contexts[driver].set(r(4), 11)
  expect bench.exchange.reply(driver, edit bench.contexts) == ann
  expect bench.contexts[ann].registers[..6] == [10, 2, 3, 4, 5, 6]
}

test "senders wait, and are received by priority and then in order" {
  var bench = Bench.new()
  for sender in [ann, cat, bob] {
    expect bench.exchange.send(sender, 0, false, edit bench.contexts) == :queued
  }

  for sender in [cat, bob, ann] { expect bench.receive() == :message(sender) }
  expect bench.contexts[driver].get(reply_object) == no_reply and bench.answer(no_reply) is none
}

test "a reply object is good once, even if the caller is waiting again" {
  var bench = Bench.new()
  first = bench.open_call(ann)
  expect bench.answer(first) == ann
  expect bench.answer(first) is none

  second = bench.open_call(ann)
  expect bench.answer(first) is none and bench.contexts[driver].get(status) == Status.bad_reply.code
  expect bench.answer(second) == ann
}

test "calls can be answered out of order, but only by the driver that received them" {
  var bench = Bench.new()
  anns = bench.open_call(ann)
  bobs = bench.open_call(bob)
  expect bench.answer(anns, server: cat) is none
  expect bench.answer(bobs) == bob and bench.answer(anns) == ann
}

test "a queued call can't be answered by guessing its name" {
  var bench = Bench.new()
  expect bench.call(ann) == :queued
  expect bench.answer(each(max_processes + ann, -1, Int.min_value(), Int.max_value())) is none
}

test "a death wakes everyone who was waiting, and a restart doesn't bring their calls back" {
  var bench = Bench.new()
  name = bench.open_call(ann)
  expect bench.call(bob) == :queued
  expect bench.exchange.send(cat, 0, false, edit bench.contexts) == :queued

  expect bench.exchange.kill(driver, edit bench.contexts)[..5] == [false, true, true, true, false]
  for waiter in [ann, bob, cat] {
    expect bench.contexts[waiter].get(status) == Status.driver_dead.code
    expect bench.call(waiter) == :driver_dead
  }

  bench.exchange.start(driver)
  expect bench.answer(name) is none and bench.receive() == :nothing
}

test "an endpoint that nobody serves refuses a call" {
  var bench = Bench.new()
  expect bench.exchange.send(ann, 1, true, edit bench.contexts) == :driver_dead
}

test "exchanges are alike only if everyone has the same state, and the same place in a queue" {
  var one = Bench.new(), another = Bench.new(), idle = Bench.new()
  expect idle.receive() == :nothing and not idle.exchange.is_like(one.exchange, 4)

  for caller in [bob, cat] { expect one.call(caller) == :queued }
  for caller in [cat, bob] { expect another.call(caller) == :queued }
  expect one.exchange.is_like(one.exchange, 4) and not one.exchange.is_like(another.exchange, 4)
}

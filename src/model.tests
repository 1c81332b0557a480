// A slow and plain version of the whole machine, for kernel_model.tests to compare with. It shares
// the kernel's types and its price list, and none of its logic. It runs one instruction at a time,
// keeps its queues as lists in order of arrival, and has real reply objects.
import ./grants { Access }
import ./instructions { Operand, Syscall }
import ./kernel { Event, Image }
import ./ledger { Cost }
import ./policy { Policy }
import ./processor { Fault }

pub data Thread {
  registers: [Int; 16] = [0; 16],
  position: Int = 0,
  is_dead: Bool = false,
  receiving_on: Int? = none,
  spent_since_trap: Int = 0,
  calls_made: Int = 0,
}

pub data Sender { process: Int, endpoint: Int, reply_name: Int }
pub data Reply { name: Int, caller: Int, holder: Int }
pub data Alarm { process: Int, time: i128 }

pub data Model {
  images: List<Image>,
  policy: Policy,
  threads: List<Thread>,
  ready: List<Int>,
  words: List<Int> = List.filled(2048, 0),
  running: Int? = none,
  last_isolated: Int? = none,
  slice_ends: Int = 0,

  // For each priority, when the turn began that its ready processes are waiting on.
  turn_began: Map<Int, Int> = Map(),
  senders: List<Sender> = [],
  replies: List<Reply> = [],
  alarms: List<Alarm> = [],
  clock: Int = 0,
  time_zero: Int = 0,
  down_until: Int? = none,
  charges: Map<(Int, Cost), Int> = Map(),
  events: List<(Int, Event)> = [],

  // No cycle after this time is charged for.
  stops_at: Int = Int.max_value(),
}

pub fn Model.new(images: [Image], policy: Policy) -> Model {
  threads = List.filled(images.size, Thread {})
  Model { images: copy images, policy, threads, ready: List.filled_by(images.size, i => i) }
}

pub fn Model.run_until(edit self, deadline: Int) {
  while @clock < deadline {
    if @down_until is some(time) {
      if @clock < time { @clock = min(time, deadline) } else { @reboot() }
    } else if @alarms.find_min_by(alarm => alarm.time) is some(at) and @alarms[at].time <= @clock {
      @ring(@alarms.remove(at).process)
    } else if @running is some(process) {
      @continue_with(process)
    } else if @ready.find_min_by(process => -@priority(process)) is some(at) {
      next = @ready.remove(at)
      @give_processor(next, :schedule)
      @turn_began[@priority(next)] = @clock
      @slice_ends = @clock + @policy.time_slice
    } else {
      @clock = Int(min(i128(deadline), @alarms.map(alarm => alarm.time).min() else deadline))
    }
  }
}

fn Model.priority(self, process: Int) -> Int { @images[process].priority }
fn Model.note(edit self, event: Event) { @events.push((@clock, event)) }

fn Model.pay(edit self, process: Int, cost: Cost) {
  @charges.get_or_insert((process, cost), 0) += (@stops_at - @clock).clamp(0, cost.cycles)
  @clock += cost.cycles
  if not cost.is_crossing { @threads[process].spent_since_trap += cost.cycles }
}

fn Model.give_processor(edit self, process: Int, way: Cost) {
  @pay(process, way)
  @running = process
  if @images[process].is_in_kernel { return }
  if @last_isolated != process { @pay(process, :space_switch) }
  @last_isolated = process
}

fn Model.pay_for_trap(edit self, process: Int) {
  if not @images[process].is_in_kernel { @pay(process, :trap) }
}

fn Model.has_ready_equal(self, process: Int) -> Bool {
  @ready.any(other => @priority(other) == @priority(process))
}

fn Model.make_ready(edit self, process: Int) {
  if not @has_ready_equal(process) { @turn_began[@priority(process)] = @clock }
  @ready.push(process)
}

fn Model.has_had_its_turn(self, process: Int) -> Bool {
  if not @has_ready_equal(process) { return false }
  began = @turn_began.get(@priority(process)) else panic("its equal was made ready")
  @clock - began >= @policy.time_slice
}

fn Model.step_aside(edit self) {
  if @running.take() is some(process) { @make_ready(process) }
}

fn Model.wake(edit self, process: Int) {
  if @running is some(current) and @priority(current) < @priority(process) { @step_aside() }
  @make_ready(process)
}

fn Model.wake_with_message(edit self, process: Int) {
  var rivals = copy @ready
  if @running is some(current) { rivals.push(current) }
  if @policy.allows_handoff and rivals.all(rival => @priority(rival) <= @priority(process)) {
    @step_aside()
    @give_processor(process, :handoff)
  } else {
    @wake(process)
  }
}

fn Model.ring(edit self, process: Int) {
  @pay(process, :timer)
  if @threads[process].is_dead {
    @pay(process, :restart)
    @threads[process] = Thread { calls_made: @threads[process].calls_made }
    @note(:restarted(process))
  }

  @wake(process)
}

fn Model.continue_with(edit self, process: Int) {
  if @threads[process].spent_since_trap >= @policy.watchdog_limit {
    @pay(process, :timer)
    @end(process, :hung)
  } else if @clock >= @slice_ends or @has_had_its_turn(process) {
    @pay(process, :timer)
    @step_aside()
  } else {
    @execute(process) catch fault { @end(process, fault) }
  }
}

fn Model.value(self, process: Int, operand: Operand) -> Int {
  match operand {
    :register(register) => @threads[process].registers[register.number]
    :constant(word) => word
  }
}

fn Model.fault(edit self, process: Int, fault: Fault) -> Fault {
  @pay_for_trap(process)
  fault
}

fn Model.execute(edit self, process: Int) {
  @pay(process, :instruction)
  instruction = @images[process].program.get(@threads[process].position)
    else fail @fault(process, :past_the_end)

  @threads[process].position += 1
  pages = if @images[process].is_in_kernel {
    [Access.read_write; 32]
  } else {
    @images[process].grants.pages
  }

  before = @threads[process].registers
  match instruction {
    :move(to, x) => @set(process, to.number, @value(process, x))
    :add(to, x) => @set(process, to.number, i128(before[to.number]) + @value(process, x))
    :subtract(to, x) => @set(process, to.number, i128(before[to.number]) - @value(process, x))
    :multiply(to, x) => @set(process, to.number, i128(before[to.number]) * @value(process, x))
    :divide(to, x) => {
      if @value(process, x) == 0 { fail @fault(process, :divide_by_zero) }
      @set(process, to.number, i128(before[to.number]) / @value(process, x))
    }
    :load(to, x) => {
      address = @value(process, x)
      if pages.get(address.floor_div(64)) is none | some(:denied) {
        fail @fault(process, :bad_read(address))
      }

      @set(process, to.number, @words[address])
      if address >= 1536 { @pay(process, :device) }
    }
    :store(x, from) => {
      address = @value(process, x)
      if pages.get(address.floor_div(64)) is not some(:read_write) {
        fail @fault(process, :bad_write(address))
      }

      @words[address] = @value(process, from)
      if address >= 1536 { @pay(process, :device) }
    }
    :read_clock(to) => @set(process, to.number, @clock - @time_zero)
    :jump(target) => @threads[process].position = target
    :jump_unless(left, comparison, right, target) => {
      (a, b) = (before[left.number], @value(process, right))
      holds = (a < b and comparison is :less | :less_or_equal | :not_equal)
        or (a == b and comparison is :equal | :less_or_equal | :greater_or_equal)
        or (a > b and comparison is :greater | :greater_or_equal | :not_equal)

      if not holds { @threads[process].position = target }
    }
    :trap(syscall) => @trap(process, syscall)
  }
}

fn Model.set(edit self, process: Int, register: Int, exact: i128) {
  @threads[process].registers[register] = Int.wrap(exact)
}

fn Model.trap(edit self, process: Int, syscall: Syscall) {
  @pay_for_trap(process)
  @threads[process].spent_since_trap = 0
  registers = @threads[process].registers
  match syscall {
    :call(endpoint) => @send(process, endpoint, :call)
    :send(endpoint) => @send(process, endpoint, :send)
    :receive(endpoint) | :reply_and_receive(endpoint) => {
      if @server_of(endpoint) != process { fail Fault.bad_endpoint(endpoint) }
      answers = syscall is :reply_and_receive(_) and registers[15] != 0
      caller = if answers { @answer(process) } else { none }
      @receive(process, endpoint)
      if answers { @finish_reply(process, caller) }
    }
    :reply => {
      caller = @answer(process)
      @finish_reply(process, caller)
    }
    :sleep_until(time) => if registers[time.number] > @clock - @time_zero {
      @alarms.push(Alarm { process, time: i128(registers[time.number]) + @time_zero })
      @running = none
    }
    :exit => @end(process, none)
  }
}

fn Model.server_of(self, endpoint: Int) -> Int? {
  @images.find_where(image => image.grants.endpoints[endpoint] is :server)
}

fn Model.send(edit self, process: Int, endpoint: Int, kind: Cost) {
  if @images[process].grants.endpoints[endpoint] is not :client {
    fail Fault.bad_endpoint(endpoint)
  }

  @pay(process, kind)
  server = @server_of(endpoint) else return @set(process, 14, 1)
  if @threads[server].is_dead { return @set(process, 14, 1) }

  if kind is :call { @threads[process].calls_made += 1 }
  reply_name = if kind is :call { 16 * @threads[process].calls_made + process } else { 0 }
  sender = Sender { process, endpoint, reply_name }
  if @threads[server].receiving_on == endpoint {
    @threads[server].receiving_on = none
    @deliver(sender, server)
    if kind is :call { @running = none }
    @wake_with_message(server)
  } else {
    @senders.push(sender)
    @running = none
  }
}

fn Model.receive(edit self, server: Int, endpoint: Int) {
  @pay(server, :receive)
  waiting = @senders.filter(sender => sender.endpoint == endpoint)
  if waiting.min_by(sender => -@priority(sender.process)) is some(first) {
    @senders.retain(sender => sender.process != first.process)
    @deliver(first, server)
    if first.reply_name == 0 { @wake(first.process) }
  } else {
    @threads[server].receiving_on = endpoint
    @running = none
  }
}

fn Model.deliver(edit self, sender: Sender, server: Int) {
  @transfer(sender.process, server)
  @set(server, 15, sender.reply_name)
  if sender.reply_name != 0 {
    @replies.push(Reply { name: sender.reply_name, caller: sender.process, holder: server })
  }
}

fn Model.transfer(edit self, from: Int, to: Int) {
  for i in 0..4 { @set(to, i, @threads[from].registers[i]) }
  for process in [from, to] { @set(process, 14, 0) }
}

fn Model.answer(edit self, server: Int) -> Int? {
  @pay(server, :reply)
  @set(server, 14, 2)
  name = @threads[server].registers[15]
  at = try @replies.find_where(reply => reply.name == name and reply.holder == server)
  caller = @replies.remove(at).caller
  @transfer(server, caller)
  caller
}

fn Model.finish_reply(edit self, server: Int, caller: Int?) {
  if caller is some(woken) { @wake_with_message(woken) } else { @note(:reply_refused(server)) }
}

fn Model.end(edit self, process: Int, fault: Fault?) {
  if fault is some(cause) and @images[process].is_in_kernel { return @crash(process, cause) }

  @pay(process, :teardown)
  @threads[process].is_dead = true
  @running = none

  held = @replies.filter(reply => reply.holder == process).map(reply => reply.caller)
  queued = @senders.filter(each => @server_of(each.endpoint) == process).map(each => each.process)
  waiters = (held + queued).sorted()
  @replies.retain(reply => not waiters.has(reply.caller))
  @senders.retain(sender => not waiters.has(sender.process))
  for waiter in waiters {
    @set(waiter, 14, 1)
    @wake(waiter)
  }

  reason = fault else return @note(:exited(process))
  @alarms.push(Alarm { process, time: @clock + @policy.restart_delay })
  @note(:killed(process, reason, waiters.size))
}

fn Model.crash(edit self, culprit: Int, fault: Fault) {
  for process in 0..@threads.size {
    if not @threads[process].is_dead { @pay(process, :teardown) }
  }

  @words = List.filled(2048, 0)
  @down_until = @clock + @policy.reboot_delay
  @note(:panicked(culprit, fault))
}

// It's a new machine, apart from the record of the run.
fn Model.reboot(edit self) {
  for process in 0..@threads.size { @pay(process, :restart) }
  self = Model {
    ..Model.new(@images, @policy),
    clock: @clock,
    time_zero: @clock,
    charges: @charges,
    events: @events,
    stops_at: @stops_at,
  }

  @note(:rebooted)
}

// The microkernel. It runs processes, handles their traps and faults, and charges for all of it.
// It can't be interrupted, so each of its steps is atomic.
part laps, rules

import ./bounded { Full }
import ./grants { Access, Endpoint, Grants, Role, Word, endpoint_count, page_count }
import ./instructions { Instruction, Status, Syscall, no_reply, reply_object, status }
import ./ipc { Contexts, Exchange, Received, State, waits_for }
import ./ledger { Bill, Cost, Cycles, Ledger, end_of_time }
import ./memory { Address, DeviceAddress, Memory, is_device, may_read, may_write, stays_within }
import ./policy { Policy, longest_span }
import ./process { Priority, ProcessId, max_processes }
import ./processor { Context, Fault, is_granted }
import ./queue { Queue }
import ./recorder { Cells, Recorder, Replay }
import ./recording { Recording }
import ./scheduler { Scheduler }

// All that's needed to start a process. Its position in the list at boot is its id.
pub data Image {
  name: Text,
  priority: Priority,
  grants: Grants,
  program: List<Instruction>,
  is_in_kernel: Bool = false,
} where not is_in_kernel or grants.pages.all(access => access is :read_write)

// The same driver without isolation. It's granted every page, but no more endpoints than it had.
pub fn Image.in_kernel(take self) -> Image {
  claim result.is_in_kernel and result.grants.endpoints == (old self).grants.endpoints

  grants = Grants { ..@grants, pages: [Access.read_write; page_count] }
  Image { ..self, grants, is_in_kernel: true }
}

pub type BootError = too_many_processes | two_servers(Endpoint)

// Something unusual that the kernel stops to tell of, in place of keeping a log.
pub type Event =
  | exited(ProcessId)
  | killed(ProcessId, Fault, callers_woken: Int)
  | restarted(ProcessId)
  | reply_refused(ProcessId)
  | panicked(ProcessId, Fault)
  | rebooted

pub type Kernel {
  pub readonly images: List<Image>,
  pub readonly contexts: Contexts = [Context {}; max_processes],
  pub readonly memory: Memory = Memory.new(),
  pub readonly ledger: Ledger = Ledger.new(),
  pub readonly round_trips: Int = 0,
  pub readonly panics: Int = 0,
  policy: Policy,
  exchange: Exchange,
  scheduler: Scheduler,

  // Those that are asleep or due to be restarted, ranked by the uptime.
  alarms: Queue = Queue.new(),
  cycles_since_trap: [Cycles; max_processes] = [0; max_processes],

  // When the processes last started, and when they next will if the machine is down after a panic.
  booted_at: Cycles = 0,
  reboots_at: Int? = none,
}
  // Nobody is lost. A process that isn't waiting for a message is running, ready or asleep, and
  // just one of those. One that is waiting is none of them, and a dead one can only be due to
  // restart.
  claim every process in 0..max_processes {
    if @exchange.states[process] is :dead {
      @scheduler.places(process) == 0 and @alarms.places(process) <= 1
    } else {
      @scheduler.places(process) + @alarms.places(process)
        == Int(@exchange.states[process] is :active)
    }
  }

  // A process that wasn't booted never starts, and is never charged.
  claim @images.size <= max_processes and @ledger.charges_only(@images.size)
  claim every process in @images.size..max_processes {
    @exchange.states[process] is :dead and @alarms.places(process) == 0
  }

  // Calls, answers and panics take time, so their counts can't overflow before the clock does.
  claim @round_trips <= @ledger.clock and @panics <= @ledger.clock
  claim @booted_at <= @ledger.clock
  claim every calls in @exchange.calls_made { calls * max_processes <= @ledger.clock }

  // Nobody's grants change, and nor do the settings.
  claim every method { @images == old @images and @policy == old @policy }

  // The scheduler and the endpoints go by those settings, and by the images' own priorities.
  claim @scheduler.policy == @policy and @exchange.priorities == @scheduler.priorities
  claim every process, image in @images {
    @scheduler.priorities[process] == image.priority
      and @scheduler.is_in_kernel[process] == image.is_in_kernel
  }

  // Nothing that the kernel does opens a call again, once it's over. Calls are numbered afresh
  // after a panic, which ends them all.
  claim every method {
    @panics >= old @panics and every caller: ProcessId, number: Int {
      if @panics == old @panics and (old @exchange).is_over(caller, number) {
        @exchange.is_over(caller, number)
      }
    }
  }

  // While the machine is down, it holds nothing from before the panic.
  claim @reboots_at is none or @is_blank()

  // The clock never goes back. `skip` moves it by its lap's length.
  claim every method except [skip] { @ledger.clock >= (old @ledger).clock }

  // An endpoint's messages go to the one process that may serve it.
  claim every endpoint in 0..endpoint_count {
    every process in 0..max_processes {
      (@exchange.servers[endpoint] == process) == has_role(@images, process, endpoint, :server)
    }
  }

  // Whoever is waiting to be received or answered was granted the endpoint that it used.
  claim every process, state in @exchange.states {
    if state is :sending(_) | :calling(_) | :awaiting(_) {
      has_role(@images, process, @exchange.sent_to[process], :client)
    }
  }

pub fn Kernel.boot(take images: List<Image>, policy: Policy = Policy {}) -> Kernel {
  claim if succeeds { result.images == old images and result.policy == policy }
  claim if succeeds { result.has_just_booted() }

  if images.size > max_processes { fail BootError.too_many_processes }

  var priorities = [Priority(0); max_processes], is_in_kernel = [false; max_processes]
  var servers: [ProcessId?; endpoint_count] = [none; endpoint_count]
  for process, image in images {
    priorities[process] = image.priority
    is_in_kernel[process] = image.is_in_kernel
    for endpoint, role in image.grants.endpoints {
      if role is not :server { continue }
      if servers[endpoint] is not none { fail BootError.two_servers(endpoint) }
      servers[endpoint] = process
    }
  }

  var kernel = Kernel {
    images,
    policy,
    exchange: Exchange.new(priorities, servers),
    scheduler: Scheduler.new(priorities, is_in_kernel, policy),
  }

  kernel.start_all()
  kernel
}

// The clock that programs read and sleep by. The ledger's covers the whole run.
pub fn Kernel.uptime(self) -> Int { @ledger.clock - @booted_at }

pub fn Kernel.set_device_register(edit self, address: DeviceAddress, word: Word) {
  @memory.set_device_register(address, word)
}

// Runs until there's an event, or else until the clock reaches the deadline or the end of time. The
// last step may take it a little further.
pub fn Kernel.run_until(edit self, deadline: Int) -> Event? {
  // Nothing that happens after boot uses the heap.
  claim never allocates
  claim never frees

  // No program can crash the kernel, however long it runs.
  claim never panics

  until = min(deadline, end_of_time)
  while @ledger.clock < until {
    if @run_a_while(until) is some(event) { return event }
  }

  none
}

// Runs until exactly that time, for good, and tells of no events. A step that's under way then is
// charged the cycles that it has had, and has no other effect.
pub fn Kernel.stop_at(edit self, time: Int) {
  require @ledger.clock <= time <= end_of_time
  claim @ledger.clock == time

  // A step's length isn't known until it has been taken, so a copy goes ahead, a step at a time.
  var scout = copy self, last_step_ends = @ledger.clock
  while scout.ledger.clock < time {
    _ = scout.run_a_while(if scout.is_idle() { time } else { scout.ledger.clock + 1 })
    if scout.ledger.clock <= time { last_step_ends = scout.ledger.clock }
  }

  while @ledger.clock < last_step_ends { _ = @run_until(last_step_ends) }
  @ledger.charge_part(scout.ledger, time)
}

pub fn Kernel.is_between_processes(self) -> Bool { @scheduler.running is none }

// Takes steps until there's an event, or the deadline, or nobody is running.
pub fn Kernel.run_a_while(edit self, deadline: Int) -> Event? {
  proved require deadline <= end_of_time

  // A lap is recorded a cycle at a time, which is one step.
  spec is_one_step = deadline == (old @ledger).clock + 1
  claim if is_one_step and result is none and @worker_since(old self) is some(process) {
    @was_lawful(old self, process)
  }

  while @ledger.clock < deadline {
    invariant if is_one_step and (old @scheduler).running is not none and @ledger.clock < deadline {
      identical(self, old self)
    }

    if @step(deadline) is some(event) { return event }
    if @scheduler.running is none { break }
  }

  none
}

// Does the one most pressing thing. Which that is never depends on the deadline, so a run goes the
// same way however it's cut into pieces.
inline fn Kernel.step(edit self, deadline: Int) -> Event? {
  proved require @ledger.clock < deadline <= end_of_time
  claim never panics

  // Memory changes only where the running process may write.
  claim if @memory != old @memory {
    (old @scheduler).running is some(process)
      and @images.get(process) is some(image)
      and stays_within(image.grants, old @memory, @memory)
  }

  // Only a driver in the kernel panics the machine, and only an isolated process is killed.
  claim @has_blamed(old self, result)

  // A reboot starts everyone as the first boot did.
  claim if result is some(:rebooted) { @has_just_booted() }

  // Another process's registers change only if it's restarted, or its wait ends or moves on.
  claim @has_spared_bystanders(old self)

  // Every load is checked against the running process's own grants.
  claim before Memory.load(_, grants, _) {
    (old @scheduler).running is some(process)
      and (old @images).get(process) is some(image)
      and grants == image.grants
  }

  // Only the running process sends, receives or answers, and only in a role that it was granted.
  claim before Exchange.send(_, sender, endpoint, _, _) {
    (old @scheduler).running == sender and has_role(old @images, sender, endpoint, :client)
  }

  claim before Exchange.receive(_, server, endpoint, _) {
    (old @scheduler).running == server and has_role(old @images, server, endpoint, :server)
  }

  claim before Exchange.reply(_, server, _) { (old @scheduler).running == server }

  // Whoever was waiting for a message or an answer, and gets it, has the processor at once, unless
  // handoffs are off or someone more urgent can run.
  claim result is some(:killed(_, _, _) | :exited(_)) or @has_handed_off(old self)

  // There's an event if the next instruction breaks a rule.
  claim if result is none and @worker_since(old self) is some(process) {
    @was_lawful(old self, process)
  }

  claim (old @scheduler).running is none or @ledger.clock > (old @ledger).clock

  now = @ledger.clock
  var until = deadline
  if @alarms.first() is some(alarm) {
    if alarm.rank <= @uptime() { return @ring_alarm() }
    until = @booted_at + min(until - @booted_at, alarm.rank)
  }

  process = @scheduler.running else {
    @scheduler.dispatch(edit @ledger)
    return if @scheduler.running is none { @wait(until) } else { none }
  }

  patience = @policy.watchdog_limit - @cycles_since_trap[process]
  if patience <= 0 {
    @ledger.charge(process, :timer)
    return @kill_or_panic(process, :hung)
  }

  if now >= @scheduler.turn.ends {
    @ledger.charge(process, :timer)
    @scheduler.preempt(@ledger.clock)
    return none
  }

  @execute(process, min(until, min(@scheduler.turn.ends, now + patience)))
}

// Nobody can run, so the machine is idle until that time, or until it's due to reboot.
fn Kernel.wait(edit self, until: Int) -> Event? {
  proved require @ledger.clock < until <= end_of_time

  var ends = until
  if @reboots_at is some(time) {
    if time <= @ledger.clock { return @reboot() }
    ends = min(ends, time)
  }

  @ledger.idle_until(ends)
  none
}

// Wakes the first sleeper, or restarts it if it's dead. Its memory and its devices are as it left
// them, so a pump keeps turning while its driver is down.
fn Kernel.ring_alarm(edit self) -> Event? {
  proved require @alarms.size > 0 and @has_room_on_clock()
  claim never panics

  process = @alarms.pop() else panic("an alarm is due")
  @ledger.charge(process, :timer)
  if @exchange.states[process] is not :dead {
    @scheduler.wake(process, @ledger.clock)
    return none
  }

  @ledger.charge(process, :restart)
  @start(process)
  :restarted(process)
}

inline fn Kernel.execute(edit self, process: ProcessId, deadline: Int) -> Event? {
  proved require @scheduler.running == process
  proved require @ledger.clock < deadline <= end_of_time
  proved require deadline - @ledger.clock <= @policy.watchdog_limit - @cycles_since_trap[process]
  claim never panics
  claim @ledger.clock > (old @ledger).clock
  claim if result is none { @was_lawful(old self, process) }
  claim @has_blamed(old self, result) and result is not some(:rebooted)
  claim @has_spared_bystanders(old self)
  claim result is some(:killed(_, _, _) | :exited(_)) or @has_handed_off(old self)

  started = @ledger.clock
  image = @images[process]
  stop = processor.run(
    process,
    image.program,
    image.grants,
    edit @contexts[process],
    edit @memory,
    edit @ledger,
    deadline,
    @booted_at,
  )

  match stop {
    :deadline => {
      @cycles_since_trap[process] += @ledger.clock - started
      none
    }
    :trap(syscall) => {
      @enter(process)
      @handle(process, syscall)
    }
    :fault(fault) => {
      @enter(process)
      @kill_or_panic(process, fault)
    }
  }
}

// A driver in the kernel is there already, but the watchdog takes it as a sign of life all the
// same.
inline fn Kernel.enter(edit self, process: ProcessId) {
  proved require @scheduler.running == process

  @cycles_since_trap[process] = 0
  if not @scheduler.is_in_kernel[process] { @ledger.charge(process, :trap) }
}

inline fn Kernel.handle(edit self, process: ProcessId, syscall: Syscall) -> Event? {
  proved require @scheduler.running == process and @has_room_on_clock()
  claim never panics

  // A trap is a fault exactly when it names an endpoint in a role that the process wasn't granted.
  claim (result is some(:killed(_, _, _) | :panicked(_, _)))
    == not may_use(@images, process, syscall)
  claim @has_blamed(old self, result) and result is not some(:rebooted)
  claim if result is none { @was_lawful_trap(old self, process, syscall) }
  claim @has_spared_bystanders(old self)
  claim result is some(:killed(_, _, _) | :exited(_)) or @has_handed_off(old self)

  if ungranted_endpoint(@images[process].grants, syscall) is some(endpoint) {
    return @kill_or_panic(process, :bad_endpoint(endpoint))
  }

  match syscall {
    :call(endpoint) => @send(process, endpoint, wants_reply: true)
    :send(endpoint) => @send(process, endpoint, wants_reply: false)
    :receive(endpoint) => @receive(process, endpoint)
    :reply => return @reply(process, then_receive: none)
    :reply_and_receive(endpoint) => {
      if @contexts[process].get(reply_object) != no_reply { return @reply(process, endpoint) }
      @receive(process, endpoint)
    }
    :sleep_until(time) => @sleep_until(process, @contexts[process].get(time))
    :exit => {
      _ = @tear_down(process)
      return :exited(process)
    }
  }

  none
}

inline fn ungranted_endpoint(grants: Grants, syscall: Syscall) -> Endpoint? {
  match syscall {
    :call(endpoint) | :send(endpoint) if grants.endpoints[endpoint] is not :client => endpoint
    :receive(endpoint) | :reply_and_receive(endpoint)
      if grants.endpoints[endpoint] is not :server => endpoint
    else => none
  }
}

inline fn Kernel.send(edit self, sender: ProcessId, endpoint: Endpoint, wants_reply: Bool) {
  proved require @scheduler.running == sender and has_role(@images, sender, endpoint, :client)

  @ledger.charge(sender, if wants_reply { :call } else { :send })
  match @exchange.send(sender, endpoint, wants_reply, edit @contexts) {
    :delivered(receiver) => {
      if wants_reply { @scheduler.block() }
      @scheduler.wake_receiver(receiver, edit @ledger)
    }
    :queued => @scheduler.block()
    :driver_dead => {}
  }
}

inline fn Kernel.receive(edit self, server: ProcessId, endpoint: Endpoint) {
  proved require @scheduler.running == server

  @ledger.charge(server, :receive)
  reschedule(edit @scheduler, @exchange.receive(server, endpoint, edit @contexts), @ledger.clock)
}

// This takes just the scheduler, since `reply` needs it while the caller is yet to be woken.
inline fn reschedule(edit scheduler: Scheduler, received: Received, now: Cycles) {
  match received {
    :nothing => scheduler.block()
    :call => {}
    :message(sender) => scheduler.wake(sender, now)
  }
}

// The caller is woken last, since whether it may have the processor depends on whether the server
// has found more work.
inline fn Kernel.reply(edit self, server: ProcessId, then_receive: Endpoint?) -> Event? {
  proved require @scheduler.running == server
  claim if result is none {
    @has_answered(old self, server, (old @contexts)[server].get(reply_object))
  }

  @ledger.charge(server, :reply)
  answered = @exchange.reply(server, edit @contexts)
  if then_receive is some(endpoint) {
    @ledger.charge(server, :receive)
    reschedule(edit @scheduler, @exchange.receive(server, endpoint, edit @contexts), @ledger.clock)
  }

  caller = answered else return :reply_refused(server)
  @round_trips += 1
  @scheduler.wake_receiver(caller, edit @ledger)
  none
}

fn Kernel.sleep_until(edit self, process: ProcessId, time: Int) {
  proved require @scheduler.running == process

  if time <= @uptime() { return }
  @scheduler.block()
  @alarms.add(process, time)
}

fn Kernel.start(edit self, process: ProcessId) {
  proved require process < @images.size and @alarms.places(process) == 0
  proved require @exchange.states[process] is :dead and @reboots_at is none
  proved require @ledger.clock <= end_of_time + longest_span
  claim never panics

  @contexts[process] = Context {}
  @cycles_since_trap[process] = 0
  @exchange.start(process)
  @scheduler.wake(process, @ledger.clock)
}

fn Kernel.start_all(edit self) {
  proved require @reboots_at is none and @is_blank() and @booted_at == @ledger.clock
  proved require @ledger.clock <= end_of_time + longest_span
  claim never panics
  claim @has_just_booted()

  for process in 0..@images.size {
    invariant every later in process..max_processes { @exchange.states[later] is :dead }

    @start(process)
  }
}

fn Kernel.kill_or_panic(edit self, process: ProcessId, fault: Fault) -> Event {
  proved require @scheduler.running == process and @has_room_on_clock()
  claim never panics
  claim @has_spared_bystanders(old self) and @has_blamed(old self, result)

  if not @images[process].is_in_kernel { return @kill(process, fault) }
  @go_down()
  :panicked(process, fault)
}

fn Kernel.kill(edit self, process: ProcessId, fault: Fault) -> Event {
  proved require @scheduler.running == process and @has_room_on_clock()
  claim @has_spared_bystanders(old self)

  // It will be restarted.
  claim @exchange.states[process] is :dead and @alarms.places(process) == 1

  callers_woken = @tear_down(process)
  @alarms.add(process, @uptime() + @policy.restart_delay)
  :killed(process, fault, callers_woken)
}

// Ends the running process, and returns how many were waiting for it.
fn Kernel.tear_down(edit self, process: ProcessId) -> Int {
  proved require @scheduler.running == process and @has_room_on_clock()
  claim @ledger.clock == (old @ledger).clock + Cost.teardown.cycles
  claim @has_spared_bystanders(old self)

  // Everyone who was waiting for it is in the ready queue, with an error.
  claim @exchange.states[process] is :dead and @scheduler.running is none
  claim every other in 0..max_processes {
    if waits_for((old @exchange).states[other], process) {
      @scheduler.places(other) == 1 and @contexts[other].get(status) == Status.driver_dead.code
    }
  }

  @ledger.charge(process, :teardown)
  @scheduler.block()
  is_woken = @exchange.kill(process, edit @contexts)
  @scheduler.wake_all(is_woken, @ledger.clock)
  is_woken.count(woken => woken)
}

// Ends every process, and drops all that they had stored or were waiting for. Nobody is woken.
fn Kernel.go_down(edit self) {
  proved require @scheduler.running is not none and @has_room_on_clock()
  claim never panics
  claim @reboots_at == @ledger.clock + @policy.reboot_delay
  claim @ledger.clock > (old @ledger).clock

  // Each live process pays one teardown, and that's all.
  claim every process: ProcessId, cost: Cost {
    @ledger.cycles(process, cost) - (old @ledger).cycles(process, cost)
      == if cost is :teardown and (old @exchange).states[process] is not :dead {
        cost.cycles
      } else {
        0
      }
  }

  for process in 0..@images.size {
    invariant @ledger.clock <= (old @ledger).clock + process * Cost.teardown.cycles
    invariant @ledger.clock
      >= (old @ledger).clock + Int((old @scheduler).running is some(culprit) and culprit < process)
    invariant every other: ProcessId, cost: Cost {
      @ledger.cycles(other, cost) - (old @ledger).cycles(other, cost)
        == if other < process and cost is :teardown and @exchange.states[other] is not :dead {
          cost.cycles
        } else {
          0
        }
    }

    if @exchange.states[process] is not :dead { @ledger.charge(process, :teardown) }
  }

  @exchange = Exchange.new(@exchange.priorities, @exchange.servers)
  @scheduler = Scheduler.new(@scheduler.priorities, @scheduler.is_in_kernel, @policy)
  @alarms = Queue.new()
  @memory = Memory.new()
  @panics += 1
  @reboots_at = @ledger.clock + @policy.reboot_delay
}

fn Kernel.reboot(edit self) -> Event {
  proved require @reboots_at is not none and @has_room_on_clock()
  claim never panics
  claim @has_just_booted()

  // Every process pays one restart, and that's all.
  claim every process: ProcessId, cost: Cost {
    @ledger.cycles(process, cost) - (old @ledger).cycles(process, cost)
      == if cost is :restart and process < @images.size { cost.cycles } else { 0 }
  }

  for process in 0..@images.size {
    invariant @ledger.clock == (old @ledger).clock + process * Cost.restart.cycles
    invariant every other: ProcessId, cost: Cost {
      @ledger.cycles(other, cost) - (old @ledger).cycles(other, cost)
        == if cost is :restart and other < process { cost.cycles } else { 0 }
    }

    @ledger.charge(process, :restart)
  }

  @booted_at = @ledger.clock
  @reboots_at = none
  @start_all()
  :rebooted
}

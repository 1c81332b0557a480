// Carries out what the running process asks for in a trap.
//
// The charges here have to come in the order of `order_in_a_step`, in src/ledger.stet: the call,
// send or reply, then the receive, and last whatever the scheduler charges the process that's
// woken.
part of kernel

inline fn Kernel.handle(edit self, process: ProcessId, syscall: Syscall) -> Event? {
  proved require @scheduler.running == process and @has_room_on_clock()
  claim never panics

  // A trap is a fault exactly when it names an endpoint in a role that the process wasn't granted.
  claim (result is some(:killed(_, _, _) | :panicked(_, _)))
    == not may_use(@images, process, syscall)
  claim @has_blamed(old self, result) and result is not some(:rebooted)
  claim if result is none { @was_lawful_trap(old self, process, syscall) }
  claim @has_spared_bystanders(old self)
  claim result is some(:killed(_, _, _) | :exited(_)) or @has_handed_off(old self)

  if ungranted_endpoint(@images[process].grants, syscall) is some(endpoint) {
    return @kill_or_panic(process, :bad_endpoint(endpoint))
  }

  match syscall {
    :call(endpoint) => @send(process, endpoint, wants_reply: true)
    :send(endpoint) => @send(process, endpoint, wants_reply: false)
    :receive(endpoint) => @receive(process, endpoint)
    :reply => return @reply(process, then_receive: none)
    :reply_and_receive(endpoint) => {
      if @contexts[process].get(reply_object) != no_reply { return @reply(process, endpoint) }
      @receive(process, endpoint)
    }
    :sleep_until(time) => @sleep_until(process, @contexts[process].get(time))
    :exit => {
      _ = @tear_down(process)
      return :exited(process)
    }
  }

  none
}

inline fn ungranted_endpoint(grants: Grants, syscall: Syscall) -> Endpoint? {
  match syscall {
    :call(endpoint) | :send(endpoint) if grants.endpoints[endpoint] is not :client => endpoint
    :receive(endpoint) | :reply_and_receive(endpoint)
      if grants.endpoints[endpoint] is not :server => endpoint
    else => none
  }
}

inline fn Kernel.send(edit self, sender: ProcessId, endpoint: Endpoint, wants_reply: Bool) {
  proved require @scheduler.running == sender and has_role(@images, sender, endpoint, :client)

  @ledger.charge(sender, if wants_reply { :call } else { :send })
  match @exchange.send(sender, endpoint, wants_reply, edit @contexts) {
    :delivered(receiver) => {
      if wants_reply { @scheduler.block() }
      @scheduler.wake_receiver(receiver, edit @ledger)
    }
    :queued => @scheduler.block()
    :driver_dead => {}
  }
}

inline fn Kernel.receive(edit self, server: ProcessId, endpoint: Endpoint) {
  proved require @scheduler.running == server

  @ledger.charge(server, :receive)
  reschedule(edit @scheduler, @exchange.receive(server, endpoint, edit @contexts), @ledger.clock)
}

// This takes just the scheduler, since `reply` needs it while the caller is yet to be woken.
inline fn reschedule(edit scheduler: Scheduler, received: Received, now: Cycles) {
  match received {
    :nothing => scheduler.block()
    :call => {}
    :message(sender) => scheduler.wake(sender, now)
  }
}

// The caller is woken last, since whether it may have the processor depends on whether the server
// has found more work.
inline fn Kernel.reply(edit self, server: ProcessId, then_receive: Endpoint?) -> Event? {
  proved require @scheduler.running == server
  claim if result is none {
    @has_answered(old self, server, (old @contexts)[server].get(reply_object))
  }

  @ledger.charge(server, :reply)  // `order_in_a_step` has this before the receive.
  answered = @exchange.reply(server, edit @contexts)
  if then_receive is some(endpoint) {
    @ledger.charge(server, :receive)
    reschedule(edit @scheduler, @exchange.receive(server, endpoint, edit @contexts), @ledger.clock)
  }

  caller = answered else return :reply_refused(server)
  @round_trips += 1
  @scheduler.wake_receiver(caller, edit @ledger)
  none
}

fn Kernel.sleep_until(edit self, process: ProcessId, time: Int) {
  proved require @scheduler.running == process

  if time <= @uptime() { return }
  @scheduler.block()
  @alarms.add(process, time)
}

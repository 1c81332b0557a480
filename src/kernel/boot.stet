// Makes a kernel, and starts its processes. A restart and a reboot start them in the same way.
part of kernel

pub type BootError = too_many_processes | two_servers(Endpoint)

pub fn Kernel.boot(take images: List<Image>, policy: Policy = Policy {}) -> Kernel {
  claim if succeeds { result.images == old images and result.policy == policy }
  claim if succeeds { result.has_just_booted() }

  if images.size > max_processes { fail BootError.too_many_processes }

  var priorities = [Priority(0); max_processes], is_in_kernel = [false; max_processes]
  var servers: [ProcessId?; endpoint_count] = [none; endpoint_count]
  for process, image in images {
    priorities[process] = image.priority
    is_in_kernel[process] = image.is_in_kernel
    for endpoint, role in image.grants.endpoints {
      if role is not :server { continue }
      if servers[endpoint] is not none { fail BootError.two_servers(endpoint) }
      servers[endpoint] = process
    }
  }

  var kernel = Kernel {
    images,
    policy,
    exchange: Exchange.new(priorities, servers),
    scheduler: Scheduler.new(priorities, is_in_kernel, policy),
  }

  kernel.start_all()
  kernel
}

fn Kernel.start(edit self, process: ProcessId) {
  proved require process < @images.size and @alarms.places(process) == 0
  proved require @exchange.states[process] is :dead and @reboots_at is none
  proved require @ledger.clock <= end_of_time + longest_span
  claim never panics

  @contexts[process] = Context {}
  @cycles_since_trap[process] = 0
  @exchange.start(process)
  @scheduler.wake(process, @ledger.clock)
}

fn Kernel.start_all(edit self) {
  proved require @reboots_at is none and @is_blank() and @booted_at == @ledger.clock
  proved require @ledger.clock <= end_of_time + longest_span
  claim never panics
  claim @has_just_booted()

  for process in 0..@images.size {
    invariant every later in process..max_processes { @exchange.states[later] is :dead }

    @start(process)
  }
}

// Takes the whole machine down, when a driver in the kernel breaks a rule, and brings it back up.
//
// The teardowns and the restarts have to be charged in order of the processes' ids, as
// `order_in_a_step` in src/ledger.stet says, or a stop among them would charge the wrong ones.
part of kernel

// Ends every process, and drops all that they had stored or were waiting for. Nobody is woken.
fn Kernel.go_down(edit self) {
  proved require @scheduler.running is not none and @has_room_on_clock()
  claim never panics
  claim @reboots_at == @ledger.clock + @policy.reboot_delay
  claim @ledger.clock > (old @ledger).clock

  // Each live process pays one teardown, and that's all.
  claim every process: ProcessId, cost: Cost {
    @ledger.cycles(process, cost) - (old @ledger).cycles(process, cost)
      == if cost is :teardown and (old @exchange).states[process] is not :dead {
        cost.cycles
      } else {
        0
      }
  }

  for process in 0..@images.size {
    invariant @ledger.clock <= (old @ledger).clock + process * Cost.teardown.cycles
    invariant @ledger.clock
      >= (old @ledger).clock + Int((old @scheduler).running is some(culprit) and culprit < process)
    invariant every other: ProcessId, cost: Cost {
      @ledger.cycles(other, cost) - (old @ledger).cycles(other, cost)
        == if other < process and cost is :teardown and @exchange.states[other] is not :dead {
          cost.cycles
        } else {
          0
        }
    }

    if @exchange.states[process] is not :dead { @ledger.charge(process, :teardown) }
  }

  @exchange = Exchange.new(@exchange.priorities, @exchange.servers)
  @scheduler = Scheduler.new(@scheduler.priorities, @scheduler.is_in_kernel, @policy)
  @alarms = Queue.new()
  @memory = Memory.new()
  @panics += 1
  @reboots_at = @ledger.clock + @policy.reboot_delay
}

fn Kernel.reboot(edit self) -> Event {
  proved require @reboots_at is not none and @has_room_on_clock()
  claim never panics
  claim @has_just_booted()

  // Every process pays one restart, and that's all.
  claim every process: ProcessId, cost: Cost {
    @ledger.cycles(process, cost) - (old @ledger).cycles(process, cost)
      == if cost is :restart and process < @images.size { cost.cycles } else { 0 }
  }

  for process in 0..@images.size {
    invariant @ledger.clock == (old @ledger).clock + process * Cost.restart.cycles
    invariant every other: ProcessId, cost: Cost {
      @ledger.cycles(other, cost) - (old @ledger).cycles(other, cost)
        == if cost is :restart and other < process { cost.cycles } else { 0 }
    }

    @ledger.charge(process, :restart)
  }

  @booted_at = @ledger.clock
  @reboots_at = none
  @start_all()
  :rebooted
}

// The machine's clock, and the record of where each of its cycles went.
import ./bounded { Bounded }
import ./process { ProcessId, max_processes }

pub const cycles_per_second = 10_000_000

pub type Cycles = Int where it >= 0

// The machine stops here, after 28,000 years. That leaves room in a word for its last step, and for
// the timers that the step sets.
pub const end_of_time = 9_000_000_000_000_000_000

// Everything that a process can be charged for. A crossing is anything that the kernel does, as
// against the process's own work.
pub table Cost | cycles: Size | is_crossing: Bool | meaning: Str {
  instruction  | 1            | false             | "running one instruction"
  device       | 20           | false             | "waiting for a device's register"
  trap         | 60           | true              | "entering the kernel and leaving it"
  call         | 30           | true              | "passing a message and making a reply object"
  send         | 20           | true              | "passing a message that needs no answer"
  receive      | 10           | true              | "looking at an endpoint's queue"
  reply        | 20           | true              | "using up a reply object"
  handoff      | 20           | true              | "going straight to a waiting receiver"
  schedule     | 130          | true              | "going through the ready queue"
  space_switch | 70           | true              | "changing to another process's grants"
  timer        | 80           | true              | "taking a timer interrupt"
  teardown     | 500          | true              | "ending a process and waking its callers"
  restart      | 20_000       | true              | "starting a dead process again"
}

const cost_count = Cost.all.size

// Each of the kernel's steps makes its charges in this order, and those of one kind by process.
// `charge_part` relies on that. Nothing proves it, but src/kernel_model.tests tries it at random
// stops.
const order_in_a_step: [Cost; cost_count] = [
  :instruction,
  :device,
  :trap,
  :call,
  :send,
  :reply,
  :receive,
  :handoff,
  :schedule,
  :space_switch,
  :timer,
  :teardown,
  :restart,
]

// Time passes only through `charge`, `charge_part`, `idle_until` and `repeat`.
pub type Ledger {
  pub readonly clock: Cycles = 0,
  pub readonly idle: Cycles = 0,
  accounts: [Cycles; max_processes * cost_count] = [0; max_processes * cost_count],
}
  // The cycles charged add up exactly to the clock.
  claim @clock == @idle + @accounts.sum()

pub fn Ledger.new() -> Ledger { Ledger {} }

fn account(process: ProcessId, cost: Cost) -> Int { process * cost_count + Int(cost) }

pub fn Ledger.cycles(self, process: ProcessId, cost: Cost) -> Int {
  @accounts[account(process, cost)]
}

// Whether nobody but the first few processes has been charged.
pub spec fn Ledger.charges_only(self, processes: Int) -> Bool {
  every process: ProcessId, cost: Cost { process < processes or @cycles(process, cost) == 0 }
}

// If only the first few processes have been charged, their cycles are all of the busy time.
pub proof fn adds_up(ledger: Ledger, processes: Int) {
  require 0 <= processes <= max_processes, ledger.charges_only(processes)
  claim range_list(0, processes).sum(process => ledger.spent(process, Cost.all)) + ledger.idle
    == ledger.clock

  spec used = processes * cost_count
  prove every process in 0..max_processes {
    ledger.spent(process, Cost.all)
      == ledger.accounts[process * cost_count..(process + 1) * cost_count].sum()
  }

  prove every count in 0..=processes {
    range_list(0, count).sum(process => ledger.spent(process, Cost.all))
      == ledger.accounts[..count * cost_count].sum()
  }

  prove every account in used..ledger.accounts.size { ledger.accounts[account] == 0 } by {
    prove ledger.cycles(account / cost_count, Cost.all[account % cost_count]) == 0
  }
}

pub spec fn Ledger.spent(self, process: ProcessId, kinds: [Cost]) -> Int {
  kinds.sum(cost => @cycles(process, cost))
}

pub fn Ledger.times(self, process: ProcessId, cost: Cost) -> Int {
  @cycles(process, cost) / cost.cycles
}

pub inline fn Ledger.charge(edit self, process: ProcessId, cost: Cost, times: Size = 1) {
  claim @clock == old @clock + times * cost.cycles

  // The cycles go to that process and that kind of cost, and to no other.
  claim every other: ProcessId, kind: Cost {
    @cycles(other, kind) - (old self).cycles(other, kind)
      == if other == process and kind == cost { times * cost.cycles } else { 0 }
  }

  cycles = times * cost.cycles
  @accounts[account(process, cost)] += cycles
  @clock += cycles
}

// Charges for as much of one step as comes before that time. The whole step would lead to `after`.
pub fn Ledger.charge_part(edit self, after: Ledger, time: Int) {
  require @clock <= time <= after.clock and @idle == after.idle
  require every account, cycles in @accounts { cycles <= after.accounts[account] }
  claim @clock == time and @idle == old @idle

  // Nobody pays for more than the whole step would cost them, or gets anything back.
  claim every account, cycles in @accounts {
    (old @accounts)[account] <= cycles <= after.accounts[account]
  }

  for done, cost in order_in_a_step {
    invariant every account, cycles in @accounts {
      (old @accounts)[account] <= cycles <= after.accounts[account]
    }

    invariant @clock == time or every paid in order_in_a_step[..done] {
      every process: ProcessId { @cycles(process, paid) == after.cycles(process, paid) }
    }

    for process in 0..max_processes {
      cycles = min(after.cycles(process, cost) - @cycles(process, cost), time - @clock)
      @accounts[account(process, cost)] += cycles
      @clock += cycles
    }
  }
}

pub fn Ledger.idle_until(edit self, time: Int) {
  require time >= @clock
  claim @clock == time and @accounts == old @accounts

  @idle += time - @clock
  @clock = time
}

type Account = u8 where it < max_processes * cost_count

data Charge { account: Account = 0, cycles: Int = 0 }

// What one stretch of time was spent on.
pub type Bill {
  pub readonly length: Int,
  idle: Int,
  charges: Bounded<Charge, max_processes * cost_count>,
}
  claim @length == @idle + @charges.items().sum(charge => charge.cycles)

spec fn owed(charges: [Charge], account: Int) -> Int {
  charges.sum(charge => if charge.account == account { charge.cycles } else { 0 })
}

pub spec fn Bill.cycles(self, process: ProcessId, cost: Cost) -> Int {
  owed(@charges.items(), account(process, cost))
}

pub spec fn Bill.charges_only(self, processes: Int) -> Bool {
  every process: ProcessId, cost: Cost { process < processes or @cycles(process, cost) == 0 }
}

pub fn Ledger.bill_since(self, earlier: Ledger) -> Bill {
  claim result.length == @clock - earlier.clock and result.idle == @idle - earlier.idle
  claim every process: ProcessId, cost: Cost {
    result.cycles(process, cost) == @cycles(process, cost) - earlier.cycles(process, cost)
  }

  var charges = Bounded<Charge, max_processes * cost_count>(Charge {})
  for account, cycles in @accounts {
    invariant charges.items().sum(charge => charge.cycles)
      == @accounts[..account].sum() - earlier.accounts[..account].sum()
    invariant every other in 0..@accounts.size {
      owed(charges.items(), other)
        == if other < account { @accounts[other] - earlier.accounts[other] } else { 0 }
    }

    if cycles == earlier.accounts[account] { continue }
    charges.push(Charge {
      account: Account(account),
      cycles: cycles - earlier.accounts[account],
    }) catch _ {
      panic("there's room for every account")
    }
  }

  Bill { length: @clock - earlier.clock, idle: @idle - earlier.idle, charges }
}

pub fn Ledger.repeat(edit self, bill: Bill, times: Int) {
  // It's the same as making each of the bill's charges that many times.
  claim @clock == old @clock + times * bill.length and @idle == old @idle + times * bill.idle
  claim every process: ProcessId, cost: Cost {
    @cycles(process, cost) == (old self).cycles(process, cost) + times * bill.cycles(process, cost)
  }

  for done, charge in bill.charges.items() {
    spec paid = bill.charges.items()[..done]

    invariant @clock == old @clock + times * paid.sum(each => each.cycles)
    invariant every account in 0..@accounts.size {
      @accounts[account] == (old @accounts)[account] + times * owed(paid, account)
    }

    cycles = charge.cycles * times
    @accounts[charge.account] += cycles
    @clock += cycles
  }

  @idle_until(@clock + bill.idle * times)
}

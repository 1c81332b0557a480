// Why a dataflow's shortcuts end where single passes would.
part of dataflow

// Working out some operations makes them all hold, and changes no other node.
proof fn working_out(operations: [Operation], values: Values, count: Int) {
  require are_in_order(operations), 0 <= count <= operations.size

  spec after = worked_out(operations, values, count)
  claim every i in 0..count {
    after[operations[i].node] == (operations[i].result(after) else 0)
  }

  claim every node in 0..max_nodes {
    after[node] == values[node] or any i in 0..count { operations[i].node == node }
  }

  if count > 0 { working_out(operations, values, count - 1) }
}

// The inputs decide everything else, so any values that fit them are the ones that are worked out.
proof fn inputs_decide(operations: [Operation], values: Values, answer: Values, count: Int) {
  require are_in_order(operations), 0 <= count <= operations.size
  require every i in 0..count { operations[i].holds(answer) }
  require every node in 0..max_nodes { values[node] == answer[node] or works_out(operations, node) }

  spec after = worked_out(operations, values, count)
  claim every node in 0..max_nodes {
    after[node] == answer[node] or any i in count..operations.size { operations[i].node == node }
  }

  if count > 0 { inputs_decide(operations, values, answer, count - 1) }
}

proof fn redoing_changes_nothing(operations: [Operation], values: Values, count: Int) {
  require 0 <= count <= operations.size, every i in 0..count { operations[i].holds(values) }
  claim worked_out(operations, values, count) == values

  if count > 0 { redoing_changes_nothing(operations, values, count - 1) }
}

// Once an operation has been reached, its operands are final.
proof fn operands_stay(operations: [Operation], values: Values, at: Int, count: Int) {
  require are_in_order(operations), 0 <= at < operations.size, at <= count <= operations.size
  claim every node in 0..max_nodes {
    if operations[at].reads(node) {
      worked_out(operations, values, count)[node] == worked_out(operations, values, at)[node]
    }
  }

  if count > at { operands_stay(operations, values, at, count - 1) }
}

proof fn carrying(plan: Plan, values: Values, count: Int) {
  require plan.carries_only_inputs(), 0 <= count <= plan.carried.size

  spec after = carried_over(plan.carried, values, count)
  claim every i in 0..count {
    after[plan.carried[i].node] == plan.carried[i].next.at(values)
  }

  claim every node in 0..max_nodes {
    after[node] == values[node] or any i in 0..count { plan.carried[i].node == node }
  }

  if count > 0 { carrying(plan, values, count - 1) }
}

// After one pass has been allowed, the fixed operations and guards hold in the next.
proof fn fixed_part_stays(plan: Plan, values: Values) {
  require plan.is_well_formed(), plan.allows(values)
  claim plan.has_settled(plan.next_inputs(values), plan.fixed_operations, plan.fixed_guards)

  carrying(plan, values, plan.carried.size)
}

// Where the values are after that many steps.
spec fn ahead(values: Values, steps: Values, count: Word) -> Values {
  opaque

  require 0 <= count <= Int.max_value()
  claim every node in 0..max_nodes { result[node] == stepped(values[node], steps[node], count) }

  range_list(0, max_nodes).map(node => stepped(values[node], steps[node], count))
}

spec fn stepped(word: Word, step: Word, count: Word) -> Word {
  opaque

  claim Int.min_value() <= result <= Int.max_value()

  word +% step *% count
}

proof fn distributes(a: Word, b: Word, factor: Word) {
  claim (a +% b) *% factor == a *% factor +% b *% factor
}

proof fn sums_step(a: Word, a_step: Word, b: Word, b_step: Word, count: Word) {
  spec left = stepped(a, a_step, count)
  spec right = stepped(b, b_step, count)
  claim left +% right == stepped(a +% b, a_step +% b_step, count)
  claim left -% right == stepped(a -% b, a_step -% b_step, count)

  distributes(a_step, b_step, count)
  distributes(a_step -% b_step, b_step, count)
}

proof fn products_step(word: Word, step: Word, factor: Word, count: Word) {
  claim stepped(factor, 0, count) == factor
  claim stepped(word, step, count) *% factor == stepped(word *% factor, step *% factor, count)
}

// An operation that's linear in what's moving holds after any number of steps, even if they wrap.
proof fn linear_holds(operation: Operation, values: Values, steps: Values, count: Word) {
  require 0 <= count <= Int.max_value(), operation.holds(values), operation.is_linear(values, steps)
  claim operation.holds(ahead(values, steps, count))

  (left, left_step) = (operation.left.at(values), steps[operation.left.node])
  (right, right_step) = (operation.right.at(values), steps[operation.right.node])
  later = ahead(values, steps, count)
  prove operation.left.at(later) == stepped(left, left_step, count)
  prove operation.right.at(later) == stepped(right, right_step, count)
  sums_step(left, left_step, right, right_step, count)
  products_step(left, left_step, right, count)
  products_step(right, right_step, left, count)
}

// In a steady loop, a pass is one more step.
proof fn pass_is_step(plan: Plan, values: Values, steps: Values, count: Word) {
  require 0 <= count < Int.max_value()
  require plan.is_well_formed(), plan.allows(values), plan.is_steady(values, steps)
  claim plan.work_out(plan.next_inputs(ahead(values, steps, count)))
    == ahead(values, steps, count + 1)

  (now, next) = (ahead(values, steps, count), ahead(values, steps, count + 1))
  prove every operation in plan.operations { operation.holds(next) } by {
    linear_holds(operation, values, steps, count + 1)
  }

  prove every input in plan.carried { input.next.at(now) == next[input.node] }

  carrying(plan, now, plan.carried.size)
  inputs_decide(plan.operations, plan.next_inputs(now), next, plan.operations.size)
}

proof fn passes_are_steps(plan: Plan, start: Values, first: Int, steps: Values, count: Word) {
  spec values = plan.pass(start, first)

  require 0 <= first, 0 <= count <= Int.max_value()
  require plan.is_well_formed(), plan.allows(values), plan.is_steady(values, steps)

  claim plan.pass(start, first + count) == ahead(values, steps, count)

  if count > 0 {
    passes_are_steps(plan, start, first, steps, count - 1)
    pass_is_step(plan, values, steps, count - 1)
  }
}

proof fn skipping(plan: Plan, start: Values, first: Int, steps: Values, count: Word) {
  spec values = plan.pass(start, first)

  require 0 <= first, 0 <= count <= Int.max_value()
  require plan.is_well_formed(), plan.allows(values), plan.is_steady(values, steps)
  require every guard in plan.guards { guard.has_room(values, steps, count) }

  claim plan.pass(start, first + count) == ahead(values, steps, count)
  claim every number in first..=first + count { plan.allows(plan.pass(start, number)) }

  passes_are_steps(plan, start, first, steps, count)
  prove every number in first..=first + count { plan.allows(plan.pass(start, number)) } by {
    later = ahead(values, steps, number - first)
    prove every operation in plan.operations { operation.holds(later) } by {
      linear_holds(operation, values, steps, number - first)
    }

    // A node that's within its guard at both ends of a run is within it all along.
    prove every guard in plan.guards { guard.holds(later) }
  }
}

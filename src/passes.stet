// What a dataflow means, in the plainest terms. Only claims use this.
part of dataflow

// All of a dataflow that stays the same from pass to pass.
pub spec data Plan {
  carried: List<Input>,
  operations: List<Operation>,
  guards: List<Guard>,
  fixed_operations: Int,
  fixed_guards: Int,
}

pub spec fn Dataflow.plan(self) -> Plan {
  Plan {
    carried: @carried.items(),
    operations: @operations.items(),
    guards: @guards.items(),
    fixed_operations: @fixed_operations,
    fixed_guards: @fixed_guards,
  }
}

// The values in the pass with this number, counting from 0, if passes are made one at a time.
pub spec fn Plan.pass(self, inputs: Values, number: Int) -> Values {
  @work_out(if number <= 0 { inputs } else { @next_inputs(@pass(inputs, number - 1)) })
}

// Whether a pass may have these values. They never divide by zero, and they keep to every guard.
pub spec fn Plan.allows(self, values: Values) -> Bool {
  values[zero] == 0
    and (every operation in @operations { operation.holds(values) })
    and every guard in @guards { guard.holds(values) }
}

pub spec fn Term.at(self, values: Values) -> Word { values[@node] +% @offset }

spec fn Operation.result(self, values: Values) -> Word? {
  @operator.apply(@left.at(values), @right.at(values))
}

spec fn Operation.holds(self, values: Values) -> Bool { @result(values) == values[@node] }

spec fn Guard.holds(self, values: Values) -> Bool { @low <= values[@node] <= @high }

spec fn Plan.work_out(self, inputs: Values) -> Values {
  worked_out(@operations, inputs, @operations.size)
}

spec fn worked_out(operations: [Operation], inputs: Values, count: Int) -> Values {
  require 0 <= count <= operations.size

  if count == 0 { return inputs }
  (last, values) = (operations[count - 1], worked_out(operations, inputs, count - 1))
  values.with_item_at(last.node, last.result(values) else 0)
}

spec fn Plan.next_inputs(self, values: Values) -> Values {
  carried_over(@carried, values, @carried.size)
}

spec fn carried_over(carried: [Input], values: Values, count: Int) -> Values {
  require 0 <= count <= carried.size

  if count == 0 { return values }
  last = carried[count - 1]
  carried_over(carried, values, count - 1).with_item_at(last.node, last.next.at(values))
}

// Whether the first few operations and guards hold already, and needn't be looked at.
spec fn Plan.has_settled(self, values: Values, operations: Int, guards: Int) -> Bool {
  0 <= operations <= @operations.size
    and 0 <= guards <= @guards.size
    and (every i in 0..operations { @operations[i].holds(values) })
    and every i in 0..guards {
      @guards[i].holds(values)
        and every j in operations..@operations.size { @operations[j].node != @guards[i].node }
    }
}

// Whether each node will grow by its step in every pass from these values on.
spec fn Plan.is_steady(self, values: Values, steps: Values) -> Bool {
  (every input in @carried {
    input.next.at(values) == values[input.node] +% steps[input.node]
      and steps[input.next.node] == steps[input.node]
  })
    and (every operation in @operations { operation.is_linear(values, steps) })
    and every node in 0..max_nodes { steps[node] == 0 or @may_move(node) }
}

spec fn Operation.is_linear(self, values: Values, steps: Values) -> Bool {
  (left, right, step) = (steps[@left.node], steps[@right.node], steps[@node])
  match @operator {
    :add => step == left +% right
    :subtract => step == left -% right
    :multiply => (right == 0 and step == left *% @right.at(values))
      or (left == 0 and step == right *% @left.at(values))
    :divide => left == 0 and right == 0 and step == 0
  }
}

spec fn Guard.has_room(self, values: Values, steps: Values, count: Int) -> Bool {
  @low <= values[@node] + steps[@node] * count <= @high
}

spec fn Plan.is_well_formed(self) -> Bool {
  are_in_order(@operations) and @carries_only_inputs() and @fixes_only_constants()
}

spec fn Operation.reads(self, node: Int) -> Bool { @left.node == node or @right.node == node }

// Each node is worked out once, and before anything reads it.
spec fn are_in_order(operations: [Operation]) -> Bool {
  every j, later in operations {
    later.node != zero and not later.reads(later.node) and every i in 0..j {
      operations[i].node != later.node and not operations[i].reads(later.node)
    }
  }
}

spec fn Plan.carries_only_inputs(self) -> Bool {
  every j, input in @carried {
    input.node != zero
      and (every i in 0..j { @carried[i].node != input.node })
      and not works_out(@operations, input.node)
  }
}

spec fn Plan.fixes_only_constants(self) -> Bool {
  0 <= @fixed_operations <= @operations.size
    and 0 <= @fixed_guards <= @guards.size
    and (every i in 0..@fixed_operations {
      every input in @carried { not @operations[i].reads(input.node) }
    })
    and every i in 0..@fixed_guards { not @may_move(@guards[i].node) }
}

spec fn works_out(operations: [Operation], node: Int) -> Bool {
  any operation in operations { operation.node == node }
}

spec fn Plan.carries(self, node: Int) -> Bool {
  any input in @carried { input.node == node }
}

spec fn Plan.may_move(self, node: Int) -> Bool {
  @carries(node)
    or any i, operation in @operations { i >= @fixed_operations and operation.node == node }
}

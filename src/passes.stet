// What a dataflow means, in the plainest terms. Only claims use this.
part of dataflow

// All of a dataflow that stays the same from pass to pass.
pub spec data Plan {
  carried: List<Input>,
  operations: List<Operation>,
  guards: List<Guard>,
  fixed_operations: Int,
  fixed_guards: Int,
}

pub spec fn Dataflow.plan(self) -> Plan {
  Plan {
    carried: @carried.items(),
    operations: @operations.items(),
    guards: @guards.items(),
    fixed_operations: @fixed_operations,
    fixed_guards: @fixed_guards,
  }
}

spec fn Plan.is_well_formed(self) -> Bool {
  are_in_order(@operations) and @carries_only_inputs() and @fixes_only_constants()
}

spec fn Operation.reads(self, node: Int) -> Bool { @left.node == node or @right.node == node }

// Each node is worked out once, and before anything reads it.
spec fn are_in_order(operations: [Operation]) -> Bool {
  every j, later in operations {
    later.node != zero and not later.reads(later.node) and every i in 0..j {
      operations[i].node != later.node and not operations[i].reads(later.node)
    }
  }
}

spec fn Plan.carries_only_inputs(self) -> Bool {
  every j, input in @carried {
    input.node != zero
      and (every i in 0..j { @carried[i].node != input.node })
      and not works_out(@operations, input.node)
  }
}

spec fn Plan.fixes_only_constants(self) -> Bool {
  0 <= @fixed_operations <= @operations.size
    and 0 <= @fixed_guards <= @guards.size
    and (every i in 0..@fixed_operations {
      every input in @carried { not @operations[i].reads(input.node) }
    })
    and every i in 0..@fixed_guards { not @may_move(@guards[i].node) }
}

spec fn works_out(operations: [Operation], node: Int) -> Bool {
  any operation in operations { operation.node == node }
}

spec fn Plan.carries(self, node: Int) -> Bool {
  any input in @carried { input.node == node }
}

spec fn Plan.may_move(self, node: Int) -> Bool {
  @carries(node)
    or any i, operation in @operations { i >= @fixed_operations and operation.node == node }
}

// One pass of a loop, as arithmetic with no branches, and a way to make many passes at once.
//
// A pass reads its inputs, works out other values from them, and leaves the next pass's inputs.
// Guards say for which values that's right. If each value just grows by its own fixed step from one
// pass to the next, the first pass to break a guard can be worked out, and those before it skipped.
part passes, proofs/dataflow

import ./bounded { Bounded, Full }
import ./grants { Word }
import ./instructions { Comparison, wrapping_divide }

const max_nodes = 64

// A value that can differ between passes. Node 0 is the exception, and is always 0.
pub type Node = u8 where it < max_nodes
const zero: Node = 0

pub type Values = [Word; max_nodes]

// A node plus a constant. Adding constants and copying, which are most of what programs do, make
// no new nodes, and so cost nothing when a pass is repeated. The sum wraps, as the processor's do.
pub data Term { node: Node = zero, offset: Word = 0 }

pub fn constant(word: Word) -> Term { Term { offset: word } }

pub fn Term.plus(self, word: Word) -> Term { Term { node: @node, offset: @offset +% word } }

pub type Operator = add | subtract | multiply | divide

data Input { node: Node = zero, next: Term = Term {} }

data Operation {
  node: Node = zero,
  operator: Operator = :add,
  left: Term = Term {},
  right: Term = Term {},
}

// A guard only lets through values that are this near to 0, so that its comparison can't have
// wrapped. A loop that compares larger ones isn't skipped.
const max_compared = 1 << 60
type Limit = Int where -4 * max_compared <= it <= 4 * max_compared

data Guard { node: Node = zero, low: Limit = -max_compared, high: Limit = max_compared }

pub type Dataflow {
  node_count: Size = 1,
  carried: Bounded<Input, max_nodes> = Bounded(Input {}),
  operations: Bounded<Operation, max_nodes> = Bounded(Operation {}),
  guards: Bounded<Guard, max_nodes> = Bounded(Guard {}),

  // Whether anything looks at each node.
  is_used: [Bool; max_nodes] = [false; max_nodes],

  is_sealed: Bool = false,

  // This many at the start of those lists depend on nothing that's carried, so they only need to be
  // looked at in the first pass.
  fixed_operations: Size = 0,
  fixed_guards: Size = 0,

  // Each node's value in the last pass that was made, its value in the current one, and how much
  // more it will be in the next.
  last_values: Values = [0; max_nodes],
  values: Values = [0; max_nodes],
  steps: Values = [0; max_nodes],
} where node_count <= max_nodes
  claim @plan().is_well_formed()
  claim @is_sealed or (@fixed_operations == 0 and @fixed_guards == 0)
  claim @node_count > 0 and @values[zero] == 0
  claim every node in 0..max_nodes { @steps[node] == 0 or @plan().may_move(node) }

  // No node is carried or worked out until it has been made.
  claim every input in @carried.items() { input.node < @node_count }
  claim every operation in @operations.items() {
    max(operation.left.node, operation.right.node) < operation.node < @node_count
  }

  // No guard is ever dropped or loosened.
  claim every method {
    every values: Values {
      if @plan().allows(values) { (old self).plan().allows(values) }
    }
  }

pub fn Dataflow.new() -> Dataflow { Dataflow {} }

// Returns a new input, which is the same in every pass unless it's given to `carry`.
pub fn Dataflow.input(edit self) -> Node { @new_node() }

// Says that the term's value will be asked for, or carried.
pub fn Dataflow.keep(edit self, term: Term) { @is_used[term.node] = true }

// Says what an input will be in the next pass, once everything has been kept. Many inputs are just
// stale words that pass through a message, and are left out so that they don't unsettle the loop.
pub fn Dataflow.carry(edit self, node: Node, next: Term) {
  require @is_used[next.node]
  require not @is_sealed, zero < node < @node_count
  require @is_given(node)

  if @is_used[node] { @carried.push(Input { node, next }) }
}

// Whether the node is neither carried nor worked out.
fn Dataflow.is_given(self, node: Node) -> Bool {
  @carried.items().all(input => input.node != node)
    and @operations.items().all(operation => operation.node != node)
}

// Sets apart what's the same in every pass. Nothing may be added after this.
pub fn Dataflow.seal(edit self) {
  // It only changes the order of the work.
  claim @carried == old @carried and @values == old @values
  claim is_permutation(@operations.items(), (old @operations).items())
  claim is_permutation(@guards.items(), (old @guards).items())

  var moves = [false; max_nodes]
  for input in @carried.items() { moves[input.node] = true }
  for done, operation in @operations.items() {
    invariant every input in @carried.items() { moves[input.node] }
    invariant every i in 0..done {
      spec earlier = @operations.items()[i]
      moves[earlier.node] == (moves[earlier.left.node] or moves[earlier.right.node])
    }

    moves[operation.node] = moves[operation.left.node] or moves[operation.right.node]
  }

  @fixed_operations =
    bring_forward(edit @operations.items(), operation => not moves[operation.node])
  @fixed_guards = bring_forward(edit @guards.items(), guard => not moves[guard.node])
  @steps = [0; max_nodes]
  @is_sealed = true
}

// Moves the chosen items to the front, and returns how many there are. Both groups keep their
// order.
fn bring_forward<T: Plain>(edit items: [T], is_chosen: fn(T) -> Bool) -> Size {
  spec chosen = (old items).filter(is_chosen)
  claim result == chosen.size and is_permutation(items, old items)
  claim identical(items, chosen + (old items).filter(item => not is_chosen(item)))

  var count: Size = 0
  for i in 0..items.size {
    spec seen = (old items)[..i]

    invariant count == seen.filter(is_chosen).size
    invariant identical(
      items,
      seen.filter(is_chosen) + seen.filter(item => not is_chosen(item)) + (old items)[i..],
    )

    if not is_chosen(items[i]) { continue }
    spec before = items
    for j in reverse count..i {
      invariant every k in 0..items.size {
        identical(items[k], before[if k == j { i } else if j < k <= i { k - 1 } else { k }])
      }

      items.swap(j, j + 1)
    }

    count += 1
  }

  count
}

pub fn Dataflow.combine(edit self, left: Term, operator: Operator, right: Term) -> Term {
  // In every pass that's allowed, the term has the value that the operator gives.
  claim every values: Values {
    if succeeds and @plan().allows(values) {
      operator.apply(left.at(values), right.at(values)) == result.at(values)
    }
  }

  if left.node == zero
      and right.node == zero
      and operator.apply(left.offset, right.offset) is some(word) {
    return constant(word)
  }

  match operator {
    :add => Term { node: @sum(left.node, right.node), offset: left.offset +% right.offset }
    :subtract => Term {
      node: @difference(left.node, right.node),
      offset: left.offset -% right.offset,
    }
    :multiply | :divide => Term { node: @operation(left, operator, right) }
  }
}

// Allows only the passes in which the comparison holds.
pub fn Dataflow.guard(edit self, left: Term, comparison: Comparison, right: Term) {
  require comparison is not :not_equal  // A guard allows one range, so choose a side.
  claim every values: Values {
    if succeeds and @plan().allows(values) { comparison.holds(left.at(values), right.at(values)) }
  }

  is_fixed = left == right or (left.node == zero and right.node == zero)
  if is_fixed and comparison.holds(left.offset, right.offset) { return }

  for term in [left, right] {
    if not -max_compared <= term.offset <= max_compared { fail Full {} }
    if term.node != zero { @narrow(Guard { node: term.node }) }
  }

  // This is how far apart the nodes are when the terms are equal.
  gap = right.offset - left.offset
  var guard = Guard { node: @difference(left.node, right.node) }
  match comparison {
    :less => guard.high = gap - 1
    :less_or_equal => guard.high = gap
    :greater => guard.low = gap + 1
    :greater_or_equal => guard.low = gap
    :equal | :not_equal => (guard.low, guard.high) = (gap, gap)
  }

  @narrow(guard)
}

// However often a node is compared, it has one guard.
fn Dataflow.narrow(edit self, guard: Guard) {
  claim every values: Values {
    if succeeds and @plan().allows(values) { guard.holds(values) }
  }

  @is_used[guard.node] = true
  edit known =
    @guards.items().first_where(known => known.node == guard.node) else return @guards.push(guard)

  known.low = max(known.low, guard.low)
  known.high = min(known.high, guard.high)
}

fn Dataflow.sum(edit self, left: Node, right: Node) -> Node {
  claim every values: Values {
    if succeeds and @plan().allows(values) { values[result] == values[left] +% values[right] }
  }

  if left == zero { return right }
  if right == zero { return left }
  @operation(Term { node: left }, :add, Term { node: right })
}

fn Dataflow.difference(edit self, left: Node, right: Node) -> Node {
  claim every values: Values {
    if succeeds and @plan().allows(values) { values[result] == values[left] -% values[right] }
  }

  if left == right { return zero }
  if right == zero { return left }
  @operation(Term { node: left }, :subtract, Term { node: right })
}

// Doing the same thing again gives the same node.
fn Dataflow.operation(edit self, left: Term, operator: Operator, right: Term) -> Node {
  require not @is_sealed, left.node < @node_count, right.node < @node_count
  claim every values: Values {
    if succeeds and @plan().allows(values) {
      operator.apply(left.at(values), right.at(values)) == values[result]
    }
  }

  for known in @operations.items() {
    if known == Operation { node: known.node, operator, left, right } { return known.node }
  }

  for operand in [left, right] { @keep(operand) }
  node = @new_node()
  @operations.push(Operation { node, operator, left, right })
  node
}

fn Dataflow.new_node(edit self) -> Node {
  if @node_count == max_nodes { fail Full {} }
  @node_count += 1
  Node(@node_count - 1)
}

// Sets an input of the current pass.
pub inline fn Dataflow.set(edit self, input: Node, word: Word) {
  require input != zero

  @values[input] = word
}

pub inline fn Dataflow.value(self, term: Term) -> Word { @values[term.node] +% term.offset }

pub inline fn Dataflow.last_value(self, term: Term) -> Word {
  @last_values[term.node] +% term.offset
}

// Makes the current pass, unless it would break a guard or divide by zero.
pub fn Dataflow.make_pass(edit self) -> Bool {
  spec plan = (old self).plan()
  spec made = plan.pass(old @values, 0)
  claim @plan() == plan and result == plan.allows(made)
  claim @last_values == if result { made } else { old @last_values }
  claim if result { @values == plan.next_inputs(made) }

  if not @evaluate(0, 0) { return false }
  @end_pass()
  true
}

pub data Progress {
  passes: Int,

  // If this is true, `value` gives what the pass after those will do.
  is_next_allowed: Bool,
}

// Makes passes until it reaches the limit, or the next would break a guard or divide by zero.
pub inline fn Dataflow.repeat(edit self, limit: Int) -> Progress {
  spec plan = (old self).plan()
  spec start = old @values

  // It makes exactly the passes that would be allowed one at a time, up to the limit.
  claim @plan() == plan and 0 <= result.passes <= max(limit, 0)
  claim every number in 0..result.passes { plan.allows(plan.pass(start, number)) }
  claim result.is_next_allowed == plan.allows(plan.pass(start, result.passes))
  claim result.passes >= limit or not result.is_next_allowed

  // It ends where they would.
  claim @last_values
    == if result.passes > 0 { plan.pass(start, result.passes - 1) } else { old @last_values }
  claim if result.is_next_allowed { @values == plan.pass(start, result.passes) }

  var passes = 0, is_next_allowed = @evaluate(0, 0)
  while is_next_allowed and passes < limit {
    invariant @plan() == plan and 0 <= passes <= max(limit, 0)

    // Every pass so far was allowed, including those that were never looked at.
    invariant every number in 0..passes { plan.allows(plan.pass(start, number)) }
    invariant if is_next_allowed { @values == plan.pass(start, passes) }

    if @find_steps() {
      skipped = @steps_within_guards(limit - passes - 1)
      proof skipping(plan, start, passes, @steps, skipped)
      @take_steps(skipped)
      passes += skipped
    }

    proof fixed_part_stays(plan, @values)
    @end_pass()
    passes += 1
    is_next_allowed = @evaluate(@fixed_operations, @fixed_guards)
  }

  Progress { passes, is_next_allowed }
}

inline fn Dataflow.take_steps(edit self, count: Int) {
  proved require count >= 0
  claim identical(self, Dataflow { ..old self, values: @values })
  claim @values == ahead(old @values, @steps, count)

  spec target = ahead(@values, @steps, count)
  for done, input in @carried.items() {
    invariant every node in 0..max_nodes {
      @values[node]
        == if any i in 0..done { @carried.items()[i].node == node } {
          target[node]
        } else {
          (old @values)[node]
        }
    }

    @values[input.node] +%= @steps[input.node] *% count
  }

  spec halfway = @values
  for at in @fixed_operations..@operations.size {
    invariant every node in 0..max_nodes {
      @values[node]
        == if any i in @fixed_operations..at { @operations.items()[i].node == node } {
          target[node]
        } else {
          halfway[node]
        }
    }

    node = @operations.items()[at].node
    @values[node] +%= @steps[node] *% count
  }
}

inline fn Dataflow.end_pass(edit self) {
  claim identical(self, Dataflow { ..old self, values: @values, last_values: old @values })
  claim @values == @plan().next_inputs(old @values)

  @last_values = @values
  for input in @carried.items() { @values[input.node] = @last_value(input.next) }
}

// Works out the current pass from its inputs, and returns whether it's allowed.
fn Dataflow.evaluate(edit self, first_operation: Size, first_guard: Size) -> Bool {
  proved require @plan().has_settled(@values, first_operation, first_guard)
  spec plan = (old self).plan()
  claim identical(self, Dataflow { ..old self, values: @values })
  claim result == plan.allows(plan.work_out(old @values))
  claim if result { @values == plan.work_out(old @values) }

  proof redoing_changes_nothing(plan.operations, @values, first_operation)
  proof working_out(plan.operations, @values, plan.operations.size)
  for at in first_operation..@operations.size {
    invariant @values == worked_out(plan.operations, old @values, at)
    invariant every i in 0..at { plan.operations[i].holds(@values) }
    invariant every i in 0..first_guard { plan.guards[i].holds(@values) }

    operation = @operations.items()[at]
    proof operands_stay(plan.operations, old @values, at, plan.operations.size)
    @values[operation.node] =
      operation.operator.apply(@value(operation.left), @value(operation.right)) else return false
  }

  @guards.items()[first_guard..].all(guard => guard.low <= @values[guard.node] <= guard.high)
}

// Finds each input's step to the next pass, and returns whether every node will keep to one step
// from now on. By induction it will, if the operations are linear in what's moving, and each
// input's next value moves as fast as the input does. That's so even if values wrap.
inline fn Dataflow.find_steps(edit self) -> Bool {
  claim identical(self, Dataflow { ..old self, steps: @steps })
  claim if result { @plan().is_steady(@values, @steps) }

  for done, input in @carried.items() {
    invariant every i in 0..done {
      spec earlier = @carried.items()[i]
      earlier.next.at(@values) == @values[earlier.node] +% @steps[earlier.node]
    }

    @steps[input.node] = @value(input.next) -% @values[input.node]
  }

  spec of_inputs = @steps
  for at in @fixed_operations..@operations.size {
    invariant every input in @carried.items() { @steps[input.node] == of_inputs[input.node] }
    invariant every i in 0..at { @operations.items()[i].is_linear(@values, @steps) }

    operation = @operations.items()[at]
    (left, right) = (@steps[operation.left.node], @steps[operation.right.node])
    @steps[operation.node] = match operation.operator {
      :add => left +% right
      :subtract => left -% right
      :multiply if left == 0 or right == 0 =>
        left *% @value(operation.right) +% right *% @value(operation.left)
      :divide if left == 0 and right == 0 => 0
      :multiply | :divide => return false
    }
  }

  @carried.items().all(input => @steps[input.next.node] == @steps[input.node])
}

// Returns how many steps every node can take, up to the limit, and still keep to its guard.
inline fn Dataflow.steps_within_guards(self, limit: Int) -> Int {
  proved require limit >= 0 and @plan().allows(@values)
  claim 0 <= result <= limit
  claim every guard in @guards.items() { guard.has_room(@values, @steps, result) }

  var count = limit
  for guard in @guards.items()[@fixed_guards..] {
    step = @steps[guard.node]
    if step == 0 { continue }

    // Dividing is slow, and is only needed by a guard that would be broken.
    room = (if step > 0 { guard.high } else { guard.low }) - @values[guard.node]
    travel = i128(step) * count
    if (if step > 0 { travel > room } else { travel < room }) { count = room / step }
  }

  count
}

// Returns none for a division by zero.
pub inline fn Operator.apply(self, left: Word, right: Word) -> Word? {
  match self {
    :add => left +% right
    :subtract => left -% right
    :multiply => left *% right
    :divide => if right == 0 { none } else { wrapping_divide(left, right) }
  }
}

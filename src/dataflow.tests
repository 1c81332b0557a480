import random { Rng }

// Returns a loop that adds the step to a counter, and the counter's node.
fn counter(start: Word, step: Word) -> (Dataflow, Node) {
  var flow = Dataflow.new()
  node = flow.input()
  flow.keep(Term { node })
  flow.carry(node, Term { node, offset: step })
  flow.set(node, start)
  (flow, node)
}

test "a counter stops just short of its guard, however far off that is" {
  (step, comparison, bound, passes) = each(
    (3, Comparison.less, 3_000_000_000_000, 1_000_000_000_000),
    (3, Comparison.less_or_equal, 3_000_000_000_000, 1_000_000_000_001),
    (-3, Comparison.greater, -30, 10),
    (-3, Comparison.greater_or_equal, -30, 11),
    (3, Comparison.equal, 0, 1),
    (3, Comparison.greater, -1, 1 << 50),
  )

  (start, node) = counter(0, step)
  var flow = copy start
  flow.guard(Term { node }, comparison, constant(bound))
  expect flow.repeat(1 << 50).passes == passes
    and flow.last_value(Term { node }) == step * (passes - 1)
}

test "a counter that's compared isn't carried round the wrap" {
  (start, node) = counter(1, 1 << 59)
  var flow = copy start
  flow.guard(Term { node }, :greater, constant(0))
  expect flow.repeat(1000) == Progress { passes: 2, is_next_allowed: false }
}

test "a loop that needs too many nodes is refused" {
  var flow = Dataflow.new()
  for _ in 1..max_nodes { _ = flow.input() }
  expect flow.input() fails Full {}
}

const cell_count = 4

// A loop's body works on a few cells, and the rest of an array holds constants.
type Statement = assign(to: Int, Int, Operator, Int) | check(Int, Comparison, Int)

fn any_word(edit rng: Rng) -> Word {
  if rng.chance(0.9) { return rng.below(60) - 20 }
  [Int.min_value(), Int.max_value(), max_compared, -max_compared][rng.below(4)]
    +% rng.below(40)
    -% 20
}

fn any_statement(edit rng: Rng) -> Statement {
  (to, left, right) = (rng.below(cell_count), rng.below(cell_count), rng.below(2 * cell_count))
  comparison = Comparison.all[rng.below(6)]
  if rng.chance(0.25) and comparison is not :not_equal { return :check(left, comparison, right) }
  :assign(to, if rng.chance(0.6) { to } else { left }, Operator.all[rng.below(7) % 4], right)
}

// Makes one pass the plain way. Returns none if a check fails, or it divides by zero.
fn plain_pass(body: [Statement], take words: List<Word>) -> List<Word>? {
  for statement in body {
    match statement {
      :check(left, comparison, right) => if not comparison.holds(words[left], words[right]) {
        return none
      }
      :assign(to, left, operator, right) => {
        (a, b) = (i128(words[left]), i128(words[right]))
        if operator is :divide and b == 0 { return none }
        words[to] = Int.wrap(match operator {
          :add => a + b
          :subtract => a - b
          :multiply => a * b
          :divide => a / b
        })
      }
    }
  }

  words
}

// Returns how many passes of a random loop were made.
fn compare_with_plain_passes(seed: u64) -> Int {
  var rng = random.new(seed)
  body = List.filled_by(1 + rng.below(6), _ => any_statement(edit rng))
  var words = List.filled_by(2 * cell_count, _ => any_word(edit rng)), flow = Dataflow.new()
  inputs = List.filled_by(cell_count, _ => flow.input())
  var terms = inputs.map(node => Term { node }) + words[cell_count..].map(constant)
  for statement in body {
    match statement {
      :check(left, comparison, right) => flow.guard(
        terms[left],
        comparison,
        terms[right],
      ) catch Full {} {
        return 0
      }
      :assign(to, left, operator, right) =>
        terms[to] = flow.combine(terms[left], operator, terms[right])
    }
  }

  for term in terms { flow.keep(term) }
  for cell, node in inputs {
    if terms[cell] != Term { node } { flow.carry(node, terms[cell]) }
    flow.set(node, words[cell])
  }

  flow.seal()
  limit = rng.below(100)
  Progress { passes, is_next_allowed } = flow.repeat(limit)
  expect passes <= limit
  for _ in 0..passes {
    words = plain_pass(body, words) else panic("a pass broke a guard")
  }

  if passes > 0 { expect terms.map(term => flow.last_value(term)) == words }
  if is_next_allowed {
    expect passes == limit and plain_pass(body, words) == terms.map(term => flow.value(term))
  }

  passes
}

test "repeating a dataflow agrees with making each pass" (seed: u64) {
  _ = compare_with_plain_passes(seed)
}

test "the random dataflows make many passes" {
  expect List.filled_by(3000, seed => compare_with_plain_passes(u64(seed))).sum() > 50_000
}

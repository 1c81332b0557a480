// Shows where a run's cycles went.
import ./columns { Align }
import ./kernel { Kernel }
import ./ledger { Cost }

pub fn costs(kernel: Kernel) -> Text {
  [by_process(kernel), by_kind(kernel), summary(kernel)].join("\n")
}

fn by_process(kernel: Kernel) -> Text {
  var rows: List<List<Text>> = [["cycles"] + kernel.images.map(image => image.name) + ["all"]]
  for cost in Cost.all { rows.push(row(kernel, label(cost), [cost])) }
  rows.push(row(kernel, "all", Cost.all))
  columns.format(rows, [Align.left] + List.filled(kernel.images.size + 1, Align.right))
}

fn row(kernel: Kernel, title: Str, kinds: [Cost]) -> List<Text> {
  cells = cycles_by_process(kernel, kinds)
  [copy title] + cells.map(cycles => cycles.with_commas()) + [cells.sum().with_commas()]
}

fn by_kind(kernel: Kernel) -> Text {
  var rows: List<List<Text>> = [["kind", "times", "cycles each", "of busy time", "spent on"]]
  for cost in Cost.all {
    cycles = total(kernel, [cost])
    rows.push([
      label(cost),
      (cycles / cost.cycles).with_commas(),
      cost.cycles.with_commas(),
      percent(cycles, total(kernel, Cost.all)),
      cost.meaning,
    ])
  }

  columns.format(rows, [:left, :right, :right, :right, :left])
}

fn summary(kernel: Kernel) -> Text {
  busy = total(kernel, Cost.all)
  crossings = total(kernel, Cost.all.filter(cost => cost.is_crossing))
  work = total(kernel, Cost.all.filter(cost => not cost.is_crossing))
  (idle, clock) = (kernel.ledger.idle, kernel.ledger.clock)
  table = columns.format(
    [
      ["own work", work.with_commas(), percent(work, clock)],
      ["crossings", crossings.with_commas(), percent(crossings, clock)],
      ["idle", idle.with_commas(), percent(idle, clock)],
      ["clock", clock.with_commas()],
    ],
    [:left, :right, :right],
  )

  trips = kernel.round_trips
  var verdict = "Crossings took {percent(crossings, busy)} of the busy cycles"
  if trips > 0 {
    verdict.add(", or {(F64(crossings) / F64(trips)).to_fixed(0)} for each round trip")
  }

  "{table}\nRound trips: {trips.with_commas()}\n{verdict}.\n"
}

fn cycles_by_process(kernel: Kernel, kinds: [Cost]) -> List<Int> {
  List.filled_by(kernel.images.size, process => {
    kinds.sum(cost => kernel.ledger.cycles(process, cost))
  })
}

fn total(kernel: Kernel, kinds: [Cost]) -> Int { cycles_by_process(kernel, kinds).sum() }

fn label(cost: Cost) -> Text { cost.name.replace("_", " ") }

fn percent(part: Int, whole: Int) -> Text {
  require whole > 0

  "{(100.0 * F64(part) / F64(whole)).to_fixed(1)}%"
}

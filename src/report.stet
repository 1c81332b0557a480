// Shows where a run's cycles went.
import ./columns { Align }
import ./incident { Ending }
import ./kernel { Kernel }
import ./ledger { Cost }

type Percent = Decimal(1)

const kinds_of_work = Cost.all.filter(cost => not cost.is_crossing)
const kinds_of_crossing = Cost.all.filter(cost => cost.is_crossing)

pub fn costs(kernel: Kernel) -> Text {
  [by_process(kernel), by_kind(kernel), summary(kernel)].join("\n")
}

// Has a row for each way that the fire was played, under the name of what was in the kernel.
pub fn comparison(plays: [(Text, Ending)]) -> Text {
  var rows: List<List<Text>> = [
    ["in kernel", "busy", "crossings", "each round trip", "kills", "panics", "house saved"],
  ]
  for (name, played) in plays {
    kernel = played.kernel
    (busy, crossings) = (busy_cycles(kernel), total(kernel, kinds_of_crossing))
    rows.push([
      name,
      percent(busy, kernel.ledger.clock),
      percent(crossings, busy),
      for_each_trip(crossings, kernel.round_trips),
      played.story.kills.with_commas(),
      played.story.panics.with_commas(),
      "{played.fire.percent_saved()}%",
    ])
  }

  columns.format(rows, [Align.left] + List.filled(6, Align.right))
}

fn by_process(kernel: Kernel) -> Text {
  var rows: List<List<Text>> = [["cycles"] + kernel.images.map(image => image.name) + ["all"]]
  for cost in Cost.all { rows.push(row(kernel, label(cost), [cost])) }
  rows.push(row(kernel, "all", Cost.all))
  columns.format(rows, [Align.left] + List.filled(kernel.images.size + 1, Align.right))
}

fn row(kernel: Kernel, title: Str, kinds: [Cost]) -> List<Text> {
  cells = cycles_by_process(kernel, kinds)
  [copy title] + cells.map(cycles => cycles.with_commas()) + [cells.sum().with_commas()]
}

fn by_kind(kernel: Kernel) -> Text {
  var rows: List<List<Text>> = [["kind", "times", "cycles each", "of busy time", "spent on"]]
  busy = busy_cycles(kernel)
  for cost in Cost.all {
    cycles = total(kernel, [cost])
    rows.push([
      label(cost),
      (cycles / cost.cycles).with_commas(),
      cost.cycles.with_commas(),
      percent(cycles, busy),
      cost.meaning,
    ])
  }

  columns.format(rows, [:left, :right, :right, :right, :left])
}

fn summary(kernel: Kernel) -> Text {
  busy = busy_cycles(kernel)
  (work, crossings) = work_and_crossings(kernel)
  (idle, clock) = (kernel.ledger.idle, kernel.ledger.clock)
  table = columns.format(
    [
      ["own work", work.with_commas(), percent(work, clock)],
      ["crossings", crossings.with_commas(), percent(crossings, clock)],
      ["idle", idle.with_commas(), percent(idle, clock)],
      ["clock", clock.with_commas()],
    ],
    [:left, :right, :right],
  )

  trips = kernel.round_trips
  var verdict = "Crossings took {percent(crossings, busy)} of the busy cycles"
  if trips > 0 {
    verdict.add(", or {for_each_trip(crossings, trips)} for each round trip")
  }

  "{table}\nRound trips: {trips.with_commas()}\n{verdict}.\n"
}

fn busy_cycles(kernel: Kernel) -> Int { total(kernel, Cost.all) }

fn work_and_crossings(kernel: Kernel) -> (Int, Int) {
  // The summary's rows add up to the clock.
  claim result.0 + result.1 + kernel.ledger.idle == kernel.ledger.clock

  prove every process in 0..kernel.images.size {
    kernel.ledger.spent(process, kinds_of_work) + kernel.ledger.spent(process, kinds_of_crossing)
      == kernel.ledger.spent(process, Cost.all)
  }

  proof ledger.adds_up(kernel.ledger, kernel.images.size)
  (total(kernel, kinds_of_work), total(kernel, kinds_of_crossing))
}

fn cycles_by_process(kernel: Kernel, kinds: [Cost]) -> List<Int> {
  claim result
    == range_list(0, kernel.images.size).map(process => kernel.ledger.spent(process, kinds))

  List.filled_by(kernel.images.size, process => {
    kinds.sum(cost => kernel.ledger.cycles(process, cost))
  })
}

fn total(kernel: Kernel, kinds: [Cost]) -> Int {
  claim result
    == range_list(0, kernel.images.size).sum(process => kernel.ledger.spent(process, kinds))

  // The table's last row, and the idle time, add up to the clock.
  claim if kinds == Cost.all { result + kernel.ledger.idle == kernel.ledger.clock }

  proof ledger.adds_up(kernel.ledger, kernel.images.size)
  cycles_by_process(kernel, kinds).sum()
}

fn label(cost: Cost) -> Text { cost.name.replace("_", " ") }

fn for_each_trip(cycles: Int, round_trips: Int) -> Text {
  require round_trips > 0

  nearest = cycles.mul_div(1, round_trips, :half_up) else panic("it's no more than the cycles")
  "{nearest}"
}

fn percent(part: Int, whole: Int) -> Text {
  require whole > 0

  share = Percent(100).mul_div(part, whole, :half_up) else panic("a part is no more than its whole")
  "{share}%"
}

// Lines up a table. The report's words are ASCII, so this does without Unicode's tables of widths,
// which would add 30 kB to the program.

pub type Align = left | right

// A row may be short. Columns are two spaces apart, and no line ends in a space.
pub fn format(rows: [List<Text>], aligns: [Align]) -> Text {
  var widths = List.filled(aligns.size, 0), table = ""
  for row in rows {
    for i, cell in row { widths[i] = max(widths[i], cell.size) }
  }

  for row in rows {
    var spaces = 0
    for i, cell in row {
      if aligns[i] is :right { spaces += widths[i] - cell.size }
      for _ in 0..spaces { table.push(' ') }
      table.add(cell)
      spaces = if aligns[i] is :left { 2 + widths[i] - cell.size } else { 2 }
    }

    table.push('\n')
  }

  table
}

import unicode

test "columns of ASCII are laid out as the library would" (
  sizes: List<List<u8>>,
  is_left: [Bool; 4],
) {
  rows = sizes.map(row => row.first_items(4).map(size => "x".repeat(1 + size % 9)))
  expected =
    unicode.format_table(rows, is_left.map(left => if left { unicode.Align.left } else { :right }))
  expect format(rows, is_left.map(left => if left { Align.left } else { :right })) == expected
}

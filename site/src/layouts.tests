test "every patch has a cell of its own, and less than a row is left blank" {
  for size in 1..=120 {
    layout = Layout(size)
    expect layout.places.size == size and layout.blanks.size < layout.columns
    expect Set.of(layout.places + layout.blanks).size == layout.columns * layout.rows
  }
}

test "21 patches leave just the four corners blank" {
  expect Layout(21).blanks.map(cell => (cell.column, cell.row)) == [(0, 0), (4, 0), (0, 4), (4, 4)]
}

expect cell_at(0.3, 0.05, 4, 8) == Cell { column: 1, level: 7 }
expect cell_at(1.5, 1.5, 4, 8) == Cell { column: 3, level: 0 }
expect cell_at(-0.5, -0.5, 4, 8) == Cell { column: 0, level: 7 }

test "a stroke to the left fills the columns that it skipped" {
  cells = cells_between(Cell { column: 3, level: 0 }, Cell { column: 0, level: 6 })
  expect cells.map(cell => (cell.column, cell.level)) == [(2, 2), (1, 4), (0, 6)]
}

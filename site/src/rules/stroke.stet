// Turns a pointer's path over a grid into the cells that it paints.

// Columns are counted from the left, and levels from the bottom.
pub data Cell { column: Int, level: Int }

// `across` and `down` are fractions of the grid's size. Outside the grid, this is the nearest cell.
pub fn cell_at(across: F64, down: F64, columns: Int, levels: Int) -> Cell {
  Cell {
    column: (across * F64(columns)).floor().to_int_clamped(0, columns - 1),
    level: ((1.0 - down) * F64(levels)).floor().to_int_clamped(0, levels - 1),
  }
}

// One cell for each column after `from`, as far as `to`, so that a quick stroke leaves no gaps.
pub fn cells_between(from: Cell, to: Cell) -> List<Cell> {
  count = (to.column - from.column).abs()
  if count == 0 { return [to] }
  List.filled_by(count, i => Cell {
    column: from.column + (to.column - from.column) * (i + 1) / count,
    level: from.level + (to.level - from.level) * (i + 1) / count,
  })
}

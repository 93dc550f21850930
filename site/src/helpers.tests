// Ways for page tests to work the page and read it back.
import test_tabs { BrowserTab, css }

// Each wheel's heights, as its card shows them, such as "0 2 1".
pub fn wheels(tab: BrowserTab) -> List<Text> { tab.texts(css(".teeth")) }

// Moves the pointer to the middle of a cell in a grid whose levels count up from the bottom.
pub fn point_at_cell(tab: BrowserTab, grid: Str, cell: (Int, Int), size: (Int, Int)) {
  box = tab.bounding_box(grid)
  x = box.width * (F64(cell.0) + 0.5) / F64(size.0)
  y = box.height * (1.0 - (F64(cell.1) + 0.5) / F64(size.1))
  tab.point_at(grid, x, y)
}

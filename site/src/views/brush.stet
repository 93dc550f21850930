// A grid that the pointer paints on. Each stroke is one step to undo, and one that's interrupted is
// taken back.
import ../rules/stroke { Cell }
import ../workshop

data Held { pointer: Int, cell: Cell }

pub view Brush(columns: Int, levels: Int, children: view(), on.paint: Cell, on.release, ...div) {
  var held: Held? = none

  fn cell_under(event: PointerEvent) -> Cell {
    stroke.cell_at(event.x / event.width, event.y / event.height, columns, levels)
  }

  fn press(event: PointerEvent) {
    // On a Mac, a click with Ctrl opens a menu, and the page never hears it end.
    if event.button != 0 or event.ctrl or @held is not none { return }
    workshop.settle()
    @held = Held { pointer: event.id, cell: cell_under(event) }
    on.paint(cell_under(event))
  }

  fn drag(event: PointerEvent) {
    last = copy @held else return
    cell = cell_under(event)
    if event.id != last.pointer or cell == last.cell { return }
    @held = Held { ..last, cell }
    for passed in stroke.cells_between(last.cell, cell) { on.paint(passed) }
  }

  // Returns true if this was the pointer that was painting.
  fn release(event: PointerEvent) -> Bool {
    if @held?.pointer != event.id { return false }
    @held = none
    on.release()
    true
  }

  <div
    on.pointerdown={press(event)}
    on.pointermove={drag(event)}
    on.pointerup={if release(event) { workshop.settle() }}
    on.pointercancel={if release(event) { workshop.cancel() }}
    ...
  >
    children()
  </div>
}

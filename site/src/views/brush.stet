// A grid that the pointer paints on. Each stroke is one step to undo, and one that's interrupted is
// taken back. A finger that first moves up or down scrolls instead, and with `pans_sideways` so
// does any finger that moves.
import ../rules/stroke { Cell }
import ./finger
import ./gesture { Gesture }

data Pointer { id: Int, cell: Cell }

pub view Brush(
  columns: Int,
  levels: Int,
  pans_sideways: Bool,
  children: view(),
  on.paint: Cell,
  on.release,
  ...div,
) {
  // The one pointer that's followed, and where it last was. The gesture is idle if there's none.
  var pointer: Pointer? = none
  var gesture: Gesture<Cell> = :idle

  fn cell_under(event: PointerEvent) -> Cell {
    stroke.cell_at(event.x / event.width, event.y / event.height, columns, levels)
  }

  fn paint(cell: Cell) { on.paint(cell) }

  fn press(event: PointerEvent) {
    // On a Mac, a click with Ctrl opens a menu, and the page never hears it end.
    if event.button != 0 or event.ctrl or @pointer is not none { return }
    @pointer = Pointer { id: event.id, cell: cell_under(event) }
    @gesture = match finger.landing(event) {
      some(landed) => @gesture.wait_for(landed)
      none => @gesture.begin(paint)
    }

    @gesture = @gesture.ask(cell_under(event), paint)
  }

  fn move(event: PointerEvent) {
    last = copy @pointer else return
    if event.id != last.id { return }
    if not pans_sideways { @gesture = @gesture.drag(event, paint) }

    cell = cell_under(event)
    if cell == last.cell { return }
    @pointer = Pointer { ..last, cell }
    for next in stroke.cells_between(last.cell, cell) { @gesture = @gesture.ask(next, paint) }
  }

  fn end(event: PointerEvent, is_canceled: Bool) {
    if @pointer?.id != event.id { return }
    @gesture = if is_canceled { @gesture.cancel() } else { @gesture.lift(paint) }
    @pointer = none
    on.release()
  }

  <div
    style.touch-action={if pans_sideways { "manipulation" } else { "pan-y pinch-zoom" }}
    on.pointerdown={press(event)}
    on.pointermove={move(event)}
    on.pointerup={end(event, is_canceled: false)}
    on.pointercancel={end(event, is_canceled: true)}
    ...
  >
    children()
  </div>
}

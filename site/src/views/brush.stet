// A grid that the pointer paints on. Each stroke is one step to undo, and one that's interrupted is
// taken back. A finger that first moves up or down scrolls instead, and with `pans_sideways` so
// does any finger that moves.
import ../rules/stroke { Cell }
import ../workshop
import ./finger { Finger, has_gone_sideways }

data Held { pointer: Int, cell: Cell }

pub view Brush(
  columns: Int,
  levels: Int,
  pans_sideways: Bool,
  children: view(),
  on.paint: Cell,
  on.release,
  ...div,
) {
  var held: Held? = none

  // A finger that may yet scroll, and the cells that it's to paint if it doesn't.
  var undecided: Finger? = none
  var passed = List<Cell>()

  fn cell_under(event: PointerEvent) -> Cell {
    stroke.cell_at(event.x / event.width, event.y / event.height, columns, levels)
  }

  fn press(event: PointerEvent) {
    // On a Mac, a click with Ctrl opens a menu, and the page never hears it end.
    if event.button != 0 or event.ctrl or @held is not none { return }
    @held = Held { pointer: event.id, cell: cell_under(event) }
    @passed = [cell_under(event)]
    @undecided = finger.landing(event)
    if @undecided is none { begin() }
  }

  fn begin() {
    @undecided = none
    workshop.settle()
    for cell in @passed { on.paint(cell) }
  }

  fn drag(event: PointerEvent) {
    last = copy @held else return
    if event.id != last.pointer { return }
    if not pans_sideways and @undecided is some(it) and has_gone_sideways(it, event) { begin() }

    cell = cell_under(event)
    if cell == last.cell { return }
    @held = Held { ..last, cell }
    for next in stroke.cells_between(last.cell, cell) {
      if @undecided is none { on.paint(next) } else { @passed.push(next) }
    }
  }

  fn lift(event: PointerEvent) {
    if @held?.pointer != event.id { return }
    if @undecided is some(it) and not it.stopped_a_scroll { begin() }
    if release(event) { workshop.settle() }
  }

  // Returns true if this was the pointer that was painting.
  fn release(event: PointerEvent) -> Bool {
    if @held?.pointer != event.id { return false }
    @held = none
    on.release()
    @undecided.take() is none
  }

  <div
    style.touch-action={if pans_sideways { "manipulation" } else { "pan-y pinch-zoom" }}
    on.pointerdown={press(event)}
    on.pointermove={drag(event)}
    on.pointerup={lift(event)}
    on.pointercancel={if release(event) { workshop.cancel() }}
    ...
  >
    children()
  </div>
}

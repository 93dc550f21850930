// A finger that lands on a control may be about to scroll. The browser decides that from the way
// that it first moves, and then cancels it. So a control holds back what a finger asks for, until
// it has gone sideways or been lifted.
import browser

// In pixels. A browser has decided by then, and Chromium waits for up to 15.
const deciding_distance = 16.0

// A page that's coasting moves on every frame, so it has stopped if it's been still for this long.
const still_time = 250ms

// When the page or a part of it last moved, unless it has since said that it's stopped.
var scrolled_at: MonotonicTime? = none

task watch_scrolling {
  document.on_scroll(_ => @scrolled_at = Clock.monotonic(), capture: true)
  document.on_scrollend(_ => @scrolled_at = none, capture: true)
  await until false
}

// One that stops a coasting page isn't canceled, and mustn't pass for a tap when it's lifted.
pub type Finger { x: F64, y: F64, pub readonly stopped_a_scroll: Bool }

// It's none for a mouse, which can't scroll by dragging. A pen can.
pub fn landing(event: PointerEvent) -> Finger? {
  if not event.touch and not event.pen { return none }
  Finger {
    x: event.client_x,
    y: event.client_y,
    stopped_a_scroll: @scrolled_at is some(time) and Clock.monotonic() - time < still_time,
  }
}

pub fn Finger.has_gone_sideways(self, event: PointerEvent) -> Bool {
  (across, down) = ((event.client_x - @x).abs(), (event.client_y - @y).abs())
  across > down and across.hypot(down) >= deciding_distance
}

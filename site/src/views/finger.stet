// A finger that lands on a control may be about to scroll. The browser decides that from the way
// that it first moves, and then cancels it. So a control puts off what a finger asks for, until it
// has gone sideways or been lifted.
import browser

// In pixels. A browser has decided by then, and Chromium waits for up to 15.
const deciding_distance = 16.0

// A page that's coasting moves on every frame, so it has stopped if it's been still for this long.
const still_time = 250ms

// When the page or a part of it last moved, unless it has since said that it's stopped.
var scrolled_at: MonotonicTime? = none

// Two fingers can zoom and scroll in any direction.
var is_alone = true

task watch_page {
  document.on_pointerdown(event => @is_alone = event.is_primary, capture: true)
  document.on_scroll(_ => @scrolled_at = Clock.monotonic(), capture: true)
  document.on_scrollend(_ => @scrolled_at = none, capture: true)
  await until false
}

// One that stops a coasting page isn't canceled, and mustn't pass for a tap when it's lifted.
pub type Finger { x: F64, y: F64, pub readonly stopped_a_scroll: Bool }

// It's none for a mouse, which can't scroll by dragging. A pen can.
pub fn landing(event: PointerEvent) -> Finger? {
  if not event.touch and not event.pen { return none }
  Finger {
    x: event.client_x,
    y: event.client_y,
    stopped_a_scroll: @scrolled_at is some(time) and Clock.monotonic() - time < still_time,
  }
}

pub fn has_gone_sideways(finger: Finger, event: PointerEvent) -> Bool {
  (across, down) = ((event.client_x - finger.x).abs(), (event.client_y - finger.y).abs())
  @is_alone and across > down and across.hypot(down) >= deciding_distance
}

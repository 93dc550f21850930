// What a pointer does on a control that can be dragged. It waits until it's known not to be
// scrolling, then edits, and then settles as one step or is taken back.
import ../workshop
import ./finger { Finger, has_gone_sideways }

// A T is one edit that's asked for, and `make` previews one. Each event's method does what's due,
// and returns the gesture as it then is.
pub type Gesture<T> =
  | idle
  // The edits are put off, and are made if the finger goes sideways or is lifted.
  | waiting(finger: Finger, put_off: List<T>)
  // The touch has no pointer, since the browser is scrolling with it. Its edits are never made.
  | scrolling(put_off: List<T>)
  | editing

pub fn Gesture.put_off<T: Copy>(self) -> List<T> {
  match self {
    :waiting(_, put_off) | :scrolling(put_off) => put_off
    :idle | :editing => []
  }
}

// Another finger doesn't stop a gesture that's already editing.
pub fn Gesture.wait_for<T: Copy>(self, finger: Finger) -> Gesture<T> {
  if self is :editing { :editing } else { :waiting(finger, @put_off()) }
}

// Whatever came before is settled first, so that the gesture is a step of its own.
pub fn Gesture.begin<T: Copy>(self, make: fn(T)) -> Gesture<T> {
  workshop.settle()
  for wanted in @put_off() { make(wanted) }
  :editing
}

pub fn Gesture.ask<T: Copy>(self, wanted: T, make: fn(T)) -> Gesture<T> {
  match self {
    :waiting(finger, put_off) => :waiting(finger, put_off + [wanted])
    :idle | :scrolling(_) => :scrolling(@put_off() + [wanted])
    :editing => {
      make(wanted)
      :editing
    }
  }
}

pub fn Gesture.drag<T: Copy>(self, event: PointerEvent, make: fn(T)) -> Gesture<T> {
  is_stroke = self is :waiting(finger, _) and has_gone_sideways(finger, event)
  if is_stroke { @begin(make) } else { self }
}

pub fn Gesture.lift<T: Copy>(self, make: fn(T)) -> Gesture<T> {
  is_tap = self is :waiting(finger, _) and not finger.stopped_a_scroll
  last = if is_tap { @begin(make) } else { self }
  if last is :editing { workshop.settle() }
  :idle
}

pub fn Gesture.cancel<T>(self) -> Gesture<T> {
  if self is :editing { workshop.cancel() }
  :idle
}

// The slider for the speed. The browser moves it as soon as a finger lands, even one that goes on
// to scroll, so the song doesn't follow until the finger has gone sideways or been lifted.
import ../rules/song { Tempo, max_tempo, min_tempo }
import ../workshop
import ./finger { Finger, has_gone_sideways }

pub view Speed() {
  // A touch outlasts its pointer if it scrolls, and has none if another finger is already
  // scrolling.
  var is_touched = false
  var undecided: Finger? = none
  var held_back: Tempo? = none
  var is_sliding = false
  live shown: Tempo = @held_back else workshop.song.tempo

  fn slide(tempo: Tempo) {
    if @is_touched and not @is_sliding {
      @held_back = tempo
    } else {
      workshop.preview(:set_tempo(tempo))
    }
  }

  fn begin() {
    (@undecided, @is_sliding) = (none, true)
    workshop.settle()
    if @held_back.take() is some(tempo) { slide(tempo) }
  }

  // Some pens act as a mouse, and send no touch.
  fn drag(event: PointerEvent) {
    if @is_touched and @undecided is some(it) and has_gone_sideways(it, event) { begin() }
  }

  fn lift() {
    if @undecided is some(it) and not it.stopped_a_scroll { begin() }
    if release() { workshop.settle() }
  }

  // Returns true if the finger was setting the speed.
  fn release() -> Bool {
    (@undecided, @held_back) = (none, none)
    replace(edit @is_sliding, false)
  }

  fn end_touch() { (@is_touched, @held_back) = (false, none) }

  <label>
    "Speed"
    <input
      type="range"
      min={min_tempo}
      max={max_tempo}
      step="10"
      aria-valuetext="{workshop.song.tempo} beats a minute"
      value={@shown}
      on.input={slide(value)}
      on.change={if workshop.song.tempo != workshop.settled.tempo { workshop.settle() }}
      on.pointerdown={@undecided = finger.landing(event)}
      on.pointermove={drag(event)}
      on.pointerup={lift()}
      on.pointercancel={if release() { workshop.cancel() }}
      on.touchstart={@is_touched = true}
      on.touchend={end_touch()}
      on.touchcancel={end_touch()}
    />
  </label>
}

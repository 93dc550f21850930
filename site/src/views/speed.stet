// The slider for the speed. The browser moves it as soon as a finger lands, even one that goes on
// to scroll, so the song doesn't follow until the finger has gone sideways or been lifted.
import ../rules/song { Tempo, max_tempo, min_tempo }
import ../workshop
import ./finger
import ./gesture { Gesture }

fn set_tempo(tempo: Tempo) { workshop.preview(:set_tempo(tempo)) }

pub view Speed() {
  // While a touch is on the slider, the gesture says what becomes of each move. The mouse, the keys
  // and some pens send no touch. Their moves count at once, and `change` settles them.
  var is_touched = false
  var gesture: Gesture<Tempo> = :idle
  live shown: Tempo = @gesture.put_off().last() else workshop.song.tempo

  fn slide(tempo: Tempo) {
    if @is_touched { @gesture = @gesture.ask(tempo, set_tempo) } else { set_tempo(tempo) }
  }

  // A touch outlasts its pointer if it scrolls.
  fn end_touch() {
    @is_touched = false
    if @gesture is :scrolling(_) { @gesture = :idle }
  }

  <label>
    "Speed"
    <input
      type="range"
      min={min_tempo}
      max={max_tempo}
      step="10"
      aria-valuetext="{workshop.song.tempo} beats a minute"
      value={@shown}
      on.input={slide(value)}
      on.change={workshop.settle_tempo()}
      on.pointerdown={if finger.landing(event) is some(it) { @gesture = @gesture.wait_for(it) }}
      on.pointermove={if @is_touched { @gesture = @gesture.drag(event, set_tempo) }}
      on.pointerup={@gesture = @gesture.lift(set_tempo)}
      on.pointercancel={@gesture = @gesture.cancel()}
      on.touchstart={@is_touched = true}
      on.touchend={end_touch()}
      on.touchcancel={end_touch()}
    />
  </label>
}

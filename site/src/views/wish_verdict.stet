// Says whether the tune meets each wish that's set.
import icons { Icon }

import ../player
import ../rules/range { Range }
import ../rules/words { beats }
import ../wishing
import ../workshop

pub view WishVerdict() {
  <div class="wish-verdict" aria-live="polite">
    if wishing.range is some(wanted) {
      <Outcome
        wish="The range {name_of(wanted)}"
        is_met={wishing.beats_outside.is_empty()}
        reason={strays()}
      />
    }
    if wishing.least_length is some(least) {
      <Outcome
        wish="The least length of {least.with_commas()}"
        is_met={wishing.is_long_enough}
        reason="The tune repeats after {beats(player.cycle_length)}."
      />
    }
  </div>
}

view Outcome(wish: Str, is_met: Bool, reason: Str) {
  <p class.met={is_met}>
    <Icon name={if is_met { icons.check } else { icons.x }}/>
    <span><b>"{wish} {if is_met { "is" } else { "isn't" }} met."</b> " {reason}"</span>
  </p>
}

fn name_of(wanted: Range) -> Text {
  scale = workshop.song.scale
  "{scale.note_name(wanted.lowest)}–{scale.note_name(wanted.highest)}"
}

fn strays() -> Text {
  first = wishing.beats_outside.first() else return "No beat is outside."
  count = wishing.beats_outside.size
  share = "{count.with_commas()} of {beats(player.cycle_length)}"
  "{share} {if count == 1 { "is" } else { "are" }} outside, and the first is beat {(first + 1).with_commas()}."
}

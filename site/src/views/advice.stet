// The sentence under the verdict, which says how a fit goes on or what to try next.
import ../fitting
import ../player
import ../target
import ../workshop

pub fn advice() -> Text? {
  train = workshop.song.train
  if target.misses.is_empty() {
    if not fitting.is_fitted { return none }
    return continuation()
  }

  if workshop.is_all_locked { return "Every wheel is locked, so there's nothing to fit." }
  if not fitting.is_fitted { return none }
  remedy = if fitting.sizes == :kept {
    "letting it choose the sizes"
  } else if train.wheels.any(wheel => wheel.is_locked) {
    "unlocking a wheel"
  } else if train.can_add() {
    "adding a wheel"
  } else {
    "freeing some beats"
  }

  "That's the closest fit that was found. Try {remedy}."
}

fn continuation() -> Text {
  teeth = workshop.song.train.tooth_count()
  extra = player.cycle_length - target.phrase.length()
  if extra <= 0 { return "{teeth} teeth play it, and then go round again." }
  "{teeth} teeth play it, and then carry on for {extra.with_noun("beat", "beats")} of their own."
}

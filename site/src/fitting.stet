// Fits the wheels to the phrase, on another thread so that the train doesn't stumble.
import worker
import widgets/toasts

import ./player
import ./rules/answer
import ./rules/fit { Sizes }
import ./rules/request { Request }
import ./target
import ./workshop

pub var sizes = Sizes.chosen
var finished: Request? = none

live current = Request {
  train: workshop.song.train,
  phrase: target.phrase,
  sizes: @sizes,
  wishes: workshop.song.wishes,
}

pub live can_fit =
  target.phrase.note_count() > 0 and target.problem is none and not workshop.is_all_locked

// Whether the wheels on the train are the ones that fitting came up with for this phrase.
pub live is_fitted = @finished == @current

pub fn set_sizes(choice: Sizes) { @sizes = choice }

pub action run() {
  restart if running

  if not @can_fit { return }
  target.finish_typing()
  player.get_ready()
  asked = copy @current
  fitted = await worker.run(() => answer.best(asked)) else answer.best(asked)

  // A wheel may have been locked or filed in the meantime, and this answer would overwrite it.
  if @current != asked {
    toasts.show("That fit was dropped, since things changed while it was being worked out.")
    return
  }

  workshop.change(:refit(fitted))
  @finished = Request { ..asked, train: fitted }
  player.play_from_start()
}

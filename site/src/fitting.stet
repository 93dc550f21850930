// Fits the wheels to the phrase, on another thread so that the train doesn't stumble.
import worker
import widgets/toasts

import ./given_tunes
import ./player
import ./rules/train { Train }
import ./search/decide/answer
import ./search/request { Request, Sizes }
import ./target
import ./wishing
import ./workshop

pub type Button = fit | another

pub var sizes = Sizes.chosen
var finished: Request? = none
var pressed = Button.fit

// Whether the last press found no new tune, and what would be fitted hasn't changed since.
pub var found_nothing = false

live current = Request {
  train: workshop.song.train,
  phrase: target.phrase,
  sizes: @sizes,
  wishes: workshop.song.wishes,
}

pub live can_fit = target.phrase.note_count() > 0
  and target.problem is none
  and not wishing.is_length_refused
  and not workshop.is_all_locked

// Whether the wheels on the train are the ones that fitting came up with for this phrase.
pub live is_fitted = @finished == @current

pub fn set_sizes(choice: Sizes) { @sizes = choice }

task forget_finding_nothing {
  restart on @current

  @found_nothing = false
}

pub action run(button: Button = :fit) {
  restart if running

  wishing.finish_typing()
  if not @can_fit { return }
  target.finish_typing()
  player.get_ready()
  @pressed = button
  @found_nothing = false
  (asked, heard) = (copy @current, copy given_tunes.all)
  found = await worker.run(() => work_out(button, asked, heard)) else work_out(button, asked, heard)

  // A wheel may have been locked or filed in the meantime, and this answer would overwrite it.
  if @current != asked {
    toasts.show("That fit was dropped, since things changed while it was being worked out.")
    return
  }

  fitted = found else {
    @found_nothing = true
    return
  }

  workshop.change(:refit(fitted))
  @finished = Request { ..asked, train: fitted }
  given_tunes.add(fitted)
  player.play_from_start()
}

fn work_out(button: Button, asked: Request, heard: [Train]) -> Train? {
  match button {
    :fit => answer.best(asked)
    :another => answer.another(asked, heard)
  }
}

pub fn is_busy(button: Button) -> Bool { run.running and @pressed == button }

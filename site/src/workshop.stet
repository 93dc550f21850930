// Holds the page's workbench, and saves its song.
import storage

import ./earlier
import ./rules/song { Change, Song, first_song }
import ./rules/ticket
import ./rules/workbench { Direction, Workbench }

// A tab's own song outlasts a reload, and a new tab starts with the latest from any of them. A tab
// takes its song from these only as it opens, so that each can work on a tune of its own.
live in_tab = storage.slot("tab_song", "", area: :session)
live in_browser = storage.slot("song", "")

var bench =
  Workbench(ticket.read(@in_tab.value) else ticket.read(@in_browser.value) else first_song)

// A tab that's only been looked at may hold the last copy of a song, once another tab has saved.
task adopt_song {
  if @in_tab.value.is_empty() { @in_tab.set(@in_browser.value) }
}

// The song as this tab last saved it, or found it in storage or in a link.
pub var kept = @bench.song

pub live song = @bench.song
pub live settled = @bench.settled
pub live is_all_locked = @song.train.wheels.all(wheel => wheel.is_locked)
pub live can_undo = @bench.can_undo()
pub live can_redo = @bench.can_redo()

pub fn preview(made: Change) { @bench.preview(made) }

pub fn settle() { step((edit it) => it.settle()) }

pub fn cancel() { step((edit it) => it.cancel()) }

// Makes a change as one step.
pub fn change(made: Change) {
  settle()
  preview(made)
  settle()
}

pub fn shuffle_wheels() { change(:surprise(Random.below(1_000_000_000))) }

pub fn set_locked(index: Int, is_locked: Bool) {
  step((edit it) => it.set_locked(index, is_locked))
}

// Someone else's song isn't saved until it's changed, since it would take the place of the
// player's.
pub fn open(other: Song) {
  @bench.open(other)
  @kept = other
}

pub fn go(direction: Direction) { step((edit it) => it.go(direction)) }

fn step(take_step: fn(edit Workbench)) {
  origin = copy @bench.origin
  take_step(edit @bench)
  save(is_edit: @bench.origin == origin)
}

// A song that hasn't changed isn't saved again, since another tab may have saved one of its own.
pub fn save(is_edit: Bool = true) {
  if @song == @kept { return }
  edited: Song? = if is_edit { copy @kept } else { none }
  @kept = @song
  @in_tab.set(ticket.write(@song))
  save_in_browser(@song, edited)
}

// Only an edit of the saved song may write over it. Otherwise it has to go on the list first.
fn save_in_browser(latest: Song, edited: Song?) {
  // A tab that was asleep may not have heard of another's save.
  @in_browser.read_again()
  if ticket.read(@in_browser.value) is some(saved) and saved != edited and saved != latest {
    if not earlier.keep(saved) { return }
  }

  @in_browser.set(ticket.write(latest))
}

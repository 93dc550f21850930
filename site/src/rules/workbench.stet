// The song that's being worked on, and its history. A gesture previews as it goes and then settles,
// so that all of it is one step to undo.
import extra/undo

import ./song { Change, Song, locked_wheels }
import ./wheel { Wheel }

const max_undo_steps = 200

data Version { song: Song, origin: Int }

// Undo goes back, and Redo goes forward.
pub type Direction = back | forward

// Other files can't write these fields, so the claims cover all that the page can do to a song.
pub type Workbench {
  pub readonly song: Song,
  // The song as the last step left it, which is what a gesture is taken back to.
  pub readonly settled: Song,
  // Which of the songs that have been opened this one was made from. It tells an Undo that takes
  // back an edit from one that swaps the song for another.
  pub readonly origin: Int = 0,
  history: undo.History<Version>,
}
  // A locked wheel never changes, short of unlocking it or replacing the whole song.
  claim every method except [set_locked, open, go] {
    locked_wheels(@song) == locked_wheels(old @song)
  }
  // So taking back a gesture can't change one either.
  claim locked_wheels(@settled) == locked_wheels(@song)
  claim every method except [open, go] { @origin == old @origin }

pub fn Workbench.new(song: Song) -> Workbench {
  claim result.song == song

  Workbench { song, settled: song, history: undo.History<Version>.new(max_steps: max_undo_steps) }
}

pub fn Workbench.preview(edit self, change: Change) { @song.apply(change) }

pub fn Workbench.settle(edit self) {
  claim @song == old @song and @settled == @song

  if @song == @settled { return }
  @history.record(Version { song: @settled, origin: @origin })
  @settled = @song
}

// Takes back a gesture that was interrupted.
pub fn Workbench.cancel(edit self) { @song = @settled }

pub fn Workbench.set_locked(edit self, index: Int, is_locked: Bool) {
  require 0 <= index < @song.train.wheels.size
  spec before = old @song.train.wheels
  claim @song.train.wheels == before.with_item_at(index, Wheel { ..before[index], is_locked })
  claim @song == Song { ..old @song, train: @song.train }

  @settle()
  if @song.train.wheels[index].is_locked == is_locked { return }
  @history.record(Version { song: @song, origin: @origin })
  @song.train.set_locked(index, is_locked)
  @settled = @song
}

// Replaces the whole song, locks included, as one step.
pub fn Workbench.open(edit self, song: Song) {
  claim @song == song
  claim (@origin == old @origin) == (song == old @song)

  @settle()
  if song == @song { return }
  @history.record(Version { song: @song, origin: @origin })
  (@song, @settled, @origin) = (song, song, @origin + 1)
}

pub fn Workbench.can_undo(self) -> Bool { @history.can_undo() or @song != @settled }

pub fn Workbench.can_redo(self) -> Bool { @history.can_redo() and @song == @settled }

pub fn Workbench.go(edit self, direction: Direction) {
  @settle()
  var version = Version { song: @song, origin: @origin }
  match direction {
    :back => @history.undo(edit version)
    :forward => @history.redo(edit version)
  }

  (@song, @settled, @origin) = (version.song, version.song, version.origin)
}

// Holds the page's workbench, and says when its song is saved.
import ./rules/song { Change, Song }
import ./rules/workbench { Direction, Workbench }
import ./saving

var bench = Workbench(saving.song_to_start_with())

// The song that's seen and heard, which follows a drag as it goes.
pub live song = @bench.song

// The same, but without a drag that's under way, since that may yet be taken back. It's saved each
// time that it changes, unless a song is being opened.
pub var committed = @bench.song

pub live is_all_locked = @song.train.wheels.all(wheel => wheel.is_locked)
pub live can_undo = @bench.can_undo()
pub live can_redo = @bench.can_redo()

pub fn preview(made: Change) { @bench.preview(made) }

pub fn settle() { step((edit it) => it.settle()) }

// A control that's been left ends its own step, and not a stroke that has just begun elsewhere.
pub fn settle_phrase() {
  if @song.phrase != @bench.settled.phrase { settle() }
}

pub fn settle_tempo() {
  if @song.tempo != @bench.settled.tempo { settle() }
}

pub fn cancel() { step((edit it) => it.cancel()) }

// Makes a change as one step.
pub fn change(made: Change) {
  settle()
  preview(made)
  settle()
}

pub fn shuffle_wheels() { change(:surprise(Random.below(1_000_000_000))) }

pub fn set_locked(index: Int, is_locked: Bool) {
  step((edit it) => it.set_locked(index, is_locked))
}

// Someone else's song isn't saved until it's changed, since it would take the place of the
// player's.
pub fn open(other: Song) {
  @bench.open(other)
  @committed = other
}

pub fn go(direction: Direction) { step((edit it) => it.go(direction)) }

fn step(take_step: fn(edit Workbench)) {
  origin = copy @bench.origin
  take_step(edit @bench)
  commit(is_edit: @bench.origin == origin)
}

// Typing settles only when the field is left, and the tab may be closed before that.
pub fn commit_typing() { commit(is_edit: true) }

// A song that hasn't changed isn't saved again, since another tab may have saved one of its own.
fn commit(is_edit: Bool) {
  if @song == @committed { return }
  before = replace(edit @committed, @song)
  saving.save(@song, edited_from: if is_edit { before } else { none })
}

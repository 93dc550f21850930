// Holds the song and its history. A gesture previews as it goes and then settles, so that all of it
// is one step to undo.
import storage
import extra/undo

import ./rules/song { Song, first_song }
import ./rules/surprise { surprise }
import ./rules/ticket
import ./rules/wheel { Wheel }

// This is read only as the page opens, so that each tab can work on a tune of its own.
live saved = storage.slot("song", "")

pub var song = ticket.read(@saved.value) else first_song
var settled = @song
var history = undo.History<Song>.new(max_steps: 200)

pub live is_all_locked = @song.train.wheels.all(wheel => wheel.is_locked)
pub live can_undo = @history.can_undo() or @song != @settled
pub live can_redo = @history.can_redo() and @song == @settled

pub fn preview(make_change: fn(edit Song)) {
  var changed = copy @song
  make_change(edit changed)
  @song = changed
}

pub fn settle() {
  if @song == @settled { return }
  @history.record(@settled)
  keep()
}

fn keep() {
  @settled = @song
  @saved.set(ticket.write(@song))
}

// Takes back a gesture that was interrupted.
pub fn cancel() { @song = @settled }

// Makes a change as one step.
pub fn change(make_change: fn(edit Song)) {
  settle()
  preview(make_change)
  settle()
}

pub fn go_back() {
  settle()
  if @history.undo(edit @song) { keep() }
}

pub fn go_forward() {
  settle()
  if @history.redo(edit @song) { keep() }
}

pub fn replace_wheel(index: Int, wheel: Wheel) {
  change((edit it) => it.train.replace(index, wheel))
}

pub fn shuffle_wheels() {
  seed = Random.below(1_000_000_000)
  change((edit it) => it.train = surprise(it.train, seed))
}

// A new wheel is flat, so the tune stays the same until it's filed. Its size is one that will
// lengthen the tune.
pub fn add_wheel() {
  sizes = @song.train.wheels.map(wheel => wheel.teeth.size)
  size = [5, 7, 3, 11, 2].first_where(prime => sizes.all(it => it % prime != 0)) else 5
  change((edit it) => it.train.add(Wheel(List.filled(size, 0))))
}

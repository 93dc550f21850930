// How a song's beats are joined into the blasts that are heard and saved.
import ./cycle
import ./song { Song }
import ./train { Note, exact_sum }
import ./wheel { Beat }

pub data Blast { note: Note, beats: Int }

// How many beats a blast lasts if it's blown on this one, which may be partway through a run.
pub fn beats_from(song: Song, beat: Beat, cycle_length: Int) -> Int {
  require cycle_length >= 1
  spec wheels = song.train.wheels
  spec place_after = beat % cycle_length + result
  claim result >= 1 and (song.is_held or result == 1)

  // It joins only equal notes, and never runs on into the next cycle.
  claim every later in beat..beat + result { exact_sum(wheels, later) == exact_sum(wheels, beat) }
  claim place_after <= cycle_length

  // Nothing else ends it.
  claim if song.is_held and place_after < cycle_length {
    exact_sum(wheels, beat + result) != exact_sum(wheels, beat)
  }

  if not song.is_held { return 1 }
  left = cycle_length - beat % cycle_length
  for beats in 1..left {
    if song.train.note_at(beat + beats) != song.train.note_at(beat) { return beats }
  }

  left
}

// One cycle of the song, from its first beat.
pub fn blasts(song: Song) -> List<Blast> {
  length = cycle.length(song.train)
  var found = List<Blast>(), beat = 0
  while beat < length {
    beats = beats_from(song, beat, length)
    found.push(Blast { note: song.train.note_at(beat), beats })
    beat += beats
  }

  found
}

// How a song's beats are joined into the blasts that are heard and saved.
import ./cycle
import ./song { Song }
import ./train { Note, exact_sum }
import ./wheel { Beat }

pub data Blast { note: Note, beats: Int }

// How many beats a blast lasts if it's blown on this one, which may be partway through a run.
pub fn beats_from(song: Song, beat: Beat, cycle_length: Int) -> Int {
  require cycle_length >= 1
  spec wheels = song.train.wheels
  spec place_after = beat % cycle_length + result
  claim result >= 1 and (song.is_held or result == 1)

  // It joins only equal notes, and never runs on into the next cycle.
  claim every later in beat..beat + result { exact_sum(wheels, later) == exact_sum(wheels, beat) }
  claim place_after <= cycle_length

  // Nothing else ends it.
  claim if song.is_held and place_after < cycle_length {
    exact_sum(wheels, beat + result) != exact_sum(wheels, beat)
  }

  if not song.is_held { return 1 }
  left = cycle_length - beat % cycle_length
  for beats in 1..left {
    if song.train.note_at(beat + beats) != song.train.note_at(beat) { return beats }
  }

  left
}

spec fn total_beats(some_blasts: [Blast]) -> Int { some_blasts.sum(blast => blast.beats) }

// Played one after another from the first beat, they give each beat its own note.
spec fn plays_the_tune(song: Song, played: [Blast]) -> Bool {
  every i, blast in played {
    blast.beats >= 1
      and every beat in total_beats(played[..i])..total_beats(played[..i]) + blast.beats {
        exact_sum(song.train.wheels, beat) == blast.note
      }
  }
}

// One cycle of the song, from its first beat.
pub fn blasts(song: Song) -> List<Blast> {
  // Holding changes neither how long the tune lasts nor the note on any beat.
  claim total_beats(result) == cycle.length(song.train)
  claim plays_the_tune(song, result)

  // So there are no more blasts than beats, and none is longer than the tune.
  claim result.size <= cycle.length(song.train)
  claim every blast in result { 1 <= blast.beats <= cycle.length(song.train) }

  // Every run is joined if notes are held, and none is if they aren't.
  claim if song.is_held {
    every i in 1..result.size { result[i - 1].note != result[i].note }
  }

  claim song.is_held or every blast in result { blast.beats == 1 }

  length = cycle.length(song.train)
  var found = List<Blast>(), beat = 0
  while beat < length {
    invariant if song.is_held and beat < length and found.last() is some(last) {
      last.note != exact_sum(song.train.wheels, beat)
    }

    beats = beats_from(song, beat, length)
    found.push(Blast { note: song.train.note_at(beat), beats })
    beat += beats
  }

  found
}

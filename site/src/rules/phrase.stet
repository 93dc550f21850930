// A phrase is the opening that the player would like the train to play.
import ./train { Note, Train, exact_sum }
import ./wheel { Beat }

pub const max_beats = 24

// Each beat has a target note, or none if any note will do.
pub data Phrase { targets: List<Note?> } where targets.size == max_beats

pub fn Phrase.new(opening: [Note?] = []) -> Phrase {
  require opening.size <= max_beats
  claim every beat, target in result.targets {
    target == if beat < opening.size { opening[beat] } else { none }
  }

  Phrase { targets: List.filled_by(max_beats, beat => opening.get(beat) else none) }
}

pub fn Phrase.note_count(self) -> Int { @targets.count(target => target is not none) }

// The number of beats up to and including the last target.
pub fn Phrase.length(self) -> Int {
  (@targets.find_last_where(target => target is not none) else -1) + 1
}

// The beats on which the train doesn't play its target.
pub fn Phrase.misses(self, train: Train) -> List<Beat> {
  claim every beat in result { beat < max_beats }
  claim every beat, target in @targets {
    result.has(beat) == (target is some(note) and note != exact_sum(train.wheels, beat))
  }

  claim every i in 1..result.size { result[i - 1] < result[i] }
  claim never panics

  var missed = List<Beat>()
  for beat, target in @targets {
    if target is some(note) and note != train.note_at(beat) { missed.push(beat) }
  }

  missed
}

// The phrase with each note that the train misses left free.
pub fn Phrase.played_by(self, train: Train) -> Phrase {
  var played = copy self
  for beat in @misses(train) { played.targets[beat] = none }
  played
}

// How many steps the train is from its targets, in all.
pub fn Phrase.distance(self, train: Train) -> Int {
  claim result == range_list(0, max_beats).sum(beat => {
    if @targets[beat] is some(note) { (note - exact_sum(train.wheels, beat)).abs() } else { 0 }
  })

  var steps = 0
  for beat, target in @targets {
    if target is some(note) { steps += (note - train.note_at(beat)).abs() }
  }

  steps
}

// Fewer misses are better, and after that nearer ones.
pub fn Phrase.error(self, train: Train) -> (Int, Int) { (@misses(train).size, @distance(train)) }

// A range of notes, and how a tune lies against one.
import ./cycle
import ./phrase { Phrase }
import ./train { Note, Train, exact_sum }
import ./wheel { Beat }

// Both ends are in the range.
pub data Range { lowest: Note, highest: Note } where lowest <= highest

pub fn Range.between(lowest: Note, highest: Note) -> Range? {
  if lowest <= highest { Range { lowest, highest } } else { none }
}

pub fn Range.has(self, note: Note) -> Bool { @lowest <= note <= @highest }

// The steps by which this goes below the other and above it, in all.
pub fn Range.steps_past(self, other: Range) -> Int {
  max(other.lowest - @lowest, 0) + max(@highest - other.highest, 0)
}

// It's none if the phrase has no notes.
pub fn of_phrase(phrase: Phrase) -> Range? {
  notes = phrase.targets.filter_map(target => target)
  Range.between(try notes.min(), try notes.max())
}

// No note of the endless tune is outside the range.
pub spec fn stays_in(train: Train, range: Range) -> Bool {
  every beat: Beat {
    range.lowest <= exact_sum(train.wheels, beat) <= range.highest
  }
}

// The endless tune's lowest note and its highest.
pub fn of_tune(train: Train) -> Range {
  claim stays_in(train, result)
  claim any beat: Beat { exact_sum(train.wheels, beat) == result.lowest }
  claim any beat: Beat { exact_sum(train.wheels, beat) == result.highest }

  turn = cycle.full_turn(train)
  var lowest = train.note_at(0), highest = train.note_at(0)
  for beat in 0..turn {
    note = train.note_at(beat)
    (lowest, highest) = (min(lowest, note), max(highest, note))
  }

  prove every beat: Beat { lowest <= exact_sum(train.wheels, beat) <= highest } by {
    cycle.whole_turns_change_nothing(train.wheels, turn, beat / turn, beat % turn)
  }

  Range { lowest, highest }
}

// The beats of one cycle whose notes are outside.
pub fn Range.beats_outside(self, train: Train) -> List<Beat> {
  claim result.is_empty() == stays_in(train, self)
  claim result == range_list(0, cycle.length(train))
    .filter(beat => { not (@lowest <= exact_sum(train.wheels, beat) <= @highest) })

  length = cycle.length(train)
  var outside = List<Beat>()
  for beat in 0..length {
    if not @has(train.note_at(beat)) { outside.push(beat) }
  }

  prove every beat: Beat {
    if outside.is_empty() { @lowest <= exact_sum(train.wheels, beat) <= @highest }
  } by {
    cycle.first_cycle_has(train.wheels, length, beat)
  }

  outside
}

// Trains and phrases for the tests of the rules and the search, and their forms for the model.
import ./phrase { Phrase, max_beats }
import ./train { Train }
import ./wheel { Wheel }

pub fn flat(sizes: [Int]) -> Train { Train(sizes.map(size => Wheel(List.filled(size, 3)))) }

// The longest phrase that the train plays.
pub fn opening_of(train: Train) -> Phrase {
  Phrase(List.filled_by(max_beats, beat => some(train.note_at(beat))))
}

pub fn teeth_of(train: Train) -> List<List<Int>> {
  train.wheels.map(wheel => wheel.teeth.map(height => Int(height)))
}

pub fn locks_of(train: Train) -> List<Bool> { train.wheels.map(wheel => wheel.is_locked) }

pub fn targets_of(phrase: Phrase) -> List<Int?> {
  phrase.targets.map(target => target.map(note => Int(note)))
}

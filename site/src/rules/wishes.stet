// What the player would like of the whole tune, beyond its opening phrase.
import ./cycle { repeats_after }
import ./range { Range, stays_in }
import ./train { Train }

pub const min_length = 2

// Wheels of 7, 9, 10 and 11 teeth make the longest tune that there is.
pub const max_length = 6930

pub type Length = Int where min_length <= it <= max_length

// The page writes a length as "1,000", so a comma may come between a digit and the last three.
pub fn read_length(text: Str) -> Length? {
  (thousands, rest) = text.trim().cut(',')
  if rest is some(it) and (it.size != 3 or thousands.to_int() is none) { return none }
  Length.of(try "{thousands}{rest else ""}".to_int())
}

pub data Wishes { range: Range? = none, least_length: Length? = none }

// A wish that isn't set counts as met.
pub spec fn meets_range(train: Train, wishes: Wishes) -> Bool {
  if wishes.range is some(wanted) { stays_in(train, wanted) }
}

pub spec fn meets_length(train: Train, wishes: Wishes) -> Bool {
  if wishes.least_length is some(least) {
    every beats in 1..least { not repeats_after(train.wheels, beats) }
  }
}

// The steps by which the tune's lowest note is below the range and its highest above it, in all.
pub fn Wishes.steps_outside(self, train: Train) -> Int {
  claim result >= 0 and (result == 0) == meets_range(train, self)

  wanted = @range else return 0
  range.of_tune(train).steps_past(wanted)
}

// The beats by which the cycle falls short of the least length.
pub fn Wishes.beats_short(self, train: Train) -> Int {
  claim result >= 0 and (result == 0) == meets_length(train, self)

  if @least_length is none { 0 } else { @shortfall(cycle.length(train)) }
}

// The same, for any cycle that's this long.
pub fn Wishes.shortfall(self, length: Size) -> Size {
  least = @least_length else return 0
  max(least - length, 0)
}

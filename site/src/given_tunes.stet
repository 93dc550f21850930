// The tunes that the fit buttons have given, which Another fit mustn't give again.
import ./fitting
import ./rules/phrase { Phrase }
import ./rules/train { Train }
import ./rules/wishes { Wishes }
import ./search/request { Sizes }
import ./workshop

// The tunes are remembered until one of these changes, even if it's then changed back.
data Puzzle { phrase: Phrase, wishes: Wishes, locks: List<Bool>, sizes: Sizes }

// A stroke counts only once it's over, since it may leave the song as it was.
live puzzle = Puzzle {
  phrase: workshop.committed.phrase,
  wishes: workshop.committed.wishes,
  locks: workshop.committed.train.wheels.map(wheel => wheel.is_locked),
  sizes: fitting.sizes,
}

data Memory { puzzle: Puzzle, tunes: List<Train> }

var memory: Memory? = none

pub live all: List<Train> = @memory?.tunes else []

pub fn add(train: Train) {
  // The fit may have ended a stroke on the roll, and then it's the first answer to a new puzzle.
  earlier: List<Train> = if @memory?.puzzle == @puzzle { @all } else { [] }
  @memory = Memory { puzzle: @puzzle, tunes: earlier + [train] }
}

task forget {
  restart on @puzzle

  if @memory?.puzzle != @puzzle { @memory = none }
}

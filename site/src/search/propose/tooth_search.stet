// Searches for the teeth that play a phrase, on wheels whose sizes are settled. Each target note is
// one equation, whose unknowns are the teeth of the unlocked wheels.
import random

import ../../rules/phrase { Phrase }
import ../../rules/train { Note, Train, same_sizes }
import ../../rules/wheel { Beat, Height }
import ./equations { Equation, System, Weight }
import ./unknowns { unlocked_heights, unlocked_teeth, with_heights }

// These keep a hopeless search short.
const guesses_per_phrase = 20_000
const guesses_per_note = 100

// Looks for teeth that play every note.
pub fn exact(train: Train, phrase: Phrase, max_guesses: Size) -> Train? {
  claim if result is some(found) { same_sizes(train, found) }
  claim never panics except ["deep recursion"]

  with_heights(train, try (try system(train, phrase)).solve(unlocked_heights(train), max_guesses))
}

// The equations for every note. It's none if they contradict each other.
pub fn system(train: Train, phrase: Phrase) -> System? {
  claim if result is some(found) { found.unknowns == unlocked_teeth(train.wheels) }

  var system = System(unlocked_heights(train).size)
  for goal in goals(train, phrase) {
    if not system.add(goal) { return none }
  }

  system
}

// Looks for teeth that miss few notes. Each round takes the notes in a new order, and keeps every
// one that can be played along with those that it has kept so far.
pub fn closest(train: Train, phrase: Phrase, rounds: Int) -> Train {
  claim same_sizes(train, result)
  claim never panics except ["deep recursion"]

  if exact(train, phrase, guesses_per_phrase) is some(found) { return found }

  var best = copy train, order = goals(train, phrase), rng = random.new(1)
  for _ in 0..rounds {
    found = with_heights(train, meet_in_order(order, unlocked_heights(best)))
    if phrase.error(found) < phrase.error(best) { best = found }
    rng.shuffle(edit order)
  }

  best
}

// Takes the notes on these beats in turn, and keeps each that can be played along with the others.
pub fn in_order(train: Train, phrase: Phrase, beats: [Beat]) -> Train {
  claim same_sizes(train, result)

  var order = List<Equation>()
  for beat in beats {
    invariant every it in order { it.weights.size == unlocked_teeth(train.wheels) }

    if phrase.targets.get(beat) is some(some(note)) { order.push(goal(train, beat, note)) }
  }

  with_heights(train, meet_in_order(order, unlocked_heights(train)))
}

fn meet_in_order(order: [Equation], take heights: List<Height>) -> List<Height> {
  proved require every goal in order { goal.weights.size == heights.size }
  claim result.size == old heights.size

  var kept = System(heights.size)
  for goal in order {
    var trial = copy kept
    if trial.add(goal) and trial.solve(heights, guesses_per_note) is some(found) {
      (kept, heights) = (trial, found)
    }
  }

  heights
}

fn goals(train: Train, phrase: Phrase) -> List<Equation> {
  claim every goal in result { goal.weights.size == unlocked_teeth(train.wheels) }

  var goals = List<Equation>()
  for beat, target in phrase.targets {
    if target is some(note) { goals.push(goal(train, beat, note)) }
  }

  goals
}

// The unlocked teeth that play on this beat have to make up what the locked ones leave.
fn goal(train: Train, beat: Beat, note: Note) -> Equation {
  claim result.weights.size == unlocked_teeth(train.wheels)
  claim never panics

  var weights = List<Weight>(), total = note
  for wheel in train.wheels {
    if wheel.is_locked {
      total -= wheel.height_at(beat)
    } else {
      for tooth in 0..wheel.teeth.size {
        weights.push(if tooth == wheel.tooth_at(beat) { 1 } else { 0 })
      }
    }
  }

  Equation { weights, total }
}

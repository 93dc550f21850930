// Searches for the smallest wheels that play a phrase.
import ../../rules/cycle
import ../../rules/phrase { Phrase }
import ../../rules/train { Train }
import ../../rules/wheel { Height, ToothCount, Wheel, max_height, max_teeth, min_teeth }
import ./tooth_search

const guesses_per_blank = 300
const rounds_per_trial = 4

// Looks for the fewest teeth that play every note. If no sizes do, it finds as many notes as it
// can, and then looks for the fewest teeth that play those.
pub fn smallest(train: Train, phrase: Phrase, rounds: Int) -> Train {
  claim result.wheels.size == train.wheels.size
  claim never panics except ["deep recursion"]

  choices = blanks(train, phrase)
  if first_exact(choices, phrase) is some(found) { return found }

  near = tooth_search.closest(most_promising(train, choices, phrase), phrase, rounds)
  playable = phrase.played_by(near)
  first_exact(choices.filter(it => it.tooth_count() < near.tooth_count()), playable) else near
}

fn first_exact(choices: [Train], phrase: Phrase) -> Train? {
  for choice in choices {
    if tooth_search.exact(choice, phrase, guesses_per_blank) is some(found) { return found }
  }

  none
}

// Gives each of the freest sizes a brief trial.
fn most_promising(train: Train, choices: [Train], phrase: Phrase) -> Train {
  var tried = freest(choices)
  tried.push(train)
  trials = tried.map(it => tooth_search.closest(it, phrase, rounds_per_trial))
  trials.min_by(it => phrase.error(it)) else panic("the train itself is one of the trials")
}

// A wheel can play whatever one of half its size can. So between them, the wheels that can't be
// doubled stand for every size.
pub fn freest(choices: [Train]) -> List<Train> {
  choices.filter(it => not it.wheels.any(can_double))
}

fn can_double(wheel: Wheel) -> Bool { not wheel.is_locked and 2 * wheel.teeth.size <= max_teeth }

// The train with flat wheels of every size in place of its unlocked ones. The fewest teeth come
// first, and among equals, the sizes that can make the longest tune.
pub fn blanks(train: Train, phrase: Phrase) -> List<Train> {
  claim every it in result { it.wheels.size == train.wheels.size }

  unlocked = train.wheels.count(wheel => not wheel.is_locked)
  height = middle_height(train, phrase)
  size_lists(unlocked, min_teeth)
    .map(sizes => blank(train, sizes, height))
    .sorted_by(it => (it.tooth_count(), -cycle.full_turn(it)))
}

// Every list of this many sizes that never goes down, and starts no lower than `least`.
fn size_lists(count: Size, least: ToothCount) -> List<List<ToothCount>> {
  claim every list in result { list.size == count }

  if count == 0 { return [[]] }
  var lists = List<List<ToothCount>>()
  for size in least..=max_teeth {
    for rest in size_lists(count - 1, size) { lists.push([ToothCount(size)] + rest) }
  }

  lists
}

fn blank(train: Train, sizes: [ToothCount], height: Height) -> Train {
  proved require sizes.size == train.wheels.count(wheel => not wheel.is_locked)
  claim result.wheels.size == train.wheels.size
  claim never panics

  var blank = copy train, used = 0
  for index, wheel in train.wheels {
    if wheel.is_locked { continue }
    blank.replace(index, Wheel(List.filled(sizes[used], height)))
    used += 1
  }

  blank
}

// Starting from an even share of the phrase's average note keeps the continuation near the phrase.
fn middle_height(train: Train, phrase: Phrase) -> Height {
  shares = max(phrase.note_count(), 1) * train.wheels.size
  min(phrase.targets.sum(target => target else 0) / shares, max_height)
}

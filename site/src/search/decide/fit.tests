import random

import ../../model
import ../../rules/cycle
import ../../rules/openings { Opening }
import ../../rules/samples { flat, locks_of, opening_of, targets_of, teeth_of }
import ../../rules/song { first_song }
import ../../rules/wheel { Height, Wheel }

fn sizes_of(train: Train) -> List<Int> { train.wheels.map(wheel => wheel.teeth.size) }

const ode_to_joy = Phrase([9, 9, 10, 11, 11, 10, 9, 8, 7, 7, 8, 9, 9, 8, 8])

test "two hidden wheels are found from twelve notes, and the tune goes on as theirs does" {
  hidden = Train([Wheel([0, 4, 1]), Wheel([6, 2, 3, 0, 5])])
  phrase = Phrase(List.filled_by(12, beat => some(hidden.note_at(beat))))
  fitted = fit(flat([9, 9]), phrase, :chosen)
  expect sizes_of(fitted) == [3, 5] and cycle.length(fitted) == 15
  for beat in 0..30 { expect fitted.note_at(beat) == hidden.note_at(beat) }
}

test "a phrase that's too much for the present sizes fits on others" {
  kept = fit(flat([3, 4, 7]), ode_to_joy, :kept)
  expect sizes_of(kept) == [3, 4, 7] and ode_to_joy.misses(kept).size == 3
  expect ode_to_joy.misses(fit(flat([3, 4, 7]), ode_to_joy, :chosen)).is_empty()
}

test "a note that's out of reach doesn't call for larger wheels" {
  phrase = Phrase([1, 2, 1, 28, 1, 2])
  fitted = fit(flat([5]), phrase, :chosen)
  expect fitted.wheels == [Wheel([1, 2])] and phrase.misses(fitted) == [3]
}

test "nothing changes if there's no phrase, or if every wheel is locked" {
  sizes = each(Sizes.kept, Sizes.chosen)
  expect fit(flat([3, 4]), Phrase(), sizes) == flat([3, 4])

  locked = Train([Wheel { teeth: [1, 2, 3], is_locked: true }])
  expect fit(locked, ode_to_joy, sizes) == locked
}

test "wheels that already play the phrase aren't swapped for others of their size" {
  train = Train([Wheel([7, 6]), Wheel([0, 2, 1])])
  expect fit(train, Phrase([7, 8, 8, 6, 9, 7]), each(Sizes.kept, Sizes.chosen)) == train
}

test "locked wheels come through any fit" (train: Train, opening: [train.Note?; 8], sizes: Sizes) {
  set_time_limit(120s)
  fitted = fit(train, Phrase(opening), sizes)
  for i, wheel in train.wheels {
    if wheel.is_locked { expect fitted.wheels[i] == wheel }
  }

  if sizes == :kept { expect sizes_of(fitted) == sizes_of(train) }
}

// What some wheels play, with one note moved.
fn with_slip(hidden: Train, slip: Int) -> Phrase {
  var phrase = opening_of(hidden)
  phrase.targets[slip] = (hidden.note_at(slip) + 5) % 15
  phrase
}

test "one wrong note doesn't cost others, when both wheels need eight teeth" {
  hidden = Train([Wheel([3, 7, 4, 2, 0, 5, 6, 0]), Wheel([6, 6, 1, 7, 3, 2, 1, 7])])
  phrase = with_slip(hidden, 20)
  expect phrase.misses(fit(flat([3, 4]), phrase, :chosen)) == [20]
}

test "a tune with one wrong note loses at most one, whichever two sizes it was made on" {
  set_time_limit(120s)
  small = each(2..=12)
  var rng = random.new(small)
  for large in small..=12 {
    hidden =
      Train([small, large].map(size => Wheel(List.filled_by(size, _ => Height(rng.below(8))))))
    phrase = with_slip(hidden, rng.below(24))
    expect phrase.misses(fit(flat([3, 4]), phrase, :chosen)).size <= 1
  }
}

test "Big Ben on the first wheels, with the green one locked, is two steps off" {
  green = Wheel { teeth: [0, 1, 2, 4, 5, 3, 1], is_locked: true }
  phrase = Opening.big_ben.phrase()
  fitted = fit(Train([Wheel([0, 2, 1]), Wheel([3, 3, 5, 4]), green]), phrase, :chosen)
  expect (phrase.misses(fitted).size, phrase.distance(fitted)) == (2, 2)
}

test "the player's own wheels are brought nearer, when the search finds none better" {
  fitted = fit(Train([Wheel([3, 2])]), Phrase([9, 2]), each(Sizes.kept, Sizes.chosen))
  expect fitted.wheels == [Wheel([7, 2])]
}

test "no fit is bettered by filing one tooth" (
  train: Train,
  opening: [train.Note?; 8],
  sizes: Sizes,
) {
  set_time_limit(120s)
  fitted = fit(train, Phrase(opening), sizes)
  expect not model.can_be_bettered(teeth_of(fitted), locks_of(fitted), targets_of(Phrase(opening)))
}

test "each opening is fitted with exactly these wheels" {
  fitted = Opening.all.map(opening => fit(first_song.train, opening.phrase(), :chosen))
  expect fitted.map(teeth_of)
    == [
      "23-54533-223562302112",
      "35-2304647-2061201776",
      "21-1570-420642066",
      "012-30002216-56453370155",
      "22-2232222-53300453",
      "32646-420027-3657205",
    ].map(code => model.teeth_in(code))
}

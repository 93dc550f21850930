import ./wheel { Wheel }

// It plays 2 5 7 3 4 8, and then the same again.
const sample = Train([Wheel([0, 1]), Wheel([2, 4, 7])])

test "notes that are too high or too low are missed, and a free beat never is" {
  phrase = Phrase([2, 7, none, 0, 4, none, 2, 6])
  expect phrase.misses(sample) == [1, 3, 7]
  expect phrase.distance(sample) == 2 + 3 + 1
  expect phrase.note_count() == 6 and phrase.length() == 8
}

test "an empty phrase has nothing to miss" {
  expect Phrase().misses(sample).is_empty()
  expect Phrase().note_count() == 0 and Phrase().length() == 0
}

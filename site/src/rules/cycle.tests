fn train_of(wheels: [List<wheel.Height>]) -> Train { Train(wheels.map(teeth => Wheel(teeth))) }

test "wheels of three, four and seven teeth make an eighty-four-beat tune" {
  train = train_of([[0, 0, 1], [0, 0, 0, 2], [0, 0, 0, 0, 0, 0, 4]])
  expect full_turn(train) == 84 and length(train) == 84
}

test "a flat wheel adds nothing to the cycle" {
  train = train_of([[0, 0, 1], [0, 0, 0, 2], [3, 3, 3, 3, 3, 3, 3]])
  expect full_turn(train) == 84 and length(train) == 12
}

test "a wheel that repeats within itself counts as a smaller one" {
  expect length(train_of([[0, 0, 1], [0, 2, 0, 2]])) == 6
}

test "wheels can cancel each other" {
  expect length(train_of([[0, 1, 2], [2, 1, 0]])) == 1

  // The large wheel needs all six of its teeth, but the small one fills every other dip.
  expect length(train_of([[1, 0], [0, 2, 2, 1, 1, 3]])) == 3
}

test "the longest tune there is" {
  train = Train([7, 9, 10, 11].map(count => Wheel(List.filled(count, 0)).filed(0, 1)))
  expect length(train) == 6930
}

test "the cycle is the shortest piece that the tune is made of" (train: Train) {
  notes = List.filled_by(full_turn(train), beat => train.note_at(beat))
  var shortest = 1
  while not notes.chunks(shortest).all(piece => piece == notes[..shortest]) { shortest += 1 }
  expect length(train) == shortest
}

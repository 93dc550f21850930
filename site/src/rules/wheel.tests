test "a wheel comes round to its first tooth" {
  wheel = Wheel([5, 0, 2])
  expect List.filled_by(7, beat => wheel.height_at(beat)) == [5, 0, 2, 5, 0, 2, 5]
}

expect Wheel([5, 0, 2]).filed(1, 7) == Wheel([5, 7, 2])
expect Wheel([5, 0, 2]).resized(2) == Wheel([5, 0])
expect Wheel([5, 0, 2]).resized(5) == Wheel([5, 0, 2, 5, 0])
expect Wheel([5, 0, 2]).turned() == Wheel([2, 5, 0])

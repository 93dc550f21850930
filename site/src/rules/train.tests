test "each note is the sum of the teeth under the lever" {
  train = Train([Wheel([0, 1]), Wheel([2, 4, 7])])
  expect List.filled_by(7, beat => train.note_at(beat)) == [2, 5, 7, 3, 4, 8, 2]
}

test "the tallest teeth add up without being capped" {
  expect Train(List.filled(4, Wheel([7, 7]))).note_at(0) == 28
}

test "a locked wheel can't be replaced or removed until it's unlocked" {
  var train = Train([Wheel([0, 1]), Wheel([2, 3])])
  train.set_locked(0, true)
  train.replace(0, Wheel([7, 7]))
  train.remove(0)
  expect train.wheels.map(wheel => wheel.teeth) == [[0, 1], [2, 3]]

  train.set_locked(0, false)
  train.remove(0)
  expect train.wheels == [Wheel([2, 3])]
}

test "a train has from one to four wheels" {
  var train = Train([Wheel([0, 1])])
  train.remove(0)
  expect train.wheels.size == 1
  for _ in 0..5 { train.add(Wheel([2, 3])) }
  expect train.wheels.size == 4
}

import ../rules/train { Train }

test "the beams and the lever really do add" (train: Train, beat: u16) {
  count = train.wheels.size
  at_rest = Linkage(List.filled(count, 0.0)).lever.to
  lifted = Linkage(train.wheels.map(wheel => F64(wheel.height_at(beat)))).lever.to
  expect (lifted.x - whistle_x).abs() < 0.001
  expect (at_rest.y - lifted.y - piston_rise(F64(train.note_at(beat)), count)).abs() < 0.001
}

test "the rim is as high as each tooth at that tooth, and half way between on a ramp" {
  wheel = Wheel([1, 7, 3])
  expect [0, 1, 2].map(tooth => rim_height(wheel, tooth, 0.0)) == [1.0, 7.0, 3.0]
  expect (rim_height(wheel, 2, 0.5) - 2.0).abs() < 0.001
  expect rim_height(wheel, 2, 1.0) == 1.0
  expect outline(wheel)[0].y == -radius(1.0)
}

// The search's unknowns are the teeth of the unlocked wheels, laid end to end.
import ../../rules/train { Train, same_sizes }
import ../../rules/wheel { Height, Wheel }

pub spec fn unlocked_teeth(wheels: [Wheel]) -> Int {
  wheels.sum(wheel => if wheel.is_locked { 0 } else { wheel.teeth.size })
}

pub fn unlocked_heights(train: Train) -> List<Height> {
  claim result.size == unlocked_teeth(train.wheels)

  train.wheels.filter(wheel => not wheel.is_locked).flat_map(wheel => wheel.teeth)
}

// Which of the unknowns are one wheel's teeth. It ends just before `to`.
pub data Share { from: Size, to: Size }

// It's none for a locked wheel.
pub fn share_of(train: Train, index: Size) -> Share? {
  proved require index < train.wheels.size
  claim (result is none) == train.wheels[index].is_locked
  claim if result is some(share) {
    share.from + train.wheels[index].teeth.size == share.to <= unlocked_teeth(train.wheels)
  }

  if train.wheels[index].is_locked { return none }
  from = train.wheels[..index].sum(wheel => if wheel.is_locked { 0 } else { wheel.teeth.size })
  Share { from, to: from + train.wheels[index].teeth.size }
}

pub fn with_heights(train: Train, heights: [Height]) -> Train {
  proved require heights.size == unlocked_teeth(train.wheels)
  claim same_sizes(train, result)
  claim unlocked_teeth(result.wheels) == heights.size
  claim never panics

  var filed = copy train
  for index in 0..train.wheels.size {
    Share { from, to } = share_of(train, index) else continue
    filed.replace(index, Wheel(heights[from..to]))
  }

  filed
}

test "a locked wheel has no share, and the others follow each other" {
  train = Train([Wheel([1, 2]), Wheel { teeth: [7, 7, 7], is_locked: true }, Wheel([3, 4, 5])])
  expect [0, 1, 2].map(index => share_of(train, index))
    == [Share { from: 0, to: 2 }, none, Share { from: 2, to: 5 }]
  expect unlocked_heights(train) == [1, 2, 3, 4, 5]
}

test "a train's own heights give it back" (train: Train) {
  expect with_heights(train, unlocked_heights(train)) == train
}

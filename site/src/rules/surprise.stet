// Makes up wheels that are likely to sound well together.
import random

import ./train { Train, keeps_locks }
import ./wheel { Height, ToothCount, Wheel, max_height }

// No two sizes in a row share a factor, so each row makes a long tune.
const size_choices: [[ToothCount; 4]; 5] = [
  [3, 4, 7, 5],
  [4, 5, 7, 3],
  [3, 5, 8, 7],
  [2, 7, 9, 5],
  [4, 3, 11, 5],
]

pub fn surprise(train: Train, seed: Int) -> Train {
  claim keeps_locks(train, result)
  claim never panics

  var rng = random.new(seed), made = copy train
  sizes = size_choices[rng.below(size_choices.size)]

  // The more wheels there are, the lower each one stays, so that the tune isn't shrill.
  tallest = min(16 / train.wheels.size, max_height)
  for index in 0..train.wheels.size {
    made.replace(index, Wheel(wander(sizes[index], tallest, edit rng)))
  }

  made
}

// Small steps sound like a melody, where heights picked at random don't.
fn wander(count: ToothCount, tallest: Height, edit rng: random.Rng) -> List<Height> {
  var teeth = List<Height>(), height = rng.below(tallest + 1)
  for _ in 0..count {
    teeth.push(height)
    step = [-2, -1, -1, 1, 1, 2][rng.below(6)]
    height += if 0 <= height + step <= tallest { step } else { -step }
  }

  teeth
}

test "a surprise has no flat wheels, and keeps the locked ones" (train: Train, seed: Int) {
  for i, wheel in surprise(train, seed).wheels {
    if not wheel.is_locked { expect wheel.teeth[0] != wheel.teeth[1] }
    if train.wheels[i].is_locked { expect wheel == train.wheels[i] }
  }
}

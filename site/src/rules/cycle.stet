// How long a train plays before it repeats itself.
import ./train { Train, exact_sum }
import ./wheel { Beat, Wheel }

// The endless tune is the same when it's moved along by this many beats.
pub spec fn repeats_after(wheels: [Wheel], beats: Int) -> Bool {
  every beat: Beat { exact_sum(wheels, beat + beats) == exact_sum(wheels, beat) }
}

pub spec fn lines_up_after(wheels: [Wheel], beats: Int) -> Bool {
  every wheel in wheels { beats % wheel.teeth.size == 0 }
}

// Every size from 2 to 12 divides this, so any wheels have lined up by then.
const common_turn = 27_720

// The number of beats until every wheel is back on its first tooth.
pub fn full_turn(train: Train) -> Int {
  claim 1 <= result <= common_turn and lines_up_after(train.wheels, result)
  claim every beats in 1..result { not lines_up_after(train.wheels, beats) }
  claim never panics
  claim terminates

  var beats = 1
  while not train.wheels.all(wheel => beats % wheel.teeth.size == 0) {
    invariant 1 <= beats <= common_turn
    decreases common_turn - beats

    beats += 1
  }

  beats
}

// The least common multiple of some numbers, each of which divides a wheel's size.
pub fn common_multiple(numbers: [Int]) -> Size {
  proved require every number in numbers { number >= 1 }

  var repeats = common_turn
  for number in numbers { repeats = repeats.gcd(common_turn / number) }
  common_turn / repeats
}

expect common_multiple([]) == 1 and common_multiple([4, 6, 1, 9]) == 36

// The tune's shortest true repeat. That can be less than a full turn, since a wheel may repeat
// within itself, and one wheel's bumps may fill another's dips.
pub fn length(train: Train) -> Int {
  claim result >= 1 and repeats_after(train.wheels, result)
  claim every beats in 1..result { not repeats_after(train.wheels, beats) }
  claim result <= common_turn
  claim never panics
  claim terminates

  turn = full_turn(train)
  for beats in 1..turn {
    if is_repeat(train, beats, turn) { return beats }
  }

  turn
}

// One full turn is enough to compare, since everything after it is the same again.
fn is_repeat(train: Train, beats: Beat, turn: Beat) -> Bool {
  proved require beats < turn <= common_turn and lines_up_after(train.wheels, turn)
  claim result == repeats_after(train.wheels, beats)

  for beat in 0..turn {
    if train.note_at(beat + beats) != train.note_at(beat) { return false }
  }

  // Any beat is some whole turns past one that the loop has compared.
  prove every beat: Beat {
    exact_sum(train.wheels, beat + beats) == exact_sum(train.wheels, beat)
  } by {
    spec within = beat % turn
    whole_turns_change_nothing(train.wheels, turn, beat / turn, within)
    whole_turns_change_nothing(train.wheels, turn, beat / turn, within + beats)
  }

  true
}

// Each note of the endless tune is one that its first cycle has.
pub proof fn first_cycle_has(wheels: [Wheel], length: Int, beat: Beat) {
  require length >= 1 and repeats_after(wheels, length)
  claim exact_sum(wheels, beat) == exact_sum(wheels, beat % length)

  if beat >= length { first_cycle_has(wheels, length, beat - length) }
}

pub proof fn whole_turns_change_nothing(wheels: [Wheel], turn: Int, turns: Int, beat: Int) {
  require turn >= 1 and lines_up_after(wheels, turn) and turns >= 0 and beat >= 0
  claim exact_sum(wheels, turns * turn + beat) == exact_sum(wheels, beat)

  prove every wheel in wheels {
    (turns * turn + beat).floor_mod(wheel.teeth.size) == beat.floor_mod(wheel.teeth.size)
  }
}

import ./song { first_song }
import ./wheel { Wheel }

test "steps below the range and above it are counted together" {
  expect Wishes { range: Range.between(4, 10) }.steps_outside(first_song.train) == 3
  expect Wishes { range: Range.between(3, 12) }.steps_outside(first_song.train) == 0
}

test "the length is the tune's, and not the time that the wheels take to line up" {
  train = Train([Wheel([0, 7, 0, 7]), Wheel([7, 0, 7, 0, 7, 0])])
  expect Wishes { least_length: 12 }.beats_short(train) == 11
  expect Wishes { least_length: 84 }.beats_short(first_song.train) == 0
  expect Wishes { least_length: 85 }.beats_short(first_song.train) == 1
}

test "every length is read with or without its comma" {
  for beats in min_length..=max_length {
    expect read_length("{beats}") == beats and read_length(" {beats.with_commas()} ") == beats
  }
}

test "a comma anywhere else is refused" {
  for text in [
    ",", ",100", "+,100", "100,", "10,00", "1,0000", "1,,000", "0,0,12", "1, 000", "1,+00",
  ] {
    expect read_length(text) is none
  }
}

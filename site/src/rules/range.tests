import ../model
import ./samples { teeth_of }
import ./song { first_song }
import ./wheel { Wheel }

test "the first tune runs from 3 to 12, and four of its beats are above 10" {
  expect of_tune(first_song.train) == Range { lowest: 3, highest: 12 }
  outside = Range { lowest: 3, highest: 10 }.beats_outside(first_song.train)
  expect outside.size == 4 and outside[0] == 10
}

test "a note that comes only on the last of 6,930 beats is found" {
  train = Train([7, 9, 10, 11].map(count => Wheel(List.filled(count, 0)).filed(count - 1, 1)))
  expect of_tune(train) == Range { lowest: 0, highest: 4 }
  expect Range { lowest: 0, highest: 3 }.beats_outside(train) == [6929]
}

test "tall teeth that never meet don't add up" {
  train = Train([Wheel([0, 7, 0, 7]), Wheel([7, 0, 7, 0, 7, 0])])
  expect of_tune(train) == Range { lowest: 7, highest: 7 }
}

test "any tune lies against a range as the model has it" (train: Train, range: Range) {
  notes = model.one_cycle(teeth_of(train))
  expect of_tune(train).steps_past(range) == model.steps_past(notes, range.lowest, range.highest)
  expect range.beats_outside(train).size
    == notes.count(note => note < range.lowest or note > range.highest)
}

expect Scale.all.map(scale => scale.letters())
  == ["C D E G A", "C D E F G A B", "A B C D E F G", "D E F G A B C", "F G A B C D E", "A B C E F"]

test "a name's octave goes up at C" {
  expect Scale.major.pitch(7) == 60 and Scale.major.note_name(7) == "C4"
  expect Scale.minor.note_name(1) == "B2" and Scale.minor.note_name(2) == "C3"
  expect Scale.pentatonic.note_name(28) == "G8"
}

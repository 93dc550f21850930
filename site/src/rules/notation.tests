test "names, letters, sums and free beats can be mixed" {
  expect read(" e, D4 | . 0 - g5", :major) == Phrase([9, 8, none, 0, none, 18])
  expect write(Phrase([9, none, 0]), :major) == "E4 . C3"
  expect read("", :major) == Phrase()
}

test "a letter alone is the nearest such note to the one before" {
  expect write(read("G A B C B G . C", :major), :major) == "G4 A4 B4 C5 B4 G4 . C5"
  expect write(read("C3 B", :major), :major) == "C3 B3"
}

test "each kind of mistake is named" {
  expect read("C F", :pentatonic) fails :off_scale("F")
  expect read("Bb4", :major) fails :off_scale("Bb4")
  expect read("CDE", :major) fails :unreadable("CDE")
  expect read("é", :major) fails :unreadable("é")
  expect read("B2", :major) fails :out_of_range("B2")
  expect read("29", :major) fails :out_of_range("29")
  expect read("-1", :major) fails :out_of_range("-1")
  expect read("C ".repeat(24), :major).note_count() == 24
  expect read("C ".repeat(25), :major) fails :too_long
}

test "what's written reads back" (targets: [Note?; 24], scale: Scale) {
  expect read(write(Phrase(targets), scale), scale) == Phrase(targets)
}

test "no text makes it panic" (text: Text, scale: Scale) {
  _ = read(text, scale) catch _ { return }
}

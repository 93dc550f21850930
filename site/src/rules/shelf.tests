import ./scale { Scale }
import ./song { Tempo, first_song }
import ./train { Train }

// These tests tell songs apart by their speeds.
fn shelf_of(tempos: [Int]) -> Shelf {
  var shelf = read("")
  for tempo in tempos { shelf.put(Song { ..first_song, tempo }) }
  shelf
}

fn tempos_on(shelf: Shelf) -> List<Int> { shelf.songs.map(song => song.tempo) }

test "the newest song is first, and an eleventh drops the oldest" {
  shelf = shelf_of(List.filled_by(11, i => 60 + i))
  expect tempos_on(shelf) == [70, 69, 68, 67, 66, 65, 64, 63, 62, 61]
}

test "a song that's already there moves to the top, and drops none" {
  shelf = shelf_of(List.filled_by(10, i => 60 + i) + [64])
  expect tempos_on(shelf) == [64, 69, 68, 67, 66, 65, 63, 62, 61, 60]
}

test "every shelf reads back" (parts: List<(Train, Scale, Tempo)>) {
  var shelf = read("")
  for (train, scale, tempo) in parts { shelf.put(Song { train, scale, tempo }) }
  expect read(write(shelf)) == shelf
}

test "a line that can't be read is left out, and takes no other song's place" {
  full = shelf_of(List.filled_by(10, i => 60 + i))
  var lines: List<Text> = write(full).lines().map(line => "{line}")
  lines.insert(each(0, 4, 10), each("", "99__major_60", "01__bebop_60", "\"[null"))
  expect read(lines.join("\n")) == full
}

test "text that was edited by hand still gives ten different songs at most" {
  lines = ["01__major_60"] + List.filled_by(12, i => "01__major_{60 + i}")
  expect tempos_on(read(lines.join("\n"))) == [60, 61, 62, 63, 64, 65, 66, 67, 68, 69]
}

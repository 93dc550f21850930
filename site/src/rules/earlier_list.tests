import ./scale { Scale }
import ./song { Tempo, first_song }
import ./train { Train }

// These tests tell songs apart by their speeds.
fn list_of(tempos: [Int]) -> EarlierList {
  var list = read("")
  for tempo in tempos { list.put(Song { ..first_song, tempo }) }
  list
}

fn tempos_on(list: EarlierList) -> List<Int> { list.songs.map(song => song.tempo) }

test "the newest song is first, and an eleventh drops the oldest" {
  list = list_of(List.filled_by(11, i => 60 + i))
  expect tempos_on(list) == [70, 69, 68, 67, 66, 65, 64, 63, 62, 61]
}

test "a song that's already there moves to the top, and drops none" {
  list = list_of(List.filled_by(10, i => 60 + i) + [64])
  expect tempos_on(list) == [64, 69, 68, 67, 66, 65, 63, 62, 61, 60]
}

test "every list reads back" (parts: List<(Train, Scale, Tempo)>) {
  var list = read("")
  for (train, scale, tempo) in parts { list.put(Song { train, scale, tempo }) }
  expect read(write(list)) == list
}

test "a line that can't be read is left out, and takes no other song's place" {
  full = list_of(List.filled_by(10, i => 60 + i))
  var lines: List<Text> = write(full).lines().map(line => "{line}")
  lines.insert(each(0, 4, 10), each("", "99__major_60", "01__bebop_60", "\"[null"))
  expect read(lines.join("\n")) == full
}

test "text that was edited by hand still gives ten different songs at most" {
  lines = ["01__major_60"] + List.filled_by(12, i => "01__major_{60 + i}")
  expect tempos_on(read(lines.join("\n"))) == [60, 61, 62, 63, 64, 65, 66, 67, 68, 69]
}

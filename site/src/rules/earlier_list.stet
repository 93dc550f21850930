// The songs that have been replaced in the browser's storage, which the page calls Earlier songs.
import ./link_text
import ./song { Song }

pub const max_songs = 10

// The newest song comes first, and none is there twice.
pub type EarlierList { pub readonly songs: List<Song> }
  claim @songs.size <= max_songs
  claim every later in 0..@songs.size {
    every earlier in 0..later { @songs[earlier] != @songs[later] }
  }

pub fn EarlierList.put(edit self, song: Song) {
  spec others = (old @songs).filter(other => other != song)
  claim @songs == [song] + others[..min(others.size, 9)]

  // A song moves down one place at most, so it's still there until ten more have been put.
  claim every place, other in old @songs {
    place == 9 or any now in 0..=place + 1 { @songs.get(now) == other }
  }

  var songs = @songs.filter(other => other != song)
  songs.truncate(max_songs - 1)
  @songs = [song] + songs
}

// Each song has a line to itself, so that damage to one can't spoil the others.
pub fn write(list: EarlierList) -> Text { list.songs.map(link_text.write).join("\n") }

// Leaves out each line that can't be read.
pub fn read(text: Str) -> EarlierList {
  claim never panics

  var list = EarlierList { songs: [] }
  for line in reverse text.lines() {
    if link_text.read(line) is some(song) { list.put(song) }
  }

  list
}

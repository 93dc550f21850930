// Keeps songs in the browser's storage.
import storage

import ./earlier
import ./rules/link_text
import ./rules/song { Song, first_song }

// A tab's own song outlasts a reload, and a new tab starts with the latest from any of them. A tab
// takes its song from these only as it opens, so that each can work on a tune of its own.
live in_tab = storage.slot("tab_song", "", area: :session)
live in_browser = storage.slot("song", "")

pub fn song_to_start_with() -> Song {
  link_text.read(@in_tab.value) else link_text.read(@in_browser.value) else first_song
}

// A tab that's only been looked at may hold the last copy of a song, once another tab has saved.
task adopt_song {
  if @in_tab.value.is_empty() { @in_tab.set(@in_browser.value) }
}

// Only an edit of the browser's song may write over it. Otherwise it has to go on the list first.
// `edited_from` is none if this song has taken another's place.
pub fn save(song: Song, edited_from: Song?) {
  @in_tab.set(link_text.write(song))

  // A tab that was asleep may not have heard of another's save.
  @in_browser.read_again()
  if link_text.read(@in_browser.value) is some(saved) and saved != edited_from and saved != song {
    if not earlier.keep(saved) { return }
  }

  @in_browser.set(link_text.write(song))
}

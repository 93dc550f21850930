// The list of earlier songs, which all of the browser's tabs share.
import storage
import widgets/toasts

import ./rules/earlier_list
import ./rules/song { Song }

// This is plain text and not JSON, where one damaged entry would make all of them unreadable.
live stored = storage.slot("earlier_songs", "", from_text: from_plain, to_text: to_plain)

pub live songs = earlier_list.read(@stored.value).songs

// Returns false if the browser had no room for it.
pub fn keep(song: Song) -> Bool {
  @stored.change(text => {
    var latest = earlier_list.read(text)
    latest.put(song)
    text = earlier_list.write(latest)
  })

  if @stored.has_failed { return false }
  toasts.show("The song that was saved before is now in Earlier songs.")
  true
}

fn from_plain(text: Str) -> Text? { text }

fn to_plain(text: Text) -> Text { text }

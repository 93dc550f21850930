// The list of earlier songs, which all of the browser's tabs share.
import storage

import ./rules/shelf

// This is plain text and not JSON, where one damaged entry would make all of them unreadable.
live stored = storage.slot("earlier_songs", "", from_text: from_plain, to_text: to_plain)

pub live songs = shelf.read(@stored.value).songs

fn from_plain(text: Str) -> Text? { text }

fn to_plain(text: Text) -> Text { text }

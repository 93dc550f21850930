import codec
import sha256
import test_tabs { BrowserTab, open_tab }

import ./helpers { QuietSpeaker, copy_link, first_wheels, hold_box, phrase_field, verdict, wheels }
import ./model { major_tune, runs, teeth_in }
import ./speaker { Speaker }

with test_tabs, Speaker = QuietSpeaker {}

test "a copied link opens the same song in another browser" {
  tab = open_tab("/")
  tab.click("Big Ben")
  tab.press_in("Red tooth 1", "6")
  friend = open_tab("/#{copy_link(tab)}", browser: "friend")
  expect wheels(friend) == wheels(tab) and verdict(friend) == verdict(tab)
  expect friend.value(phrase_field) == tab.value(phrase_field)
}

test "a damaged link says so, and changes nothing" {
  tab = open_tab("/#70-12")
  expect tab.is_visible("That link is damaged, so its tune couldn't be opened.")
  expect wheels(tab) == first_wheels
}

test "the MIDI file has the 84 notes of the tune" {
  tab = open_tab("/")
  tab.click("Save MIDI")
  [file] = tab.downloads() else panic("there should be one download")
  expect file.name == "cog-railway.mid" and file.body.size == 32 + 84 * 8 + 4
  expect [0, 1, 2, 83].map(beat => file.body[34 + beat * 8]) == [55, 62, 67, 62]
}

fn saved_midi(tab: BrowserTab) -> List<u8> {
  tab.click("Save MIDI")
  (tab.downloads().last() else panic("there should be a download")).body
}

// Each note's pitch and beats, from a file whose notes follow each other without a gap.
fn notes_in(file: [u8]) -> List<(Int, Int)> {
  var notes = List<(Int, Int)>(), at = 32
  while file[at..] != [0, 0xFF, 0x2F, 0] {
    pitch = file[at + 2]
    expect file[at..at + 4] == [0, 0x90, pitch, 90]
    var ticks = 0
    at += 4
    loop {
      ticks = ticks * 128 + Int(file[at]) % 128
      at += 1
      if file[at - 1] < 128 { break }
    }

    expect file[at..at + 3] == [0x80, pitch, 0] and ticks % 96 == 0
    notes.push((Int(pitch), ticks / 96))
    at += 3
  }

  expect file.be32(18) == u32(file.size - 22)
  notes
}

test "held, the first song's MIDI file has 68 notes in its 84 beats" {
  tab = open_tab("/")
  tab.click(hold_box)
  notes = notes_in(saved_midi(tab))
  expect notes.size == 68 and notes.sum(note => note.1) == 84
  expect notes[..4] == [(55, 1), (62, 1), (67, 2), (72, 1)]
}

test "a run of eleven beats is one MIDI note" {
  tab = open_tab("/#000000000001__major_210")
  tab.click(hold_box)
  expect notes_in(saved_midi(tab)) == [(48, 11), (50, 1)]
}

test "the longest tune's held file has each of its runs" {
  longest = "0000001-000000001-0000000001-00000000001"
  tab = open_tab("/#{longest}__major_60_H")
  expect notes_in(saved_midi(tab)) == runs(major_tune(teeth_in(longest), 0, 6930))
}

test "a tick and an untick leave a MIDI file with exactly its unheld bytes" {
  (address, hash) = each(
    ("/", "93c80099e1295c59801c2cf1a2cc363a20b37d52b0795b92dd2d37f18e3c8c9d"),
    (
      "/#000000000001__major_210",
      "1453c50f0cad926b2a13a5845d79b7c105be04cc986879eaad8d55870eb24d9f",
    ),
  )

  tab = open_tab(address)
  for _ in 0..2 { tab.click(hold_box) }
  expect codec.hex(sha256.sha256(saved_midi(tab))) == hash
}

test "Undo is offered only if the link took another song's place" {
  tab = open_tab("/#021-3354-0124531__pentatonic_210")
  expect tab.is_visible("This tune came from a link.") and tab.is_disabled("Undo")
  tab.visit("/#70-123__minor_100")
  expect tab.is_visible("This tune came from a link. Undo brings back the one you had.")
}

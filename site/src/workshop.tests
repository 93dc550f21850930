// Nothing that the player makes is lost.
import random
import test_tabs { BrowserTab, css }

import ./helpers { QuietSpeaker, open_page, phrase_field, song_in, wait_for_fit }
import ./speaker { Speaker }

with test_tabs, Speaker = QuietSpeaker {}

type Edit =
  | file
  | resize
  | lock
  | surprise
  | type_notes
  | draw_note
  | pick_opening
  | fit
  | speed
  | scale
  | undo

// Each of these stops as soon as the change shows, with the focus wherever that leaves it.
fn make(tab: BrowserTab, made: Edit) {
  match made {
    :file => tab.press_in("Red tooth 1", "6")
    :resize => tab.click("Add a tooth to the gold wheel")
    :lock => tab.click("Lock the green wheel")
    :surprise => tab.click("Surprise me")
    :type_notes => tab.type(phrase_field, "C4 . E4")
    :draw_note => tab.click(css(".roll .grid"))
    :pick_opening => tab.click("Big Ben")
    :fit => {
      tab.type(phrase_field, "C4 E4 G4")
      tab.press("enter")
      wait_for_fit()
    }
    :speed => tab.press_in("Speed", "right")
    :scale => tab.type("Scale", "Minor")
    :undo => {
      for _ in 0..2 { tab.click("Surprise me") }
      tab.click("Undo")
    }
  }
}

test "every kind of edit is saved as soon as it shows" {
  set_time_limit(120s)
  tab = open_page()
  before = song_in(tab)
  make(tab, Edit.all[each(0..Edit.all.size)])
  after = song_in(tab)
  tab.close()
  expect after != before and song_in(open_page()) == after
}

// All that can be done on the page without editing the song.
fn look_around(tab: BrowserTab) {
  for label in ["Play", "Pause", "Step one beat", "Mute", "Hear the phrase", "Save MIDI"] {
    tab.click(label)
  }

  tab.click("Copy link")
  tab.click(css(".beat:nth-child(9)"))
  tab.focus(phrase_field)
  tab.focus("Play")

  // A finger that turns out to be scrolling.
  for grid in [".roll .grid", ".paint-red .teeth"] {
    tab.finger_down(css(grid), 10.0, 60.0)
    tab.cancel_touch()
  }
}

test "only an edit replaces the saved song, wherever a link is opened" {
  set_time_limit(120s)
  home = open_page()
  make(home, :file)
  own = song_in(home)

  tab = if each(true, false) { home } else { open_page() }
  tab.visit("/#70-123_8.2_minor_100")
  linked = song_in(tab)
  look_around(tab)
  expect linked != own and song_in(open_page()) == own

  // A reload loses neither of them.
  tab.reload()
  expect song_in(tab) == linked
  tab.click("Undo")
  expect song_in(tab) == own

  tab.click("Redo")
  make(tab, :speed)
  edited = song_in(tab)
  tab.reload()
  expect edited != linked and song_in(tab) == edited and song_in(open_page()) == edited
}

test "each tab keeps its own edits through a reload, and a new tab has the latest" {
  set_time_limit(120s)
  tabs = [open_page(), open_page()]
  var latest = List<Text>(), rng = random.new(each(1, 2))
  var edits: List<Edit> = Edit.all
  rng.shuffle(edit edits)
  for turn, made in edits {
    tab = tabs[if turn < 2 { turn } else { rng.below(2) }]
    make(tab, made)
    latest = song_in(tab)
    if turn % 5 != 1 { continue }

    for other in tabs {
      before = song_in(other)
      other.reload()
      expect song_in(other) == before
    }
  }

  expect song_in(open_page()) == latest
}

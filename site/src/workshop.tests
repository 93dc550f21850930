// Nothing that the player makes is lost.
import test_tabs { BrowserTab, css, wait }

import ./helpers { QuietSpeaker, open_page, verdict, wheels }
import ./speaker { Speaker }

with test_tabs, Speaker = QuietSpeaker {}

const field = "Target notes"

// All of the song, as the page shows it.
fn song_in(tab: BrowserTab) -> List<Text> {
  settings = [tab.value(field), verdict(tab), tab.value("Scale"), tab.value("Speed")]
  wheels(tab) + tab.texts(css(".lock")) + settings
}

type Edit =
  | file
  | resize
  | lock
  | surprise
  | type_notes
  | draw_note
  | pick_opening
  | fit
  | speed
  | scale
  | undo

// Each of these stops as soon as the change shows, with the focus wherever that leaves it.
fn make(tab: BrowserTab, made: Edit) {
  match made {
    :file => tab.press_in("Red tooth 1", "6")
    :resize => tab.click("Add a tooth to the gold wheel")
    :lock => tab.click("Lock the gold wheel")
    :surprise => tab.click("Surprise me")
    :type_notes => tab.type(field, "C4 . E4")
    :draw_note => tab.click(css(".roll .grid"))
    :pick_opening => tab.click("Big Ben")
    :fit => {
      tab.type(field, "C4 E4 G4")
      tab.press("enter")
      wait(20ms)
    }
    :speed => tab.press_in("Speed", "right")
    :scale => tab.type("Scale", "Minor")
    :undo => {
      for _ in 0..2 { tab.click("Surprise me") }
      tab.click("Undo")
    }
  }
}

test "every kind of edit is saved as soon as it shows" {
  set_time_limit(120s)
  tab = open_page()
  before = song_in(tab)
  make(tab, Edit.all[each(0..Edit.all.size)])
  after = song_in(tab)
  tab.close()
  expect after != before and song_in(open_page()) == after
}

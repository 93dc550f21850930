import test_tabs { BrowserTab, css, open_blank_tab, role }

import ../helpers { QuietSpeaker, earlier_songs, open_page, phrase_field, wheels }
import ../speaker { Speaker }

with test_tabs, Speaker = QuietSpeaker {}

const minor = "B3 C3 D4 B2 C4 D3 B3 C3 Wheels of 2 and 3 teeth, Minor"
const major = "C3 D3 C3 D3 C3 D3 C3 D3 A wheel of 2 teeth, Major"
const two_songs: List<Text> = ["L70-123_8..2_minor_100", "01__major_60"]

fn open_with(lines: [Text]) -> BrowserTab {
  tab = open_blank_tab()
  tab.store(:local, "earlier_songs", lines.join("\n"))
  tab.visit("/")
  tab.set_frame_rate(5)
  tab
}

test "an empty list says what it's for" {
  tab = open_page()
  tab.click("Earlier songs")
  expect tab.has_text(role(:dialog), "is kept here, so that you can open it again")
  tab.click("Close")
  expect tab.count(css("dialog")) == 0
}

test "each entry shows its first eight notes, its wheels' sizes and its scale" {
  expect earlier_songs(open_with(two_songs)) == [minor, major]
}

test "an entry that can't be read is left out" {
  expect earlier_songs(open_with([two_songs[0], "08__major_60", two_songs[1]])) == [minor, major]
}

test "an entry opens whole, as one step, and isn't saved or taken off the list" {
  tab = open_with(two_songs)
  tab.press_in("Red tooth 2", "6")
  own = wheels(tab)
  tab.click("Earlier songs")
  tab.click(minor)
  expect tab.is_visible("This tune is one of your earlier songs. Undo brings back the one you had.")
  expect wheels(tab) == ["7 0", "1 2 3"] and tab.value(phrase_field) == "B3 . C3"
  expect tab.attribute("Lock the red wheel", "aria-pressed") == "true"
  expect tab.value("Speed") == "100" and tab.value("Scale") == "minor"
  expect earlier_songs(tab) == [minor, major] and wheels(open_page()) == own

  tab.click("Undo")
  expect wheels(tab) == own and earlier_songs(tab) == [minor, major]

  tab.click("Earlier songs")
  tab.click(minor)
  tab.reload()
  expect wheels(tab) == ["7 0", "1 2 3"] and wheels(open_page()) == own
}

test "the list works by keyboard, and gives the focus back" {
  tab = open_with(two_songs)
  tab.press_in("Earlier songs", "enter")
  expect tab.is_focused(minor)
  tab.press("escape")
  expect tab.is_focused("Earlier songs") and wheels(tab)[0] == "0 2 1"

  tab.press("space")
  tab.press("tab")
  tab.press(each("enter", "space"))
  expect wheels(tab) == ["0 1"] and tab.is_focused("Earlier songs") and tab.is_visible("Play")
}

test "a full list fits a phone, and its last entry can be tapped" {
  fullest = "012345670123-707070707070-765432107654-777777777777__hirajoshi"
  tab = open_blank_tab()
  tab.add_touch_screen()
  tab.resize(340, 600)
  tab.store(:local, "earlier_songs", List.filled_by(10, i => "{fullest}_{60 + 10 * i}").join("\n"))
  tab.visit("/")
  tab.tap("Earlier songs")
  expect tab.is_focused(css("dialog li:nth-child(1) button"))
  box = tab.bounding_box(role(:dialog))
  expect box.x >= 0.0
    and box.x + box.width <= 340.0
    and box.y >= 0.0
    and box.y + box.height <= 600.0
  expect not tab.overflows_horizontally(role(:dialog))
  for entry in tab.bounding_boxes(css("dialog li button")) { expect entry.height >= 44.0 }
  tab.tap(css("dialog li:nth-child(10) button"))
  expect tab.value("Speed") == "150"
}

import test_tabs { css, open_blank_tab, open_tab }

import ../helpers {
  QuietSpeaker, ask_for_length, ask_for_range, copy_link, hold_box, open_page, wheels,
}
import ../speaker { Speaker }

with test_tabs, Speaker = QuietSpeaker {}

const first_link = "021-3354-0124531__pentatonic_210"

test "each tick and untick is one step, and changes nothing else on the page" {
  tab = open_page()
  before = (wheels(tab), tab.texts(css("section")))
  expect not tab.is_checked(hold_box)
  for (button, is_ticked) in [
    (hold_box, true),
    (hold_box, false),
    ("Undo", true),
    ("Undo", false),
  ] {
    tab.click(button)
    expect tab.is_checked(hold_box) == is_ticked
    expect (wheels(tab), tab.texts(css("section"))) == before
  }

  expect tab.is_disabled("Undo")
}

test "the tick outlasts a reload, and goes by a link with the wishes" {
  tab = open_page()
  tab.click(hold_box)
  tab.reload()
  expect tab.is_checked(hold_box)
  ask_for_range(tab, "G3", "C5")
  ask_for_length(tab, "48")
  link = "{first_link}_R3-10_B48_H"
  expect copy_link(tab) == link

  other = open_tab("/#{link}", browser: "other")
  expect other.is_checked(hold_box)
  expect [other.value("Lowest note"), other.value("Highest note"), other.value("Least length")]
    == ["3", "10", "48"]
  other.click(hold_box)
  expect not other.is_checked(hold_box)
  other.click("Undo")
  expect other.is_checked(hold_box)
}

test "a link without _H opens unticked, and the ticked song that it replaces is in Earlier songs" {
  tab = open_page()
  tab.click(hold_box)
  tab.visit("/#{first_link}")
  expect not tab.is_checked(hold_box)
  expect copy_link(tab) == first_link

  tab.click("Lock the red wheel")
  tab.click("Earlier songs")
  tab.click(css("dialog li button"))
  expect tab.is_checked(hold_box)
}

test "a saved song without _H opens unticked" {
  tab = open_blank_tab()
  tab.store(:local, "song", "\"70-123__minor_100_B4\"")
  tab.visit("/")
  expect wheels(tab) == ["7 0", "1 2 3"] and not tab.is_checked(hold_box)
}

test "the box comes after Scale by Tab, and Space ticks it without starting the train" {
  tab = open_page()
  tab.press_in("Scale", "tab")
  tab.press("space")
  expect tab.is_checked(hold_box) and tab.is_visible("Play")
  tab.press("ctrl+z")
  expect not tab.is_checked(hold_box)
}

test "the box can be tapped, and fits beside the longest sum at any width" {
  set_time_limit(120s)
  tab = open_blank_tab()
  tab.add_touch_screen()
  tab.visit("/#01-23-45-67__pentatonic_210")
  for width in [340, 360, 992, 1216, 1279, 1280] {
    tab.resize(width, 740)
    was_ticked = tab.is_checked(hold_box)
    tab.tap(css("label", text: hold_box))
    expect tab.is_checked(hold_box) != was_ticked
    expect not tab.overflows_horizontally(css("html"))
    expect not tab.overflows_horizontally(css(".settings"))
  }
}

test "How it works explains the box" {
  tab = open_page()
  tab.click("How it works")
  expect tab.has_text(css("dialog"), "Tick {hold_box}, and equal notes in a row sound as one")
}

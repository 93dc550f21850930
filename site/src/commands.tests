import test_tabs { css, role }

import ./helpers { QuietSpeaker, open_page, phrase_field, sum, wait_for_fit, wheels }
import ./speaker { Speaker }

with test_tabs, Speaker = QuietSpeaker {}

test "the keys drive the train, and undo" {
  tab = open_page()
  tab.press("space")
  expect tab.is_visible("Pause")
  tab.press("space")
  tab.press("n")
  expect sum(tab) == "2 + 3 + 1 = 6 → D4"
  tab.press("b")
  expect sum(tab) == "0 + 3 + 0 = 3 → G3"

  before = wheels(tab)
  tab.press("s")
  after = wheels(tab)
  tab.press("ctrl+z")
  expect after != before and wheels(tab) == before
  tab.press("ctrl+shift+z")
  expect wheels(tab) == after
}

test "typing a phrase doesn't set off the shortcuts" {
  tab = open_page()
  tab.type(phrase_field, "b f s")
  expect tab.is_visible("Play") and wheels(tab)[0] == "0 2 1"
}

test "Space presses a button that has the focus" {
  tab = open_page()
  tab.press_in("Add a wheel", "space")
  expect wheels(tab).size == 4 and tab.is_visible("Play")
}

test "the help opens and closes" {
  tab = open_page()
  tab.click("How it works")
  expect tab.has_text(role(:dialog), "Play or pause")
  tab.press("escape")
  expect tab.count(css("dialog")) == 0
}

test "the keys mute, fit and open the help" {
  tab = open_page("/#00_1.2_major_60")
  tab.press("m")
  expect tab.is_visible("Unmute") and tab.is_visible("Play")
  tab.press("f")
  wait_for_fit()
  expect wheels(tab) == ["1 2"]
  tab.press("?")
  expect tab.has_text(role(:dialog), "Play or pause")
}

test "holding S makes one surprise, so Undo still brings the song back" {
  tab = open_page()
  before = wheels(tab)
  tab.key_down("s")
  for _ in 0..3 { tab.key_repeat("s") }
  tab.key_up("s")
  tab.press("ctrl+z")
  expect wheels(tab) == before
}

// The surprise and the fit come first in the list, and leave two steps to undo and redo.
test "a held key acts once, unless it steps along the tune or the history" {
  set_time_limit(120s)
  tab = open_page("/#01-234_1.2_major_60")
  for command in all {
    keys = command.keys.replace("mod", "ctrl").split('+').list().map(key => "{key}")
    for key in keys { tab.key_down(key) }
    wait_for_fit()
    once = tab.screen()
    tab.key_repeat(keys[keys.size - 1])
    expect (tab.screen() != once) == (command.id is :step | :undo | :redo)
    for key in reverse keys { tab.key_up(key) }
  }
}

test "Space plays after the speed has been set" {
  tab = open_page()
  tab.press_in("Speed", "right")
  tab.press("space")
  expect tab.is_visible("Pause")
}

test "Space plays and pauses from each kind of control that has no use for it" {
  tab = open_page("/#01-234_1.1_major_60")
  for control in ["Speed", "Place in the tune", "Red tooth 1", "Missed notes"] {
    tab.press_in(control, "space")
    expect tab.is_visible("Pause")
    tab.press("space")
  }

  for control in ["Let it choose their sizes", "Lock the red wheel", phrase_field] {
    tab.press_in(control, "space")
    expect tab.is_visible("Play")
  }

  expect not tab.is_checked("Let it choose their sizes") and tab.is_visible("Locked")
}

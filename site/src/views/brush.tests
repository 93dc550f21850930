import test_tabs { css, open_tab }

import ../helpers { QuietSpeaker, gold_teeth, phrase_field, point_at_cell, wheels }
import ../speaker { Speaker }

with test_tabs, Speaker = QuietSpeaker {}

test "a stroke that begins with the cursor in the field is still one step to undo" {
  tab = open_tab("/")
  tab.focus(phrase_field)
  point_at_cell(tab, css(gold_teeth), (0, 1), (4, 8))
  tab.pointer_down()
  point_at_cell(tab, css(gold_teeth), (3, 7), (4, 8))
  tab.pointer_up()
  expect wheels(tab)[1] == "1 3 5 7"
  tab.click("Undo")
  expect wheels(tab)[1] == "3 3 5 4"
}

test "a stroke is exactly one step, on either grid and whatever came just before" {
  set_time_limit(120s)
  tab = open_tab("/")
  match each(0..3) {
    0 => tab.type(phrase_field, "3 6")
    1 => tab.type(phrase_field, "3 what")
    else => tab.press_in("Speed", "right")
  }

  grid = css(each(gold_teeth, ".roll .grid"))
  before = (wheels(tab), tab.texts(css(".verdict")), tab.value("Speed"))
  point_at_cell(tab, grid, (0, 6), (8, 8))
  tab.pointer_down()
  point_at_cell(tab, grid, (7, 7), (8, 8))
  tab.pointer_up()
  expect (wheels(tab), tab.texts(css(".verdict")), tab.value("Speed")) != before
  tab.click("Undo")
  expect (wheels(tab), tab.texts(css(".verdict")), tab.value("Speed")) == before

  // What came before is a step of its own.
  tab.click("Undo")
  expect tab.is_disabled("Undo") and tab.value(phrase_field) == "" and tab.value("Speed") == "210"
}

test "lowering the roll's highest note doesn't move the rows under the pointer" {
  tab = open_tab("/#021-3354-0124531_28_major_60")
  grid = css(".roll .grid")
  point_at_cell(tab, grid, (0, 15), (24, 30))
  tab.pointer_down()
  point_at_cell(tab, grid, (2, 15), (24, 30))
  tab.pointer_up()
  expect tab.value(phrase_field) == "C5 C5 C5"
}

// The roll's lowest row is for a free beat, and the one above it is the sum 0.
test "a level stroke draws the note that it began on, on a roll of any height" {
  set_time_limit(120s)
  (train, phrase, rows) = each(("01", "", 9), ("01", "..28", 30), ("01-23", "20.1.1.16", 22))
  tab = open_tab("/#{train}_{phrase}_major_60")
  grid = css(".roll .grid")
  point_at_cell(tab, grid, (0, 8), (24, rows))
  before = (tab.bounding_box(grid), tab.texts(css(".names span")))
  tab.pointer_down()
  for beat in 1..6 {
    expect (tab.bounding_box(grid), tab.texts(css(".names span"))) == before
    point_at_cell(tab, grid, (beat, 8), (24, rows))
  }

  tab.pointer_up()
  expect tab.value(phrase_field) == "C4 C4 C4 C4 C4 C4"
  expect tab.count(css(".names span")) == 7 * wheels(tab).size + 2
}

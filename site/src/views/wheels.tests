import random
import test_tabs { BrowserTab, css, open_tab, role, wait }

import ../helpers {
  QuietSpeaker, first_wheels, gold_teeth, open_page, open_phone, point_at_cell, wheels,
}
import ../speaker { Speaker }

with test_tabs, Speaker = QuietSpeaker {}

fn point_at_gold(tab: BrowserTab, tooth: Int, height: Int) {
  point_at_cell(tab, css(gold_teeth), (tooth, height), (4, 8))
}

test "one quick stroke files every tooth that it crosses, and is one step to undo" {
  tab = open_tab("/")
  expect wheels(tab) == first_wheels and tab.is_disabled("Undo")
  point_at_gold(tab, 0, 1)
  tab.pointer_down()
  point_at_gold(tab, 3, 7)
  tab.pointer_up()
  point_at_gold(tab, 1, 0)
  expect wheels(tab)[1] == "1 3 5 7"

  tab.click("Undo")
  expect wheels(tab) == first_wheels and tab.is_disabled("Undo")
  tab.click("Redo")
  expect wheels(tab)[1] == "1 3 5 7" and tab.is_disabled("Redo")
}

test "a stroke that's interrupted is taken back" {
  tab = open_tab("/")
  tab.finger_down(css(gold_teeth), 10.0, 4.0)
  tab.finger_move(css(gold_teeth), 40.0, 4.0)
  expect wheels(tab)[1] == "7 3 5 4"
  tab.cancel_touch()
  expect wheels(tab) == first_wheels and tab.is_disabled("Undo")
}

test "the keys file a tooth, and stop at its limits" {
  tab = open_tab("/")
  tab.press_in("Red tooth 1", "down")
  tab.press_in("Red tooth 2", "up")
  tab.press_in("Red tooth 3", "7")
  tab.press("up")
  tab.press("9")
  expect wheels(tab)[0] == "0 3 7"
}

test "a wheel can be turned, and given from two to twelve teeth" {
  tab = open_tab("/")
  tab.click("Turn the red wheel one beat later")
  expect wheels(tab)[0] == "1 0 2"
  tab.click("Take a tooth off the red wheel")
  expect wheels(tab)[0] == "1 0" and tab.is_disabled("Take a tooth off the red wheel")
  for _ in 0..5 { tab.click("Add a tooth to the green wheel") }
  expect tab.is_disabled("Add a tooth to the green wheel")
  expect tab.texts(css(".tooth-count")) == ["2 teeth", "4 teeth", "12 teeth"]
}

test "a new wheel is flat, and the last wheel can't be removed" {
  tab = open_tab("/")
  tab.click("Add a wheel")
  expect wheels(tab) == first_wheels + ["0 0 0 0 0"] and not tab.is_visible("Add a wheel")
  for paint in ["blue", "red", "gold"] {
    tab.click("Remove the {paint} wheel")
    wait(1s)
  }

  expect wheels(tab) == ["3 3 5 4"] and tab.is_disabled("Remove the red wheel")
}

test "a double click or tap on Remove takes one wheel, and one Undo brings it back" {
  set_time_limit(120s)
  is_finger = each(false, true)
  tab = if is_finger { open_phone() } else { open_page() }
  gap = each(120ms, 300ms)
  for _ in 0..2 {
    if is_finger { tab.tap("Remove the red wheel") } else { tab.click("Remove the red wheel") }
    wait(gap)
  }

  expect wheels(tab) == first_wheels[1..]
  tab.click("Undo")
  expect wheels(tab) == first_wheels
}

test "a double click on the last card's Remove doesn't press Add a wheel, which takes its place" {
  tab = open_page()
  tab.point_at("Remove the green wheel", 10.0, 10.0)
  tab.double_click("Remove the green wheel")
  expect wheels(tab) == first_wheels[..2]
}

test "clicks on Remove that are a second apart both count, as do quick ones on other buttons" {
  tab = open_page()
  tab.double_click("Add a tooth to the red wheel")
  expect wheels(tab)[0] == "0 2 1 0 0"
  for _ in 0..2 {
    tab.click("Remove the red wheel")
    wait(1s)
  }

  expect wheels(tab) == first_wheels[2..]
}

type Press = click | tap | key

test "any Remove takes its own wheel, unless it's clicked within half a second of a removal" {
  set_time_limit(120s)
  tab = open_page("/#01-23-45-67__major_60")
  var rng = random.new(each(1, 2)), since_removal = 1s
  for _ in 0..16 {
    if wheels(tab).size == 1 {
      for _ in 0..3 { tab.click("Undo") }
    }

    gap = [0ms, 120ms, 300ms, 470ms, 530ms][rng.below(5)]
    wait(gap)
    since_removal += gap

    var left = wheels(tab)
    (index, how) = (rng.below(left.size), Press.all[rng.below(3)])
    button = role(:button, "Remove the {["red", "gold", "green", "blue"][index]} wheel")
    match how {
      :click => tab.click(button)
      :tap => tab.tap(button)
      :key => tab.press_in(button, "enter")
    }

    if how == :key or since_removal > 500ms {
      _ = left.remove(index)
      since_removal = 0s
    }

    expect wheels(tab) == left
  }
}

test "a locked wheel can't be changed by hand" {
  tab = open_tab("/")
  tab.click("Lock the gold wheel")
  tab.press_in("Gold tooth 1", "up")
  point_at_gold(tab, 1, 0)
  tab.pointer_down()
  tab.pointer_up()
  expect wheels(tab) == first_wheels
  expect tab.is_disabled("Remove the gold wheel")
    and tab.is_disabled("Add a tooth to the gold wheel")

  tab.click("Lock the gold wheel")
  tab.press_in("Gold tooth 1", "up")
  expect wheels(tab)[1] == "4 3 5 4"
}

test "a surprise changes just the unlocked wheels" {
  tab = open_tab("/")
  tab.click("Lock the gold wheel")
  tab.click("Surprise me")
  expect List.filled_by(3, i => wheels(tab)[i] == first_wheels[i]) == [false, true, false]
  tab.click("Undo")
  expect wheels(tab) == first_wheels
}

test "a second finger on a wheel doesn't file it, or end the first one's stroke" {
  tab = open_tab("/")
  box = tab.bounding_box(css(gold_teeth))
  tab.finger_down(css(gold_teeth), 10.0, 4.0)
  tab.finger_move(css(gold_teeth), 40.0, 4.0)
  tab.finger_down(css(gold_teeth), box.width - 10.0, 4.0, finger: 2)
  tab.finger_move(css(gold_teeth), box.width - 10.0, box.height - 4.0, finger: 2)
  tab.finger_up(finger: 2)
  tab.finger_move(css(gold_teeth), 10.0, box.height - 4.0)
  tab.finger_up()
  expect wheels(tab)[1] == "0 3 5 4"
  tab.click("Undo")
  expect wheels(tab) == first_wheels
}

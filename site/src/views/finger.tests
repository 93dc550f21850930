// A finger scrolls the page or changes the song, and never does both.
import test_tabs { BrowserTab, css }

import ../helpers { QuietSpeaker, open_page, open_phone, point_at_cell, wheels }
import ../speaker { Speaker }

with test_tabs, Speaker = QuietSpeaker {}

const as_opened: List<Text> = ["0 2 1", "3 3 5 4", "0 1 2 4 5 3 1"]
const gold_teeth = ".paint-gold .teeth"

fn beat(tab: BrowserTab) -> Text { tab.texts(css(".position"))[0] }

// Lands at fractions of the target's width and height, and goes to each of the points in turn,
// which are in pixels from there. Returns whether that scrolled the target.
fn touch(tab: BrowserTab, target: Str, at: (F64, F64), path: [(F64, F64)]) -> Bool {
  size = tab.bounding_box(target)
  (x, y) = (size.width * at.0, size.height * at.1)
  tab.finger_down(target, x, y)
  start = tab.bounding_box(target)
  for (right, down) in path {
    box = tab.bounding_box(target)
    tab.finger_move(target, x + right + start.x - box.x, y + down + start.y - box.y)
  }

  tab.finger_up()
  tab.bounding_box(target) != start
}

test "a swipe up or down from a tooth, or up from the end of Speed, only scrolls the page" {
  set_time_limit(120s)
  tab = open_phone()
  (target, across, down) =
    each((css(gold_teeth), 0.625, -200.0), (css(gold_teeth), 0.625, 200.0), ("Speed", 0.97, -200.0))
  expect touch(tab, target, (across, 0.5), [(0.0, down)])
  expect wheels(tab) == as_opened and tab.value("Speed") == "210"
  expect tab.is_disabled("Undo") and beat(tab) == "Beat 1 of 84"
  expect tab.stored(:local, "song") is none
}

test "a tap files a tooth, and a standing train rolls to it" {
  tab = open_phone()
  expect not touch(tab, css(gold_teeth), (0.625, 6.5 / 8.0), [])
  expect wheels(tab)[1] == "3 3 1 4" and beat(tab) == "Beat 3 of 84"
  tab.click("Undo")
  expect wheels(tab) == as_opened and tab.is_disabled("Undo")
}

test "a stroke that begins sideways files the teeth, whichever way it goes afterward" {
  set_time_limit(120s)
  tab = open_phone()
  (height, right, up, filed) = each((6.5, 235.0, 0.0, "6 6 6 6"), (1.5, 25.0, 150.0, "7 3 5 4"))
  expect not touch(tab, css(gold_teeth), (0.125, 1.0 - height / 8.0), [(right, 0.0), (right, -up)])
  expect wheels(tab)[1] == filed
  tab.click("Undo")
  expect wheels(tab) == as_opened and tab.is_disabled("Undo")
}

test "a tap or a sideways stroke sets Speed, as one step that's saved" {
  set_time_limit(120s)
  tab = open_phone()
  expect not match each(0..3) {
    0 => touch(tab, "Speed", (0.97, 0.5), [])
    1 => touch(tab, "Speed", (0.4, 0.5), [(50.0, 0.0)])
    else => touch(tab, "Speed", (0.4, 0.5), [(25.0, 0.0), (50.0, -150.0)])
  }

  expect tab.value("Speed") == "420" and (tab.stored(:local, "song") else "").contains("_420")
  tab.click("Undo")
  expect tab.value("Speed") == "210" and tab.is_disabled("Undo")
}

test "a mouse still files a tooth by a drag straight up, and drags Speed" {
  tab = open_page()
  point_at_cell(tab, css(gold_teeth), (2, 4), (4, 8))
  tab.pointer_down()
  point_at_cell(tab, css(gold_teeth), (2, 7), (4, 8))
  expect wheels(tab)[1] == "3 3 7 4"
  tab.pointer_up()

  tab.point_at("Speed", 20.0, 8.0)
  tab.pointer_down()
  tab.point_at("Speed", 200.0, -50.0)
  expect tab.attribute("Speed", "aria-valuetext") == "420 beats a minute"
  tab.pointer_up()
  tab.click("Undo")
  expect wheels(tab)[1] == "3 3 7 4" and tab.value("Speed") == "210"
}

// A finger scrolls the page or changes the song, and never does both.
import random
import test_tabs { BrowserTab, css, wait }

import ../helpers {
  QuietSpeaker, first_wheels, gold_teeth, open_page, open_phone, phrase_field, point_at_cell,
  saved_song, song_in, wheels,
}
import ../speaker { Speaker }

with test_tabs, Speaker = QuietSpeaker {}

fn beat(tab: BrowserTab) -> Text { tab.texts(css(".position"))[0] }

// Where the thumb is, and the song's own speed.
fn speed(tab: BrowserTab) -> List<Text> {
  [tab.value("Speed"), tab.attribute("Speed", "aria-valuetext") else ""]
}

// Lands at fractions of the target's width and height, and goes to each of the points in turn,
// which are in pixels from there. Returns whether that scrolled the target.
fn touch(tab: BrowserTab, target: Str, at: (F64, F64), path: [(F64, F64)]) -> Bool {
  size = tab.bounding_box(target)
  (x, y) = (size.width * at.0, size.height * at.1)
  tab.finger_down(target, x, y)
  start = tab.bounding_box(target)
  for (right, down) in path {
    box = tab.bounding_box(target)
    tab.finger_move(target, x + right + start.x - box.x, y + down + start.y - box.y)
  }

  tab.finger_up()
  tab.bounding_box(target) != start
}

test "a swipe up or down from a tooth, or up from the end of Speed, only scrolls the page" {
  set_time_limit(120s)
  tab = open_phone()
  (target, across, down) =
    each((css(gold_teeth), 0.625, -200.0), (css(gold_teeth), 0.625, 200.0), ("Speed", 0.97, -200.0))
  tab.scroll_by(css("h1"), 0.0, tab.bounding_box(target).y - 300.0)
  expect touch(tab, target, (across, 0.5), [(0.0, down)])
  expect wheels(tab) == first_wheels and tab.value("Speed") == "210"
  expect tab.is_disabled("Undo") and beat(tab) == "Beat 1 of 84"
  expect saved_song(tab) is none
}

test "a tap files a tooth, and a standing train rolls to it" {
  tab = open_phone()
  expect not touch(tab, css(gold_teeth), (0.625, 6.5 / 8.0), [])
  expect wheels(tab)[1] == "3 3 1 4" and beat(tab) == "Beat 3 of 84"
  tab.click("Undo")
  expect wheels(tab) == first_wheels and tab.is_disabled("Undo")
}

test "a stroke that begins sideways files the teeth, whichever way it goes afterward" {
  set_time_limit(120s)
  tab = open_phone()
  (height, right, up, filed) = each((6.5, 235.0, 0.0, "6 6 6 6"), (1.5, 25.0, 150.0, "7 3 5 4"))
  expect not touch(tab, css(gold_teeth), (0.125, 1.0 - height / 8.0), [(right, 0.0), (right, -up)])
  expect wheels(tab)[1] == filed
  tab.click("Undo")
  expect wheels(tab) == first_wheels and tab.is_disabled("Undo")
}

test "a tap or a sideways stroke sets Speed, as one step that's saved" {
  set_time_limit(120s)
  tab = open_phone()
  expect not match each(0..3) {
    0 => touch(tab, "Speed", (0.97, 0.5), [])
    1 => touch(tab, "Speed", (0.4, 0.5), [(50.0, 0.0)])
    else => touch(tab, "Speed", (0.4, 0.5), [(25.0, 0.0), (50.0, -150.0)])
  }

  expect tab.value("Speed") == "420" and (saved_song(tab) else "").contains("_420")
  tab.click("Undo")
  expect tab.value("Speed") == "210" and tab.is_disabled("Undo")
}

test "a stroke on Speed that's interrupted is taken back, and isn't saved" {
  tab = open_phone()
  size = tab.bounding_box("Speed")
  tab.finger_down("Speed", size.width / 2.0, size.height / 2.0)
  tab.finger_move("Speed", size.width, size.height / 2.0)
  expect speed(tab) == ["420", "420 beats a minute"]
  tab.cancel_touch()
  expect speed(tab) == ["210", "210 beats a minute"]
  expect tab.is_disabled("Undo") and saved_song(tab) is none
}

test "a finger that rests on a tooth files it only once it's lifted" {
  tab = open_phone()
  size = tab.bounding_box(css(gold_teeth))
  tab.finger_down(css(gold_teeth), size.width * 0.875, size.height - 4.0)
  wait(1200ms)
  expect wheels(tab) == first_wheels and beat(tab) == "Beat 1 of 84"
  tab.finger_up()
  expect wheels(tab)[1] == "3 3 5 0" and beat(tab) == "Beat 4 of 84"
}

test "a mouse files a tooth by a drag straight up, and drags Speed" {
  tab = open_page()
  point_at_cell(tab, css(gold_teeth), (2, 4), (4, 8))
  tab.pointer_down()
  point_at_cell(tab, css(gold_teeth), (2, 7), (4, 8))
  expect wheels(tab)[1] == "3 3 7 4"
  tab.pointer_up()

  tab.point_at("Speed", 20.0, 8.0)
  tab.pointer_down()
  tab.point_at("Speed", 200.0, -50.0)
  expect tab.attribute("Speed", "aria-valuetext") == "420 beats a minute"
  tab.pointer_up()
  tab.click("Undo")
  expect wheels(tab)[1] == "3 3 7 4" and tab.value("Speed") == "210"
}

// The song, and all that an edit would change along with it.
fn state_of(tab: BrowserTab) -> List<Text> {
  song_in(tab, with_thumb: false)
    + tab.texts(css(".position, .verdict"))
    + [saved_song(tab) else "", "{tab.is_disabled("Undo")} {tab.is_disabled("Redo")}"]
}

// Where the roll's first column is, which moves if either the page or the roll is scrolled.
fn place(tab: BrowserTab) -> (F64, F64) {
  box = tab.bounding_box(css(".column:first-child"))
  (box.x, box.y)
}

// A song that changed for just a moment could be saved then, so this looks along the way too.
test "a finger that scrolls changes nothing at any moment, wherever it lands" {
  set_time_limit(240s)
  tab = open_phone("/#021-L33_9.3.10_pentatonic_210_R4-12_B48")
  for label in ["Step one beat", "Surprise me", "Undo"] { tab.click(label) }
  wait(6s)
  before = state_of(tab)

  var rng = random.new(1)
  part = each(".controls", ".tune", ".bench", ".desk")
  controls = css("{part} :is(input, select, button, [role=slider], .grid)")
  for index in 0..tab.count(controls) {
    (page, box) = (tab.bounding_box(css(".page")), tab.bounding_boxes(controls)[index])
    x = box.x - page.x + min(box.width, 280.0) * rng.float()
    y = box.y - page.y + box.height * rng.float()
    tab.scroll_by(css(".driving"), 0.0, page.y + y - 370.0)
    tab.finger_down(css(".page"), x, y)
    start = place(tab)
    expect state_of(tab) == before

    // It wobbles sideways, and then goes up or down as there's room, more steeply than a diagonal.
    toward = if tab.bounding_box(css(".page")).y < -500.0 { 60.0 } else { -60.0 }
    slant = rng.float() * if x > 180.0 { -45.0 } else { 45.0 }
    tab.finger_move(css(".page"), x + slant / 20.0, y)
    tab.finger_move(css(".page"), x + slant, y + toward)
    expect state_of(tab) == before
    tab.finger_up()
    expect state_of(tab) == before and tab.value("Speed") == "210"
    expect place(tab) != start
  }
}

type Scroll = from_teeth | from_speed | along_roll | two_fingers | pinch | late_finger

fn scroll(tab: BrowserTab, how: Scroll) {
  teeth = css(gold_teeth)
  match how {
    :from_teeth => expect touch(tab, teeth, (0.625, 0.1), [(0.0, -60.0)])
    :from_speed => expect touch(tab, "Speed", (0.9, 0.5), [(0.0, -60.0)])
    :along_roll => expect touch(tab, css(".roll .grid"), (0.3, 0.5), [(-100.0, 0.0)])
    :two_fingers => {
      tab.finger_down(teeth, 60.0, 100.0)
      tab.finger_down(teeth, 200.0, 100.0, finger: 2)
      tab.finger_move(teeth, 60.0, 20.0)
      for finger in [1, 2] { tab.finger_up(finger: finger) }
    }
    :pinch => {
      tab.finger_down(teeth, 200.0, 100.0)
      tab.finger_down(css(".paint-gold h3"), 10.0, 10.0, finger: 2)
      tab.finger_move(teeth, 20.0, 100.0)
      for finger in [1, 2] { tab.finger_up(finger: finger) }
    }
    :late_finger => {
      tab.finger_down(css(".sum"), 20.0, 20.0)
      tab.finger_move(css(".sum"), 20.0, -20.0)
      tab.finger_down("Speed", 70.0, 8.0, finger: 2)
      for finger in [2, 1] { tab.finger_up(finger: finger) }
    }
  }
}

test "no kind of scroll changes the song, or splits a phrase that's being typed into two steps" {
  set_time_limit(120s)
  tab = open_phone()
  tab.type(phrase_field, "C D")
  before = state_of(tab)
  scroll(tab, Scroll.all[each(0..Scroll.all.size)])
  expect state_of(tab) == before and tab.value("Speed") == "210"

  tab.type(phrase_field, "C D E")
  tab.click("Undo")
  expect tab.value(phrase_field) == "" and tab.is_disabled("Undo")
}

test "a finger that goes near the diagonal either scrolls or edits" {
  set_time_limit(120s)
  tab = open_phone()
  target = each("Speed", css(gold_teeth))
  before = state_of(tab)
  has_scrolled = touch(tab, target, (0.1, 0.9), [(each(46.0, 48.0, 50.0), -48.0)])
  expect has_scrolled == (state_of(tab) == before)
}

test "How it works gives the rule" {
  tab = open_page()
  tab.click("How it works")
  expect tab.has_text(css("dialog"), "a finger that first moves up or down scrolls the page")
}

import test_tabs { css }

import ./helpers { QuietSpeaker, open_page, wheels }
import ./speaker { Speaker }

with test_tabs, Speaker = QuietSpeaker {}

const crowded = "/#012345670123-L70707070707-7654321076-001122334_9.9.10.11.28_major_200"

test "the fullest page fits a phone, a tablet and a laptop" {
  tab = open_page(crowded)
  tab.resize(each(340, 800, 1000), 800)
  expect not tab.overflows_horizontally(css("html"))
  expect not tab.overflows_horizontally(css(".driving, .settings, .sum, .wheel > footer"))

  scene = tab.bounding_box(css(".scene"))
  for part in tab.bounding_boxes(css(".wagon, .boiler, .lever")) {
    expect scene.x <= part.x and part.x + part.width <= scene.x + scene.width
  }
}

// Filing changes the words above the wheels, and a card that moved would spoil the stroke.
test "the wheels stay put when the cycle changes" {
  tab = open_page("/#00000000001-0000000000-000000000-0000000__major_200")
  tab.resize(each(340, 600, 1000, 1280), 2000)
  before = tab.bounding_box(css(".paint-red .teeth"))
  for name in ["Gold", "Green", "Blue"] { tab.press_in("{name} tooth 1", "1") }
  expect tab.is_visible("Repeats after 6,930 beats")
  expect tab.bounding_box(css(".paint-red .teeth")) == before
}

test "the controls stay in view beside the phrase" {
  tab = open_page()
  tab.resize(each(390, 1280), 700)
  tab.click("Ode to Joy")
  expect tab.bounding_box("Play").y >= 0.0
}

test "the page survives someone who presses things at random" {
  set_time_limit(120s)
  tab = open_page()
  tab.run_random_steps(60)
  expect 1 <= wheels(tab).size <= 4
}

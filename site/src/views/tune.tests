import test_tabs { BrowserTab, css, open_tab }

import ../helpers { QuietSpeaker, heard, sum }
import ../speaker { Speaker }

with test_tabs, Speaker = QuietSpeaker {}

fn summary(tab: BrowserTab) -> List<Text> { tab.texts(css("#cycle, .reason, .position > span")) }

// The styles of the pieces that are piled in a column, from the bottom up.
fn pile(tab: BrowserTab, column: Int) -> List<Text> {
  [1, 2, 3].map(piece => {
    tab.attribute(css(".beat:nth-child({column}) i:nth-child({piece})"), "style") else ""
  })
}

test "the first tune is 84 beats long, and what follows is drawn as a repeat" {
  tab = open_tab("/")
  expect summary(tab) == [
    "Repeats after 84 beats",
    "Wheels of 3, 4 and 7 teeth line up every 84 beats. The tune lasts 24 s.",
    "Beat 1 of 84",
  ]
  expect tab.count(css(".beat:not(.again)")) == 84 and tab.count(css(".beat.repeat")) == 1
  expect pile(tab, 5) == ["--height: 2;", "--height: 3;", "--height: 5;"]
}

test "the cycle follows the notes, and not just the wheels' sizes" {
  tab = open_tab("/")
  tab.press_in("Gold tooth 1", "5")
  tab.press_in("Gold tooth 2", "4")
  expect summary(tab)[..2] == [
    "Repeats after 42 beats",
    "Wheels of 3, 4 and 7 teeth line up every 84 beats, but the notes repeat sooner. The tune lasts 12 s.",
  ]
  expect tab.count(css(".beat:not(.again)")) == 42 and tab.count(css(".beat.repeat")) == 2
}

test "one flat wheel repeats after a single beat" {
  tab = open_tab("/")
  tab.click("Add a wheel")
  tab.focus("Remove the red wheel")
  for _ in 0..3 { tab.press("enter") }
  expect summary(tab) == [
    "Repeats after 1 beat",
    "A wheel of 5 teeth comes round every 5 beats, but the notes repeat sooner. The tune lasts under a second.",
    "Beat 1 of 1",
  ]
}

test "a click goes to a beat, and the count starts again after the last" {
  tab = open_tab("/")
  tab.click(css(".beat:nth-child(84)"))
  expect summary(tab)[2] == "Beat 84 of 84" and sum(tab) == "1 + 4 + 1 = 6 → D4"
  tab.click("Step one beat")
  expect summary(tab)[2] == "Beat 1 of 84" and heard() == [62, 55]
  expect tab.count(css(".beat.now:first-child")) == 1
}

test "a long tune is shown a stretch at a time" {
  tab = open_tab("/")
  tab.click("Add a tooth to the gold wheel")
  expect tab.is_disabled("Earlier beats") and tab.count(css(".beat.again")) == 0
  tab.click("Later beats")
  expect summary(tab)[2] == "Beat 97 of 105" and tab.is_disabled("Later beats")
  expect tab.count(css(".beat:not(.again)")) == 9
  expect pile(tab, 2) == ["--height: 2;", "--height: 5;", "--height: 1;"]
}

test "the arrow keys go along the tune, and not before its start" {
  tab = open_tab("/")
  for key in ["left", "right", "right", "left"] { tab.press_in("Place in the tune", key) }
  expect summary(tab)[2] == "Beat 2 of 84" and heard() == [55, 62, 67, 62]
}

import test_tabs { BrowserTab, css, wait }

import ../helpers { QuietSpeaker, open_page }
import ../speaker { Speaker }

with test_tabs, Speaker = QuietSpeaker {}

fn number(tab: BrowserTab, target: Str, name: Str) -> F64 {
  tab.attribute(css(target), name)?.to_float() else panic("{target} has no number for {name}")
}

test "the wheels on the train show the teeth that are playing" {
  tab = open_page()
  for _ in 0..4 { tab.click("Step one beat") }
  expect tab.texts(css(".wagon")) == ["021", "3354", "0124531"]
  expect tab.texts(css(".numeral.playing")) == ["2", "3", "5"]
  expect tab.texts(css(".puff")) == ["C5"]
  expect tab.attribute(css(".paint-red .cam"), "transform") == "rotate(120)"
  expect tab.attribute(css(".paint-gold .cam"), "transform") == "rotate(0)"
}

test "the piston stands on each wheel's share" {
  tab = open_page()
  for _ in 0..4 { tab.click("Step one beat") }
  step = number(tab, ".share.paint-red", "height") / 2.0
  expect step > 1.0
  expect (number(tab, ".share.paint-green", "height") - 5.0 * step).abs() < 0.01
  expect (number(tab, ".share.paint-green", "y") - (-116.0 - 10.0 * step)).abs() < 0.01
  expect (number(tab, ".piston", "y") + 5.0 - number(tab, ".share.paint-green", "y")).abs() < 0.01
}

test "a wheel rests as its note sounds, turns before the next, and settles when paused" {
  tab = open_page()
  tab.type("Speed", "60")
  tab.click("Play")
  wait(1300ms)
  expect tab.attribute(css(".paint-gold .cam"), "transform") == "rotate(90)"
  expect tab.texts(css(".puff")) == ["G3", "D4"]
  wait(500ms)
  expect tab.attribute(css(".paint-gold .cam"), "transform") != "rotate(90)"
  tab.click("Pause")
  expect tab.attribute(css(".paint-gold .cam"), "transform") == "rotate(90)"
}

test "a locked wheel wears a padlock" {
  tab = open_page()
  tab.click("Lock the gold wheel")
  expect tab.count(css(".padlock")) == 1 and tab.count(css(".paint-gold .padlock")) == 1
}

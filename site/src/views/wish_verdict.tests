import test_tabs { BrowserTab, css }

import ../helpers {
  QuietSpeaker, ask_for_length, ask_for_range, heard, open_page, sum, wish_verdict,
}
import ../speaker { Speaker }

with test_tabs, Speaker = QuietSpeaker {}

fn compass(tab: BrowserTab) -> Text { tab.texts(css(".compass"))[0] }

test "the first tune leaves G3–C5 four times, and plays on as it was" {
  tab = open_page()
  expect compass(tab) == "Lowest note G3, highest E5" and wish_verdict(tab).is_empty()
  ask_for_range(tab, "G3", "C5")
  expect wish_verdict(tab)
    == ["The range G3–C5 isn't met. 4 of 84 beats are outside, and the first is beat 11."]
  tab.click(css(".beat:nth-child(11)"))
  expect sum(tab).ends_with("D5") and heard() == [74]

  ask_for_length(tab, "84")
  expect wish_verdict(tab)[1] == "The least length of 84 is met. The tune repeats after 84 beats."
  ask_for_length(tab, "85")
  expect wish_verdict(tab)[1]
    == "The least length of 85 isn't met. The tune repeats after 84 beats."
}

test "wheels that cancel are judged by their notes, and filing a tooth is followed" {
  tab = open_page("/#0707-707070__major_210")
  expect compass(tab) == "Lowest note C4, highest C4"
  ask_for_range(tab, "C4", "C4")
  ask_for_length(tab, "12")
  expect wish_verdict(tab) == [
    "The range C4–C4 is met. No beat is outside.",
    "The least length of 12 isn't met. The tune repeats after 1 beat.",
  ]

  tab.press_in("Red tooth 4", "6")
  expect compass(tab) == "Lowest note B3, highest C4"
  expect wish_verdict(tab) == [
    "The range C4–C4 isn't met. 1 of 4 beats is outside, and the first is beat 4.",
    "The least length of 12 isn't met. The tune repeats after 4 beats.",
  ]
}

test "one stray note at the end of the longest tune is enough" {
  tab = open_page("/#00000000001-0000000001-000000001-0000001__major_200_R0-3_B6930")
  expect compass(tab) == "Lowest note C3, highest G3"
  expect wish_verdict(tab) == [
    "The range C3–F3 isn't met. 1 of 6,930 beats is outside, and the first is beat 6,930.",
    "The least length of 6,930 is met. The tune repeats after 6,930 beats.",
  ]
}

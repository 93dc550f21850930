import test_tabs { css }

import ../helpers { QuietSpeaker, first_wheels, open_page }
import ../model { sum_at, teeth_in }
import ../speaker { Speaker }

with test_tabs, Speaker = QuietSpeaker {}

test "the roll and the strip mark just the notes that are outside, and say which way" {
  tab = open_page("/#021-3354-0124531__major_60_R5-10")
  for (column, count) in [(".column", 24), (".beat", 96)] {
    for beat in 0..count {
      note = sum_at(teeth_in(first_wheels.join("-")), beat)
      mark = "{column}:nth-child({beat + 1}) .stray"
      expect (tab.count(css("{mark}.below")) == 1) == (note < 5)
      expect (tab.count(css("{mark}:not(.below)")) == 1) == (note > 10)
    }
  }

  expect tab.count(css(".band")) == 2
  tab.click("Clear the range")
  expect tab.count(css(".band, .stray")) == 0
}

test "each band is drawn round just the notes that are in the range" {
  tab = open_page("/#01234567__major_60_R2-5")
  tab.resize(each(390, 1280), 2400)
  for (band, notes) in [(".roll .band", ".column .played"), (".strip .band", ".beat i")] {
    box = tab.bounding_box(css(band))
    for note, drawn in tab.bounding_boxes(css(notes))[..8] {
      expect (box.y <= drawn.y <= box.y + box.height) == (2 <= note <= 5)
    }
  }
}

test "a range that's out of the wheels' reach is still in the picture" {
  tab = open_page("/#01__major_60_R20-28")
  for picture in [".roll", ".strip"] {
    expect tab.bounding_box(css("{picture} .band")).y >= tab.bounding_box(css(picture)).y
  }
}

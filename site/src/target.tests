import test_tabs { BrowserTab, css, open_tab, role, wait }

import ./helpers {
  QuietSpeaker, begin_stroke, heard, interrupt_stroke, marked, phrase_field, point_at_cell, verdict,
}
import ./speaker { Speaker }

with test_tabs, Speaker = QuietSpeaker {}

// Level 0 is the row for a free beat, so a note's level is one more than its sum.
fn point_at_roll(tab: BrowserTab, beat: Int, level: Int) {
  point_at_cell(tab, css(".roll .grid"), (beat, level), (24, 23))
}

// The first song begins G3 D4 G4 G4 C5, whose sums are 3 6 8 8 10.
test "typed notes are compared with the wheels, and each miss is marked and explained" {
  tab = open_tab("/")
  expect verdict(tab) == "There's no phrase yet."
  tab.type(phrase_field, "G3 7 . g A")
  expect verdict(tab) == "The wheels play 2 of 4 notes." and marked(tab) == [2, 5]
  expect tab.texts(css(".misses li")) == ["Beat 2 plays D4, not E4", "Beat 5 plays C5, not A4"]
  expect tab.attribute(role(:img, "Beat 2, E4, missed"), "style") == "--note: 7;"
  expect tab.attribute(css(".column:nth-child(2) .played"), "style") == "--note: 6;"
}

test "the marks follow the teeth as they're filed" {
  tab = open_tab("/")
  tab.type(phrase_field, "3 7")
  expect marked(tab) == [2]
  tab.press_in("Gold tooth 2", "up")
  expect marked(tab).is_empty() and verdict(tab) == "The wheels play 2 of 2 notes."
}

test "typing is left alone until it's finished, and is then one step to undo" {
  tab = open_tab("/")
  tab.type(phrase_field, "g e  d")
  expect tab.value(phrase_field) == "g e  d"
  tab.focus("Play")
  expect tab.value(phrase_field) == "G4 E4 D4"
  tab.click("Undo")
  expect tab.value(phrase_field) == "" and tab.is_disabled("Undo")
}

test "a note outside the scale is explained, and is read once the scale has it" {
  tab = open_tab("/")
  tab.type(phrase_field, "E F G")
  expect tab.texts(css(".problem")) == ["“F” isn't in the Pentatonic scale, which has C D E G A."]
  tab.click("Use the Major scale")
  expect tab.value(phrase_field) == "E4 F4 G4" and tab.value("Scale") == "major"
  expect tab.count(css(".problem")) == 0 and tab.count(css(".target")) == 3
}

test "a mistake stays in the field until the phrase is cleared" {
  tab = open_tab("/")
  tab.type(phrase_field, "what")
  tab.click("Step one beat")
  expect tab.value(phrase_field) == "what" and not tab.is_visible("Use the Major scale")
  tab.click("Clear the phrase")
  expect tab.value(phrase_field) == "" and tab.count(css(".problem")) == 0
}

test "another scale renames the targets and keeps their sums" {
  tab = open_tab("/")
  tab.type(phrase_field, "3 6")
  tab.type("Scale", "Major")
  expect tab.value(phrase_field) == "F3 B3" and verdict(tab) == "The wheels play 2 of 2 notes."
}

test "a stroke draws notes and sounds them, and the bottom row frees a beat" {
  tab = open_tab("/")
  tab.type(phrase_field, "what")
  point_at_roll(tab, 1, 6)
  tab.pointer_down()
  point_at_roll(tab, 3, 8)
  tab.pointer_up()
  expect tab.value(phrase_field) == ". C4 D4 E4" and heard() == [60, 62, 64]

  point_at_roll(tab, 2, 0)
  tab.pointer_down()
  tab.pointer_up()
  expect tab.value(phrase_field) == ". C4 . E4"
}

test "the roll grows to show a note that the wheels can't reach" {
  tab = open_tab("/")
  expect tab.texts(css(".names span"))[0] == "D7"
  tab.type(phrase_field, "28")
  expect tab.texts(css(".names span"))[0] == "G8" and marked(tab) == [1]
}

test "an opening brings its scale, and can be heard without the wheels" {
  tab = open_tab("/")
  tab.click("Frère Jacques")
  expect tab.value("Scale") == "major" and tab.count(css(".target")) == 14
  tab.click("Hear the phrase")
  wait(10s)
  expect heard() == [60, 62, 64, 60, 60, 62, 64, 60, 64, 65, 67, 64, 65, 67]
  tab.click("Undo")
  expect tab.value(phrase_field) == "" and tab.value("Scale") == "pentatonic"
}

test "Play cuts the phrase short, so that the two aren't heard together" {
  tab = open_tab("/")
  tab.type("Speed", "60")
  tab.type(phrase_field, "20 20 20 20")
  tab.click("Hear the phrase")
  wait(500ms)
  tab.click("Play")
  tab.click("Pause")
  wait(5s)
  expect heard() == [96, 55]
}

test "the roll piles each beat's heights, and spans the gap to a missed note" {
  tab = open_tab("/")
  tab.type(phrase_field, ". 9 . . 4")
  pieces = ["red", "gold", "green"].map(
    paint => tab.attribute(css(".column:nth-child(5) .paint-{paint}"), "style") else ""
  )

  expect pieces == ["--height: 2;", "--height: 3;", "--height: 5;"]
  expect tab.attribute(css(".column:nth-child(2) .gap"), "style") == "--note: 6; --size: 3;"
  expect tab.attribute(css(".column:nth-child(5) .gap"), "style") == "--note: 4; --size: 6;"
}

test "the roll follows the train again on its second time round" {
  tab = open_tab("/")
  tab.click(css(".beat:nth-child(84)"))
  expect tab.count(css(".column.now")) == 0
  tab.click(css(".beat:nth-child(87)"))
  expect tab.count(css(".column.now:nth-child(3)")) == 1
}

test "a note that's drawn while the train runs isn't heard over the tune" {
  tab = open_tab("/#021-3354-0124531__major_60")
  tab.click("Play")
  point_at_roll(tab, 0, 15)
  tab.pointer_down()
  tab.pointer_up()
  expect tab.value(phrase_field) == "C5" and heard() == [53]
}

// The cross has two strokes and the tick has one, and each stroke begins with an M.
test "a miss has a cross and a hit has a tick, however high the wheels play" {
  tab = open_tab("/#77-77-77-70_28.28.20_major_60")
  paths = [1, 2, 3].map(beat => tab.attribute(css(".column:nth-child({beat}) path"), "d") else "")
  expect paths.map(path => path.bytes.count(byte => byte == 'M')) == [1, 2, 2]
  expect tab.attribute(css(".column:nth-child(3) .played"), "style") == "--note: 28;"
  expect tab.attribute(css(".column:nth-child(3) .gap"), "style") == "--note: 20; --size: 8;"
}

test "text that Undo's scale would read differently doesn't pass for the phrase" {
  tab = open_tab("/#021-3354_9.8.7_major_60")
  tab.type("Scale", "Pentatonic")
  tab.type(phrase_field, "F G A B")
  tab.click("Undo")
  expect tab.value(phrase_field) == "E4 D4 C4" and verdict(tab) == "The wheels play 0 of 3 notes."
  tab.click("Redo")
  expect tab.value(phrase_field) == "F G A B" and tab.count(css(".problem")) == 1
}

type Way = undo | redo | link | list | opening

// target.stet's claim checks the field after each event.
test "the field keeps up with the phrase, however the scale comes to change" {
  set_time_limit(120s)
  tab = open_tab("/#01_9_major_60")
  for scale in ["Pentatonic", "Minor"] { tab.type("Scale", scale) }
  tab.click("Undo")
  tab.type(phrase_field, "F G")
  match Way.all[each(0..Way.all.size)] {
    :undo => tab.click("Undo")
    :redo => tab.click("Redo")
    :link => tab.visit("/#01_9_dorian_60")
    :list => tab.type("Scale", "Major")
    :opening => tab.click("Sakura")
  }

  expect tab.count(css(".problem")) == 0
  expect tab.count(css(".target")) == tab.value(phrase_field).words().list().size
}

test "a finger that scrolls the roll leaves a mistake in the field to be mended" {
  tab = open_tab("/")
  tab.type(phrase_field, "C D F G A G E")
  tab.finger_down(css(".roll .grid"), 100.0, 100.0)
  tab.cancel_touch()
  expect tab.value(phrase_field) == "C D F G A G E"
}

test "a stroke on the roll that's interrupted brings a mistake back to be mended" {
  tab = open_tab("/")
  tab.type(phrase_field, "C D F G A G E")
  begin_stroke(tab, css(".roll .grid"))
  expect tab.count(css(".problem")) == 0 and tab.count(css(".target")) > 0
  interrupt_stroke(tab, css(".roll .grid"))
  expect tab.value(phrase_field) == "C D F G A G E" and tab.count(css(".problem")) == 1
}

type Overwrite = draw | pick_opening | clear | follow_link

test "whatever takes the place of typed text, taking it back brings the text back" {
  set_time_limit(120s)
  tab = open_tab("/")
  tab.type(phrase_field, "C D F G A G E")
  match Overwrite.all[each(0..Overwrite.all.size)] {
    :draw => tab.click(css(".roll .grid"))
    :pick_opening => tab.click("Big Ben")
    :clear => tab.click("Clear the phrase")
    :follow_link => tab.visit("/#01_9_pentatonic_60")
  }

  expect tab.count(css(".problem")) == 0
  tab.focus(phrase_field)
  tab.click("Undo")
  expect tab.value(phrase_field) == "C D F G A G E" and tab.count(css(".problem")) == 1
}

test "a mistake doesn't come back when an edit happens to give the same phrase" {
  tab = open_tab("/")
  tab.type(phrase_field, "what")
  tab.click("Big Ben")
  tab.click("Clear the phrase")
  tab.type("Scale", "Pentatonic")
  expect tab.value(phrase_field) == ""
}

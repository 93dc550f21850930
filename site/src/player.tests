import test_tabs { css, wait }

import ./helpers { QuietSpeaker, heard, open_page, sum }
import ./model { keys_up, major_tune, name_of, teeth_in }

with test_tabs, Speaker = QuietSpeaker {}

// The first song's wheels are 0 2 1, 3 3 5 4 and 0 1 2 4 5 3 1. So its sums begin 3 6 8 8 10 7 6 6,
// which are these pitches on the pentatonic scale.
const opening: List<Int> = [55, 62, 67, 67, 72, 64, 62, 62]

test "the whistle plays the sums, evenly and at the chosen speed" {
  tab = open_page()
  tab.type("Speed", "120")
  expect heard().is_empty()
  tab.click("Play")
  wait(3700ms)
  expect heard() == opening
  expect sum(tab) == "2 + 4 + 0 = 6 → D4"

  times = Speaker.blow.calls.map(call => call.args.at)
  for i in 1..times.size { expect times[i] - times[i - 1] == 500ms }
}

test "Pause is silent, and Play goes on from the same beat" {
  tab = open_page()
  tab.type("Speed", "60")
  tab.click("Play")
  wait(2500ms)
  tab.click("Pause")
  wait(5s)
  expect heard() == [55, 62, 67] and sum(tab) == "1 + 5 + 2 = 8 → G4"
  tab.click("Play")
  wait(2500ms)
  tab.click("Back to the first beat")
  wait(500ms)
  expect heard() == [55, 62, 67, 67, 67, 72, 55]
}

test "each step moves every wheel on by one tooth" {
  tab = open_page()
  expect sum(tab) == "0 + 3 + 0 = 3 → G3"
  for _ in 0..4 { tab.click("Step one beat") }
  expect sum(tab) == "2 + 3 + 5 = 10 → C5" and heard() == opening[1..5]
  expect tab.texts(css(".tooth.current")) == ["2", "3", "5"]
}

test "a tooth that's filed while the train runs is heard when it comes round" {
  tab = open_page()
  tab.type("Speed", "60")
  tab.click("Play")
  wait(500ms)
  tab.press_in("Green tooth 3", "7")
  wait(2s)
  expect heard() == [55, 62, 79]
}

test "a tooth that's filed while the train stands is heard at once" {
  tab = open_page()
  tab.press_in("Green tooth 3", "7")
  expect heard() == [79] and sum(tab) == "1 + 5 + 7 = 13 → G5"
}

test "another scale changes the pitch and not the sum" {
  tab = open_page()
  tab.type("Scale", "Minor")
  tab.click("Step one beat")
  expect heard() == [55] and sum(tab) == "2 + 3 + 1 = 6 → G3"
}

test "a muted train runs in silence" {
  tab = open_page()
  tab.type("Speed", "60")
  tab.click("Mute")
  tab.click("Play")
  wait(1500ms)
  tab.click("Unmute")
  wait(1s)
  expect heard() == [67]
}

test "every sum from 0 to 28 has its own pitch, in every scale" {
  (scale, first, letters) = each(
    ("pentatonic", 48, "CDEGA"),
    ("major", 48, "CDEFGAB"),
    ("minor", 45, "ABCDEFG"),
    ("dorian", 50, "DEFGABC"),
    ("alphorn", 53, "FGABCDE"),
    ("hirajoshi", 45, "ABCEF"),
  )

  // The phrase is every sum but the lowest five, and the wheels play those and the highest.
  sums = List.filled_by(24, beat => beat + 5)
  tab = open_page("/#012347-000007-000007-000007_{sums.map(it => "{it}").join(".")}_{scale}_300")
  tab.click("Play")
  wait(1100ms)
  tab.click("Hear the phrase")
  tab.hide()
  wait(5s)
  expect heard() == ([0, 1, 2, 3, 4, 28] + sums).map(it => keys_up(first, letters, it))
}

// These take 6,930 beats to repeat, which is the longest that any wheels do.
const longest = "0712536-703164257-0725163477-70615243770"

test "a long tune goes on past 84 beats and past the strip's end, even in a hidden tab" {
  set_time_limit(120s)
  tab = open_page("/#{longest}__major_300")
  tab.click("Play")
  tab.hide()
  wait(200ms * 130 + 100ms)
  tab.show()
  expect heard() == major_tune(teeth_in(longest), 0, 131)
  expect tab.is_visible("Beat 131 of 6,930") and sum(tab) == "5 + 6 + 0 + 7 = 18 → G5"
}

test "the longest tune is exact to its last beat, and then goes round" {
  set_time_limit(120s)
  tab = open_page("/#{longest}__major_300")
  tab.focus("Later beats")
  for _ in 0..72 { tab.press("enter") }
  expect tab.is_visible("Beat 6,913 of 6,930")
  tab.click("Play")
  wait(200ms * 24 + 100ms)
  expect heard() == major_tune(teeth_in(longest), 6912, 25) and tab.is_visible("Beat 7 of 6,930")
}

test "the wheels keep turning when the notes repeat before they line up" {
  tab = open_page("/#10-022113__major_300")
  tab.click("Play")
  wait(900ms)
  expect tab.is_visible("Beat 2 of 3") and sum(tab) == "1 + 1 = 2 → E3"
}

// A browser allows sound only from the press itself, and not after a wait.
test "each press that leads to a sound wakes the speaker at once" {
  tab = open_page("/#021-3354_3.9_major_60")
  expect Speaker.wake.calls.is_empty()
  tab.click(each("Play", "Step one beat", "Hear the phrase", "Fit the wheels"))
  expect not Speaker.wake.calls.is_empty()
}

test "a change of speed or scale is heard from the next note, which lasts its whole beat" {
  tab = open_page("/#021-3354__major_60")
  tab.click("Play")
  wait(500ms)
  tab.type("Speed", "120")
  tab.type("Scale", "Minor")
  wait(1200ms)
  blasts = Speaker.blow.calls.map(call => call.args)
  expect heard() == [53, 53, 55] and blasts.map(it => it.length) == [1s, 500ms, 500ms]
  expect blasts.map(it => it.at - blasts[0].at) == [0s, 1s, 1500ms]
}

// The second beat is due 1,040 ms after Play, and its note is sent 80 ms before that.
test "a tooth that's filed just before its beat is the one that's heard" {
  tab = open_page("/#021-3354__major_60")
  tab.click("Play")
  wait(1s)
  tab.press_in("Red tooth 2", "4")
  wait(100ms)
  expect sum(tab) == "4 + 3 = 7 → C4" and heard().last() == 60
}

test "each note is the one on show as it begins, whatever changed in its last moments" {
  set_time_limit(120s)
  tab = open_page("/#021-3354__major_60")
  tab.click("Play")
  wait(50ms)
  warning = each(10ms, 70ms)
  for change in 0..8 {
    if change == 7 { tab.click("Mute") }
    wait(990ms - warning)
    match change {
      0 => tab.click("Turn the red wheel one beat later")
      1 => tab.press_in("Gold tooth 3", "0")
      2 => tab.click("Take a tooth off the gold wheel")
      3 => tab.type("Scale", "Minor")
      4 => tab.click("Surprise me")
      5 => tab.click("Undo")
      6 => tab.click("Remove the gold wheel")
      else => tab.click("Unmute")
    }

    wait(warning + 10ms)
    blasts = Speaker.blow.calls.map(call => call.args)
    (first, last) = (blasts[0], blasts[blasts.size - 1])
    expect last.at - first.at == 1s * (change + 1) and sum(tab).ends_with(name_of(last.pitch))
  }
}

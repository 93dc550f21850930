// What's heard while Hold repeated notes is ticked.
import test_tabs { BrowserTab, css, wait }

import ./helpers { QuietSpeaker, heard, hold_box, open_page, phrase_field, sum, verdict, wheels }
import ./model { major_tune, name_of, runs, shortest_repeat, teeth_in }
import ./speaker { Speaker }

with test_tabs, Speaker = QuietSpeaker {}

data Sent { order: Int, pitch: Int, start: Duration, end: Duration }

// Each blast's name, start and length in milliseconds, once its end has been moved and the next
// has cut it off. Time begins with the first, and hushing is left out.
fn blasts() -> List<Text> {
  var sent = Speaker.blow.calls.map(call => Sent {
    order: call.start_index,
    pitch: call.args.pitch,
    start: call.args.at,
    end: call.args.at + call.args.length,
  })

  sent += Speaker.hold.calls.map(call => Sent {
    order: call.start_index,
    pitch: call.args.pitch,
    start: call.args.at,
    end: call.args.at + call.args.length,
  })

  sent.sort_by(it => it.order)
  for call in Speaker.move_end.calls {
    last = sent.find_last_where(it => it.order < call.start_index) else panic("nothing was held")
    sent[last].end = call.args.to
  }

  for later in 0..sent.size {
    for earlier in 0..later {
      sent[earlier].end = min(sent[earlier].end, sent[later].start)
    }
  }

  sent
    .filter(it => it.start < it.end)
    .map(it => "{name_of(it.pitch)} {(it.start - sent[0].start).ms()}+{(it.end - it.start).ms()}")
}

fn play_held(code: Str, time: Duration) -> BrowserTab {
  tab = open_page("/#{code}")
  tab.click(hold_box)
  tab.click("Play")
  wait(time)
  tab
}

// Its notes are C3 C3 E3 E3 E3 G3, at a second each.
const stairs = "002224__major_60"

test "each run is one blast, and the wheel still turns on every beat" {
  tab = play_held(stairs, 500ms)
  for beat in 0..11 {
    expect tab.is_visible("Beat {beat % 6 + 1} of 6")
    expect tab.attribute(css(".tooth.current"), "aria-label") == "Red tooth {beat % 6 + 1}"
    wait(1s)
  }

  expect blasts() == [
    "C3 0+2000", "E3 2000+3000", "G3 5000+1000", "C3 6000+2000", "E3 8000+3000", "G3 11000+1000",
  ]
}

test "unticked, the same lap is six blasts" {
  open_page("/#{stairs}").click("Play")
  wait(5500ms)
  expect blasts()
    == ["C3 0+1000", "C3 1000+1000", "E3 2000+1000", "E3 3000+1000", "E3 4000+1000", "G3 5000+1000"]
  expect Speaker.hold.calls.is_empty()
}

test "equal notes are joined, though different teeth make them" {
  _ = play_held("01-2133__major_120", 1750ms)
  expect blasts() == ["E3 0+1000", "F3 1000+500", "G3 1500+500"]
}

test "a run ends with the cycle, even one that's shorter than its wheel" {
  (teeth, wanted) = each(
    ("3553", "F3 0+500, A3 500+1000, F3 1500+500, F3 2000+500, A3 2500+1000, F3 3500+500"),
    (
      "353353",
      "F3 0+500, A3 500+500, F3 1000+500, F3 1500+500, A3 2000+500, F3 2500+500, F3 3000+500, A3 3500+500",
    ),
    ("44", List.filled_by(8, beat => "G3 {beat * 500}+500").join(", ")),
  )

  _ = play_held("{teeth}__major_120", 3750ms)
  expect blasts().join(", ") == wanted
}

test "two laps are the model's runs, and last as long as they would unheld" {
  code = each("0011-000111", "001-00100", "10-0101-110")
  teeth = teeth_in(code)
  length = shortest_repeat(teeth)
  tab = play_held("{code}__major_300", 0s)
  tab.hide()
  wait(200ms * (2 * length) - 100ms)

  var wanted = List<Text>(), time = 0
  lap = runs(major_tune(teeth, 0, length))
  for (pitch, beats) in lap + lap {
    wanted.push("{name_of(pitch)} {time}+{beats * 200}")
    time += beats * 200
  }

  expect blasts() == wanted and time == 2 * length * 200
}

test "a jump into a run plays the rest of it, Pause hushes it, and Step holds nothing" {
  tab = play_held(stairs, 500ms)
  tab.click(css(".strip .beat:nth-child(4)"))
  wait(3500ms)
  expect blasts() == ["C3 0+500", "E3 500+2000", "G3 2500+1000", "C3 3500+2000"]
  tab.click("Pause")
  expect Speaker.hush.calls.size == 1

  tab.click("Back to the first beat")
  for _ in 0..3 { tab.click("Step one beat") }
  expect heard() == [48, 52, 52] and Speaker.blow.calls.all(call => call.args.length == 220ms)
}

test "Play, a jump within the run and Unmute each blow the rest of it afresh" {
  tab = play_held("0222224__major_60", 2500ms)
  (presses, rest) =
    each(("Pause,Play", "E3 2500+4000"), ("jump", "E3 2500+3000"), ("Mute,Unmute", "E3 3000+3000"))

  for press in presses.split(',') {
    tab.click(if press == "jump" { css(".strip .beat:nth-child(4)") } else { press })
  }

  wait(2s)
  expect blasts()[2..] == [rest]
}

test "Mute stops a held note at once, and nothing more is sent" {
  tab = play_held(stairs, 2500ms)
  tab.click("Mute")
  sent = (Speaker.hold.calls.size, Speaker.move_end.calls.size)
  expect Speaker.hush.calls.size == 1
  wait(4s)
  expect (Speaker.hold.calls.size, Speaker.move_end.calls.size) == sent and heard().is_empty()
}

// The E3 runs from 2 s to 5 s. Each change comes in its first beat, or just before its second.
test "a change under a held note is heard from the next beat, and breaks it only if it must" {
  set_time_limit(120s)
  tab = play_held(stairs, each(2500ms, 3000ms))
  (control, value, wanted) = each(
    ("Red tooth 4", "1", "E3 2000+1000, D3 3000+1000, E3 4000+1000, G3 5000+1000"),
    ("Red tooth 5", "4", "E3 2000+2000, G3 4000+2000"),
    ("Red tooth 6", "2", "E3 2000+4000"),
    ("Red tooth 1", "7", "E3 2000+3000, G3 5000+1000"),
    ("Scale", "Minor", "E3 2000+1000, C3 3000+2000, E3 5000+1000"),
    (hold_box, "space", "E3 2000+1000, E3 3000+1000, E3 4000+1000, G3 5000+1000"),
  )

  if control == "Scale" { tab.type(control, value) } else { tab.press_in(control, value) }
  wait(2700ms)
  expect blasts()[1..].join(", ") == wanted
}

test "a held note stays unbroken through a change of speed, and ends with its run" {
  (from, to, wanted) =
    each((60, "120", "E3 0+2000, G3 2000+500"), (120, "60", "E3 0+2500, G3 2500+1000"))

  tab = play_held("2224__major_{from}", 250ms)
  tab.type("Speed", to)
  wait(if from == 60 { 2s } else { 2500ms })
  expect blasts().join(", ") == wanted
}

test "a tooth that's filed in a run's last beat can still lengthen it" {
  tab = play_held(stairs, 1500ms)
  tab.press_in("Red tooth 3", "0")
  wait(2s)
  expect blasts() == ["C3 0+3000", "E3 3000+2000"]
}

test "a note that's replaced and brought back just before its beat still sounds" {
  tab = play_held(stairs, 3s)
  tab.press_in("Red tooth 4", "7")
  tab.click("Undo")
  wait(1500ms)
  expect blasts() == ["C3 0+2000", "E3 2000+1000", "E3 3000+2000"] and sum(tab).ends_with("E3")
}

test "a tick partway through a run holds the rest of it" {
  tab = open_page("/#{stairs}")
  tab.click("Play")
  wait(each(2500ms, 3000ms))
  tab.click(hold_box)
  wait(1500ms)
  expect blasts()[2..] == ["E3 2000+1000", "E3 3000+2000"]
}

test "Mary's lamb is fitted as it is unheld, and then sounds as eight blasts" {
  tab = open_page()
  tab.click(hold_box)
  tab.type("Scale", "Major")
  tab.type("Speed", "300")
  tab.type(phrase_field, "E D C D E E E D D D E G G")
  tab.click("Fit the wheels")
  wait(2500ms)
  expect wheels(tab) == ["2 1", "7 7 2 0 7", "0 0 3 7 0 1 0 5 6"]
  expect verdict(tab) == "The wheels play 13 of 13 notes."
  expect tab.is_visible("Repeats after 90 beats")
  expect blasts().join(", ")
    == "E4 0+200, D4 200+200, C4 400+200, D4 600+200, E4 800+600, D4 1400+600, E4 2000+200, G4 2200+400"

  // Hear the phrase blows each beat by itself.
  tab.click("Hear the phrase")
  wait(3s)
  expect heard() == [64, 62, 60, 62, 64, 64, 64, 62, 62, 62, 64, 67, 67]
  expect Speaker.blow.calls.all(call => call.args.length == 200ms)
}

// Reads back all that the page says about a song, and compares it with the model.
import test_tabs { BrowserTab, css }

import ./helpers { QuietSpeaker, marked, open_page, press_fit, sum, verdict, wheel_code, wheels }
import ./model { keys_up, name_of, shortest_repeat, sum_at, teeth_in }
import ./rules/link_text
import ./rules/phrase { Phrase }
import ./rules/samples { teeth_of }
import ./rules/song { Song }
import ./rules/train { Note, Train }
import ./speaker { Speaker }

with test_tabs, Speaker = QuietSpeaker {}

fn in_major(note: Int) -> Text { name_of(keys_up(48, "CDEFGAB", note)) }

fn expect_readout(tab: BrowserTab, teeth: [List<Int>], targets: [Int?], beat: Int) {
  expect teeth_in(wheel_code(tab)) == teeth
  length = shortest_repeat(teeth)
  expect tab.texts(css("#cycle b")) == [length.with_noun("beat", "beats")]

  heights = teeth.map(wheel => "{wheel[beat % wheel.size]}")
  total = sum_at(teeth, beat)
  expect sum(tab) == "{heights.join(" + ")} = {total} → {in_major(total)}"
  expect tab.texts(css(".numeral.playing")) == heights
    and tab.texts(css(".tooth.current")) == heights
  expect tab.texts(css(".puff")) == [in_major(total)]

  var missed = List<Int>(), reasons = List<Text>()
  for at, target in targets {
    if target is some(wanted) and wanted != sum_at(teeth, at) {
      missed.push(at + 1)
      reasons.push("Beat {at + 1} plays {in_major(sum_at(teeth, at))}, not {in_major(wanted)}")
    }
  }

  asked = targets.count(target => target is not none)
  expect marked(tab) == missed and tab.texts(css(".misses li")) == reasons
  expect tab.count(css(".target:not(.missed)")) == asked - missed.size
  expect verdict(tab)
    == if asked == 0 {
      "There's no phrase yet."
    } else {
      "The wheels play {asked - missed.size} of {asked.with_noun("note", "notes")}."
    }
}

// A target that's drawn at random is nearly always missed, so these are set by what's played.
type Aim = free | exact | above | below | octave

fn target_for(aim: Aim, played: Int) -> Note? {
  match aim {
    :free => none
    :exact => Note.of(played)
    :above => Note.of(played + 1)
    :below => Note.of(played - 1)
    :octave => Note.of((played + 7) % 28)
  }
}

test "any song's sum, cycle and misses are shown as the model has them" (
  train: Train,
  aims: [Aim; 24],
) {
  set_time_limit(120s)
  teeth = teeth_of(train)
  targets = List.filled_by(24, beat => target_for(aims[beat], sum_at(teeth, beat)))
  tab = open_page(
    "/#{link_text.write(Song { train, phrase: Phrase(targets), scale: :major, tempo: 60 })}"
  )
  tab.click(css(".beat:nth-child(90)"))
  expect_readout(tab, teeth, targets.map(it => it.map(note => Int(note))), 89)
}

test "four tall wheels are read out exactly, when all 24 notes are missed and after a fit" {
  set_time_limit(120s)
  tall = "7675747-L767576747-7776757473-76777576747"
  targets = List.filled_by(24, beat => some(beat % 2 * 14 + 1))
  tab = open_page("/#{tall}_{"1.15.".repeat(11)}1.15_major_60")
  expect marked(tab).size == 24 and sum(tab) == "7 + 7 + 7 + 7 = 28 → C7"
  expect_readout(tab, teeth_in(tall), targets, 0)

  // The locked wheel alone is higher than every other target.
  press_fit(tab)
  tab.click("Pause")
  expect marked(tab) == List.filled_by(12, i => 2 * i + 1) and wheels(tab)[1] == "7 6 7 5 7 6 7 4 7"
  expect_readout(tab, teeth_in(wheel_code(tab)), targets, 0)
}

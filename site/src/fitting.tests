import test_tabs { BrowserTab, css, wait }

import ./helpers {
  QuietSpeaker, ask_for_length, ask_for_range, heard, hold_box, marked, open_page, phrase_field,
  point_at_cell, press_another, press_fit, verdict, wait_for_fit, wheel_code, wheels, wish_verdict,
}
import ./model { one_cycle, sum_at, teeth_in }
import ./speaker { Speaker }

with test_tabs, Speaker = QuietSpeaker {}

const ode_to_joy = "E E F G G F E D C C D E E D D"
const dropped = "That fit was dropped, since things changed while it was being worked out."
const nothing_new = "No new tune was found, so the song stays as it is."

fn open_with(phrase: Str) -> BrowserTab {
  tab = open_page()
  tab.type("Scale", "Major")
  tab.type("Speed", "60")
  tab.type(phrase_field, phrase)
  tab
}

fn advice(tab: BrowserTab) -> List<Text> { tab.texts(css(".advice")) }

test "fitted wheels play the phrase from its start, and carry on" {
  tab = open_with(ode_to_joy)
  tab.click("Step one beat")
  press_fit(tab)
  expect verdict(tab) == "The wheels play 15 of 15 notes." and marked(tab).is_empty()
  expect tab.texts(css(".tooth-count")) == ["2 teeth", "5 teeth", "12 teeth"]
  expect advice(tab) == ["19 teeth play it, and then carry on for 45 beats of their own."]

  wait(17500ms)
  (played, teeth) = (heard()[1..], teeth_in(wheel_code(tab)))
  expect played[..15] == [64, 64, 65, 67, 67, 65, 64, 62, 60, 60, 62, 64, 64, 62, 62]
  for beat in 15..18 {
    sum = sum_at(teeth, beat)
    expect played[beat] == 48 + sum / 7 * 12 + [0, 2, 4, 5, 7, 9, 11][sum % 7]
  }
}

test "the example in README.md runs as it's shown" {
  tab = open_page()
  tab.type("Scale", "Major")
  tab.type(phrase_field, "E D C D E E E D D D E G G")
  press_fit(tab)
  expect wheels(tab) == ["2 1", "7 7 2 0 7", "0 0 3 7 0 1 0 5 6"] and tab.is_visible("Pause")
  expect verdict(tab) == "The wheels play 13 of 13 notes."
  expect tab.is_visible("Repeats after 90 beats")
}

test "on wheels that are too small, exactly the missed notes are marked" {
  tab = open_with(ode_to_joy)
  tab.click("Let it choose their sizes")
  press_fit(tab)
  expect tab.texts(css(".tooth-count")) == ["3 teeth", "4 teeth", "7 teeth"]
  expect verdict(tab) == "The wheels play 12 of 15 notes."
  expect advice(tab) == ["That's the closest fit that was found. Try letting it choose the sizes."]
  for beat, wanted in [9, 9, 10, 11, 11, 10, 9, 8, 7, 7, 8, 9, 9, 8, 8] {
    expect marked(tab).has(beat + 1) == (sum_at(teeth_in(wheel_code(tab)), beat) != wanted)
  }
}

test "a locked wheel is kept, and one Undo brings the others back" {
  tab = open_with("9 9 10 11 11 10")
  tab.click("Lock the gold wheel")
  before = wheels(tab)
  press_fit(tab)
  expect verdict(tab) == "The wheels play 6 of 6 notes." and wheels(tab)[1] == "3 3 5 4"
  tab.click("Undo")
  expect wheels(tab) == before and advice(tab).is_empty()
}

test "a wheel that's locked while a fit is being worked out is kept too" {
  tab = open_with(ode_to_joy)
  before = wheels(tab)
  tab.click("Fit the wheels")
  tab.click("Lock the gold wheel")
  wait_for_fit()
  expect wheels(tab) == before and heard().is_empty()
  expect tab.is_visible(dropped)
}

type Meddling =
  | file
  | turn
  | resize
  | add
  | remove
  | surprise
  | retype
  | open_other
  | clear
  | keep_sizes
  | wish_range
  | wish_length
  | undo
  | follow_link

fn meddle(tab: BrowserTab, how: Meddling) {
  match how {
    :file => tab.press_in("Red tooth 1", "6")
    :turn => tab.click("Turn the red wheel one beat later")
    :resize => tab.click("Add a tooth to the gold wheel")
    :add => tab.click("Add a wheel")
    :remove => tab.click("Remove the green wheel")
    :surprise => tab.click("Surprise me")
    :retype => tab.type(phrase_field, "C E G A")
    :open_other => tab.click("Big Ben")
    :clear => tab.click("Clear the phrase")
    :keep_sizes => tab.click("Let it choose their sizes")
    :wish_range => tab.click("Match the phrase")
    :wish_length => ask_for_length(tab, "48")
    :undo => tab.click("Undo")
    :follow_link => tab.visit("/#70-123-45_7.9.11.9_major_60")
  }
}

test "a fit is dropped if the wheels, the phrase, a wish or the choice of sizes change meanwhile" {
  tab = open_with("C E G E")
  tab.click("Fit the wheels")
  meddle(tab, Meddling.all[each(0..Meddling.all.size)])
  expect tab.attribute("Fit the wheels", "aria-busy") == "true"
  before = (wheels(tab), tab.value(phrase_field))
  wait_for_fit()
  expect (wheels(tab), tab.value(phrase_field)) == before
  expect tab.is_visible(dropped) and tab.is_visible("Play") and advice(tab).is_empty()
}

test "a fit doesn't land in the middle of a stroke that has filed a tooth" {
  tab = open_with("C E G E")
  tab.click("Fit the wheels")
  point_at_cell(tab, css(".paint-red .teeth"), (0, 6), (3, 8))
  tab.pointer_down()
  wait_for_fit()
  tab.pointer_up()
  expect wheels(tab) == ["6 2 1", "3 3 5 4", "0 1 2 4 5 3 1"] and tab.is_visible(dropped)
}

test "a fit is kept if only the speed and the scale change meanwhile, and so are they" {
  tab = open_with("C E G E")
  tab.click("Fit the wheels")
  tab.type("Speed", "100")
  tab.type("Scale", "Minor")
  expect verdict(tab) == "The wheels play 0 of 4 notes."
  wait_for_fit()
  expect verdict(tab) == "The wheels play 4 of 4 notes." and not tab.is_visible(dropped)
  expect tab.value("Speed") == "100" and tab.value("Scale") == "minor"
}

test "a fit is kept if the box for holding is ticked meanwhile, and so is the tick" {
  tab = open_with("C E G E")
  tab.click("Fit the wheels")
  tab.click(hold_box)
  wait_for_fit()
  expect verdict(tab) == "The wheels play 4 of 4 notes." and tab.is_checked(hold_box)
}

test "Enter fits, and doing so twice is still one step" {
  tab = open_with("C E G E")
  before = wheels(tab)
  tab.press("enter")
  tab.press("enter")
  wait_for_fit()
  press_fit(tab)
  expect verdict(tab) == "The wheels play 4 of 4 notes."
  tab.click("Undo")
  expect wheels(tab) == before and tab.value(phrase_field) == "C4 E4 G4 E4"
}

test "there's no fit without a phrase, with a mistake, or with every wheel locked" {
  tab = open_with("")
  expect tab.is_disabled("Fit the wheels") and tab.is_disabled("Another fit")
  tab.type(phrase_field, "C D x")
  tab.press("enter")
  wait_for_fit()
  expect tab.is_disabled("Fit the wheels")
    and tab.is_disabled("Another fit")
    and wheels(tab)[0] == "0 2 1"

  tab.type(phrase_field, "C D")
  expect tab.is_enabled("Fit the wheels") and tab.is_enabled("Another fit")
  for name in ["red", "gold", "green"] { tab.click("Lock the {name} wheel") }
  expect tab.is_disabled("Fit the wheels") and tab.is_disabled("Another fit")
  expect advice(tab) == ["Every wheel is locked, so there's nothing to fit."]
}

test "free beats count as part of the phrase, and not of what follows it" {
  tab = open_with("3 . 8 8 . 7")
  tab.click("Let it choose their sizes")
  press_fit(tab)
  expect advice(tab) == ["14 teeth play it, and then carry on for 78 beats of their own."]
}

test "a new phrase is fitted even if the last one is still being worked out" {
  tab = open_with("C E G E")
  tab.press("enter")
  tab.type(phrase_field, "C E G A")
  tab.press("enter")
  wait_for_fit()
  expect verdict(tab) == "The wheels play 4 of 4 notes."
}

test "the latest request is the one that's fitted, whatever changed since the one before" {
  set_time_limit(120s)
  tab = open_with("C E G E")
  tab.click("Fit the wheels")
  meddle(tab, Meddling.all[each(0..Meddling.all.size)])
  if tab.value(phrase_field).is_empty() { tab.type(phrase_field, "G A") }
  tab.press_in("Place in the tune", "f")
  wait_for_fit()
  expect marked(tab).is_empty() and tab.is_visible("Pause") and not tab.is_visible(dropped)
}

fn fit_link(code: Str, sizes: Sizes) -> BrowserTab {
  tab = open_page("/#{code}")
  if sizes == :kept { tab.click("Let it choose their sizes") }
  press_fit(tab)
  tab
}

fn misses(tab: BrowserTab) -> List<Text> { tab.texts(css(".misses li")) }

test "the advice says how a whole fit goes on, or what would help one that misses" {
  set_time_limit(120s)
  leaps = "0.28.0.0.28.28.0.28.0.0.0.28.28.0.28.28.28.0.0.28.0.28.28.28"
  closest = "That's the closest fit that was found."
  (song, fitted, said) = each(
    ("00_1.2", "12", "2 teeth play it, and then go round again."),
    ("L11-00_9.2", "11-71", "{closest} Try unlocking a wheel."),
    ("00_9.2", "72", "{closest} Try adding a wheel."),
    (
      "00-00-00-00_{leaps}",
      "070777070-070777070-070777070-070777070",
      "{closest} Try freeing some beats.",
    ),
  )

  tab = fit_link("{song}_major_210", :chosen)
  expect wheel_code(tab) == fitted and advice(tab) == [said]
}

test "a note that's out of reach is played as near as the wheel can" {
  tab = fit_link("33_9.2_major_210", :kept)
  expect wheels(tab) == ["7 2"] and misses(tab) == ["Beat 1 plays C4, not E4"]
}

test "a note that's below a locked wheel's tooth has nothing added to it" {
  tab = fit_link("L55-44_2.8_major_210", :kept)
  expect wheels(tab) == ["5 5", "0 3"] and misses(tab) == ["Beat 1 plays A3, not E3"]
  expect tab.attribute("Lock the red wheel", "aria-pressed") == "true"
}

// `5 4` is 13 steps off where this is 18, but it misses four notes.
test "no note is given up to bring the others nearer" {
  tab = fit_link("33_0.4.0.4.7.4.6.4.5_major_210", :kept)
  expect wheels(tab) == ["0 4"] and marked(tab) == [5, 7, 9]
}

test "chosen wheels are the smallest first, and then come as near as they can" {
  tab = fit_link("021-3354-0124531_28.0.28.0_major_210", :chosen)
  expect wheels(tab) == ["7 0", "7 0", "7 0"]
  expect misses(tab) == ["Beat 1 plays C6, not C7", "Beat 3 plays C6, not C7"]
}

test "the range comes before the length, and a locked wheel before both" {
  tab = open_page("/#L07-000_3.10_major_210")
  tab.click("Let it choose their sizes")
  ask_for_range(tab, "F3", "F4")
  ask_for_length(tab, "6")
  press_fit(tab)
  expect wheels(tab) == ["0 7", "3 3 3"]
  expect tab.attribute("Lock the red wheel", "aria-pressed") == "true"
  expect wish_verdict(tab) == [
    "The range F3–F4 is met. No beat is outside.",
    "The least length of 6 isn't met. The tune repeats after 2 beats.",
  ]

  tab.type("Highest note", "G4")
  press_fit(tab)
  expect wheels(tab) == ["0 7", "3 3 4"]
  expect wish_verdict(tab) == [
    "The range F3–G4 is met. No beat is outside.",
    "The least length of 6 is met. The tune repeats after 6 beats.",
  ]
}

test "a phrase that's outside the range is played all the same" {
  tab = fit_link("00_1.6_major_210_R2-4", :kept)
  expect wheels(tab) == ["1 6"] and verdict(tab) == "The wheels play 2 of 2 notes."
  expect wish_verdict(tab)
    == ["The range E3–G3 isn't met. 2 of 2 beats are outside, and the first is beat 1."]
}

test "a length that's been typed counts for the fit, without Enter" {
  tab = open_with("C4 E4 G4 C5")
  tab.type("Least length", "100")
  press_fit(tab)
  expect wish_verdict(tab)[0].starts_with("The least length of 100 is met.")
}

test "Mary's lamb keeps to its range for 48 beats, and so does another tune" {
  set_time_limit(120s)
  tab = open_with("E D C D E E E D D D E G G")
  tab.click("Match the phrase")
  ask_for_length(tab, "48")
  press_fit(tab)
  first = wheels(tab)
  tab.click("Step one beat")
  press_another(tab)
  expect tab.is_visible("Pause") and tab.texts(css(".position > span"))[0].starts_with("Beat 1 of")

  tunes = [first, wheels(tab)].map(cards => one_cycle(teeth_in(cards.join("-"))))
  expect tunes[0] != tunes[1]
  for notes in tunes {
    expect notes.size >= 48 and notes.all(note => 7 <= note <= 11)
    expect notes[..13] == [9, 8, 7, 8, 9, 9, 9, 8, 8, 8, 9, 11, 11]
  }

  tab.click("Undo")
  expect wheels(tab) == first
}

// Picks an opening, and asks for its own range.
fn match_opening(tab: BrowserTab, opening: Str) {
  tab.click(opening)
  tab.click("Match the phrase")
}

test "Ode to Joy has exactly these three fits, with its own range and 48 beats" {
  set_time_limit(120s)
  tab = open_page()
  match_opening(tab, "Ode to Joy")
  ask_for_length(tab, "48")
  press_fit(tab)
  expect wheel_code(tab) == "33322-223222222-444775433333"
  expect wish_verdict(tab)[0].ends_with(" 18 of 180 beats are outside, and the first is beat 16.")
  for code in ["2333322-22322222-544666542224", "2333322-22322221-544666552224"] {
    press_another(tab)
    expect wheel_code(tab) == code
  }
}

test "on kept sizes, another fit of Ode to Joy misses other notes" {
  set_time_limit(120s)
  tab = open_page()
  match_opening(tab, "Ode to Joy")
  tab.click("Let it choose their sizes")
  press_fit(tab)
  expect wheel_code(tab) == "122-7355-1431213" and marked(tab) == [4, 6, 9]
  press_another(tab)
  expect wheel_code(tab) == "523-2534-2243221" and marked(tab) == [4, 5, 10]
}

test "round a locked wheel, Sakura is played whole and meets neither wish" {
  set_time_limit(120s)
  tab = open_page()
  tab.click("Lock the gold wheel")
  match_opening(tab, "Sakura")
  ask_for_length(tab, "100")
  press_fit(tab)
  expect wheel_code(tab) == "33133301-3354-44544466456"
  expect verdict(tab) == "The wheels play 16 of 16 notes."
    and tab.is_visible("Repeats after 88 beats")
  expect wish_verdict(tab).map(line => line.contains("isn't met.")) == [true, true]
  press_another(tab)
  expect wheel_code(tab) == "2244323-3354-552345355434"
}

// Only three tunes suit this song, and this asks for each of them.
fn hear_all_three() -> BrowserTab {
  tab = fit_link("000_2.4_major_210_R2-4", :kept)
  var answers = wheels(tab)
  for _ in 0..2 {
    press_another(tab)
    answers += wheels(tab)
  }

  expect answers.sorted() == ["2 4 2", "2 4 3", "2 4 4"] and not tab.is_visible(nothing_new)
  tab
}

test "once every tune has been given, Another fit says so and adds no step" {
  tab = hear_all_three()
  last = wheels(tab)
  press_another(tab)
  expect wheels(tab) == last and tab.is_visible(nothing_new)
  for _ in 0..3 { tab.click("Undo") }
  expect wheels(tab) == ["0 0 0"]
}

test "that no new tune was found is said once, in view, and neither covers nor moves a button" {
  (width, height) = each((1280, 800), (360, 740))
  tab = open_page("/#334_3_minor_60_R3-3")
  tab.resize(width, height)
  press_fit(tab)
  tab.focus("Another fit")
  buttons = [tab.bounding_box("Fit the wheels"), tab.bounding_box("Another fit")]
  for _ in 0..3 { press_another(tab) }
  expect tab.screen().split_text("No new tune was found").list().size == 2
  expect [tab.bounding_box("Fit the wheels"), tab.bounding_box("Another fit")] == buttons

  message = tab.bounding_box(css("[role=status]", text: nothing_new))
  controls = tab.bounding_box(css(".driving"))
  expect controls.y + controls.height <= message.y
  expect buttons.all(it => message.y + message.height <= it.y and it.y < F64(height))
}

test "that no new tune was found is said until the next fit, or a change to what's fitted" {
  tab = fit_link("334_3_minor_60_R3-3", :chosen)
  press_another(tab)
  tab.click(hold_box)
  expect tab.is_visible(nothing_new)
  tab.click(each("Fit the wheels", "Clear the range", "Add a wheel"))
  wait_for_fit()
  expect not tab.is_visible(nothing_new)
  tab.click("Undo")
  expect not tab.is_visible(nothing_new)
}

test "other teeth that play the same notes aren't a new tune" {
  tab = fit_link("00-00_3.5_major_210", :kept)
  fitted = wheels(tab)
  press_another(tab)
  expect wheels(tab) == fitted and tab.is_visible(nothing_new)
}

test "the tune on show isn't new, though no button gave it" {
  tab = open_page("/#35_3.5_major_210")
  tab.click("Let it choose their sizes")
  press_another(tab)
  expect tab.is_visible(nothing_new) and tab.is_visible("Play")
}

test "tunes are forgotten after a change to what's asked, even one that's taken back" {
  set_time_limit(120s)
  tab = hear_all_three()
  (change, way_back) = each(
    ("Clear the phrase", "Undo"),
    ("Clear the range", "Undo"),
    ("Lock the red wheel", "Undo"),
    ("Add a wheel", "Undo"),
    ("Let it choose their sizes", "Let it choose their sizes"),
  )

  last = wheels(tab)
  tab.click(change)
  tab.click(way_back)
  press_another(tab)
  expect wheels(tab) != last and not tab.is_visible(nothing_new)
}

test "tunes are remembered through Undo, filing, the scale and the speed, but not a reload" {
  tab = hear_all_three()
  tab.click("Undo")
  tab.press_in("Red tooth 3", "7")
  tab.type("Scale", "Minor")
  tab.type("Speed", "100")
  press_another(tab)
  expect wheels(tab) == ["2 4 7"] and tab.is_visible(nothing_new)

  tab.reload()
  tab.click("Let it choose their sizes")
  press_another(tab)
  expect wheels(tab) != ["2 4 7"]
}

test "another fit is dropped if a wish changes, and the train plays on meanwhile" {
  tab = fit_link("000_2.4_major_210_R2-4", :kept)
  before = wheels(tab)
  tab.click("Another fit")
  expect tab.attribute("Another fit", "aria-busy") == "true" and tab.is_visible("Pause")
  tab.click("Clear the range")
  wait_for_fit()
  expect wheels(tab) == before and tab.is_visible(dropped)
}

// The roll has a row for a free beat, and then one for each sum from 0 to 7.
test "a stroke that ends where the phrase was doesn't make the tunes be forgotten" {
  tab = hear_all_three()
  last = wheels(tab)
  point_at_cell(tab, css(".roll .grid"), (0, 5), (24, 9))
  tab.pointer_down()
  expect tab.value(phrase_field) == "G3 G3"
  point_at_cell(tab, css(".roll .grid"), (0, 3), (24, 9))
  tab.pointer_up()
  expect tab.value(phrase_field) == "E3 G3"
  press_another(tab)
  expect tab.is_visible(nothing_new) and wheels(tab) == last
}

test "a fit that lands in the middle of a stroke on the roll is remembered" {
  tab = fit_link("000_2.4_major_210_R2-4", :kept)
  point_at_cell(tab, css(".roll .grid"), (0, 4), (24, 9))
  tab.pointer_down()
  tab.press_in("Place in the tune", "f")
  wait_for_fit()
  tab.pointer_up()
  expect tab.value(phrase_field) == "F3 G3" and verdict(tab) == "The wheels play 2 of 2 notes."
  for _ in 0..2 { press_another(tab) }
  expect not tab.is_visible(nothing_new)
  press_another(tab)
  expect tab.is_visible(nothing_new)
}

test "a finger that scrolls the roll doesn't make the tunes be forgotten" {
  tab = hear_all_three()
  tab.finger_down(css(".roll .grid"), 100.0, 100.0)
  expect tab.value(phrase_field) == "E3 G3"
  tab.cancel_touch()
  press_another(tab)
  expect tab.is_visible(nothing_new)
  tab.finger_down(css(".roll .grid"), 100.0, 100.0)
  tab.cancel_touch()
  expect tab.is_visible(nothing_new)
}

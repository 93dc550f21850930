import random
import test_tabs { BrowserTab, css, open_tab, role, wait }

import ./helpers {
  QuietSpeaker, ask_for_length, ask_for_range, copy_link, first_wheels, open_page, phrase_field,
  press_fit, saved_song, wait_for_fit, wheel_code, wheels,
}
import ./speaker { Speaker }

with test_tabs, Speaker = QuietSpeaker {}

const refusal = "Use a whole number from 2 to 6930."

// The lowest note, the highest and the least length, as their fields show them.
fn fields(tab: BrowserTab) -> List<Text> {
  ends = ["Lowest note", "Highest note"].map(label => {
    tab.texts(css(".wish option[value='{tab.value(label)}']"))[0]
  })

  [ends[0], ends[1], tab.value("Least length")]
}

test "each change to a wish is one step, and changes no wheel" {
  tab = open_page()
  before = wheels(tab)
  ask_for_range(tab, "G3", "C5")
  ask_for_length(tab, "84")
  tab.click("Clear the range")
  tab.click("Clear the least length")
  expect fields(tab) == ["Any", "Any", ""]
  for earlier in [
    ["Any", "Any", "84"],
    ["G3", "C5", "84"],
    ["G3", "C5", ""],
    ["G3", "G8", ""],
    ["Any", "Any", ""],
  ] {
    tab.click("Undo")
    expect fields(tab).join(" ") == earlier.join(" ") and wheels(tab) == before
  }

  expect tab.is_disabled("Undo")
}

test "wishes go by a link to another browser, where another scale renames the range" {
  tab = open_page()
  ask_for_range(tab, "G3", "C5")
  ask_for_length(tab, "84")
  ask_for_length(tab, "85")
  code = "021-3354-0124531__pentatonic_210_R3-10_B85"
  expect copy_link(tab) == code

  other = open_tab("/#{code}", browser: "other")
  expect fields(other) == ["G3", "C5", "85"]
  other.type("Scale", "Major")
  expect fields(other) == ["F3", "F4", "85"]

  tab.click("Undo")
  expect fields(tab) == ["G3", "C5", "84"]
}

test "wishes outlast a reload, and come back with an earlier song" {
  tab = open_page()
  ask_for_range(tab, "G3", "C5")
  ask_for_length(tab, "6930")
  tab.reload()
  expect fields(tab) == ["G3", "C5", "6930"]

  tab.visit("/#0707-707070__major_210")
  expect fields(tab) == ["Any", "Any", ""]
  tab.click("Lock the red wheel")
  tab.click("Earlier songs")
  tab.click(css("dialog li button"))
  expect fields(tab) == ["G3", "C5", "6930"]
}

test "Match the phrase takes its lowest and highest notes, if it has any" {
  tab = open_page("/#0707-707070__major_210")
  expect tab.is_disabled("Match the phrase")
  tab.type(phrase_field, "E . G C4 D")
  tab.click("Match the phrase")
  expect fields(tab) == ["C4", "G4", ""]
  tab.click("Undo")
  expect fields(tab) == ["Any", "Any", ""] and tab.value(phrase_field) == "E4 . G4 C4 D4"
}

test "the ends of the range may meet, but not cross" {
  tab = open_page("/#01__major_60_R1-27")
  expect tab.texts(css("option:disabled")) == ["C7", "C3"]
  tab.type("Lowest note", "B6")
  expect fields(tab) == ["B6", "B6", ""]
}

test "a length that isn't a whole number from 2 to 6930 is explained, and not taken" {
  tab = open_page("/#01__major_60_B48")
  for text in ["1", "6931", "0", "-5", "4.5", "1e2", "many", "99999999999999999999"] {
    ask_for_length(tab, text)
    expect tab.is_visible(refusal) and tab.value("Least length") == text
  }

  expect copy_link(tab).ends_with("_B48")
  ask_for_length(tab, " 2 ")
  expect not tab.is_visible(refusal) and tab.value("Least length") == "2"
  ask_for_length(tab, "x")
  tab.click("Undo")
  expect not tab.is_visible(refusal) and tab.value("Least length") == "48"
  ask_for_length(tab, "")
  expect copy_link(tab) == "01__major_60"
}

test "openings, Clear the phrase and Surprise me leave the wishes alone" {
  tab = open_page("/#01__major_60_R7-11_B48")
  for button in ["Big Ben", "Clear the phrase", "Surprise me"] {
    tab.click(button)
    expect fields(tab) == ["C4", "G4", "48"]
  }
}

test "How it works explains the wishes and Another fit" {
  tab = open_page()
  tab.click("How it works")
  for words in ["a range", "a least length", "Another fit"] {
    expect tab.has_text(role(:dialog), words)
  }
}

test "typing a note's letter in the range doesn't set off a shortcut" {
  tab = open_page("/#00_1.2_major_60")
  tab.press_in("Lowest note", "f")
  expect tab.attribute("Fit the wheels", "aria-busy") == "false" and wheels(tab) == ["0 0"]
}

fn fit_ode_to_joy(length: Str) -> BrowserTab {
  tab = open_page()
  tab.click("Ode to Joy")
  tab.type("Least length", length)
  press_fit(tab)
  tab
}

test "a length may have a comma before its last three digits" {
  set_time_limit(120s)
  tab = fit_ode_to_joy(each("1,000", "1000"))
  expect wheel_code(tab) == "322222222-6775222222-00147654320"
  expect tab.is_visible("Repeats after 990 beats")
  expect copy_link(tab).ends_with("_B1000")

  ask_for_length(tab, "6,930")
  expect tab.value("Least length") == "6930" and not tab.is_visible(refusal)
  for text in ["6,931", "10,00", "1,0000", ",100"] {
    ask_for_length(tab, text)
    expect tab.is_visible(refusal) and tab.value("Least length") == text
  }
}

test "no fit starts while the length is refused, and one does once it's cleared" {
  tab = fit_ode_to_joy("7000")
  expect tab.is_visible(refusal) and wheels(tab) == first_wheels
  expect tab.is_disabled("Fit the wheels") and tab.is_disabled("Another fit")
  for (control, key) in [("Big Ben", "f"), (phrase_field, "enter")] {
    tab.press_in(control, key)
    wait_for_fit()
    expect wheels(tab) == first_wheels
  }

  tab.type("Least length", "")
  press_fit(tab)
  expect wheel_code(tab) == "23-54533-223562302112"
}

type Start = fit | another | shortcut | enter | unfocused_button

// Does nothing if the button is disabled.
fn start_fit(tab: BrowserTab, how: Start) {
  match how {
    :fit => if tab.is_enabled("Fit the wheels") { tab.click("Fit the wheels") }
    :another => if tab.is_enabled("Another fit") { tab.click("Another fit") }
    :shortcut => tab.press_in("Big Ben", "f")
    :enter => tab.press_in(phrase_field, "enter")
    // On an iPhone, a tap on a button leaves the focus in the field.
    :unfocused_button => if tab.is_enabled("Fit the wheels") {
      tab.fire_event("Fit the wheels", "click")
    }
  }
}

// What's typed, whether that may be fitted, and how the song's link then ends.
const lengths: List<(Text, Bool, Text)> = [
  ("12", true, "_60_B12"),
  ("1,001", true, "_60_B1001"),
  ("", true, "_60"),
  ("7000", false, ""),
  ("1,0", false, ""),
]

test "however a fit is started, it has the length that's on show, or doesn't start" {
  set_time_limit(120s)
  tab = open_page("/#00-000_1.2_major_60")
  how = Start.all[each(0..Start.all.size)]
  var rng = random.new(Int(how))
  for _ in 0..12 {
    (text, is_readable, ending) = lengths[rng.below(lengths.size)]
    tab.type("Least length", text)
    if rng.below(3) == 0 { tab.press("enter") }
    start_fit(tab, how)
    expect tab.count(css("[aria-busy=true]")) == if is_readable { 1 } else { 0 }
    expect tab.is_visible(refusal) != is_readable
    wait_for_fit()
    if is_readable {
      expect tab.value("Least length") == text.replace(",", "")
      expect (saved_song(tab) else "").ends_with(ending)
      expect tab.count(css(".toast", showing: "dropped")) == 0
    }
  }
}

test "a click on a fit button counts at the foot of the page, though the length shortens the page" {
  tab = open_page("/#00-000_1.2_major_60")
  tab.click("Fit the wheels")
  wait(6s)
  tab.type("Least length", "12")
  tab.scroll_by(css(".desk"), 0.0, 2000.0)
  button = each("Fit the wheels", "Another fit")
  tab.click(button)
  expect tab.attribute(button, "aria-busy") == "true" and tab.is_focused(button)
}

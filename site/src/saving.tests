// Nothing that the player makes is lost to a reload, another tab or another song.
import random
import test_tabs { BrowserTab, css, open_blank_tab, open_tab, role, wait }

import ./helpers {
  QuietSpeaker, begin_stroke, copy_link, earlier_songs, first_wheels, interrupt_stroke, open_page,
  phrase_field, saved_song, song_in, wait_for_fit, wheels,
}
import ./speaker { Speaker }

with test_tabs, Speaker = QuietSpeaker {}

const friends_link = "/#70-123__minor_100"
const notice = "The song that was saved before is now in Earlier songs."

// The entry for the first song, once its first red tooth is 6.
const own_entry = "A4 D4 G4 A5 C5 E4 E5 D4 Wheels of 3, 4 and 7 teeth, Pentatonic"

type Edit =
  | file
  | resize
  | lock
  | surprise
  | type_notes
  | draw_note
  | pick_opening
  | fit
  | speed
  | scale
  | undo

// Each of these stops as soon as the change shows, with the focus wherever that leaves it.
fn make(tab: BrowserTab, made: Edit) {
  match made {
    :file => tab.press_in("Red tooth 1", "6")
    :resize => tab.click("Add a tooth to the gold wheel")
    :lock => tab.click("Lock the green wheel")
    :surprise => tab.click("Surprise me")
    :type_notes => tab.type(phrase_field, "C4 . E4")
    :draw_note => tab.click(css(".roll .grid"))
    :pick_opening => tab.click("Big Ben")
    :fit => {
      tab.type(phrase_field, "C4 E4 G4")
      tab.press("enter")
      wait_for_fit()
    }
    :speed => tab.press_in("Speed", "right")
    :scale => tab.type("Scale", "Minor")
    :undo => {
      for _ in 0..2 { tab.click("Surprise me") }
      tab.click("Undo")
    }
  }
}

test "every kind of edit is saved as soon as it shows" {
  set_time_limit(120s)
  tab = open_page()
  before = song_in(tab)
  make(tab, Edit.all[each(0..Edit.all.size)])
  after = song_in(tab)
  tab.close()
  expect after != before and song_in(open_page()) == after
}

test "a song is still there after a reload, and so is an Undo" {
  tab = open_tab("/")
  tab.press_in("Red tooth 1", "6")
  tab.type(phrase_field, "9 . 8")
  tab.click("Lock the gold wheel")
  tab.click("Add a wheel")
  tab.click("Undo")
  tab.reload()
  expect wheels(tab) == ["6 2 1"] + first_wheels[1..] and tab.value(phrase_field) == "A4 . G4"
  expect tab.is_disabled("Remove the gold wheel") and tab.is_disabled("Undo")
}

test "a saved song that can't be read gives way to the first one" {
  tab = open_blank_tab()
  tab.store(:local, "song", each("\"99__major_60\"", "not JSON"))
  tab.visit("/")
  expect wheels(tab) == first_wheels
}

test "the speed is saved once its slider is let go" {
  tab = open_tab("/")
  tab.press_in("Speed", "right")
  tab.reload()
  expect tab.value("Speed") == "220"
}

test "a lock is saved as soon as it's pressed" {
  tab = open_tab("/")
  tab.click("Lock the gold wheel")
  tab.reload()
  expect tab.attribute("Lock the gold wheel", "aria-pressed") == "true"
}

test "a phrase is saved as it's typed, before the field is left" {
  tab = open_tab("/")
  tab.type(phrase_field, "C D E G")
  tab.reload()
  expect tab.value(phrase_field) == "C5 D5 E5 G5"
}

test "each tab keeps its own song, and the one that was changed last is remembered" {
  first = open_tab("/")
  second = open_tab("/")
  first.press_in("Red tooth 1", "6")
  second.press_in("Red tooth 2", "5")
  expect wheels(first)[0] == "6 2 1" and wheels(second)[0] == "0 5 1"

  // Leaving the field ends a gesture that changed nothing.
  first.focus(phrase_field)
  first.focus("Play")
  expect wheels(open_tab("/"))[0] == "0 5 1"
}

test "a reload doesn't swap a tab's song for another tab's" {
  first = open_tab("/")
  second = open_tab("/")
  first.press_in("Red tooth 1", "6")
  second.press_in("Red tooth 2", "5")
  first.reload()
  expect wheels(first)[0] == "6 2 1"
}

test "a tab keeps the song that it opened with, even if it hasn't changed it" {
  first = open_tab("/")
  first.press_in("Red tooth 1", "6")
  second = open_tab("/")
  first.click("Surprise me")
  second.reload()
  expect wheels(second)[0] == "6 2 1"
}

test "each tab keeps its own edits through a reload, and a new tab has the latest" {
  set_time_limit(120s)
  tabs = [open_page(), open_page()]
  var latest = List<Text>(), rng = random.new(each(1, 2))
  var edits: List<Edit> = Edit.all
  rng.shuffle(edit edits)
  for turn, made in edits {
    tab = tabs[if turn < 2 { turn } else { rng.below(2) }]
    make(tab, made)
    latest = song_in(tab)
    if turn % 5 != 1 { continue }

    for other in tabs {
      before = song_in(other)
      other.reload()
      expect song_in(other) == before
    }
  }

  expect song_in(open_page()) == latest
}

test "listening to a friend's link doesn't erase the song that was saved" {
  tab = open_tab("/")
  tab.press_in("Red tooth 1", "6")
  tab.close()
  open_tab(friends_link).close()
  expect wheels(open_tab("/"))[0] == "6 2 1"
}

test "a link can be undone, and doesn't come back over later changes" {
  tab = open_tab("/")
  tab.press_in("Red tooth 1", "6")
  tab.visit(friends_link)
  expect wheels(tab) == ["7 0", "1 2 3"] and tab.value("Speed") == "100"
  tab.click("Undo")
  tab.reload()
  expect wheels(tab)[0] == "6 2 1"
}

// All that can be done on the page without editing the song.
fn look_around(tab: BrowserTab) {
  for label in ["Play", "Pause", "Step one beat", "Mute", "Hear the phrase", "Save MIDI"] {
    tab.click(label)
  }

  tab.click("Copy link")
  tab.click(css(".beat:nth-child(9)"))
  tab.focus(phrase_field)
  tab.focus("Play")

  // A finger that turns out to be scrolling.
  for grid in [".roll .grid", ".paint-red .teeth"] {
    tab.finger_down(css(grid), 10.0, 60.0)
    tab.cancel_touch()
  }

  // Strokes that change the song for a moment, and are taken back.
  before = song_in(tab)
  begin_stroke(tab, css(".roll .grid"))
  expect song_in(tab) != before
  interrupt_stroke(tab, css(".roll .grid"))
  tab.finger_down(css(".paint-red .teeth"), 10.0, 60.0)
  tab.finger_move(css(".paint-red .teeth"), 40.0, 60.0)
  expect song_in(tab) != before
  tab.cancel_touch()
  expect song_in(tab) == before
}

test "only an edit replaces the saved song, wherever a link is opened" {
  set_time_limit(120s)
  home = open_page()
  make(home, :file)
  own = song_in(home)

  tab = if each(true, false) { home } else { open_page() }
  tab.visit("/#70-123_8.2_minor_100")
  linked = song_in(tab)
  look_around(tab)
  expect linked != own and song_in(open_page()) == own

  // A reload loses neither of them.
  tab.reload()
  expect song_in(tab) == linked
  tab.click("Undo")
  expect song_in(tab) == own

  tab.click("Redo")
  make(tab, :speed)
  edited = song_in(tab)
  tab.reload()
  expect edited != linked and song_in(tab) == edited and song_in(open_page()) == edited
}

fn choose(tab: BrowserTab, place: Int) {
  tab.click("Earlier songs")
  tab.click(css("dialog li:nth-child({place}) button"))
}

fn with_own_song() -> BrowserTab {
  tab = open_page()
  tab.press_in("Red tooth 1", "6")
  tab
}

test "changing a friend's tune puts the saved song on the list" {
  with_own_song().close()
  linked = open_page(friends_link)
  expect earlier_songs(linked).is_empty() and not linked.is_visible(notice)
  linked.press_in("Red tooth 1", "5")
  expect linked.is_visible(notice)
  wait(6s)
  expect not linked.is_visible(notice)
  linked.close()

  tab = open_page()
  expect wheels(tab) == ["5 0", "1 2 3"] and earlier_songs(tab) == [own_entry]
  choose(tab, 1)
  expect wheels(tab)[0] == "6 2 1" and earlier_songs(tab) == [own_entry]
  tab.press_in("Red tooth 2", "5")
  expect earlier_songs(tab) == ["G3 C3 B3 B2 A3 D3 G3 C3 Wheels of 2 and 3 teeth, Minor", own_entry]
}

test "a second tab puts the first one's song on the list, where both can see it" {
  (first, second) = (open_page(), open_page())
  first.press_in("Red tooth 1", "6")
  second.press_in("Red tooth 2", "5")
  expect earlier_songs(first) == [own_entry] and earlier_songs(second) == [own_entry]
  first.close()
  second.close()

  tab = open_page()
  expect wheels(tab)[0] == "0 5 1" and earlier_songs(tab) == [own_entry]
  choose(tab, 1)
  expect wheels(tab)[0] == "6 2 1"
}

test "ordinary editing adds nothing, and nor does listening to a link" {
  tab = open_page()
  for tooth in 1..=3 { tab.press_in("Red tooth {tooth}", "6") }
  for label in ["Surprise me", "Undo", "Undo"] { tab.click(label) }
  tab.reload()
  tab.visit(friends_link)
  tab.click("Play")
  tab.click("Undo")
  expect wheels(tab)[0] == "6 6 1" and earlier_songs(tab).is_empty() and not tab.is_visible(notice)
}

test "after twelve songs, the list has the eleventh down to the second" {
  set_time_limit(120s)
  for number in 1..=12 {
    linked = open_page("/#{number / 8}{number % 8}__major_{100 + 20 * number}")
    linked.press_in("Speed", "right")
    linked.close()
  }

  tab = open_page()
  expect wheels(tab) == ["1 4"] and tab.value("Speed") == "350" and earlier_songs(tab).size == 10
  for place in 1..=10 {
    choose(tab, place)
    number = 12 - place
    expect wheels(tab) == ["{number / 8} {number % 8}"]
    expect tab.value("Speed") == "{110 + 20 * number}"
  }
}

test "Redo doesn't lose the saved song to a link's" {
  tab = with_own_song()
  tab.visit(friends_link)
  tab.click("Undo")
  tab.click("Redo")
  expect wheels(open_page()) == ["7 0", "1 2 3"] and earlier_songs(tab) == [own_entry]
}

// The earlier songs, as their links would have them.
fn listed(tab: BrowserTab) -> List<Text> {
  (tab.stored(:local, "earlier_songs") else "").lines().map(line => "{line}")
}

type Move = file | lock | undo | redo | open_link | choose_entry | reload

// For each step that a tab can undo or redo, whether it swaps one song for another.
data Steps { back: List<Bool> = [], forward: List<Bool> = [] }

test "whatever two tabs do, a saved song is either edited or put on the list" {
  set_time_limit(120s)
  tabs = [open_page(), open_page()]
  var rng = random.new(each(0..4)), steps = [Steps {}, Steps {}], expected = List<Text>()
  var showing = tabs.map(copy_link)
  for _ in 0..40 {
    who = if rng.below(4) == 0 { 1 } else { 0 }
    (tab, move) = (tabs[who], Move.all[rng.below(Move.all.size)])
    (before, was_saved) = (copy showing[who], saved_song(tab))
    match move {
      :file => tab.press_in("Red tooth 1", "{rng.below(8)}")
      :lock => tab.click("Lock the gold wheel")
      :undo => tab.press("ctrl+z")
      :redo => tab.press("ctrl+shift+z")
      :open_link => tab.visit("/#7{rng.below(8)}-123__minor_100")
      :choose_entry => if not expected.is_empty() { choose(tab, 1 + rng.below(expected.size)) }
      :reload => tab.reload()
    }

    after = copy_link(tab)
    showing[who] = after
    edit mine = steps[who]
    var is_swap = move is :open_link | :choose_entry | :reload
    if move == :reload {
      // A link that's still in the address is opened again.
      mine = Steps { back: if tab.is_enabled("Undo") { [true] } else { [] } }
    } else if move == :undo and mine.back.pop() is some(step) {
      mine.forward.push(step)
      is_swap = step
    } else if move == :redo and mine.forward.pop() is some(step) {
      mine.back.push(step)
      is_swap = step
    } else if after != before {
      mine = Steps { back: mine.back + [is_swap] }
    }

    is_save = after != before and move is :file | :lock | :undo | :redo
    is_edited = was_saved == before and not is_swap
    if is_save and not is_edited and was_saved is some(replaced) and replaced != after {
      expected = [replaced] + expected.filter(song => song != replaced)
      expected.truncate(10)
    }

    expect listed(tab) == expected
    expect saved_song(tab) == if is_save { some(after) } else { was_saved }
  }
}

test "a tab that slept through another's saves loses none of them" {
  tab = with_own_song()
  tab.store(:local, "song", "\"01__major_60\"", is_heard: false)
  tab.store(:local, "earlier_songs", "02__major_60", is_heard: false)
  tab.press_in("Red tooth 2", "5")
  expect listed(tab) == ["01__major_60", "02__major_60"] and saved_song(tab) == copy_link(tab)
}

test "a song that there's no room for on the list stays saved until there is" {
  tab = with_own_song()
  mine = saved_song(tab) else panic("the edit was saved")
  tab.visit(friends_link)
  tab.set_storage_full(true)
  for height in ["6", "5"] {
    tab.press_in("Red tooth 1", height)
    expect saved_song(tab) == mine and listed(tab).is_empty() and not tab.is_visible(notice)
    expect tab.count(role(:alert)) > 0
  }

  tab.set_storage_full(false)
  tab.press_in("Red tooth 1", "4")
  expect listed(tab) == [mine] and saved_song(tab) == "40-123__minor_100"
}

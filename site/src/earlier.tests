// A saved song is never lost to another song or another tab.
import test_tabs { BrowserTab, css, wait }

import ./helpers { QuietSpeaker, earlier_songs, open_page, wheels }
import ./speaker { Speaker }

with test_tabs, Speaker = QuietSpeaker {}

const friends_link = "/#70-123__minor_100"
const notice = "The song that was saved before is now in Earlier songs."

// The entry for the first song, once its first red tooth is 6.
const own = "A4 D4 G4 A5 C5 E4 E5 D4 Wheels of 3, 4 and 7 teeth, Pentatonic"

fn choose(tab: BrowserTab, place: Int) {
  tab.click("Earlier songs")
  tab.click(css("dialog li:nth-child({place}) button"))
}

fn with_own_song() -> BrowserTab {
  tab = open_page()
  tab.press_in("Red tooth 1", "6")
  tab
}

test "changing a friend's tune puts the saved song on the list" {
  with_own_song().close()
  linked = open_page(friends_link)
  expect earlier_songs(linked).is_empty() and not linked.is_visible(notice)
  linked.press_in("Red tooth 1", "5")
  expect linked.is_visible(notice)
  wait(6s)
  expect not linked.is_visible(notice)
  linked.close()

  tab = open_page()
  expect wheels(tab) == ["5 0", "1 2 3"] and earlier_songs(tab) == [own]
  choose(tab, 1)
  expect wheels(tab)[0] == "6 2 1" and earlier_songs(tab) == [own]
  tab.press_in("Red tooth 2", "5")
  expect earlier_songs(tab) == ["G3 C3 B3 B2 A3 D3 G3 C3 Wheels of 2 and 3 teeth, Minor", own]
}

test "a second tab puts the first one's song on the list, where both can see it" {
  (first, second) = (open_page(), open_page())
  first.press_in("Red tooth 1", "6")
  second.press_in("Red tooth 2", "5")
  expect earlier_songs(first) == [own] and earlier_songs(second) == [own]
  first.close()
  second.close()

  tab = open_page()
  expect wheels(tab)[0] == "0 5 1" and earlier_songs(tab) == [own]
  choose(tab, 1)
  expect wheels(tab)[0] == "6 2 1"
}

test "ordinary editing adds nothing, and nor does listening to a link" {
  tab = open_page()
  for tooth in 1..=3 { tab.press_in("Red tooth {tooth}", "6") }
  for label in ["Surprise me", "Undo", "Undo"] { tab.click(label) }
  tab.reload()
  tab.visit(friends_link)
  tab.click("Play")
  tab.click("Undo")
  expect wheels(tab)[0] == "6 6 1" and earlier_songs(tab).is_empty() and not tab.is_visible(notice)
}

test "after twelve songs, the list has the eleventh down to the second" {
  set_time_limit(120s)
  for number in 1..=12 {
    linked = open_page("/#{number / 8}{number % 8}__major_{100 + 20 * number}")
    linked.press_in("Speed", "right")
    linked.close()
  }

  tab = open_page()
  expect wheels(tab) == ["1 4"] and tab.value("Speed") == "350" and earlier_songs(tab).size == 10
  for place in 1..=10 {
    choose(tab, place)
    number = 12 - place
    expect wheels(tab) == ["{number / 8} {number % 8}"]
    expect tab.value("Speed") == "{110 + 20 * number}"
  }
}

test "Redo doesn't lose the saved song to a link's" {
  tab = with_own_song()
  tab.visit(friends_link)
  tab.click("Undo")
  tab.click("Redo")
  expect wheels(open_page()) == ["7 0", "1 2 3"] and earlier_songs(tab) == [own]
}

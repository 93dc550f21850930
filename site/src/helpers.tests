// Ways for page tests to work the page and read it back.
import test_tabs { BrowserTab, css, open_blank_tab, open_tab, wait }

import ./speaker { Speaker }

pub const phrase_field = "Target notes"
pub const hold_box = "Hold repeated notes"
pub const gold_teeth = ".paint-gold .teeth"

// The first song's wheels, as their cards show them.
pub const first_wheels: List<Text> = ["0 2 1", "3 3 5 4", "0 1 2 4 5 3 1"]

// Drawing the scene is what makes a test slow, so this asks for few frames.
pub fn open_page(address: Str = "/") -> BrowserTab {
  tab = open_tab(address)
  tab.set_frame_rate(5)
  tab
}

pub fn open_phone(address: Str = "/") -> BrowserTab {
  tab = open_blank_tab()
  tab.add_touch_screen()
  tab.resize(360, 740)
  tab.visit(address)
  tab.set_frame_rate(5)
  tab
}

// Each wheel's heights, as its card shows them, such as "0 2 1".
pub fn wheels(tab: BrowserTab) -> List<Text> { tab.texts(css(".teeth")) }

// The same, as a link has them, such as "021-3354".
pub fn wheel_code(tab: BrowserTab) -> Text { wheels(tab).join("-").replace(" ", "") }

// All of the song, as the page shows it. A finger that's scrolling may have moved the thumb of
// Speed, so that can be left out.
pub fn song_in(tab: BrowserTab, with_thumb: Bool = true) -> List<Text> {
  fields = [phrase_field, "Scale", "Lowest note", "Highest note", "Least length"]
  tab.texts(css(".wheel")) + fields.map(label => tab.value(label)) + [
    verdict(tab),
    "{tab.is_checked(hold_box)}",
    tab.attribute("Speed", "aria-valuetext") else "",
    if with_thumb { tab.value("Speed") } else { "" },
  ]
}

// Presses Copy link, and gives what follows the link's "/#".
pub fn copy_link(tab: BrowserTab) -> Text {
  tab.click("Copy link")
  (tab.copied() else "").cut_text("/#").1 else panic("no link was copied")
}

// The browser's saved song, as its link would have it.
pub fn saved_song(tab: BrowserTab) -> Text? {
  tab.stored(:local, "song").map(json => json.replace("\"", ""))
}

// Moves the pointer to the middle of a cell in a grid whose levels count up from the bottom.
pub fn point_at_cell(tab: BrowserTab, grid: Str, cell: (Int, Int), size: (Int, Int)) {
  box = tab.bounding_box(grid)
  x = box.width * (F64(cell.0) + 0.5) / F64(size.0)
  y = box.height * (1.0 - (F64(cell.1) + 0.5) / F64(size.1))
  tab.point_at(grid, x, y)
}

// Presses the mouse in the middle of a grid, which begins a stroke at once.
pub fn begin_stroke(tab: BrowserTab, grid: Str) {
  point_at_cell(tab, grid, (0, 0), (1, 1))
  tab.pointer_down()
}

// The browser takes the mouse away in the middle of its stroke.
pub fn interrupt_stroke(tab: BrowserTab, grid: Str) {
  tab.fire_event(grid, "pointercancel")
  tab.pointer_up()
}

// The sum that's on show, such as "0 + 3 + 0 = 3 → G3".
pub fn sum(tab: BrowserTab) -> Text { tab.texts(css(".sum"))[0] }

pub data QuietSpeaker {}

pub QuietSpeaker is Speaker {
  fn wake(self) {}

  fn blow(self, _pitch: Int, _length: Duration, _at: Duration) {}

  fn hold(self, _pitch: Int, _length: Duration, _at: Duration) {}

  fn move_end(self, _to: Duration) {}

  fn hush(self) {}
}

// The pitches that have been played so far, where 60 is middle C.
pub fn heard() -> List<Int> { Speaker.blow.calls.map(call => call.args.pitch) }

pub fn verdict(tab: BrowserTab) -> Text { tab.texts(css(".verdict [role=status]"))[0] }

// The beats that the roll marks as missed, counting from 1.
pub fn marked(tab: BrowserTab) -> List<Int> {
  List
    .filled_by(24, beat => beat + 1)
    .filter(beat => tab.count(css(".column:nth-child({beat}) .missed")) == 1)
}

// The entries of Earlier songs, from the top.
pub fn earlier_songs(tab: BrowserTab) -> List<Text> {
  tab.click("Earlier songs")
  entries = tab.texts(css("dialog li"))
  tab.click("Close")
  entries
}

pub fn ask_for_range(tab: BrowserTab, lowest: Str, highest: Str) {
  tab.type("Lowest note", lowest)
  tab.type("Highest note", highest)
}

pub fn ask_for_length(tab: BrowserTab, text: Str) {
  tab.type("Least length", text)
  tab.press("enter")
}

pub fn wish_verdict(tab: BrowserTab) -> List<Text> { tab.texts(css(".wish-verdict p")) }

// A worker's job takes 10 ms in a page test.
pub fn wait_for_fit() { wait(20ms) }

pub fn press_fit(tab: BrowserTab) {
  tab.click("Fit the wheels")
  wait_for_fit()
}

pub fn press_another(tab: BrowserTab) {
  tab.click("Another fit")
  wait_for_fit()
}

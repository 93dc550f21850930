// The song's wishes, and how its tune measures up to them.
import ./rules/range { Range }
import ./rules/train { Note, max_note }
import ./rules/wheel { Beat }
import ./rules/wishes { Length, Wishes }
import ./workshop

live train = workshop.song.train
live wished = workshop.song.wishes

pub live range = @wished.range
pub live least_length = @wished.least_length
pub live beats_outside: List<Beat> = if @range is some(it) { it.beats_outside(@train) } else { [] }
pub live is_long_enough = @wished.beats_short(@train) == 0

pub fn set_range(wanted: Range?) {
  workshop.change(:set_wishes(Wishes { ..@wished, range: wanted }))
}

// Until the other end is chosen, it's as far as the whistle goes.
pub fn set_lowest(note: Note) { set_ends(note, @range?.highest else max_note) }

pub fn set_highest(note: Note) { set_ends(@range?.lowest else 0, note) }

fn set_ends(lowest: Note, highest: Note) {
  if Range.between(lowest, highest) is some(wanted) { set_range(wanted) }
}

pub fn set_least_length(beats: Length?) {
  workshop.change(:set_wishes(Wishes { ..@wished, least_length: beats }))
}

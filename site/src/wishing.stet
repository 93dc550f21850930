// The song's wishes, and how its tune measures up to them.
import ./rules/range { Range }
import ./rules/train { Note, max_note }
import ./rules/wheel { Beat }
import ./rules/wishes { Wishes, read_length }
import ./workshop

// What's been typed as the least length and not taken. A mistake isn't pointed out until the text
// has been entered, since "1,000" begins with several.
data Draft { text: Text, was_entered: Bool }

var draft: Draft? = none

live train = workshop.song.train
live wished = workshop.song.wishes

pub live range = @wished.range
pub live least_length = @wished.least_length
pub live beats_outside: List<Beat> = if @range is some(it) { it.beats_outside(@train) } else { [] }
pub live is_long_enough = @wished.beats_short(@train) == 0

pub live length_text = @draft?.text else @least_length.map(beats => "{beats}") else ""
pub live is_length_refused = @draft is some(it) and it.was_entered and is_mistake(it.text)

// A draft stays until it's taken, or the wish changes in some other way.
task forget_draft {
  restart on @least_length

  @draft = none
}

pub fn set_range(wanted: Range?) {
  workshop.change(:set_wishes(Wishes { ..@wished, range: wanted }))
}

// Until the other end is chosen, it's as far as the whistle goes.
pub fn set_lowest(note: Note) { set_ends(note, @range?.highest else max_note) }

pub fn set_highest(note: Note) { set_ends(@range?.lowest else 0, note) }

fn set_ends(lowest: Note, highest: Note) {
  if Range.between(lowest, highest) is some(wanted) { set_range(wanted) }
}

fn is_mistake(text: Str) -> Bool { read_length(text) is none and not text.is_blank() }

pub fn type_length(text: Str) {
  @draft = Draft { text, was_entered: @draft?.was_entered else false }
}

pub fn enter_length(text: Str) {
  if is_mistake(text) {
    @draft = Draft { text, was_entered: true }
  } else {
    @draft = none
    workshop.change(:set_wishes(Wishes { ..@wished, least_length: read_length(text) }))
  }
}

pub fn finish_typing() {
  if @draft is some(it) { enter_length(it.text) }
}

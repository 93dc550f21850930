// A song as one short line of text, which is what's saved and what a link carries. Its parts are
// the wheels, the targets, the scale and the tempo, as in "021-L3354_9..10_major_210". A part
// follows for each wish that's set, as in "_R7-11_B48", and last comes "_H" if notes are held.
import ./phrase { Phrase, max_beats }
import ./range { Range }
import ./scale { Scale }
import ./song { Song, Tempo }
import ./train { Note, Train, max_wheels }
import ./wheel { Height, Wheel, max_teeth, min_teeth }
import ./wishes { Length, Wishes }

const lock_mark = "L"
const range_mark = "R"
const length_mark = "B"
const held_ending = "_H"

pub fn write(song: Song) -> Text {
  wheels = song.train.wheels.map(write_wheel).join("-")
  targets = song.phrase.targets[..song.phrase.length()].map(target => if target is some(note) {
    "{note}"
  } else {
    ""
  })

  ending = "{write_wishes(song.wishes)}{if song.is_held { held_ending } else { "" }}"
  "{wheels}_{targets.join(".")}_{song.scale.name}_{song.tempo}{ending}"
}

fn write_wishes(wishes: Wishes) -> Text {
  var text = ""
  if wishes.range is some(range) { text.add("_{range_mark}{range.lowest}-{range.highest}") }
  if wishes.least_length is some(beats) { text.add("_{length_mark}{beats}") }
  text
}

fn write_wheel(wheel: Wheel) -> Text {
  heights = wheel.teeth.map(height => "{height}").join("")
  if wheel.is_locked { "{lock_mark}{heights}" } else { heights }
}

// Anyone can edit a link, so this returns none for anything that breaks a limit.
pub fn read(text: Str) -> Song? {
  claim never panics

  parts = (text.strip_suffix(held_ending) else text).split('_').list()
  [wheels, targets, scale, tempo, ..] = parts else return none
  Song {
    train: try read_train(wheels),
    phrase: try read_phrase(targets),
    scale: try Scale.from_name(scale),
    tempo: try Tempo.of(try tempo.to_int()),
    wishes: try read_wishes(parts[4..]),
    is_held: text.ends_with(held_ending),
  }
}

fn read_wishes(parts: [Str]) -> Wishes? {
  match parts {
    [] => Wishes {}
    [range] if range.starts_with(range_mark) => Wishes { range: try read_range_part(range) }
    [length] => Wishes { least_length: try read_length_part(length) }
    [range, length] => Wishes {
      range: try read_range_part(range),
      least_length: try read_length_part(length),
    }
    else => none
  }
}

fn read_range_part(text: Str) -> Range? {
  (lowest, highest) = (try text.strip_prefix(range_mark)).cut('-')
  Range.between(try read_note(lowest), try read_note(try highest))
}

fn read_length_part(text: Str) -> Length? {
  Length.of(try (try text.strip_prefix(length_mark)).to_int())
}

fn read_note(text: Str) -> Note? { Note.of(try text.to_int()) }

fn read_train(text: Str) -> Train? {
  var wheels = List<Wheel>()
  for part in text.split('-') { wheels.push(try read_wheel(part)) }
  if 1 <= wheels.size <= max_wheels { Train(wheels) } else { none }
}

fn read_wheel(text: Str) -> Wheel? {
  var teeth = List<Height>()
  for digit in (text.strip_prefix(lock_mark) else text).bytes {
    teeth.push(try Height.of(try digit.to_digit(10)))
  }

  if teeth.size < min_teeth or teeth.size > max_teeth { return none }
  Wheel { teeth, is_locked: text.starts_with(lock_mark) }
}

fn read_phrase(text: Str) -> Phrase? {
  var targets = List<Note?>()
  for part in text.split('.') {
    targets.push(if part.is_empty() { none } else { some(try read_note(part)) })
  }

  if targets.size <= max_beats { Phrase(targets) } else { none }
}

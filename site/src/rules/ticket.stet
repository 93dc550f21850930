// A song as one short line of text, which is what's saved and what a link carries. Its parts are
// the wheels, the targets, the scale and the tempo, as in "021-L3354_9..10_major_210".
import ./phrase { Phrase, max_beats }
import ./scale { Scale }
import ./song { Song, Tempo }
import ./train { Note, Train, max_wheels }
import ./wheel { Height, Wheel, max_teeth, min_teeth }

const lock_mark = "L"

pub fn write(song: Song) -> Text {
  wheels = song.train.wheels.map(write_wheel).join("-")
  targets = song.phrase.targets[..song.phrase.length()].map(target => if target is some(note) {
    "{note}"
  } else {
    ""
  })

  "{wheels}_{targets.join(".")}_{song.scale.name}_{song.tempo}"
}

fn write_wheel(wheel: Wheel) -> Text {
  heights = wheel.teeth.map(height => "{height}").join("")
  if wheel.is_locked { "{lock_mark}{heights}" } else { heights }
}

// Anyone can edit a link, so this returns none for anything that breaks a limit.
pub fn read(text: Str) -> Song? {
  claim never panics

  [wheels, targets, scale, tempo] = text.split('_').list() else return none
  Song {
    train: try read_train(wheels),
    phrase: try read_phrase(targets),
    scale: try Scale.from_name(scale),
    tempo: try Tempo.of(try tempo.to_int()),
  }
}

fn read_train(text: Str) -> Train? {
  var wheels = List<Wheel>()
  for part in text.split('-') { wheels.push(try read_wheel(part)) }
  if 1 <= wheels.size <= max_wheels { Train(wheels) } else { none }
}

fn read_wheel(text: Str) -> Wheel? {
  var teeth = List<Height>()
  for digit in (text.strip_prefix(lock_mark) else text).bytes {
    teeth.push(try Height.of(try digit.to_digit(10)))
  }

  if teeth.size < min_teeth or teeth.size > max_teeth { return none }
  Wheel { teeth, is_locked: text.starts_with(lock_mark) }
}

fn read_phrase(text: Str) -> Phrase? {
  var targets = List<Note?>()
  for part in text.split('.') {
    targets.push(if part.is_empty() { none } else { some(try Note.of(try part.to_int())) })
  }

  if targets.size <= max_beats { Phrase(targets) } else { none }
}

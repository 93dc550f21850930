// Reads and writes a phrase as text, such as "E4 D C . 9".
import ./phrase { Phrase, max_beats }
import ./scale { Scale }
import ./train { Note, max_note }

pub type Problem =
  | too_long
  | unreadable(word: Text)
  | off_scale(word: Text)
  | out_of_range(word: Text)

const free_beat = "."

// A first letter with no octave lands near this note, which leaves the wheels room either way.
const middle_note = 9

pub fn write(phrase: Phrase, scale: Scale) -> Text {
  phrase.targets[..phrase.length()]
    .map(target => if target is some(note) { scale.note_name(note) } else { free_beat })
    .join(" ")
}

// A word is a sum, a note's name, a dot for a free beat, or a letter alone, which means the nearest
// such note to the one before.
pub fn read(text: Str, scale: Scale) -> Phrase fails Problem {
  claim never panics

  var targets = List<Note?>(), previous: Note = middle_note
  spaced = text.replace(",", " ").replace("|", " ")
  for word in spaced.words() {
    if targets.size == max_beats { fail Problem.too_long }
    if word == free_beat or word == "-" {
      targets.push(none)
    } else {
      previous = read_note(word, scale, previous)
      targets.push(previous)
    }
  }

  Phrase(targets)
}

fn read_note(word: Str, scale: Scale, previous: Note) -> Note fails Problem {
  if word.to_int() is some(sum) { return Note.of(sum) else fail Problem.out_of_range(word) }
  if word[0] is not 'A'..='G' | 'a'..='g' { fail Problem.unreadable(word) }

  (letter, octave) = (word[..1].upper_ascii(), word[1..])
  if ["#", "b", "♯", "♭"].any(sign => octave.starts_with(sign)) { fail Problem.off_scale(word) }
  if not octave.bytes.all(byte => byte.is_digit()) { fail Problem.unreadable(word) }

  notes = List.filled_by(max_note + 1, it => Note(it)).filter(it => scale.letter(it) == letter)
  nearest = notes.min_by(it => (scale.pitch(it) - scale.pitch(previous)).abs())
    else fail Problem.off_scale(word)
  if octave.is_empty() { return nearest }
  notes.first_where(it => scale.note_name(it) == "{letter}{octave}")
    else fail Problem.out_of_range(word)
}

pub fn Problem.explain(self, scale: Scale) -> Text {
  match self {
    :too_long => "A phrase can have up to {max_beats} beats."
    :unreadable(word) => "“{word}” isn't a note. Put a space between notes, as in C D E4."
    :off_scale(word) => "“{word}” isn't in the {scale.label} scale, which has {scale.letters()}."
    :out_of_range(word) => "“{word}” is out of the whistle's range, which is {scale.note_name(0)} to {scale.note_name(max_note)}, or 0 to {max_note}."
  }
}

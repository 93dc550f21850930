// A scale turns a sum into a pitch. Every scale here keeps to a piano's white keys, so a note's
// name is just a letter and an octave.
import ./train { Note }

// Pitches are MIDI's numbers, which count semitones, and in which middle C is 60.
pub type Pitch = Int

pub table Scale | label: Str   | root: Pitch | semitones: [Int] {
  pentatonic    | "Pentatonic" | 48          | [0, 2, 4, 7, 9]
  major         | "Major"      | 48          | [0, 2, 4, 5, 7, 9, 11]
  minor         | "Minor"      | 45          | [0, 2, 3, 5, 7, 8, 10]
  dorian        | "Dorian"     | 50          | [0, 2, 3, 5, 7, 9, 10]
  alphorn       | "Alphorn"    | 53          | [0, 2, 4, 6, 7, 9, 11]
  hirajoshi     | "Hirajoshi"  | 45          | [0, 2, 3, 7, 8]
}

pub fn Scale.pitch(self, note: Note) -> Pitch {
  per_octave = @semitones.size
  @root + 12 * (note / per_octave) + @semitones[note % per_octave]
}

// Two different sums never sound the same, so what's heard repeats just when the sums do.
pub proof fn higher_sums_sound_higher(scale: Scale, low: Note, high: Note) {
  require low < high
  claim scale.pitch(low) < scale.pitch(high)
}

pub fn Scale.is_root(self, note: Note) -> Bool { note % @semitones.size == 0 }

const key_names: List<Text> = ["C", "C♯", "D", "D♯", "E", "F", "F♯", "G", "G♯", "A", "A♯", "B"]

pub fn Scale.letter(self, note: Note) -> Text { key_names[@pitch(note) % 12] }

// A name such as "G4".
pub fn Scale.note_name(self, note: Note) -> Text { "{@letter(note)}{@pitch(note) / 12 - 1}" }

// The letters of one octave, such as "C D E G A".
pub fn Scale.letters(self) -> Text {
  List.filled_by(@semitones.size, note => @letter(note)).join(" ")
}

// A song is all that the player makes, and is what gets undone, saved and shared.
import ./phrase { Phrase }
import ./scale { Scale }
import ./train { Train }
import ./wheel { Wheel }

pub const min_tempo = 60
pub const max_tempo = 420

// Beats a minute.
pub type Tempo = Int where min_tempo <= it <= max_tempo

pub data Song { train: Train, phrase: Phrase = Phrase(), scale: Scale, tempo: Tempo }

pub const first_song = Song {
  train: Train([Wheel([0, 2, 1]), Wheel([3, 3, 5, 4]), Wheel([0, 1, 2, 4, 5, 3, 1])]),
  scale: :pentatonic,
  tempo: 210,
}

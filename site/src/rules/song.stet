// A song is all that the player makes, and is what gets undone, saved and shared.
import ./phrase { Phrase }
import ./scale { Scale }
import ./surprise { surprise }
import ./train { Note, Train, adopt, keeps_locks }
import ./wheel { Beat, Height, ToothCount, Wheel }
import ./wishes { Wishes }

pub const min_tempo = 60
pub const max_tempo = 420

// Beats a minute.
pub type Tempo = Int where min_tempo <= it <= max_tempo

pub data Song {
  train: Train,
  phrase: Phrase = Phrase(),
  scale: Scale,
  tempo: Tempo,
  wishes: Wishes = Wishes {},
  // Whether a run of equal notes sounds as one.
  is_held: Bool = false,
}

pub const first_song = Song {
  train: Train([Wheel([0, 2, 1]), Wheel([3, 3, 5, 4]), Wheel([0, 1, 2, 4, 5, 3, 1])]),
  scale: :pentatonic,
  tempo: 210,
}

// What can be done to a song, apart from locking and unlocking. `index` says which wheel.
pub type Change =
  | file(index: Int, tooth: Int, height: Height)
  | turn(index: Int)
  | resize(index: Int, count: ToothCount)
  | remove_wheel(index: Int)
  | add_wheel
  | surprise(seed: Int)
  | refit(Train)
  | set_target(Beat, Note?)
  | set_phrase(Phrase)
  | set_scale(Scale)
  | set_tempo(Tempo)
  | set_wishes(Wishes)
  | set_held(Bool)

pub spec fn locked_wheels(song: Song) -> [Wheel] {
  song.train.wheels.filter(wheel => wheel.is_locked)
}

pub fn Song.apply(edit self, change: Change) {
  claim locked_wheels(self) == locked_wheels(old self)

  // A locked wheel keeps its place too, unless another is taken off the train.
  claim if change is not :remove_wheel(_) {
    every i, wheel in old @train.wheels {
      if wheel.is_locked { @train.wheels.get(i) == wheel }
    }
  }

  // Filing and fitting do reach the wheels that aren't locked.
  claim if change is :file(index, tooth, height) and not old @train.wheels[index].is_locked {
    @train.wheels[index].teeth == (old @train.wheels[index].teeth).with_item_at(tooth, height)
  }

  claim if change is :refit(fitted) and keeps_locks(old @train, fitted) { @train == fitted }

  // Each change leaves the rest of the song alone.
  claim @phrase == old @phrase or change is :set_target(_, _) | :set_phrase(_)
  claim @scale == old @scale or change is :set_scale(_)
  claim @tempo == old @tempo or change is :set_tempo(_)
  claim @wishes == if change is :set_wishes(wishes) { wishes } else { old @wishes }
  claim @is_held == if change is :set_held(is_held) { is_held } else { old @is_held }
  claim if change is :set_target(_, _)
      | :set_phrase(_)
      | :set_scale(_)
      | :set_tempo(_)
      | :set_wishes(_)
      | :set_held(_) {
    @train == old @train
  }

  claim if change is :file(index, _, _) | :turn(index) | :resize(index, _) {
    @train.wheels == (old @train.wheels).with_item_at(index, @train.wheels[index])
  }

  match change {
    :file(index, tooth, height) => @train.replace(index, @train.wheels[index].filed(tooth, height))
    :turn(index) => @train.replace(index, @train.wheels[index].turned())
    :resize(index, count) => @train.replace(index, @train.wheels[index].resized(count))
    :remove_wheel(index) => @train.remove(index)
    :add_wheel => @train.add(new_wheel(@train))
    :surprise(seed) => @train = surprise(@train, seed)
    :refit(fitted) => @train = adopt(@train, fitted)
    :set_target(beat, note) => @phrase.targets[beat] = note
    :set_phrase(phrase) => @phrase = phrase
    :set_scale(scale) => @scale = scale
    :set_tempo(tempo) => @tempo = tempo
    :set_wishes(wishes) => @wishes = wishes
    :set_held(is_held) => @is_held = is_held
  }
}

// A new wheel is flat, so the tune stays the same until it's filed. Its size is one that will
// lengthen the tune.
fn new_wheel(train: Train) -> Wheel {
  sizes = train.wheels.map(wheel => wheel.teeth.size)
  size = [5, 7, 3, 11, 2].first_where(prime => sizes.all(it => it % prime != 0)) else 5
  Wheel(List.filled(size, 0))
}

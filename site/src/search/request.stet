// All that a fit depends on, and the order in which it cares about things.
import ../rules/phrase { Phrase }
import ../rules/train { Train, same_sizes }
import ../rules/wishes { Wishes }

// Whether the wheels keep their sizes, or the fit chooses them.
pub type Sizes = kept | chosen

pub data Request { train: Train, phrase: Phrase, sizes: Sizes, wishes: Wishes = Wishes {} }

// There are as many wheels as the request has, and they're of its sizes if those are to be kept.
pub spec fn has_shape(train: Train, request: Request) -> Bool {
  train.wheels.size == request.train.wheels.size
    and (request.sizes == :chosen or same_sizes(request.train, train))
}

// Less is better, and each field counts only if those before it are equal.
pub data Rank { missed: Size, steps_outside: Size, beats_short: Size, teeth: Int, distance: Int }

pub Rank is Ordered

// It misses no more notes than the other, and meets each wish that the other meets.
pub fn Rank.can_replace(self, other: Rank) -> Bool {
  @missed <= other.missed
    and (@steps_outside == 0 or other.steps_outside > 0)
    and (@beats_short == 0 or other.beats_short > 0)
}

pub fn Request.rank(self, train: Train) -> Rank {
  Rank {
    missed: @phrase.misses(train).size,
    steps_outside: @wishes.steps_outside(train),
    beats_short: @wishes.beats_short(train),
    teeth: train.tooth_count(),
    distance: @phrase.distance(train),
  }
}

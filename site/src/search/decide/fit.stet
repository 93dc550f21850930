// Fits a train to a phrase, with no regard to the wishes. Whatever ../propose comes up with, the
// locks are kept, no more notes are missed, and no single tooth could do better.
import ../../rules/phrase { Phrase }
import ../../rules/train { Train, adopt, keeps_locks, same_sizes }
import ../../rules/wheel { Height, max_height }
import ../propose/size_search
import ../propose/tooth_search
import ../request { Sizes }

const rounds = 80

pub fn fit(train: Train, phrase: Phrase, sizes: Sizes) -> Train {
  claim keeps_locks(train, result)
  claim if sizes == :kept { same_sizes(train, result) }
  claim phrase.misses(result).size <= phrase.misses(train).size
  claim no_tooth_betters(result, phrase)
  claim never panics except ["deep recursion"]
  claim terminates

  touch_up(search(train, phrase, sizes), phrase)
}

// The wheels that the search comes up with, or the player's own if they're as good.
fn search(train: Train, phrase: Phrase, sizes: Sizes) -> Train {
  if phrase.note_count() == 0 { return train }
  proposal = match sizes {
    :kept => tooth_search.closest(train, phrase, rounds)
    :chosen => size_search.smallest(train, phrase, rounds)
  }

  fitted = adopt(train, proposal)
  is_better = phrase.misses(fitted).size < phrase.misses(train).size
    or (phrase.misses(fitted).size == phrase.misses(train).size
      and is_neater(fitted, train, phrase))
  if is_better { fitted } else { train }
}

// The search leaves a missed note wherever it falls. This files one tooth at a time, for as long as
// that helps.
pub fn touch_up(train: Train, phrase: Phrase) -> Train {
  claim keeps_locks(train, result) and same_sizes(train, result)
  claim no_tooth_betters(result, phrase)
  claim result == train or is_closer(result, train, phrase)
  claim if phrase.misses(train).is_empty() { result == train }

  var best = copy train
  loop {
    decreases (phrase.misses(best).size, phrase.distance(best))

    filed = filings(best).min_by(it => phrase.error(it)) else return best
    if phrase.error(filed) >= phrase.error(best) { return best }
    best = filed
  }
}

// The train with each unlocked tooth in turn at each height.
fn filings(train: Train) -> List<Train> {
  claim every filed in result { keeps_locks(train, filed) and same_sizes(train, filed) }
  claim every index, wheel in train.wheels {
    wheel.is_locked or every tooth in 0..wheel.teeth.size {
      every height: Height {
        result.has(Train(train.wheels.with_item_at(index, wheel.filed(tooth, height))))
      }
    }
  }

  var all = List<Train>()
  for index, wheel in train.wheels {
    if wheel.is_locked { continue }
    for tooth in 0..wheel.teeth.size {
      for height in 0..=max_height {
        var filed = copy train
        filed.replace(index, wheel.filed(tooth, height))
        all.push(filed)
      }
    }
  }

  all
}

// No single tooth of an unlocked wheel can be filed so as to miss fewer notes, or to miss as many
// by fewer steps in all.
pub spec fn no_tooth_betters(train: Train, phrase: Phrase) -> Bool {
  every index, wheel in train.wheels {
    wheel.is_locked or every tooth in 0..wheel.teeth.size {
      every height: Height {
        not is_closer(
          Train(train.wheels.with_item_at(index, wheel.filed(tooth, height))),
          train,
          phrase,
        )
      }
    }
  }
}

spec fn is_closer(one: Train, other: Train, phrase: Phrase) -> Bool {
  (missed, missed_by_other) = (phrase.misses(one).size, phrase.misses(other).size)
  missed < missed_by_other
    or (missed == missed_by_other and phrase.distance(one) < phrase.distance(other))
}

// A fit that gains no note has to have fewer teeth or nearer misses, or the player's wheels stay.
fn is_neater(fitted: Train, train: Train, phrase: Phrase) -> Bool {
  (fitted.tooth_count(), phrase.distance(fitted)) < (train.tooth_count(), phrase.distance(train))
}

// When some notes have to be missed, there's often a choice of which, and the wishes may depend on
// it. This looks for the other choices, by playing a missed note in place of another.
import random

import ../../rules/phrase { max_beats }
import ../../rules/range { Range }
import ../../rules/train { Train }
import ../../rules/wheel { Beat }
import ../request { Request, has_shape }
import ./size_search
import ./tooth_search

const rounds = 300

// Most rounds build on the leader. One in so many starts from any guide, in case the leader is a
// dead end, and one in so many tries other sizes, which may play notes that these can't. The two
// numbers share no factor, so that each kind of start is tried both ways.
const rounds_per_fresh_start = 3
const rounds_per_other_sizes = 2

// Trains that each play a different set of notes, and miss no more than `start` does. Those that
// promise most for the wishes come first.
pub fn guides(request: Request, start: Train) -> List<Train> {
  proved require has_shape(start, request)
  claim every guide in result { has_shape(guide, request) }

  phrase = request.phrase
  var found: List<Train> = [start]
  if phrase.misses(start).is_empty() { return found }

  others = if request.sizes == :kept {
    List<Train>()
  } else {
    size_search.freest(size_search.blanks(request.train, phrase))
  }

  var seen = Set.of([phrase.misses(start)]), leader = copy start, rng = random.new(1)
  for round in 0..rounds {
    invariant has_shape(leader, request) and every guide in found { has_shape(guide, request) }

    starts_afresh = round % rounds_per_fresh_start == 0
    tries_other_sizes = round % rounds_per_other_sizes == 0
    base = if starts_afresh { rng.choice(found) else copy start } else { copy leader }
    wheels = if tries_other_sizes { rng.choice(others) else copy base } else { copy base }
    swapped = tooth_search.in_order(wheels, phrase, swap_order(phrase.misses(base), edit rng))
    missed = phrase.misses(swapped)
    if missed.size > phrase.misses(start).size or seen.has(missed) { continue }
    seen.add(missed)
    if cost(swapped, request) <= cost(leader, request) { leader = swapped }
    found.push(swapped)
  }

  found.sorted_by(it => cost(it, request))
}

// One missed beat, then those that aren't missed, and then the rest.
fn swap_order(take missed: List<Beat>, edit rng: random.Rng) -> List<Beat> {
  var played = List.filled_by(max_beats, beat => Beat(beat)).filter(beat => not missed.has(beat))
  rng.shuffle(edit missed)
  rng.shuffle(edit played)
  first = missed.pop() else return played
  [first] + played + missed
}

// The notes that are missed, and the steps by which the played ones are outside the range.
fn cost(guide: Train, request: Request) -> (Int, Int) {
  missed = request.phrase.misses(guide).size
  wanted = request.wishes.range else return (missed, 0)
  notes = request.phrase.played_by(guide).targets.filter_map(target => target)
  (missed, notes.sum(note => Range { lowest: note, highest: note }.steps_past(wanted)))
}

import random

import ../../model
import ../../rules/cycle
import ../../rules/link_text
import ../../rules/openings { Opening }
import ../../rules/phrase { Phrase }
import ../../rules/range
import ../../rules/samples { locks_of, targets_of, teeth_of }
import ../../rules/song { first_song }
import ../../rules/train { Note }
import ../../rules/wishes { Length }
import ../request { Sizes }

fn request_for(code: Str, sizes: Sizes) -> Request {
  song = link_text.read(code) else panic("the test's link can be read")
  Request { train: song.train, phrase: song.phrase, sizes, wishes: song.wishes }
}

// From the first wheels, with the phrase's own range.
fn matched(phrase: Phrase, least_length: Length) -> Request {
  wishes = Wishes { range: range.of_phrase(phrase), least_length }
  Request { train: first_song.train, phrase, sizes: :chosen, wishes }
}

// The notes that are missed, the steps past the range and the beats too few, by the model.
fn score(teeth: [List<Int>], request: Request) -> (Int, Int, Int) {
  notes = model.one_cycle(teeth)
  (missed, _) = model.shortfall(teeth, targets_of(request.phrase))
  steps = if request.wishes.range is some(it) {
    model.steps_past(notes, it.lowest, it.highest)
  } else {
    0
  }

  (missed, steps, max((request.wishes.least_length else 0) - notes.size, 0))
}

test "each opening is played whole, lasts 48 beats, and goes at most 4 steps past its range" {
  set_time_limit(120s)
  request = matched(Opening.all[each(0..Opening.all.size)].phrase(), 48)
  (missed, steps, too_few) = score(teeth_of(best(request)), request)
  expect missed == 0 and steps <= 4 and too_few == 0
}

test "an arpeggio keeps to its octave for 100 beats, on the fewest teeth that last so long" {
  request = matched(Phrase([7, 9, 11, 14]), 100)
  fitted = best(request)
  expect score(teeth_of(fitted), request) == (0, 0, 0) and fitted.tooth_count() == 16
}

test "four wheels make the longest tune there is within five notes, and less within four" {
  set_time_limit(120s)
  (highest, length) = each((11, 6930), (10, 2772))
  fitted = best(request_for("00-00-00-00_7.8_major_60_R7-{highest}_B6930", :chosen))
  expect range.of_tune(fitted) == range.Range.between(7, highest) and cycle.length(fitted) >= length
}

test "wheels that play every note and meet the wishes stay, if no fewer teeth would do" {
  request =
    request_for("5667-11333-1224111_7.9.11.14_major_60_R7-14_B100", each(Sizes.kept, Sizes.chosen))
  expect best(request) == request.train
}

test "on kept sizes, a tooth that neither the phrase nor the wishes object to is left alone" {
  expect teeth_of(best(request_for("00527_2.4_major_60_R2-5", :kept))) == model.teeth_in("24525")
}

test "no wish costs a note or alters a locked wheel" (
  train: Train,
  opening: [Note?; 8],
  sizes: Sizes,
  wishes: Wishes,
) {
  set_time_limit(120s)
  phrase = Phrase(opening)
  fitted = best(Request { train, phrase, sizes, wishes })
  expect phrase.misses(fitted).size <= phrase.misses(fit(train, phrase, sizes)).size
  for index, wheel in train.wheels {
    if wheel.is_locked { expect fitted.wheels[index] == wheel }
    if sizes == :kept { expect fitted.wheels[index].teeth.size == wheel.teeth.size }
  }
}

test "when one of two notes has to go, the range chooses which" {
  (wanted, wheel) = each(("3-6", "63"), ("1-3", "13"))
  expect teeth_of(best(request_for("00_1.3.6.3_major_60_R{wanted}", :kept)))
    == model.teeth_in(wheel)
}

test "the range chooses on each of twelve teeth, when every one has two notes" {
  code = "000000000000_0.6.1.7.0.5.1.6.0.7.1.5.6.0.7.1.5.0.6.1.7.0.5.1_major_60_R5-7"
  expect teeth_of(best(request_for(code, :kept))) == model.teeth_in("667755667755")
}

// Every way to file wheels of two and three teeth, or the second alone if the first is locked.
fn all_filings(train: Train) -> List<List<List<Int>>> {
  List
    .filled_by(8.pow(5), n => {
      teeth: List<List<Int>> = [[n % 8, n / 8 % 8], [n / 64 % 8, n / 512 % 8, n / 4096]]
      teeth
    })
    .filter(teeth => not train.wheels[0].is_locked or teeth[0] == teeth_of(train)[0])
}

fn small_request(seed: Int) -> Request {
  var rng = random.new(seed), targets = List<Text>()
  for _ in 0..rng.below(9) {
    targets.push(if rng.chance(0.3) { "" } else { "{rng.between(2, 12)}" })
  }

  targets.push("{rng.between(2, 16)}")
  first = if rng.chance(0.3) { "L{rng.below(8)}{rng.below(8)}" } else { "00" }
  lowest = rng.between(2, 9)
  wishes = "R{lowest}-{lowest + rng.below(7)}_B{rng.between(2, 7)}"
  request_for("{first}-000_{targets.join(".")}_major_60_{wishes}", :kept)
}

test "on small wheels, no fit suits the wishes better" {
  set_time_limit(120s)
  request = small_request(each(0..200))
  (locks, targets) = (locks_of(request.train), targets_of(request.phrase))
  found = score(teeth_of(best(request)), request)
  for teeth in all_filings(request.train) {
    if model.shortfall(teeth, targets).0 > found.0 { continue }
    expect score(teeth, request) >= found or model.can_be_bettered(teeth, locks, targets)
  }
}

// One cycle of each tune that's given by a fit, and then by other fits until there are no more.
fn tunes_given(take request: Request, at_most: Int) -> List<List<Int>> {
  var given = List<Train>(), next: Train? = best(request)
  while next is some(train) and given.size < at_most {
    given.push(train)
    request.train = train
    next = another(request, given)
  }

  given.map(train => model.one_cycle(teeth_of(train)))
}

test "on small wheels, other fits give each tune that does all that's asked, once" {
  set_time_limit(120s)
  request = small_request(each(0..200))
  targets = targets_of(request.phrase)
  var perfect = Set<List<Int>>()
  for teeth in all_filings(request.train) {
    if model.shortfall(teeth, targets).0 == 0 and score(teeth, request) == (0, 0, 0) {
      perfect.add(model.one_cycle(teeth))
    }
  }

  if perfect.size == 0 { return }
  tunes = tunes_given(request, at_most: perfect.size + 1)
  expect tunes.size == perfect.size and Set.of(tunes) == perfect
}

test "every tune is found, though thousands of filings play each one" {
  tunes = tunes_given(request_for("000-000-000-000_12.14_major_60_R9-17", :kept), at_most: 10)
  expect tunes.map(notes => notes[2]).sorted() == [9, 10, 11, 12, 13, 14, 15, 16, 17]
}

test "other fits go on to more teeth, once the fewest have no new tune" {
  tunes = tunes_given(request_for("00_3.5_major_60_R3-5", :chosen), at_most: 5)
  expect tunes.map(notes => notes.size) == [2, 3, 3, 3, 4]
}

test "other fits keep the length that a fit reaches, when the range can't be met" {
  set_time_limit(120s)
  tunes = tunes_given(matched(Opening.ode_to_joy.phrase(), 48), at_most: 5)
  expect Set.of(tunes).size == 5 and tunes.all(notes => notes.size >= 48)
}

test "another fit may miss another note, but not one more" {
  expect tunes_given(request_for("00_1.3.6.3_major_60", :kept), at_most: 3).sorted()
    == model.teeth_in("13-63")
}

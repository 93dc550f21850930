import ../model
import ./cycle
import ./fit { Sizes }
import ./openings { Opening }
import ./phrase { Phrase }
import ./range
import ./song { first_song }
import ./ticket
import ./train { Note }
import ./wishes { Length }

fn teeth_of(train: Train) -> List<List<Int>> {
  train.wheels.map(wheel => wheel.teeth.map(height => Int(height)))
}

fn request_for(code: Str, sizes: Sizes) -> Request {
  song = ticket.read(code) else panic("the test's link can be read")
  Request { train: song.train, phrase: song.phrase, sizes, wishes: song.wishes }
}

// From the first wheels, with the phrase's own range.
fn matched(phrase: Phrase, least_length: Length) -> Request {
  wishes = Wishes { range: range.of_phrase(phrase), least_length }
  Request { train: first_song.train, phrase, sizes: :chosen, wishes }
}

// The notes that are missed, the steps past the range and the beats too few, by the model.
fn score(teeth: [List<Int>], request: Request) -> (Int, Int, Int) {
  notes = model.one_cycle(teeth)
  (missed, _) = model.shortfall(teeth, targets_of(request))
  steps = if request.wishes.range is some(it) {
    model.steps_past(notes, it.lowest, it.highest)
  } else {
    0
  }

  (missed, steps, max((request.wishes.least_length else 0) - notes.size, 0))
}

fn targets_of(request: Request) -> List<Int?> {
  request.phrase.targets.map(target => target.map(note => Int(note)))
}

test "each opening is played whole, lasts 48 beats, and goes at most 4 steps past its range" {
  set_time_limit(120s)
  request = matched(Opening.all[each(0..Opening.all.size)].phrase(), 48)
  (missed, steps, too_few) = score(teeth_of(best(request)), request)
  expect missed == 0 and steps <= 4 and too_few == 0
}

test "an arpeggio keeps to its octave for 100 beats, on the fewest teeth that last so long" {
  request = matched(Phrase([7, 9, 11, 14]), 100)
  fitted = best(request)
  expect score(teeth_of(fitted), request) == (0, 0, 0) and fitted.tooth_count() == 16
}

test "four wheels make the longest tune there is within five notes, and less within four" {
  set_time_limit(120s)
  (highest, length) = each((11, 6930), (10, 2772))
  fitted = best(request_for("00-00-00-00_7.8_major_60_R7-{highest}_B6930", :chosen))
  expect range.of_tune(fitted) == range.Range.between(7, highest) and cycle.length(fitted) >= length
}

test "wheels that play every note and meet the wishes stay, if no fewer teeth would do" {
  request =
    request_for("5667-11333-1224111_7.9.11.14_major_60_R7-14_B100", each(Sizes.kept, Sizes.chosen))
  expect best(request) == request.train
}

test "on kept sizes, a tooth that neither the phrase nor the wishes object to is left alone" {
  expect teeth_of(best(request_for("00527_2.4_major_60_R2-5", :kept))) == model.teeth_in("24525")
}

test "no wish costs a note or alters a locked wheel" (
  train: Train,
  opening: [Note?; 8],
  sizes: Sizes,
  wishes: Wishes,
) {
  set_time_limit(120s)
  phrase = Phrase(opening)
  fitted = best(Request { train, phrase, sizes, wishes })
  expect phrase.misses(fitted).size <= phrase.misses(fit(train, phrase, sizes)).size
  for index, wheel in train.wheels {
    if wheel.is_locked { expect fitted.wheels[index] == wheel }
    if sizes == :kept { expect fitted.wheels[index].teeth.size == wheel.teeth.size }
  }
}

// Searches for wheels that play as much of a phrase as some others do, and suit the wishes better.
import random

import ./cycle
import ./equations { Span, most_telling }
import ./filing
import ./fit { touch_up }
import ./request { Rank, Request, has_shape }
import ./sizing
import ./swapping
import ./train { Train }
import ./trial { Trial }
import ./wheel { Height }

// These keep a hopeless search short. Work is counted in guesses at a tooth's height, and each
// other job counts as the guesses that would take as long.
const max_work = 100_000
const work_to_prepare = 10
const first_attempt = 40
const passes = 12

// Past this many leads, a guide is only tried on its own sizes.
const max_leads = 4_000

type Search {
  request: Request,
  best: Train,
  to_beat: Rank,
  rng: random.Rng,
  work_left: Size = max_work,
}
  claim has_shape(@best, @request)

// One go at a trial, which ends when the work that's left is down to `reserve`. A tooth's trouble
// grows with each guess at it that's ruled out at once.
data Attempt { preferred: List<Height>?, trouble: List<Size>, reserve: Size }

// Wheels of the blank's sizes might play the notes that the guide plays.
data Lead { blank: Train, guide: Train }

// Looks for wheels that rank better than `start`. Each pass has a longer go at every lead that's
// still in doubt.
pub fn better(request: Request, start: Train) -> Train {
  proved require has_shape(start, request)
  claim has_shape(result, request)

  var search = Search { request, best: start, to_beat: request.rank(start), rng: random.new(1) }
  var in_doubt = leads(request, start)
  for pass in 1..=passes {
    var left = List<Lead>()
    for lead in in_doubt {
      if search.work_left == 0 { return search.best }
      if not search.exhaust(lead, pass) { left.push(lead) }
    }

    in_doubt = left
  }

  search.best
}

fn leads(request: Request, start: Train) -> List<Lead> {
  proved require has_shape(start, request)
  claim every lead in result {
    has_shape(lead.blank, request) and has_shape(lead.guide, request)
  }

  guides = swapping.guides(request, start)
  if request.sizes == :kept {
    return guides.map(guide => Lead { blank: request.train, guide })
  }

  // The sizes that could rank best come first, so that a success rules out most of the others.
  blanks = sizing.blanks(request.train, request.phrase)
    .sorted_by(it => request.wishes.shortfall(cycle.full_turn(it)))
  var all = List<Lead>()
  for guide in guides {
    if all.size + blanks.size > max_leads {
      all.push(Lead { blank: guide, guide })
    } else {
      for blank in blanks { all.push(Lead { blank, guide }) }
    }
  }

  all
}

// Returns true if the lead has nothing more to offer.
fn Search.exhaust(edit self, lead: Lead, pass: Int) -> Bool {
  proved require has_shape(lead.blank, @request) and has_shape(lead.guide, @request)
  proved require 1 <= pass <= passes
  claim identical(@request, old @request)

  Lead { blank, guide } = lead
  missed = @request.phrase.misses(guide).size
  if missed < @to_beat.missed { @consider(guide) }
  if missed > @to_beat.missed or @steps_allowed(blank, cycle.full_turn(blank)) is none {
    return true
  }

  @spend(work_to_prepare)
  trial = Trial.prepare(blank, guide, @request.phrase, @request.wishes.range) else return true

  // The first go stays near the heights that are there, and later ones strike out at random.
  var attempt = Attempt {
    preferred: if pass == 1 { filing.unlocked_heights(blank) } else { none },
    trouble: trial.duties,
    reserve: max(@work_left - first_attempt * pass * pass, 0),
  }

  _ = @explore(trial, trial.start, edit attempt)
  @work_left > attempt.reserve
}

// How far past the range wheels of these sizes may go, with a cycle this long, and still be the
// best so far.
fn Search.steps_allowed(self, blank: Train, length: Size) -> Size? {
  wins_tie = (@request.wishes.shortfall(length), blank.tooth_count())
    < (@to_beat.beats_short, @to_beat.teeth)
  Size.of(if wins_tie { @to_beat.steps_outside } else { @to_beat.steps_outside - 1 })
}

// Tries each way to settle the teeth. Returns false if it could rule them all out without a guess.
fn Search.explore(edit self, trial: Trial, take spans: List<Span>, edit attempt: Attempt) -> Bool {
  proved require has_shape(trial.blank, @request)
  proved require spans.size == attempt.trouble.size == trial.start.size
  claim identical(@request, old @request) and @work_left <= old @work_left
  claim attempt.trouble.size == old attempt.trouble.size
  claim never panics except ["deep recursion"]
  claim terminates
  decreases @work_left

  @spend(1)
  allowed = @steps_allowed(trial.blank, trial.longest_cycle(spans)) else return false
  if not trial.narrow(edit spans, allowed) { return false }
  open = most_telling(spans, attempt.trouble) else {
    @consider(filing.with_heights(trial.blank, spans.map(span => span.low)))
    return true
  }

  for height in heights_to_try(spans[open], attempt.preferred.map(it => it[open]), edit @rng) {
    if @work_left <= attempt.reserve { break }
    var guessed = copy spans
    guessed[open] = Span.at(height)
    if not @explore(trial, guessed, edit attempt) { attempt.trouble[open] += 1 }
  }

  true
}

// Without a preference, those near the middle come first, since they leave the other teeth most
// room.
fn heights_to_try(span: Span, preferred: Height?, edit rng: random.Rng) -> List<Height> {
  doubled = if preferred is some(height) {
    2 * height
  } else {
    span.low + span.high + rng.between(-2, 2)
  }

  List
    .filled_by(span.high - span.low + 1, i => Height(span.low + i))
    .sorted_by(it => (2 * it - doubled).abs())
}

// Wheels are judged as they'll be once their misses have been brought nearer.
fn Search.consider(edit self, found: Train) {
  proved require has_shape(found, @request)
  claim identical(@request, old @request) and @work_left <= old @work_left

  var train = copy found
  if not @request.phrase.misses(found).is_empty() {
    @spend(5 * found.tooth_count())
    train = touch_up(found, @request.phrase)
  }

  @spend(2 + cycle.full_turn(train) / 20)
  rank = @request.rank(train)
  if rank < @to_beat { (@best, @to_beat) = (train, rank) }
}

fn Search.spend(edit self, work: Size) { @work_left = max(@work_left - work, 0) }

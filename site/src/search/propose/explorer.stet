// Follows leads, and keeps the best-ranked wheels that meet its terms.
import random

import ../../rules/cycle
import ../../rules/phrase { max_beats }
import ../../rules/train { Note, Train }
import ../../rules/wheel { Height }
import ../decide/fit { touch_up }
import ../request { Rank, Request, has_shape }
import ./candidate { Candidate }
import ./size_search
import ./span { Span, most_telling }
import ./unknowns { unlocked_heights, with_heights }

// These keep a hopeless search short. Work is counted in guesses at a tooth's height, and each
// other job counts as the guesses that would take as long.
const max_work = 100_000
const work_to_prepare = 10
const first_attempt = 40
const passes = 12

// Past this many leads, a guide is only tried on its own sizes.
const max_leads = 4_000

pub data Terms {
  // Wheels that don't keep to these are passed over, however well they rank.
  must_meet_range: Bool = false,
  must_meet_length: Bool = false,
  heard: Set<List<Note>> = Set(),
  // Once it has found some wheels, it looks for better ones for no longer than this.
  work_after_find: Size = max_work,
  // This pass stays near each blank's own heights, and the others strike out at random.
  steady_pass: Int,
  seed: Int,
}

pub type Explorer {
  pub readonly request: Request,
  pub readonly best: Train,
  to_beat: Rank,
  terms: Terms,
  rng: random.Rng,
  work_left: Size = max_work,
}
  claim has_shape(@best, @request) and @work_left <= max_work

// The best wheels are `start` until some are found that rank better than `to_beat`.
pub fn Explorer.new(request: Request, start: Train, to_beat: Rank, terms: Terms) -> Explorer {
  proved require has_shape(start, request)
  claim identical(result.request, request)

  Explorer { request, best: start, to_beat, terms, rng: random.new(terms.seed) }
}

// One go at a candidate, which ends when the work that's left is down to `reserve`. A tooth's
// trouble grows with each guess at it that's ruled out at once.
data Attempt { preferred: List<Height>, trouble: List<Size>, reserve: Size }

// Trouble starts at a tooth's duties, and each rise takes work, so it can't overflow.
spec fn is_bounded(attempt: Attempt, work_left: Int) -> Bool {
  every count in attempt.trouble { count <= max_beats + max_work - work_left }
}

// Wheels of the blank's sizes might play the notes that the guide plays.
pub data Lead { blank: Train, guide: Train }

// Each pass has a longer go at every lead that's still in doubt.
pub fn Explorer.follow(edit self, take in_doubt: List<Lead>) {
  proved require every lead in in_doubt { has_shape(lead.blank, @request) }
  claim identical(@request, old @request)

  for pass in 1..=passes {
    missed = copy @to_beat.missed
    work = first_attempt * pass * pass
    var left = List<Lead>()
    for lead in in_doubt {
      if @work_left == 0 { return }
      if not @exhaust(lead, work, is_steady: pass == @terms.steady_pass) { left.push(lead) }
    }

    // A note that's gained by luck puts the guides out of date.
    in_doubt = if @to_beat.missed < missed { leads(@request, [copy @best]) + left } else { left }
  }
}

pub fn leads(request: Request, guides: [Train]) -> List<Lead> {
  proved require every guide in guides { has_shape(guide, request) }
  claim every lead in result { has_shape(lead.blank, request) }

  if request.sizes == :kept {
    return guides.map(guide => Lead { blank: request.train, guide })
  }

  // The sizes that could rank best come first, so that a success rules out most of the others.
  blanks = size_search.blanks(request.train, request.phrase)
    .sorted_by(it => request.wishes.shortfall(cycle.full_turn(it)))
  var all = List<Lead>()
  for guide in guides {
    if all.size + blanks.size > max_leads {
      all.push(Lead { blank: guide, guide })
    } else {
      for blank in blanks { all.push(Lead { blank, guide }) }
    }
  }

  all
}

// Returns true if the lead has nothing more to offer.
fn Explorer.exhaust(edit self, lead: Lead, work: Size, is_steady: Bool) -> Bool {
  proved require has_shape(lead.blank, @request)
  claim identical(@request, old @request)

  Lead { blank, guide } = lead
  if @request.phrase.misses(guide).size > @to_beat.missed { return true }
  if @steps_allowed(blank, cycle.full_turn(blank)) is none { return true }
  @spend(work_to_prepare)
  candidate =
    Candidate.prepare(blank, guide, @request.phrase, @request.wishes.range) else return true
  var attempt = Attempt {
    preferred: if is_steady { unlocked_heights(blank) } else { [] },
    trouble: candidate.duties,
    reserve: max(@work_left - work, 0),
  }

  _ = @explore(candidate, candidate.start, edit attempt)
  @work_left > attempt.reserve
}

// How far past the range wheels of these sizes may go, with a cycle this long, and still be the
// best so far.
fn Explorer.steps_allowed(self, blank: Train, length: Size) -> Size? {
  beats_short = @request.wishes.shortfall(length)
  wins_tie = (beats_short, blank.tooth_count()) < (@to_beat.beats_short, @to_beat.teeth)
  allowed = try Size.of(if wins_tie { @to_beat.steps_outside } else { @to_beat.steps_outside - 1 })
  if @terms.must_meet_length and beats_short > 0 { return none }
  if @terms.must_meet_range { 0 } else { allowed }
}

// Tries each way to settle the teeth. Returns false if it could rule them all out without a guess.
fn Explorer.explore(
  edit self,
  candidate: Candidate,
  take spans: List<Span>,
  edit attempt: Attempt,
) -> Bool {
  proved require has_shape(candidate.blank, @request)
  proved require spans.size == attempt.trouble.size == candidate.start.size
  proved require is_bounded(attempt, @work_left)
  claim identical(@request, old @request) and @work_left <= old @work_left
  claim attempt.trouble.size == old attempt.trouble.size and is_bounded(attempt, @work_left)
  claim result or (identical(attempt, old attempt) and @work_left == max(old @work_left - 1, 0))
  claim never panics except ["deep recursion"]
  claim terminates
  decreases @work_left

  @spend(1)
  allowed = @steps_allowed(candidate.blank, candidate.longest_cycle(spans)) else return false
  if not candidate.narrow(edit spans, allowed) { return false }
  open = most_telling(spans, attempt.trouble) else {
    @consider(with_heights(candidate.blank, spans.map(span => span.low)))
    return true
  }

  for height in heights_to_try(spans[open], attempt.preferred.get(open), edit @rng) {
    if @work_left <= attempt.reserve { break }
    var guessed = copy spans
    guessed[open] = Span.at(height)
    if not @explore(candidate, guessed, edit attempt) { attempt.trouble[open] += 1 }
  }

  true
}

// Without a preference, those near the middle come first, since they leave the other teeth most
// room.
fn heights_to_try(span: Span, preferred: Height?, edit rng: random.Rng) -> List<Height> {
  doubled = if preferred is some(height) {
    2 * height
  } else {
    span.low + span.high + rng.between(-2, 2)
  }

  List
    .filled_by(span.high - span.low + 1, i => Height(span.low + i))
    .sorted_by(it => (2 * it - doubled).abs())
}

// Wheels are judged as they'll be once their misses have been brought nearer.
pub fn Explorer.consider(edit self, found: Train) {
  proved require has_shape(found, @request)
  claim identical(@request, old @request) and @work_left <= old @work_left

  if @has_heard(found) { return }
  var train = copy found
  if not @request.phrase.misses(found).is_empty() {
    @spend(5 * found.tooth_count())
    train = touch_up(found, @request.phrase)
    if @has_heard(train) { return }
  }

  @spend(2 + cycle.full_turn(train) / 20)
  rank = @request.rank(train)
  if @terms.must_meet_range and rank.steps_outside > 0 { return }
  if @terms.must_meet_length and rank.beats_short > 0 { return }
  if rank >= @to_beat { return }
  (@best, @to_beat) = (train, rank)
  @work_left = min(@work_left, @terms.work_after_find)
}

fn Explorer.has_heard(self, train: Train) -> Bool { @terms.heard.has(train.signature()) }

fn Explorer.spend(edit self, work: Size) { @work_left = max(@work_left - work, 0) }

// One choice of sizes and of the notes to play, and the heights that it leaves open to each tooth.
import ../../rules/cycle
import ../../rules/phrase { Phrase, max_beats }
import ../../rules/range { Range }
import ../../rules/train { Train, max_note }
import ../../rules/wheel { Wheel, max_height }
import ./equations { Rule, is_within }
import ./range_limit { RangeLimit }
import ./span { Span }
import ./tooth_search
import ./unknowns { share_of, unlocked_teeth }

pub type Candidate {
  pub readonly blank: Train,
  pub readonly start: List<Span>,
  // How many of the notes each unlocked tooth has a part in.
  pub readonly duties: List<Size>,
  rules: List<Rule>,
  limit: RangeLimit,
}
  claim @start.size == @duties.size == @limit.unknowns == unlocked_teeth(@blank.wheels)
  claim every count in @duties { count <= max_beats }
  claim every rule in @rules { is_within(rule, @start.size) }

// Wheels of the blank's sizes are to play the notes that the guide plays. It's none if they can't.
pub fn Candidate.prepare(blank: Train, guide: Train, phrase: Phrase, wanted: Range?) -> Candidate? {
  claim if result is some(candidate) { candidate.blank == blank }

  played = phrase.played_by(guide)
  rules = (try tooth_search.system(blank, played)).rules()
  var start = List<Span>(), duties = List<Size>()
  for wheel in blank.wheels {
    if wheel.is_locked { continue }
    for tooth in 0..wheel.teeth.size {
      gaps = gaps_at(wheel, tooth, guide, phrase)
      start.push(first_span(gaps))
      duties.push(gaps.count(gap => gap == 0))
    }
  }

  limit =
    RangeLimit(blank, wanted else Range { lowest: 0, highest: max_note }, range.of_phrase(played))
  Candidate { blank, start, duties, rules, limit }
}

// How far each target that this tooth has a part in is above the guide's note.
fn gaps_at(wheel: Wheel, tooth: Int, guide: Train, phrase: Phrase) -> List<Int> {
  var gaps = List<Int>()
  for beat, target in phrase.targets {
    if target is some(note) and wheel.tooth_at(beat) == tooth {
      gaps.push(note - guide.note_at(beat))
    }
  }

  gaps
}

// A tooth that has only missed notes will be filed toward them, whatever the wishes are.
fn first_span(gaps: [Int]) -> Span {
  pull = if gaps.has(0) { 0 } else { gaps.count(gap => gap > 0) - gaps.count(gap => gap < 0) }
  Span { low: if pull > 0 { max_height } else { 0 }, high: if pull < 0 { 0 } else { max_height } }
}

// Returns false if the notes can't be played, or not without going more than `allowed` steps past
// the range.
pub fn Candidate.narrow(self, edit spans: List<Span>, allowed: Size) -> Bool {
  proved require spans.size == @start.size
  claim spans.size == old spans.size
  claim never panics
  claim terminates

  equations.narrow(edit spans, @rules, @limit, allowed)
}

// However the open teeth are settled, the cycle is no longer than this.
pub fn Candidate.longest_cycle(self, spans: [Span]) -> Size {
  proved require spans.size == @start.size

  var repeats = List<Int>()
  for index, wheel in @blank.wheels {
    if share_of(@blank, index) is some(share) {
      repeats.push(longest_repeat(spans[share.from..share.to]))
    } else {
      repeats.push(longest_repeat(wheel.teeth.map(Span.at)))
    }
  }

  cycle.common_multiple(repeats)
}

fn longest_repeat(teeth: [Span]) -> Size {
  if teeth.any(span => span.low < span.high) { return teeth.size }
  for beats in 1..teeth.size {
    if teeth.size % beats == 0 and teeth[beats..] == teeth[..teeth.size - beats] { return beats }
  }

  teeth.size
}

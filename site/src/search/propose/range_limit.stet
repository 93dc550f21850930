// Rules out tooth heights that would take a tune out of a range, without going through its beats.
//
// If no two sizes share a factor, every tooth meets every tooth of the other wheels, so the highest
// note is just the sum of each wheel's tallest. Otherwise the beats fall into a few phases, and the
// same is true of the teeth that come up in each.
import ../../rules/cycle
import ../../rules/range { Range }
import ../../rules/train { Note, Train }
import ../../rules/wheel { Height, max_height }
import ./span { Progress, Span, choices_left }
import ./unknowns { share_of, unlocked_heights, unlocked_teeth }

// Each group has one unlocked wheel's teeth, by their places among the unknowns. The locked wheels
// add from `locked_low` to `locked_high`.
data Phase { groups: List<List<Size>> = [], locked_low: Note = 0, locked_high: Note = 0 }

// The tune is already known to reach both ends of `reached`.
pub type RangeLimit {
  pub readonly unknowns: Size,
  range: Range,
  reached: Range?,
  phases: List<Phase>,
}
  claim every phase in @phases { is_within(phase, @unknowns) }

spec fn is_within(phase: Phase, unknowns: Int) -> Bool {
  every group in phase.groups {
    every unknown in group { unknown < unknowns }
  }
}

pub fn RangeLimit.new(train: Train, range: Range, reached: Range? = none) -> RangeLimit {
  claim result.unknowns == unlocked_teeth(train.wheels)

  count = phase_count(train)
  RangeLimit {
    unknowns: unlocked_heights(train).size,
    range,
    reached,
    phases: List.filled_by(count, beat => phase_of(train, beat, count)),
  }
}

fn phase_count(train: Train) -> Size {
  var shared = List<Int>()
  for index, wheel in train.wheels {
    for other in train.wheels[..index] { shared.push(wheel.teeth.size.gcd(other.teeth.size)) }
  }

  cycle.common_multiple(shared)
}

// The teeth that come up on this beat, or any multiple of `count` beats later.
fn phase_of(train: Train, beat: Size, count: Size) -> Phase {
  claim is_within(result, unlocked_teeth(train.wheels))

  var phase = Phase {}
  for index, wheel in train.wheels {
    stride = wheel.teeth.size.gcd(count)
    teeth =
      List.filled_by(wheel.teeth.size, it => Size(it)).filter(it => it % stride == beat % stride)
    if share_of(train, index) is some(share) {
      phase.groups.push(teeth.map(tooth => Size(share.from + tooth)))
    } else {
      (dip, peak) = reach(teeth, wheel.teeth.map(Span.at))
      phase.locked_low += dip
      phase.locked_high += peak
    }
  }

  phase
}

// Rules out each height that would take the tune more than `allowed` steps past the range, below
// and above together.
pub fn RangeLimit.narrow(self, edit spans: List<Span>, allowed: Size) -> Progress {
  proved require spans.size == @unknowns
  claim spans.size == old spans.size and choices_left(spans) <= choices_left(old spans)
  claim if result == :narrowed { choices_left(spans) < choices_left(old spans) }
  claim never panics

  var bottom: Int = @range.lowest, top: Int = @range.highest
  if @reached is some(it) {
    (bottom, top) = (min(bottom, it.lowest), max(top, it.highest))
  }

  for phase in @phases {
    (dip, peak) = phase.reach(spans)
    (bottom, top) = (min(bottom, dip), max(top, peak))
  }

  spare = allowed - (@range.lowest - bottom) - (top - @range.highest)
  if spare < 0 { return :impossible }

  var progress = Progress.unchanged
  for phase in @phases {
    (dip, peak) = phase.reach(spans)
    for group in phase.groups {
      (own_dip, own_peak) = reach(group, spans)
      for unknown in group {
        edit span = spans[unknown]
        low = max(span.low, bottom - spare - (dip - own_dip))
        high = min(span.high, top + spare - (peak - own_peak))
        if low > high { return :impossible }
        if low == span.low and high == span.high { continue }
        span = Span { low, high }
        progress = :narrowed
      }
    }
  }

  progress
}

// However the teeth are settled, some note is as low as the first of these, and some note is as
// high as the second.
fn Phase.reach(self, spans: [Span]) -> (Int, Int) {
  proved require is_within(self, spans.size)

  var dip: Int = @locked_low, peak: Int = @locked_high
  for group in @groups {
    (own_dip, own_peak) = reach(group, spans)
    dip += own_dip
    peak += own_peak
  }

  (dip, peak)
}

fn reach(group: [Size], spans: [Span]) -> (Height, Height) {
  proved require every unknown in group { unknown < spans.size }

  var dip: Height = max_height, peak: Height = 0
  for unknown in group {
    (dip, peak) = (min(dip, spans[unknown].high), max(peak, spans[unknown].low))
  }

  (dip, peak)
}

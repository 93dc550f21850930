// A search starts with every height open to each unknown, and narrows them until one is left.
import ../../rules/wheel { Height }

// The heights that an unknown may still have.
pub data Span { low: Height, high: Height } where low <= high

pub fn Span.at(height: Height) -> Span { Span { low: height, high: height } }

pub spec fn choices_left(spans: [Span]) -> Int { spans.sum(span => span.high - span.low) }

pub type Progress = impossible | narrowed | unchanged

// Guessing where there's least choice and most trouble finds a dead end soonest.
pub fn most_telling(spans: [Span], dead_ends: [Size]) -> Int? {
  proved require dead_ends.size == spans.size

  List
    .filled_by(spans.size, unknown => unknown)
    .filter(unknown => spans[unknown].low < spans[unknown].high)
    .min_by(unknown => F64(spans[unknown].high - spans[unknown].low) / F64(1 + dead_ends[unknown]))
}

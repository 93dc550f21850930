import ../../model
import ../../rules/samples { teeth_of }
import ../../rules/wheel { Wheel }

const open = Span { low: 0, high: 7 }

test "a wheel has the room that a locked one leaves it, and the steps that are allowed" {
  train = Train([Wheel { teeth: [0, 7], is_locked: true }, Wheel([0, 0, 0])])
  (allowed, room) = each((0, Span.at(3)), (1, Span { low: 2, high: 4 }))
  var spans = List.filled(3, open)
  expect RangeLimit(train, Range { lowest: 3, highest: 10 }).narrow(edit spans, allowed)
    == :narrowed
  expect spans == [room, room, room]
}

test "steps that are spent above the range can't be spent below it" {
  limit = RangeLimit(Train([Wheel([0, 0])]), Range { lowest: 3, highest: 4 }, Range.between(6, 6))
  var spans: List<Span> = [open, open]
  expect limit.narrow(edit spans, 3) == :narrowed
  expect spans[1] == Span { low: 2, high: 7 }
}

test "settled teeth pass just when their tune is near enough" (train: Train, range: Range) {
  notes = model.one_cycle(teeth_of(train))
  steps = model.steps_past(notes, range.lowest, range.highest)
  limit = RangeLimit(train, range)
  heights = unlocked_heights(train)
  var spans = heights.map(Span.at)
  expect limit.narrow(edit spans, steps) == :unchanged
  if steps > 0 { expect limit.narrow(edit spans, steps - 1) == :impossible }

  // Nor is any of them ruled out while others are still open.
  for unknown in 0..spans.size by 2 { spans[unknown] = open }
  expect limit.narrow(edit spans, steps) != :impossible
  for unknown, span in spans { expect span.low <= heights[unknown] <= span.high }
}

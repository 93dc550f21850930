import ./samples { flat }

fn prepared(sizes: [Int], guide: Train, phrase: Phrase, wanted: Range?) -> Trial {
  Trial.prepare(flat(sizes), guide, phrase, wanted) else panic("these sizes can play the notes")
}

test "the notes settle their teeth, and the range narrows the rest" {
  trial = prepared([3], Train([Wheel([2, 4])]), Phrase([2, 4]), Range.between(2, 3))
  var spans = copy trial.start
  expect not trial.narrow(edit spans, 0)
  spans = copy trial.start
  expect trial.narrow(edit spans, 1)
  expect spans == [Span.at(2), Span.at(4), Span { low: 2, high: 4 }]
}

test "sizes that can't play the guide's notes get no trial" {
  expect Trial.prepare(flat([2]), Train([Wheel([1, 2, 3])]), Phrase([1, 2, 3]), none) is none
}

test "a tooth that has only missed notes starts as near them as it goes" {
  trial = prepared([3], Train([Wheel([7, 2])]), Phrase([9, 2, none, none, 9]), none)
  expect trial.start == [Span.at(7), Span { low: 0, high: 7 }, Span { low: 0, high: 7 }]
}

test "a settled wheel that repeats within itself shortens the longest cycle" {
  trial = prepared([3, 4], flat([2]), Phrase(), none)
  expect trial.longest_cycle(trial.start) == 12
  expect trial.longest_cycle(trial.start[..3] + [1, 2, 1, 2].map(it => Span.at(it))) == 6
}

import ../../rules/samples { flat }

fn prepared(sizes: [Int], guide: Train, phrase: Phrase, wanted: Range?) -> Candidate {
  Candidate.prepare(flat(sizes), guide, phrase, wanted) else panic("these sizes can play the notes")
}

test "the notes settle their teeth, and the range narrows the rest" {
  candidate = prepared([3], Train([Wheel([2, 4])]), Phrase([2, 4]), Range.between(2, 3))
  var spans = copy candidate.start
  expect not candidate.narrow(edit spans, 0)
  spans = copy candidate.start
  expect candidate.narrow(edit spans, 1)
  expect spans == [Span.at(2), Span.at(4), Span { low: 2, high: 4 }]
}

test "sizes that can't play the guide's notes are no candidate" {
  expect Candidate.prepare(flat([2]), Train([Wheel([1, 2, 3])]), Phrase([1, 2, 3]), none) is none
}

test "a tooth that has only missed notes starts as near them as it goes" {
  candidate = prepared([3], Train([Wheel([7, 2])]), Phrase([9, 2, none, none, 9]), none)
  expect candidate.start == [Span.at(7), Span { low: 0, high: 7 }, Span { low: 0, high: 7 }]
}

test "a settled wheel that repeats within itself shortens the longest cycle" {
  candidate = prepared([3, 4], flat([2]), Phrase(), none)
  expect candidate.longest_cycle(candidate.start) == 12
  expect candidate.longest_cycle(candidate.start[..3] + [1, 2, 1, 2].map(it => Span.at(it))) == 6
}

import ../../rules/samples { flat, opening_of }
import ../../rules/wheel { Wheel }

test "what some wheels play can be found again from flat ones" (hidden: Train) {
  phrase = opening_of(hidden)
  found = closest(flat(hidden.wheels.map(wheel => wheel.teeth.size)), phrase, rounds: 1)
  expect phrase.misses(found).is_empty()
}

test "the unlocked wheels make up what a locked one leaves" {
  bass = Wheel { teeth: [0, 5], is_locked: true }
  found = closest(Train([bass, Wheel([0, 0, 0])]), Phrase([1, 7, 3, 6]), rounds: 1)
  expect found.wheels == [bass, Wheel([1, 2, 3])]
}

test "teeth that the phrase doesn't reach are left alone" {
  found = closest(Train([Wheel([1, 2, 3, 4])]), Phrase([7, none, 0]), rounds: 1)
  expect found.wheels == [Wheel([7, 2, 0, 4])]
}

test "one note is given up to save two, even if it comes first" {
  phrase = Phrase([6, 1, 2, 1, 2, 1])
  expect exact(flat([2]), phrase, max_guesses: 100) is none
  expect closest(flat([2]), phrase, rounds: 10).wheels == [Wheel([2, 1])]
}

test "a note that's out of reach doesn't spoil the rest" {
  phrase = Phrase([28, 4, 5])
  expect phrase.misses(closest(flat([3, 4]), phrase, rounds: 10)) == [0]
}

// The fewest misses of any wheels of two and three teeth, found by trying them all.
fn fewest_misses(notes: [Int]) -> Int {
  var fewest = notes.size
  for n in 0..8.pow(5) {
    (small, large) = ([n % 8, n / 8 % 8], [n / 64 % 8, n / 512 % 8, n / 4096])
    var misses = 0
    for beat, note in notes {
      if small[beat % 2] + large[beat % 3] != note { misses += 1 }
    }

    fewest = min(fewest, misses)
  }

  fewest
}

test "on small wheels, it misses no more than it has to" {
  var rng = random.new(each(0..12)), notes = List<Int>()
  for _ in 0..10 { notes.push(rng.between(3, 11)) }
  phrase = Phrase(notes.map(note => some(train.Note(note))))
  expect phrase.misses(closest(flat([2, 3]), phrase, rounds: 80)).size == fewest_misses(notes)
}

// These can trade heights in so many ways that a search gets lost unless it starts over.
test "wheels whose sizes divide each other can be found again" {
  hidden = Train([Wheel([0, 7, 0]), Wheel([0, 0, 6, 1]), Wheel([1, 7]), Wheel([7, 1, 0, 0])])
  phrase = opening_of(hidden)
  expect exact(flat([3, 4, 2, 4]), phrase, max_guesses: 300) is not none
}

// The brief's rules, worked out the slow way. This shares no code with the page, so that page tests
// can check the one against the other.

// Each wheel's heights, from a link's "021-L3354" or from cards that have been joined by "-".
pub fn teeth_in(text: Str) -> List<List<Int>> {
  text.split('-')
    .list()
    .map(wheel => wheel.bytes.filter_map(byte => byte.to_digit(10)).map(it => Int(it)))
}

pub fn sum_at(wheels: [List<Int>], beat: Int) -> Int {
  wheels.sum(teeth => teeth[beat % teeth.size])
}

// How many targets the wheels miss, and by how many steps in all.
pub fn shortfall(wheels: [List<Int>], targets: [Int?]) -> (Int, Int) {
  var missed = 0, steps = 0
  for beat, target in targets {
    off = ((target else continue) - sum_at(wheels, beat)).abs()
    if off > 0 { missed += 1 }
    steps += off
  }

  (missed, steps)
}

expect shortfall(teeth_in("04"), [0, 4, 0, 4, 7, 4, 6, 4, 5]) == (3, 18)
expect shortfall(teeth_in("54"), [0, 4, 0, 4, 7, 4, 6, 4, 5]) == (4, 13)

// Whether another height for one tooth of an unlocked wheel would lessen the shortfall.
pub fn can_be_bettered(wheels: [List<Int>], locks: [Bool], targets: [Int?]) -> Bool {
  for index, teeth in wheels {
    if locks[index] { continue }
    for tooth in 0..teeth.size {
      var filed: List<List<Int>> = wheels
      for height in 0..=7 {
        filed[index][tooth] = height
        if shortfall(filed, targets) < shortfall(wheels, targets) { return true }
      }
    }
  }

  false
}

expect can_be_bettered(teeth_in("32"), [false], [9, 2])
expect not can_be_bettered(teeth_in("72"), [false], [9, 2])
expect not can_be_bettered(teeth_in("32"), [true], [9, 2])

// The pitch that's this many keys up a piano from the first, counting only keys with these letters.
pub fn keys_up(first: Int, letters: Str, count: Int) -> Int {
  var pitch = first
  for _ in 0..count {
    pitch += 1
    while not letters.has("C.D.EF.G.A.B"[pitch % 12]) { pitch += 1 }
  }

  pitch
}

// The pitches of some beats in C major.
pub fn major_tune(wheels: [List<Int>], from: Int, count: Int) -> List<Int> {
  List.filled_by(count, beat => keys_up(48, "CDEFGAB", sum_at(wheels, from + beat)))
}

expect major_tune(teeth_in("01-L247"), 1, 4) == [57, 60, 53, 55]

// The product of the sizes is always a repeat, so the shortest one divides it.
pub fn shortest_repeat(wheels: [List<Int>]) -> Int {
  var product = 1
  for teeth in wheels { product *= teeth.size }
  notes = List.filled_by(product, beat => sum_at(wheels, beat))
  var beats = 1
  while product % beats != 0 or notes[beats..] != notes[..product - beats] { beats += 1 }
  beats
}

expect ["01-247", "10-022113", "012-210"].map(it => shortest_repeat(teeth_in(it))) == [6, 3, 1]

pub fn one_cycle(wheels: [List<Int>]) -> List<Int> {
  List.filled_by(shortest_repeat(wheels), beat => sum_at(wheels, beat))
}

// Each note, with the number of times that it comes in a row.
pub fn runs(notes: [Int]) -> List<(Int, Int)> {
  var found = List<(Int, Int)>()
  for i, note in notes {
    if i > 0 and note == notes[i - 1] {
      found[found.size - 1].1 += 1
    } else {
      found.push((note, 1))
    }
  }

  found
}

expect runs([3, 5, 5, 3]) == [(3, 1), (5, 2), (3, 1)]

// How far a range would have to be widened, a step at a time, to hold all of the notes.
pub fn steps_past(notes: [Int], lowest: Int, highest: Int) -> Int {
  var below = 0, above = 0
  while notes.any(note => note < lowest - below) { below += 1 }
  while notes.any(note => note > highest + above) { above += 1 }
  below + above
}

expect steps_past(one_cycle(teeth_in("16")), 2, 4) == 3

// A white key's name, such as "C4" for 60.
pub fn name_of(pitch: Int) -> Text { "{Char("C.D.EF.G.A.B"[pitch % 12])}{pitch / 12 - 1}" }

fn system_of(equations: [(List<Weight>, Total)]) -> System {
  var system = System(equations[0].0.size)
  for (weights, total) in equations { expect system.add(Equation { weights, total }) }
  system
}

test "three equations settle three heights" {
  system = system_of([([1, 1, 0], 3), ([0, 1, 1], 9), ([1, 0, 1], 8)])
  expect system.solve([0, 0, 0], max_guesses: 100) == [1, 2, 7]
}

test "a contradiction is refused, and a repeat is accepted" {
  var system = system_of([([1, 1], 3)])
  expect not system.add(Equation { weights: [1, 1], total: 4 })
  expect system.add(Equation { weights: [1, 1], total: 3 })
  expect system.solve([1, 2], max_guesses: 100) == [1, 2]
}

test "halves and heights out of range are no answer" {
  halves = system_of([([1, 1, 0], 1), ([0, 1, 1], 1), ([1, 0, 1], 1)])
  expect halves.solve([0, 0, 0], max_guesses: 100) is none
  expect system_of([([1, 1], 15)]).solve([0, 0], max_guesses: 100) is none
}

test "a height that no equation mentions stays as it was" {
  expect system_of([([1, 0], 2)]).solve([6, 5], max_guesses: 100) == [2, 5]
}

test "an equation whose numbers would grow too large is refused, and changes nothing" {
  var system = system_of([([max_weight, 1, 0], 1)])
  before = copy system

  // The first two are too large themselves once reduced, and the last makes the other one so.
  expect not system.add(Equation { weights: [1, 2, 1], total: 0 })
  expect not system.add(Equation { weights: [1, 0, 1], total: max_total })
  expect not system.add(Equation { weights: [0, 2, 1], total: 0 })
  expect system == before and system.solve([3, 3, 3], max_guesses: 100) == [0, 1, 3]
}

type Bit = Int where 0 <= it <= 1
type Sum = Int where 0 <= it <= 15

test "it finds an answer just when trying every height does" (rows: [([Bit; 3], Sum); 3]) {
  var system = System(3), is_consistent = true
  for (weights, total) in rows {
    if not system.add(Equation { weights: weights.map(it => Weight(it)), total }) {
      is_consistent = false
    }
  }

  every_choice = List.filled_by(512, n => [n % 8, n / 8 % 8, n / 64].map(it => Height(it)))
  answers = every_choice.filter(
    h => rows.all(((w, total)) => w[0] * h[0] + w[1] * h[1] + w[2] * h[2] == total)
  )

  found = if is_consistent { system.solve([3, 3, 3], max_guesses: 1000) } else { none }
  expect if found is some(heights) { answers.has(heights) } else { answers.is_empty() }
}

// Solves linear equations whose unknowns are tooth heights. Elimination finds what the equations
// imply, and a search then looks for whole numbers that a tooth can have.
import ./wheel { Height, max_height }

// Each unknown is multiplied by its weight, and those add up to the total.
pub data Equation { weights: List<Int>, total: Int }

// An equation that's the only reduced one to mention its pivot, which is one of the unknowns.
data Reduced { pivot: Int, equation: Equation }

pub type System { given: List<Equation> = [], reduced: List<Reduced> = [] }

pub fn System.new() -> System { System {} }

// Returns false, and changes nothing, if the equation contradicts those that are there.
pub fn System.add(edit self, equation: Equation) -> Bool {
  var rest = copy equation
  for row in @reduced { rest.eliminate(row) }
  pivot = rest.weights.find_where(weight => weight != 0) else return rest.total == 0

  added = Reduced { pivot, equation: rest }
  for edit row in @reduced { row.equation.eliminate(added) }
  @reduced.push(added)
  @given.push(equation)
  true
}

// Cancels the row's pivot without fractions, and then divides to keep the numbers small.
fn Equation.eliminate(edit self, row: Reduced) {
  (mine, theirs) = (@weights[row.pivot], row.equation.weights[row.pivot])
  if mine == 0 { return }

  @total = @total * theirs - row.equation.total * mine
  for i, weight in row.equation.weights { @weights[i] = @weights[i] * theirs - weight * mine }

  var divisor = @total
  for weight in @weights { divisor = divisor.gcd(weight) }
  if divisor <= 1 { return }
  @total /= divisor
  for edit weight in @weights { weight /= divisor }
}

// Looks for heights that satisfy every equation, and stay near the preferred ones. It gives up
// after `max_guesses`, so none doesn't always mean that there aren't any.
pub fn System.solve(self, preferred: [Height], max_guesses: Int) -> List<Height>? {
  rules = @given.map(Rule.new) + @reduced.map(row => Rule(row.equation))
  var search = Search { rules, preferred, dead_ends: List.filled(preferred.size, 0) }
  var spans = List.filled(preferred.size, Span { low: 0, high: max_height })
  if not search.narrow(edit spans) { return none }

  // One bad early guess can use up any budget, so the search starts over now and then, knowing
  // more each time about where the trouble is.
  var spent = 0
  while spent < max_guesses {
    search.guesses_left = min(first_attempt + spent / 4, max_guesses - spent)
    spent += search.guesses_left
    found = search.run(spans)
    if found is not none or search.guesses_left > 0 { return found }
  }

  none
}

const first_attempt = 50

// The heights that an unknown may still have.
data Span { low: Int, high: Int }

// An equation without its zero weights, which are most of them.
data Rule { terms: List<Term>, total: Int }
data Term { unknown: Int, weight: Int }

fn Rule.new(equation: Equation) -> Rule {
  var terms = List<Term>()
  for unknown, weight in equation.weights {
    if weight != 0 { terms.push(Term { unknown, weight }) }
  }

  Rule { terms, total: equation.total }
}

type Progress = impossible | narrowed | unchanged

// Rules out each height that the other terms couldn't make up for.
fn Rule.narrow(self, edit spans: List<Span>) -> Progress {
  var room_up = @total, room_down = -@total
  for term in @terms {
    (a, b) = (term.weight * spans[term.unknown].low, term.weight * spans[term.unknown].high)
    room_up -= min(a, b)
    room_down += max(a, b)
  }

  if room_up < 0 or room_down < 0 { return :impossible }

  var progress = Progress.unchanged
  for term in @terms {
    edit span = spans[term.unknown]
    (rise, fall) = if term.weight > 0 { (room_up, room_down) } else { (room_down, room_up) }
    if min(rise, fall) >= (span.high - span.low) * term.weight.abs() { continue }

    high = min(span.high, span.low + rise / term.weight.abs())
    span.low = max(span.low, span.high - fall / term.weight.abs())
    span.high = high
    if span.low > span.high { return :impossible }
    progress = :narrowed
  }

  progress
}

// `dead_ends` counts, for each unknown, the guesses at it that were ruled out at once.
type Search {
  rules: List<Rule>,
  preferred: List<Height>,
  dead_ends: List<Int>,
  guesses_left: Int = 0,
}

fn Search.run(edit self, spans: [Span]) -> List<Height>? {
  open = @most_telling(spans) else return spans.map(span => Height(span.low))

  Span { low, high } = spans[open]
  wanted = @preferred[open]
  for height in List.filled_by(high - low + 1, i => low + i).sorted_by(it => (it - wanted).abs()) {
    if @guesses_left == 0 { return none }
    @guesses_left -= 1
    var guessed: List<Span> = spans
    guessed[open] = Span { low: height, high: height }
    if not @narrow(edit guessed) {
      @dead_ends[open] += 1
    } else if @run(guessed) is some(heights) {
      return heights
    }
  }

  none
}

// Narrows until nothing changes, and returns false if some rule can't be met.
fn Search.narrow(self, edit spans: List<Span>) -> Bool {
  var has_changed = true
  while has_changed {
    has_changed = false
    for rule in @rules {
      match rule.narrow(edit spans) {
        :impossible => return false
        :narrowed => has_changed = true
        :unchanged => {}
      }
    }
  }

  true
}

// Guessing where there's least choice and most trouble finds a dead end soonest.
fn Search.most_telling(self, spans: [Span]) -> Int? {
  List
    .filled_by(spans.size, unknown => unknown)
    .filter(unknown => spans[unknown].low < spans[unknown].high)
    .min_by(unknown => F64(spans[unknown].high - spans[unknown].low) / F64(1 + @dead_ends[unknown]))
}

// Solves linear equations whose unknowns are tooth heights. Elimination finds what the equations
// imply, and a search then looks for whole numbers that a tooth can have.
import ../../rules/train { max_wheels }
import ../../rules/wheel { Height, max_height, max_teeth }
import ./range_limit { RangeLimit }
import ./span { Progress, Span, choices_left, most_telling }

const max_unknowns = max_wheels * max_teeth

// These keep every product within an Int. A phrase shouldn't reach them: it has 24 equations of at
// most four ones each, so by Hadamard's bound their determinants are at most 2^24.
const max_weight = 1 << 26
const max_total = 1 << 34

pub type Weight = Int where -max_weight <= it <= max_weight
pub type Total = Int where -max_total <= it <= max_total

// Each unknown is multiplied by its weight, and those add up to the total.
pub data Equation { weights: List<Weight>, total: Total } where weights.size <= max_unknowns

// An equation that's the only reduced one to mention its pivot, which is one of the unknowns.
data Reduced { pivot: Size, equation: Equation }

pub type System {
  pub readonly unknowns: Size,
  given: List<Equation> = [],
  reduced: List<Reduced> = [],
}
  claim every equation in @given { equation.weights.size == @unknowns }
  claim every row in @reduced {
    row.pivot < @unknowns and row.equation.weights.size == @unknowns
  }

pub fn System.new(unknowns: Size) -> System { System { unknowns } }

// Returns false, and changes nothing, if the equation contradicts those that are there, or if its
// numbers would grow too large.
pub fn System.add(edit self, equation: Equation) -> Bool {
  proved require equation.weights.size == @unknowns
  claim @unknowns == old @unknowns
  claim result or identical(self, old self)
  claim never panics

  var rest = copy equation
  for row in @reduced {
    if not rest.eliminate(row) { return false }
  }

  pivot = rest.weights.find_where(weight => weight != 0) else return rest.total == 0
  added = Reduced { pivot, equation: rest }
  var rows = copy @reduced
  for edit row in rows {
    if not row.equation.eliminate(added) { return false }
  }

  rows.push(added)
  @reduced = rows
  @given.push(equation)
  true
}

// Cancels the row's pivot without fractions, and then divides to keep the numbers small. Returns
// false if they're still too large, and the equation is then of no use.
fn Equation.eliminate(edit self, row: Reduced) -> Bool {
  proved require row.pivot < @weights.size == row.equation.weights.size
  claim @weights.size == old @weights.size
  claim never panics

  (mine, theirs) = (@weights[row.pivot], row.equation.weights[row.pivot])
  if mine == 0 { return true }

  total = @total * theirs - row.equation.total * mine
  weights =
    List.filled_by(@weights.size, i => @weights[i] * theirs - row.equation.weights[i] * mine)
  var divisor = total
  for weight in weights { divisor = divisor.gcd(weight) }
  divisor = max(divisor, 1)

  @total = Total.of(total / divisor) else return false
  for i, weight in weights { @weights[i] = Weight.of(weight / divisor) else return false }
  true
}

pub fn System.rules(self) -> List<Rule> {
  claim every rule in result { is_within(rule, @unknowns) }

  @given.map(Rule.new) + @reduced.map(row => Rule(row.equation))
}

// Looks for heights that satisfy every equation, and stay near the preferred ones. It gives up
// after `max_guesses`, so none doesn't always mean that there aren't any.
pub fn System.solve(self, preferred: [Height], max_guesses: Size) -> List<Height>? {
  proved require preferred.size == @unknowns
  claim if result is some(heights) { heights.size == @unknowns }
  claim never panics except ["deep recursion"]
  claim terminates

  var solver = Solver { rules: @rules(), preferred, dead_ends: List.filled(preferred.size, 0) }
  var spans = List.filled(preferred.size, Span { low: 0, high: max_height })
  if not narrow(edit spans, solver.rules) { return none }

  // One bad early guess can use up any budget, so the search starts over now and then, knowing
  // more each time about where the trouble is.
  while solver.guesses < max_guesses {
    limit = min(solver.guesses + first_attempt + solver.guesses / 4, max_guesses)
    found = solver.run(spans, limit)
    if found is not none or solver.guesses < limit { return found }
  }

  none
}

const first_attempt = 50

// An equation without its zero weights, which are most of them.
pub type Rule { terms: List<Term>, total: Total } where terms.size <= max_unknowns
data Term { unknown: Size, weight: Weight } where weight != 0

pub spec fn is_within(rule: Rule, unknowns: Int) -> Bool {
  every term in rule.terms { term.unknown < unknowns }
}

fn Rule.new(equation: Equation) -> Rule {
  claim is_within(result, equation.weights.size)

  var terms = List<Term>()
  for unknown, weight in equation.weights {
    if weight != 0 { terms.push(Term { unknown, weight }) }
  }

  Rule { terms, total: equation.total }
}

// Rules out each height that the other terms couldn't make up for.
fn Rule.narrow(self, edit spans: List<Span>) -> Progress {
  proved require is_within(self, spans.size)
  claim spans.size == old spans.size and choices_left(spans) <= choices_left(old spans)
  claim if result == :narrowed { choices_left(spans) < choices_left(old spans) }
  claim never panics

  var room_up = @total, room_down = -@total
  for term in @terms {
    (a, b) = (term.weight * spans[term.unknown].low, term.weight * spans[term.unknown].high)
    room_up -= min(a, b)
    room_down += max(a, b)
  }

  if room_up < 0 or room_down < 0 { return :impossible }

  var progress = Progress.unchanged
  for term in @terms {
    edit span = spans[term.unknown]
    (rise, fall) = if term.weight > 0 { (room_up, room_down) } else { (room_down, room_up) }
    if min(rise, fall) >= (span.high - span.low) * term.weight.abs() { continue }

    high = min(span.high, span.low + rise / term.weight.abs())
    low = max(span.low, span.high - fall / term.weight.abs())
    if low > high { return :impossible }
    span = Span { low, high }
    progress = :narrowed
  }

  progress
}

fn narrow_once(rules: [Rule], edit spans: List<Span>) -> Progress {
  proved require every rule in rules { is_within(rule, spans.size) }
  claim spans.size == old spans.size and choices_left(spans) <= choices_left(old spans)
  claim if result == :narrowed { choices_left(spans) < choices_left(old spans) }
  claim never panics

  var progress = Progress.unchanged
  for rule in rules {
    match rule.narrow(edit spans) {
      :impossible => return :impossible
      :narrowed => progress = :narrowed
      :unchanged => {}
    }
  }

  progress
}

// Narrows until nothing changes. Returns false if some rule can't be met, or not without going more
// than `allowed` steps past the limit, if there is one.
pub fn narrow(
  edit spans: List<Span>,
  rules: [Rule],
  limit: read RangeLimit? = none,
  allowed: Size = 0,
) -> Bool {
  proved require every rule in rules { is_within(rule, spans.size) }
  proved require if limit is some(it) { it.unknowns == spans.size }
  claim spans.size == old spans.size
  claim never panics
  claim terminates

  var has_changed = true
  while has_changed {
    decreases choices_left(spans) + if has_changed { 1 } else { 0 }

    limited = if limit is some(it) { it.narrow(edit spans, allowed) } else { Progress.unchanged }
    if limited == :impossible { return false }
    ruled = narrow_once(rules, edit spans)
    if ruled == :impossible { return false }
    has_changed = limited == :narrowed or ruled == :narrowed
  }

  true
}

// `dead_ends` counts, for each unknown, the guesses at it that were ruled out at once.
type Solver { rules: List<Rule>, preferred: List<Height>, dead_ends: List<Size>, guesses: Size = 0 }
  claim every count in @dead_ends { count <= @guesses }
  claim @dead_ends.size == @preferred.size
  claim every rule in @rules { is_within(rule, @preferred.size) }

// Stops once the guesses made so far, in all runs, reach the limit.
fn Solver.run(edit self, spans: [Span], limit: Size) -> List<Height>? {
  proved require spans.size == @preferred.size
  claim @preferred.size == old @preferred.size and @guesses >= old @guesses
  claim if result is some(heights) { heights.size == spans.size }
  claim never panics except ["deep recursion"]
  claim terminates
  decreases max(limit - @guesses, 0)

  open = most_telling(spans, @dead_ends) else return spans.map(span => span.low)

  Span { low, high } = spans[open]
  wanted = @preferred[open]
  for height in List.filled_by(high - low + 1, i => low + i).sorted_by(it => (it - wanted).abs()) {
    if @guesses >= limit { return none }
    @guesses += 1
    var guessed: List<Span> = spans
    guessed[open] = Span.at(height)
    if not narrow(edit guessed, @rules) {
      @dead_ends[open] += 1
    } else if @run(guessed, limit) is some(heights) {
      return heights
    }
  }

  none
}

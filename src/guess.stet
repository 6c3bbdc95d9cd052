// Lemke's method in rounded numbers, which guesses the unknowns that end up in the basis. Nothing
// relies on its being right, since lemke.stet checks the guess in exact arithmetic.
//
// Each variable has a column, and the basic variables' columns, times their values, add up to the
// rows' constants.
import random
import ./approx { Approx }
import ./complementarity { Row, Variables }
import ./inverse { Column, Inverse }

// Each swap makes the inverse slower and less accurate, so it's worked out again after this many.
const swaps_per_inverse = 40

// Ties are broken as if a very small multiple of `nudges` were added to the constants.
data Problem { columns: List<Column>, constants: Column, nudges: Column }

// Each of the inverse's slots has a basic variable, with its value and what the nudges add to that.
type Basis { inverse: Inverse, values: List<Approx>, nudges: List<Approx> }

// Returns none if the method finds no way on, or rounding errors have led it astray.
pub fn basic_unknowns(rows: [Row]) -> Set<Size>? {
  if rows.all(row => not row.sum.constant.negative) { return Set<Size>() }

  problem = Problem.new(rows)
  variables = Variables.of(rows)
  help = variables.help()
  var basic = List.filled_by(rows.size, row => variables.sum(row)), entering = help
  var seen = Set<List<Size>>()
  while not seen.has(basic) {
    seen.add(basic)
    var basis = try Basis.of(problem, basic)
    for _ in 0..swaps_per_inverse {
      leaving = try basis.swap_in(entering, problem.columns[entering], is_first: entering == help)
      if leaving == help {
        return Set.of(basis.inverse.names.filter(name => variables.is_unknown(name)))
      }

      entering = variables.partner(leaving)
    }

    basic = basis.inverse.names.sorted()
  }

  none
}

fn Problem.new(rows: [Row]) -> Problem {
  variables = Variables.of(rows)
  var rng = random.new(1)  // The seed is fixed, so that a game always gives the same plan.
  var problem = Problem {
    columns: List.filled(variables.count(), Map()),
    constants: Map(),
    nudges: Map(),
  }

  for index, row in rows {
    // Each row is scaled so that its largest number is about 1.
    var bits = row.sum.constant.magnitude.bit_length()
    for _, coefficient in row.sum.terms { bits = max(bits, coefficient.magnitude.bit_length()) }
    for unknown, coefficient in row.sum.terms {
      entry = Approx.of_scaled(coefficient.neg(), bits)
      if not entry.is_zero() { problem.columns[unknown][index] = entry }
    }

    problem.columns[variables.sum(index)][index] = Approx.of(1.0)
    problem.constants[index] = Approx.of_scaled(row.sum.constant, bits)
    problem.nudges[index] = Approx.of(1.0 + rng.float())

    // With equal help, a game with a regular pattern, such as a duel, takes 100 times the swaps.
    if row.gets_help {
      problem.columns[variables.help()][index] = Approx.of(-1.0 - rng.float())
    }
  }

  problem
}

fn Basis.of(problem: Problem, basic: [Size]) -> Basis? {
  inverse = try Inverse.of(Map.of(basic, variable => (variable, problem.columns[variable])))
  Basis { values: inverse.times(problem.constants), nudges: inverse.times(problem.nudges), inverse }
}

// Returns the variable that leaves, which is the one that falls to 0 first as `entering` rises. In
// the first step, it's the one that rises to 0 last.
fn Basis.swap_in(edit self, entering: Size, column: Column, is_first: Bool) -> Size? {
  rates = @inverse.times(column)
  slot = try @tightest(if is_first { rates.map(rate => rate.neg()) } else { rates })
  leaving = @inverse.names[slot]
  @inverse.swap_in(slot, entering, rates)
  @inverse.catch_up(edit @values)
  @inverse.catch_up(edit @nudges)
  leaving
}

// Of the slots whose rates are above 0, the one with the least value for its rate.
fn Basis.tightest(self, rates: [Approx]) -> Size? {
  var tightest: Size? = none
  for slot, rate in rates {
    if rate.high <= 0.0 { continue }
    if tightest is some(best) {
      var lead = @values[best].mul(rate).sub(@values[slot].mul(rates[best]))
      if lead.is_zero() {
        lead = @nudges[best].mul(rate).sub(@nudges[slot].mul(rates[best]))
      }

      if lead.high <= 0.0 { continue }
    }

    tightest = slot
  }

  tightest
}

// Lemke's method, in exact arithmetic. complementarity.stet describes the problem that it solves.
//
// It starts with every unknown at 0, and with just enough help added to some of the sums that none
// is negative. It then swaps one variable at a time into the basis, which is the variables that
// may be above 0, until no help is needed.
//
// That's slow, so it first tries a guess at the last basis, which is nearly always right.
import big { Integer }
import ./complementarity { Row, Variables }
import ./guess
import ./linear { Sum }
import ./ratio { Ratio }

// At least one of the two is 0.
pub data Pair { unknown: Ratio, sum: Ratio }

// Says that `zero` is 0. No other equation has its basic variable.
data Equation { basic: Int, zero: Sum }

type Tableau { variables: Variables, equations: List<Equation> }

// The method can't solve every such problem, and returns none if it finds no way on.
pub fn solve(rows: [Row]) -> List<Pair>? {
  if guess.basic_unknowns(rows) is some(basic) and confirm(rows, basic) is some(pairs) {
    return pairs
  }

  search(rows)
}

// Finds the values that make these unknowns' sums 0, with every other unknown at 0. Returns none if
// that doesn't settle them, or makes any unknown or sum negative.
pub fn confirm(rows: [Row], basic: Set<Size>) -> List<Pair>? {
  var tableau = Tableau.new(rows), basis = copy basic
  for row in 0..rows.size {
    if not basic.has(row) { basis.add(tableau.variables.sum(row)) }
  }

  // All other variables are 0, and would only make the equations longer.
  for edit equation in tableau.equations { equation.zero.keep_only(basis) }

  // Each of the sums that are 0 gives way to an unknown. Taking the shortest first keeps them
  // short.
  var unsolved = basic.keys()
  while unsolved.find_min_by(index => tableau.equations[index].zero.terms.size) is some(at) {
    index = unsolved.swap_remove(at)
    _ = tableau.pivot(index, try tableau.equations[index].zero.terms.keys().first())
  }

  if tableau.equations.any(equation => equation.zero.constant.negative) { return none }
  tableau.pairs()
}

// The method itself, with no guess.
pub fn search(rows: [Row]) -> List<Pair>? {
  var tableau = Tableau.new(rows)
  if rows.all(row => not row.sum.constant.negative) { return tableau.pairs() }

  help = tableau.variables.help()
  var entering = help
  loop {
    leaving = tableau.pivot(try tableau.tightest(entering, is_first: entering == help), entering)
    if leaving == help { return tableau.pairs() }

    // Neither of a pair is in the basis now, so the other one may rise.
    entering = tableau.variables.partner(leaving)
  }
}

// A basic variable's coefficient is always negative, so it rises with the rest of its equation.
fn Tableau.new(rows: [Row]) -> Tableau {
  variables = Variables.of(rows)
  equations = List.filled_by(rows.size, index => {
    var zero = rows[index].sum
    zero.subtract(Sum.of_variable(variables.sum(index)))
    if rows[index].gets_help { zero.add(Sum.of_variable(variables.help())) }
    Equation { basic: variables.sum(index), zero }
  })

  Tableau { variables, equations }
}

// The equation whose basic variable falls to 0 first as `entering` rises. In the first step, it's
// the one that rises to 0 last.
fn Tableau.tightest(self, entering: Int, is_first: Bool) -> Size? {
  var tightest: Size? = none
  for index, equation in @equations {
    coefficient = equation.zero.terms.get(entering) else continue
    if not coefficient.negative and not is_first { continue }
    if tightest is some(best) and @is_tighter(@equations[best].zero, equation.zero, entering) {
      continue
    }

    tightest = index
  }

  tightest
}

// Ties are common, and could send the method around in circles. So they're broken as if each row's
// constant were a little larger, by an amount that dwarfs the next row's.
fn Tableau.is_tighter(self, first: Sum, second: Sum, entering: Int) -> Bool {
  (first_rate, second_rate) = (first.terms[entering].abs(), second.terms[entering].abs())
  by_constant = first.constant.mul(second_rate).compare(second.constant.mul(first_rate))
  if by_constant != 0 { return by_constant < 0 }

  // An equation has each of those amounts as many times as it subtracts that row's sum.
  sums = (first.terms.keys() + second.terms.keys()).filter(variable => @variables.is_sum(variable))
  for sum in sums.sorted() {
    by_sum =
      first.coefficient(sum).mul(second_rate).compare(second.coefficient(sum).mul(first_rate))
    if by_sum != 0 { return by_sum > 0 }
  }

  panic("no equation is a multiple of another")
}

// Makes `entering` this equation's basic variable, and returns the one that it replaces.
fn Tableau.pivot(edit self, index: Size, entering: Int) -> Int {
  var zero = Sum.zero()
  chosen = @equations[index].zero
  if chosen.terms[entering].negative { zero.add(chosen) } else { zero.subtract(chosen) }
  for at, edit equation in @equations {
    if at != index and equation.zero.terms.has(entering) { equation.zero.eliminate(entering, zero) }
  }

  replace(edit @equations[index], Equation { basic: entering, zero }).basic
}

fn Tableau.pairs(self) -> List<Pair> {
  var values = List.filled(@variables.count(), Ratio.of(0))
  for equation in @equations {
    values[equation.basic] =
      Ratio.new(equation.zero.constant, equation.zero.terms[equation.basic].neg())
  }

  List.filled_by(@equations.size, row => {
    Pair { unknown: values[row], sum: values[@variables.sum(row)] }
  })
}

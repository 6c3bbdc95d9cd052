import random

// Each line has a constant, and then a coefficient for each unknown.
fn rows_of(lines: [List<Int>]) -> List<Row> {
  lines.map(line => {
    var sum = Sum.of_constant(Integer.from_int(line[0]))
    for unknown, coefficient in line[1..] {
      sum.add_times(Sum.of_variable(unknown), Integer.from_int(coefficient))
    }

    Row { sum, gets_help: true }
  })
}

fn unknowns(lines: [List<Int>]) -> List<Ratio>? {
  (try solve(rows_of(lines))).map(pair => pair.unknown)
}

test "small problems have exact answers, or none" {
  expect unknowns([]) == List<Ratio>()
  expect unknowns([[2, -1]]) == [Ratio.of(0)]
  expect unknowns([[-5, 2, 1], [-6, 1, 2]]) == [Ratio.of(4, 3), Ratio.of(7, 3)]
  expect unknowns([[-1, -1]]) is none
}

// The method is known to solve any problem whose coefficients are all positive. With such small
// numbers, most steps have ties.
test "a problem with positive coefficients is solved, however many ties it has" (seed: Int) {
  var rng = random.new(seed)
  size = 1 + rng.below(8)
  lines: List<List<Int>> =
    List.filled_by(size, _ => [rng.below(3) - 2] + List.filled_by(size, _ => 1 + rng.below(3)))
  rows = rows_of(lines)
  expect_solves(solve(rows) else panic("{lines} wasn't solved"), lines)
  expect_solves(search(rows) else panic("{lines} wasn't solved without a guess"), lines)
  expect guess.basic_unknowns(rows) is some(basic) and confirm(rows, basic) is not none
}

test "any guess at all is refused, or gives a right answer" (seed: Int) {
  var rng = random.new(seed)
  lines = List.filled_by(4, _ => List.filled_by(5, _ => rng.below(5) - 2))
  for bits in 0..16 {
    var basic = Set<Size>()
    for unknown in 0..4 {
      if (bits >> unknown) % 2 == 1 { basic.add(unknown) }
    }

    if confirm(rows_of(lines), basic) is some(pairs) { expect_solves(pairs, lines) }
  }
}

test "a problem is still solved if rounding misleads the guess" {
  var sum = Sum.of_constant(Integer.from_int(-1).shl(1000))
  sum.add(Sum.of_variable(0))
  rows: List<Row> = [Row { sum, gets_help: true }]
  expect guess.basic_unknowns(rows) is none
  expect solve(rows) is some(pairs) and pairs[0].unknown.numerator == Integer.from_int(1).shl(1000)
}

fn expect_solves(pairs: [Pair], lines: [List<Int>]) {
  for index, pair in pairs {
    var sum = Ratio.of(lines[index][0])
    for at, other in pairs {
      sum = sum.add(other.unknown.mul(Ratio.of(lines[index][at + 1])))
    }

    expect pair.sum == sum and not sum.numerator.negative and not pair.unknown.numerator.negative
    expect pair.unknown.is_zero() or sum.is_zero()
  }
}

import random

// Each line has a constant, and then a coefficient for each unknown.
fn rows_of(lines: [List<Int>]) -> List<Row> {
  lines.map(line => {
    var sum = Sum.of_constant(Integer.from_int(line[0]))
    for unknown, coefficient in line[1..] {
      sum.add_times(Sum.of_variable(unknown), Integer.from_int(coefficient))
    }

    Row { sum, gets_help: true }
  })
}

fn unknowns(lines: [List<Int>]) -> List<Ratio>? {
  (try solve(rows_of(lines))).map(pair => pair.unknown)
}

test "small problems have exact answers, or none" {
  expect unknowns([]) == List<Ratio>()
  expect unknowns([[2, -1]]) == [Ratio.of(0)]
  expect unknowns([[-5, 2, 1], [-6, 1, 2]]) == [Ratio.of(4, 3), Ratio.of(7, 3)]
  expect unknowns([[-1, -1]]) is none
}

// The method is known to solve any problem whose coefficients are all positive. With such small
// numbers, most steps have ties.
test "a problem with positive coefficients is solved, however many ties it has" (seed: Int) {
  var rng = random.new(seed)
  size = 1 + rng.below(8)
  lines: List<List<Int>> =
    List.filled_by(size, _ => [rng.below(3) - 2] + List.filled_by(size, _ => 1 + rng.below(3)))
  pairs = solve(rows_of(lines)) else panic("{lines} wasn't solved")
  for index, pair in pairs {
    var sum = Ratio.of(lines[index][0])
    for at, other in pairs {
      sum = sum.add(other.unknown.mul(Ratio.of(lines[index][at + 1])))
    }

    expect pair.sum == sum and not sum.numerator.negative and not pair.unknown.numerator.negative
    expect pair.unknown.is_zero() or sum.is_zero()
  }
}

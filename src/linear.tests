fn sum_of(constant: Int, coefficients: [Int]) -> Sum {
  var sum = Sum.of_constant(Integer.from_int(constant))
  for variable, coefficient in coefficients {
    sum.add_times(Sum.of_variable(variable), Integer.from_int(coefficient))
  }

  sum
}

test "terms that cancel are dropped" {
  var sum = sum_of(1, [2, 0, 3])
  sum.subtract(sum_of(5, [2, 1]))
  expect sum == sum_of(-4, [0, -1, 3]) and sum.terms.size == 2
}

test "eliminating a variable keeps the sum's direction, and leaves no common factor" {
  var sum = sum_of(2, [4, 6, 0])
  sign = each(1, -1)
  sum.eliminate(0, sum_of(9 * sign, [6 * sign, 0, 3 * sign]))
  expect sum == sum_of(-2, [0, 3, -1])
}

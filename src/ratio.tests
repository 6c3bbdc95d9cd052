test "equal fractions are the same ratio" (top: i16, bottom: u16, factor: u16) {
  expect Ratio.of(Int(top) * (Int(factor) + 1), (Int(bottom) + 1) * (Int(factor) + 1))
    == Ratio.of(top, Int(bottom) + 1)
}

test "arithmetic is exact" (a: i16, b: u16, c: i16, d: u16) {
  (below_a, below_c) = (Int(b) + 1, Int(d) + 1)
  (first, second) = (Ratio.of(a, below_a), Ratio.of(c, below_c))
  expect first.add(second) == Ratio.of(a * below_c + c * below_a, below_a * below_c)
  expect first.mul(second) == Ratio.of(Int(a) * c, below_a * below_c)
  expect first.div(Ratio.of(below_c, 7)) == Ratio.of(7 * Int(a), below_a * below_c)
  expect first.max(second) == if a * below_c > c * below_a { first } else { second }
}

test "halves are rounded away from zero, and all else to the nearest" {
  expect Ratio.of(10_005, 10_000).to_fixed(3) == "1.001"
  expect Ratio.of(-10_005, 10_000).to_fixed(3) == "-1.001"
  expect Ratio.of(10_004_999, 10_000_000).to_fixed(3) == "1.000"
  expect Ratio.of(-2, 3).to_fixed(3) == "-0.667"
  expect Ratio.of(-99_995, 10_000).to_fixed(3) == "-10.000"
  expect Ratio.of(Int.max_value()).to_fixed(3) == "9223372036854775807.000"
}

test "nothing is written as a negative zero" {
  expect Ratio.of(each(0, -1, -4, 4), 10_000).to_fixed(3) == "0.000"
  expect Ratio.of(-5, 10_000).to_fixed(3) == "-0.001"
}

test "a percentage has one decimal" {
  expect [0, 1, 15, 16].map(top => Ratio.of(top, 16).to_percent())
    == ["0.0%", "6.3%", "93.8%", "100.0%"]
  expect Ratio.of(1_000_000, 1_000_001).to_percent() == "100.0%"
}

expect to_whole_numbers([Ratio.of(1, 4), Ratio.of(0), Ratio.of(-5, 6)])
  == [3, 0, -10].map(number => Integer.from_int(number))

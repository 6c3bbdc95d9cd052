fn scaled(number: Int) -> Approx { Approx.of_scaled(Integer.from_int(number), 64) }

test "differences and products match the exact ones" (a: Int, b: Int) {
  (first, second) = (Integer.from_int(a), Integer.from_int(b))
  expect scaled(a).sub(scaled(b)).high == Approx.of_scaled(first.sub(second), 64).high
  expect scaled(a).mul(scaled(b)).sub(Approx.of_scaled(first.mul(second), 128)).is_zero()
}

test "rounding error cancels to exactly 0" (a: Int, b: u32) {
  divisor = scaled(Int(b) + 1)
  expect scaled(a).mul(divisor.reciprocal()).mul(divisor).sub(scaled(a)).is_zero()
}

test "numbers differ even if an F64 couldn't tell them apart" {
  expect scaled(Int.max_value()).sub(scaled(Int.max_value() - 1)).high == scaled(1).high
}

test "a number of any size can be scaled" {
  expect Approx.of_scaled(Integer.from_int(-3).shl(5000), 5002).high == -0.75
  expect Approx.of_scaled(Integer.from_int(each(3, -3)), 5002).is_zero()
}

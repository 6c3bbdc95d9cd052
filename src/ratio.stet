// Exact fractions of any size, so that nothing is rounded until it's written out.
import big { Integer }

// It's kept in lowest terms, so `==` compares values.
pub type Ratio { pub readonly numerator: Integer, pub readonly denominator: Integer }
  claim @denominator.value() > 0

// Whether the ratio is `top` over `bottom`.
pub spec fn is_quotient(ratio: Ratio, top: Int, bottom: Int) -> Bool {
  ratio.numerator.value() * bottom == top * ratio.denominator.value()
}

pub fn Ratio.new(top: Integer, bottom: Integer) -> Ratio {
  require not bottom.negative and not bottom.is_zero()
  claim is_quotient(result, top.value(), bottom.value())

  factor = gcd(top, bottom)
  Ratio { numerator: divide_exactly(top, factor), denominator: divide_exactly(bottom, factor) }
}

pub fn Ratio.of(top: Int, bottom: Int = 1) -> Ratio {
  claim is_quotient(result, top, bottom)

  Ratio.new(Integer.from_int(top), Integer.from_int(bottom))
}

pub fn Ratio.is_zero(self) -> Bool { @numerator.is_zero() }

pub fn Ratio.add(self, other: Ratio) -> Ratio {
  claim is_quotient(
    result,
    @numerator.value() * other.denominator.value() + other.numerator.value() * @denominator.value(),
    @denominator.value() * other.denominator.value(),
  )

  top = @numerator.mul(other.denominator).add(other.numerator.mul(@denominator))
  Ratio.new(top, @denominator.mul(other.denominator))
}

pub fn Ratio.mul(self, other: Ratio) -> Ratio {
  claim is_quotient(
    result,
    @numerator.value() * other.numerator.value(),
    @denominator.value() * other.denominator.value(),
  )

  Ratio.new(@numerator.mul(other.numerator), @denominator.mul(other.denominator))
}

pub fn Ratio.div(self, positive: Ratio) -> Ratio {
  claim is_quotient(
    result,
    @numerator.value() * positive.denominator.value(),
    @denominator.value() * positive.numerator.value(),
  )

  Ratio.new(@numerator.mul(positive.denominator), @denominator.mul(positive.numerator))
}

pub fn Ratio.is_less_than(self, other: Ratio) -> Bool {
  @numerator.mul(other.denominator).compare(other.numerator.mul(@denominator)) < 0
}

pub fn Ratio.max(self, other: Ratio) -> Ratio {
  if @is_less_than(other) { other } else { self }
}

// Rounds halves away from zero. A ratio that rounds to zero has no sign.
pub fn Ratio.to_fixed(self, places: Size) -> Text {
  rounded = @times_rounded(10.pow(places))
  digits = rounded.magnitude.decimal().pad_start(places + 1, '0')
  point = digits.size - places
  "{if rounded.negative { "-" } else { "" }}{digits[..point]}.{digits[point..]}"
}

pub fn Ratio.to_percent(self) -> Text {
  Ratio.new(@numerator.mul_int(100), @denominator).to_fixed(1) + "%"
}

fn Ratio.times_rounded(self, scale: Int) -> Integer {
  // It's off by at most a half, and by just a half only if that's away from zero.
  spec exact = @numerator.value() * scale
  spec error = 2 * (result.value() * @denominator.value() - exact)
  claim -@denominator.value() <= error <= @denominator.value()
  claim (if error == @denominator.value() { exact > 0 })
    and if error == -@denominator.value() { exact < 0 }

  @numerator.mul_int(scale).div_rounded(@denominator, :half_up) else panic("no denominator is 0")
}

// Multiplies them all by the least number that makes them whole.
pub fn to_whole_numbers(ratios: [Ratio]) -> List<Integer> {
  var scale = Integer.from_int(1)
  for ratio in ratios {
    scale = scale.mul(divide_exactly(ratio.denominator, gcd(scale, ratio.denominator)))
  }

  ratios.map(ratio => ratio.numerator.mul(divide_exactly(scale, ratio.denominator)))
}

pub fn gcd(first: Integer, second: Integer) -> Integer {
  claim result.value() >= 0

  first.magnitude.gcd(second.magnitude).to_integer()
}

pub fn divide_exactly(number: Integer, factor: Integer) -> Integer {
  claim result.value() * factor.value() == number.value()

  division = number.div_rem_truncated(factor) else panic("no factor is 0")
  if not division.remainder.is_zero() { panic("a factor leaves no remainder") }
  division.quotient
}

// Rounded numbers with about 31 digits, which are far quicker than exact fractions. An F64's 16
// digits are too few once scores have six decimals, or odds are a million to one.
import big { Integer }

// A sum that's this small beside its terms is taken for rounding error.
const noise = 1e-20

// The number is `high + low`, where `low` is what rounding left out of `high`. This is known as a
// double-double.
pub type Approx { pub readonly high: F64, low: F64 }

pub fn Approx.of(number: F64) -> Approx { Approx { high: number, low: 0.0 } }

// The number over 2 to the power `bits`. The number itself may be too large for any F64.
pub fn Approx.of_scaled(number: Integer, bits: Size) -> Approx {
  require number.magnitude.bit_length() <= bits

  scaled = Integer.from_sign_and_magnitude(number.negative, number.magnitude.shl(512).shr(bits))
  high = scaled.to_float() else panic("an F64 can hold 512 bits")
  rest = scaled.sub(Integer.from_float(high) else panic("it's finite"))
  low = rest.to_float() else panic("the rest is smaller")
  Approx { high, low }.mul(Approx.of(0.5.powi(512)))
}

pub fn Approx.is_zero(self) -> Bool { @high == 0.0 }

pub fn Approx.neg(self) -> Approx { Approx { high: -@high, low: -@low } }

// Numbers that differ only by rounding error give exactly 0.
pub fn Approx.sub(self, other: Approx) -> Approx {
  high = @high - other.high
  taken = @high - high
  lost = (@high - (high + taken)) + (taken - other.high)
  difference = of_sum(high, lost + (@low - other.low))
  if difference.high.abs() <= noise * @high.abs() { Approx.of(0.0) } else { difference }
}

pub fn Approx.mul(self, other: Approx) -> Approx {
  high = @high * other.high
  of_sum(high, @high.mul_add(other.high, -high) + (@high * other.low + @low * other.high))
}

pub fn Approx.reciprocal(self) -> Approx {
  high = 1.0 / @high
  of_sum(high, high * (high.mul_add(-@high, 1.0) - high * @low))
}

fn of_sum(large: F64, small: F64) -> Approx {
  high = large + small
  Approx { high, low: small - (high - large) }
}

// Sums such as 3 + 2x - 5y, with whole coefficients of any size.
import big { Integer }
import ./ratio { divide_exactly, gcd }

// `terms` has each variable's coefficient, unless that's 0.
pub type Sum { pub readonly constant: Integer, pub readonly terms: Map<Int, Integer> }

pub fn Sum.of_constant(take constant: Integer) -> Sum { Sum { constant, terms: Map() } }

pub fn Sum.zero() -> Sum { Sum.of_constant(Integer.from_int(0)) }

pub fn Sum.of_variable(variable: Int) -> Sum {
  Sum { constant: Integer.from_int(0), terms: Map.of_pairs([(variable, Integer.from_int(1))]) }
}

pub fn Sum.coefficient(self, variable: Int) -> Integer {
  @terms.get(variable) else Integer.from_int(0)
}

// Leaves what the sum is if all other variables are 0.
pub fn Sum.keep_only(edit self, variables: Set<Size>) {
  @terms.retain((variable, _) => variables.has(variable))
}

pub fn Sum.add(edit self, other: Sum) { @add_times(other, Integer.from_int(1)) }

pub fn Sum.subtract(edit self, other: Sum) { @add_times(other, Integer.from_int(-1)) }

pub fn Sum.add_times(edit self, other: Sum, factor: Integer) {
  @constant = @constant.add(other.constant.mul(factor))
  for variable, coefficient in other.terms {
    added = coefficient.mul(factor)
    total = if @terms.get(variable) is some(had) { had.add(added) } else { added }
    if total.is_zero() { _ = @terms.swap_remove(variable) } else { @terms[variable] = total }
  }
}

// Multiplies by a positive number, and adds whatever multiple of `other` cancels this variable.
// Any common factor is then divided out, or the numbers would double in length every time.
pub fn Sum.eliminate(edit self, variable: Int, other: Sum) {
  (mine, theirs) = (@coefficient(variable), other.coefficient(variable))
  shared = gcd(mine, theirs)
  scale = divide_exactly(theirs.abs(), shared)
  @update(number => number.mul(scale))
  @add_times(other, divide_exactly(mine, shared).mul_int(-theirs.sign()))

  var factor = @constant
  for _, coefficient in @terms {
    factor = gcd(coefficient, factor)
    if factor.to_int() == 1 { return }
  }

  if not factor.is_zero() { @update(number => divide_exactly(number, factor)) }
}

fn Sum.update(edit self, change: fn(Integer) -> Integer) {
  @constant = change(@constant)
  for _, edit coefficient in @terms { coefficient = change(coefficient) }
}

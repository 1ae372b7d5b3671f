// Arithmetic on whole numbers of any size. A handful of rows that are each split in their own way
// is enough for their common denominator to outgrow 64 bits.

import big { Integer }

pub fn one() -> Integer { Integer.from_int(1) }

pub fn gcd(a: Integer, b: Integer) -> Integer {
  claim result.value() >= 0

  a.magnitude.gcd(b.magnitude).to_integer()
}

pub fn lcm(a: Integer, b: Integer) -> Integer {
  claim if a.value() > 0 and b.value() > 0 { result.value() > 0 }

  a.mul(exact_quotient(b, gcd(a, b)))
}

// Divides by a number that's known to be a factor. It panics if it would have to round.
pub fn exact_quotient(number: Integer, factor: Integer) -> Integer {
  claim factor.value() != 0 and result.value() * factor.value() == number.value()
  claim if number.value() > 0 and factor.value() >= 0 { result.value() > 0 }

  division = number.div_rem_floor(factor) else panic("a factor is never 0")
  if not division.remainder.is_zero() { panic("a factor leaves no remainder") }
  division.quotient
}

// Exact fractions, which share no arithmetic with the package.

import big { Integer }

// Always in lowest terms, so that == compares values.
pub data Fraction { top: Integer, bottom: Integer }

pub fn fraction(top: Integer, bottom: Integer) -> Fraction {
  common = top.magnitude.gcd(bottom.magnitude).to_integer()
  lowered_top = top.div_rem_floor(common) else panic("no denominator")
  lowered_bottom = bottom.div_rem_floor(common) else panic("no denominator")
  Fraction { top: lowered_top.quotient, bottom: lowered_bottom.quotient }
}

pub fn whole(n: Int) -> Fraction { fraction(Integer.from_int(n), Integer.from_int(1)) }

pub fn of(n: Integer) -> Fraction { fraction(n, Integer.from_int(1)) }

pub fn Fraction.plus(self, other: Fraction) -> Fraction {
  fraction(@top.mul(other.bottom).add(other.top.mul(@bottom)), @bottom.mul(other.bottom))
}

pub fn Fraction.minus(self, other: Fraction) -> Fraction { @plus(other.times(whole(-1))) }

pub fn Fraction.times(self, other: Fraction) -> Fraction {
  fraction(@top.mul(other.top), @bottom.mul(other.bottom))
}

pub fn Fraction.over(self, other: Fraction) -> Fraction {
  fraction(@top.mul(other.bottom), @bottom.mul(other.top))
}

pub fn Fraction.is_below(self, other: Fraction) -> Bool {
  @top.mul(other.bottom).compare(other.top.mul(@bottom)) < 0
}

pub fn total(sizes: [Fraction]) -> Fraction {
  var sum = whole(0)
  for size in sizes { sum = sum.plus(size) }
  sum
}

pub fn larger(a: Fraction, b: Fraction) -> Fraction {
  if a.is_below(b) { b } else { a }
}

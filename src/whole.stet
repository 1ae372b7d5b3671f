// Arithmetic on whole numbers of any size. A handful of rows that are each split in their own way
// is enough for their common denominator to outgrow 64 bits.

part proofs/whole

import big { Integer }

pub spec fn divides(factor: Int, number: Int) -> Bool { factor > 0 and number % factor == 0 }

// It lets a claim range over numbers of any size, where a plain Int would only have 64 bits.
pub spec data Factor { value: Int }

pub fn zero() -> Integer { Integer.from_int(0) }
pub fn one() -> Integer { Integer.from_int(1) }

pub fn sum(numbers: [Integer]) -> Integer {
  claim result.value() == numbers.sum(number => number.value())

  var total = zero()
  for number in numbers { total = total.add(number) }
  total
}

pub fn larger_of(take a: Integer, take b: Integer) -> Integer {
  if a.compare(b) >= 0 { a } else { b }
}

// This is Euclid's algorithm. `big` has one too, but nothing is proved about its result.
pub fn gcd(a: Integer, b: Integer) -> Integer {
  proved require a.value() >= 0, b.value() > 0
  claim terminates
  claim divides(result.value(), a.value()) and divides(result.value(), b.value())
  claim every factor: Factor {
    if divides(factor.value, a.value()) and divides(factor.value, b.value()) {
      divides(factor.value, result.value())
    }
  }

  // Most layouts only need small numbers, which are quicker as Ints.
  if a.to_int() is some(first) and b.to_int() is some(second) {
    return Integer.from_int(first.gcd(second))
  }

  var larger = copy b.magnitude, smaller = copy a.magnitude
  while larger.div_rem(smaller) is some(division) {
    invariant larger.value() > 0
    invariant have_same_factors(larger.value(), smaller.value(), a.value(), b.value())
    decreases smaller.value()

    proof euclid_step(larger.value(), smaller.value())
    larger = replace(edit smaller, division.remainder)
  }

  larger.to_integer()
}

// No number above 1 divides them all.
pub spec fn are_in_lowest_terms(numbers: [Integer]) -> Bool {
  every factor: Factor {
    if divides_all(factor.value, numbers) { factor.value == 1 }
  }
}

spec fn divides_all(factor: Int, numbers: [Integer]) -> Bool {
  factor > 0 and every number in numbers { divides(factor, number.value()) }
}

// Divides the numbers by the greatest one that divides them all.
pub fn in_lowest_terms(numbers: [Integer]) -> List<Integer> {
  proved require any number in numbers { number.value() != 0 }
  claim result.size == numbers.size and are_in_lowest_terms(result)
  claim any factor: Factor { are_multiples(numbers, factor.value, result) }

  common = common_factor(numbers)
  quotients = numbers.map(number => exact_quotient(number, common))
  proof quotients_are_in_lowest_terms(quotients, common.value(), numbers)
  quotients
}

pub spec fn are_multiples(numbers: [Integer], factor: Int, quotients: [Integer]) -> Bool {
  factor > 0
    and quotients.size == numbers.size
    and every i in 0..numbers.size { quotients[i].value() * factor == numbers[i].value() }
}

// Returns the greatest number that divides them all.
fn common_factor(numbers: [Integer]) -> Integer {
  proved require any number in numbers { number.value() != 0 }
  claim is_greatest_factor(result.value(), numbers)

  var common = zero()
  for at, number in numbers {
    invariant if common.value() == 0 {
      every done in numbers[..at] { done.value() == 0 }
    } else {
      is_greatest_factor(common.value(), numbers[..at])
    }

    if not number.is_zero() { common = gcd(common, number.abs()) }
  }

  common
}

spec fn is_greatest_factor(common: Int, numbers: [Integer]) -> Bool {
  divides_all(common, numbers) and every factor: Factor {
    if divides_all(factor.value, numbers) { divides(factor.value, common) }
  }
}

pub fn lcm(a: Integer, b: Integer) -> Integer {
  proved require a.value() > 0, b.value() > 0
  claim result.value() > 0
  claim divides(a.value(), result.value()) and divides(b.value(), result.value())

  common = gcd(a, b)
  rest = exact_quotient(b, common)
  a.mul(rest)
}

// Divides by a number that every caller has proved to be a factor, so it never has to round.
pub fn exact_quotient(number: Integer, factor: Integer) -> Integer {
  proved require divides(factor.value(), number.value())
  claim never panics except ["deep recursion"]
  claim result.value() * factor.value() == number.value()
  claim (result.value() > 0) == (number.value() > 0)
  claim (result.value() < 0) == (number.value() < 0)

  if number.is_zero() { return zero() }

  division = number.div_rem_floor(factor) else panic("a factor is never 0")
  if not division.remainder.is_zero() { panic("a factor leaves no remainder") }
  division.quotient
}

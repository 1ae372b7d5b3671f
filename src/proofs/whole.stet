// Lemmas about factors.

part of whole

pub proof fn divides_product(a: Int, b: Int) {
  require a > 0, b > 0
  claim divides(a, a * b) and a * b / a == b

  division_is_unique(a * b, a, b, 0)
}

proof fn remainder_keeps_factor(factor: Int, a: Int, b: Int) {
  require a >= 0, b > 0, divides(factor, b)
  claim divides(factor, a) == divides(factor, a % b)

  division_is_unique(a, factor, a / b * (b / factor) + a % b / factor, a % b % factor)
}

pub proof fn divides_through(a: Int, b: Int, c: Int) {
  require divides(a, b), divides(b, c), c >= 0
  claim divides(a, c)

  remainder_keeps_factor(a, c, b)
}

pub proof fn scaled_factor(factor: Int, number: Int, scale: Int) {
  require divides(factor, number), number >= 0, scale > 0
  claim divides(factor * scale, number * scale)

  division_is_unique(number * scale, factor * scale, number / factor, 0)
}

pub proof fn quotients_divide(factor: Int, a: Int, b: Int) {
  require divides(factor, a), divides(a, b), b > 0
  claim divides(a / factor, b / factor) and b / factor > 0

  division_is_unique(b, factor, a / factor * (b / a), 0)
  divides_product(a / factor, b / a)
}

spec fn have_same_factors(a: Int, b: Int, c: Int, d: Int) -> Bool {
  every factor: Factor {
    (divides(factor.value, a) and divides(factor.value, b))
      == (divides(factor.value, c) and divides(factor.value, d))
  }
}

proof fn euclid_step(a: Int, b: Int) {
  require a >= 0, b > 0
  claim have_same_factors(a, b, b, a % b)

  prove every factor: Factor {
    if divides(factor.value, b) { divides(factor.value, a) == divides(factor.value, a % b) }
  } by {
    remainder_keeps_factor(factor.value, a, b)
  }
}

// Dividing numbers by their greatest common factor leaves them with no other.
pub proof fn quotients_are_in_lowest_terms(quotients: [Integer], common: Int, numbers: [Integer]) {
  require is_greatest_factor(common, numbers), quotients.size == numbers.size
  require every i in 0..numbers.size {
    quotients[i].value() > 0 and quotients[i].value() * common == numbers[i].value()
  }

  claim are_in_lowest_terms(quotients)

  prove every factor: Factor {
    if divides_all(factor.value, quotients) { factor.value == 1 }
  } by {
    spec greater = Factor { value: factor.value * common }
    prove every i in 0..numbers.size { divides(greater.value, numbers[i].value()) } by {
      scaled_factor(factor.value, quotients[i].value(), common)
    }

    prove divides_all(greater.value, numbers)
    prove divides(greater.value, common)
  }
}

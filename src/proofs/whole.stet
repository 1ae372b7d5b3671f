// Lemmas about factors.

part of whole

pub proof fn divides_product(a: Int, b: Int) {
  require a > 0
  claim divides(a, a * b) and a * b / a == b
}

pub proof fn quotients_divide(factor: Int, a: Int, b: Int) {
  require divides(factor, a), divides(a, b), b > 0
  claim divides(a / factor, b / factor) and b / factor > 0
}

spec fn have_same_factors(a: Int, b: Int, c: Int, d: Int) -> Bool {
  every factor: Factor {
    (divides(factor.value, a) and divides(factor.value, b))
      == (divides(factor.value, c) and divides(factor.value, d))
  }
}

proof fn euclid_step(a: Int, b: Int) {
  require a >= 0, b > 0
  claim have_same_factors(a, b, b, a % b)
}

// Dividing numbers by their greatest common factor leaves them with no other.
proof fn quotients_are_in_lowest_terms(quotients: [Integer], common: Int, numbers: [Integer]) {
  require is_greatest_factor(common, numbers), are_multiples(numbers, common, quotients)
  claim are_in_lowest_terms(quotients)

  prove every factor: Factor {
    if divides_all(factor.value, quotients) { factor.value == 1 }
  } by {
    // Otherwise this would be a greater common factor.
    spec greater = Factor { value: factor.value * common }
    prove every i in 0..numbers.size { divides(greater.value, numbers[i].value()) }
  }
}

// A factor of two numbers divides any sum of their multiples, and can be taken out of it.
pub proof fn divides_combination(factor: Int, a: Int, times_a: Int, b: Int, times_b: Int) {
  require divides(factor, a), divides(factor, b)
  claim divides(factor, a * times_a + b * times_b)
  claim (a * times_a + b * times_b) / factor == a / factor * times_a + b / factor * times_b
}

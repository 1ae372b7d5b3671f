type Positive = Int where it >= 1

test "the greatest common divisor agrees with big's, on both sides of 64 bits" (
  a: Positive,
  b: Positive,
  common: Positive,
) {
  first = Integer.from_int(a).pow(each(1, 3)).mul_int(common)
  second = Integer.from_int(b).pow(each(1, 2)).mul_int(common)
  expect gcd(first, second) == first.magnitude.gcd(second.magnitude).to_integer()
}

expect common_factor([12, 30, 8].map(n => Integer.from_int(n))).to_int() == 2
expect common_factor([Integer.from_int(7)]).to_int() == 7

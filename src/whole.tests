type Positive = Int where it >= 1

test "the greatest common divisor agrees with big's, on both sides of 64 bits" (
  a: Positive,
  b: Positive,
  common: Positive,
) {
  first = Integer.from_int(a).pow(each(1, 3)).mul_int(common)
  second = Integer.from_int(b).pow(each(1, 2)).mul_int(common)
  expect gcd(first, second) == first.magnitude.gcd(second.magnitude).to_integer()
}

expect common_factor([12, 30, 8].map(n => Integer.from_int(n))).to_int() == 2
expect common_factor([Integer.from_int(7)]).to_int() == 7

fn lowered(numbers: [Int]) -> Text { "{in_lowest_terms(numbers.map(n => Integer.from_int(n)))}" }

expect lowered([0, 30, 10]) == "[0, 3, 1]"
expect lowered([-12, 0, 8]) == "[-3, 0, 2]"
expect lowered([Int.min_value(), 0]) == "[-1, 0]"

fn from_limbs(is_negative: Bool, limbs: [u64]) -> Integer {
  Integer.from_sign_and_magnitude(is_negative, big.Nat.from_limbs(limbs))
}

test "long multiplication agrees with the library's" (
  a: List<u64>,
  b: List<u64>,
  signs: [Bool; 2],
) {
  (left, right) = (from_limbs(signs[0], a), from_limbs(signs[1], b))
  expect product(left, right) == left.mul(right)
}

test "rounding down agrees with the library's" (a: List<u64>, b: List<u64>, is_negative: Bool) {
  (numerator, denominator) = (from_limbs(is_negative, a), from_limbs(false, b).add_int(1))
  expect Fraction { numerator, denominator }.rounded_down()
    == numerator.div_rem_floor(denominator)?.quotient.to_i128()
}

test "thirds add up exactly" {
  whole = Fraction.zero().plus(1, 1, 3).plus(2, 1, 3)
  expect whole.compare(Fraction.zero().plus_whole(1)) == 0
  expect whole.times(100).over(3).rounded_down() == 33
  expect whole.times(-100).over(3).rounded_down() == -34
  expect whole.is_above(999, 1000) and not whole.is_above(1000, 1000)
}

test "the ends of an i128 are given, and nothing beyond them" {
  lowest = Fraction.zero().plus_whole(i128.min_value())
  highest = Fraction.zero().plus_whole(i128.max_value())
  expect lowest.rounded_down() == i128.min_value()
  expect lowest.plus(1, -1, 3).rounded_down() is none
  expect highest.plus(1, 2, 3).rounded_down() == i128.max_value()
  expect highest.plus_whole(1).rounded_down() is none
}

// Exact fractions of any size. A sum of percentages outgrows an i128 after a few categories.

import big { Integer }
import ./meaning { Rational }

// It isn't kept in its lowest terms.
pub data Fraction { numerator: Integer, denominator: Integer }

pub spec fn Fraction.exact(self) -> Rational {
  Rational { numerator: @numerator.value(), denominator: @denominator.value() }
}

// It has the sign of `a` minus `b`, if their denominators are positive.
pub spec fn lead(a: Rational, b: Rational) -> Int {
  a.numerator * b.denominator - b.numerator * a.denominator
}

pub fn Fraction.zero() -> Fraction {
  Fraction { numerator: Integer.from_int(0), denominator: Integer.from_int(1) }
}

// Adds `weight` times `earned` over `possible`.
pub fn Fraction.plus(self, weight: Int, earned: Int, possible: Int) -> Fraction {
  Fraction {
    numerator: @numerator.mul_int(possible).add(@denominator.mul_int(weight).mul_int(earned)),
    denominator: @denominator.mul_int(possible),
  }
}

pub fn Fraction.plus_whole(self, whole: i128) -> Fraction {
  Fraction { ..self, numerator: @numerator.add(product(@denominator, Integer.from_i128(whole))) }
}

pub fn Fraction.times(self, factor: Int) -> Fraction {
  Fraction { ..self, numerator: @numerator.mul_int(factor) }
}

pub fn Fraction.over(self, divisor: i128) -> Fraction {
  Fraction { ..self, denominator: product(@denominator, Integer.from_i128(divisor)) }
}

pub fn Fraction.is_above(self, earned: Int, possible: Int) -> Bool {
  @numerator.mul_int(possible).compare(@denominator.mul_int(earned)) > 0
}

// Returns -1, 0 or 1, as this is less than, equal to or greater than `other`.
pub fn Fraction.compare(self, other: Fraction) -> Int {
  claim (result > 0) == (lead(@exact(), other.exact()) > 0)
  claim (result == 0) == (lead(@exact(), other.exact()) == 0)

  product(@numerator, other.denominator).compare(product(other.numerator, @denominator))
}

// Returns none if the answer doesn't fit in an i128.
pub fn Fraction.rounded_down(self) -> i128? {
  proved require @denominator.value() > 0
  spec floor = @numerator.value().floor_div(@denominator.value())
  claim if result is some(whole) { whole == floor } else { not (-(1 << 127) <= floor < 1 << 127) }

  division = try @numerator.magnitude.long_div_rem(@denominator.magnitude)
  whole = division.quotient.to_integer()
  if not @numerator.negative { return whole.to_i128() }
  whole.neg().sub_int(if division.remainder.is_zero() { 0 } else { 1 }).to_i128()
}

// Long multiplication. `Integer.mul` recurses, as `div_rem_floor` does, so a caller of either can't
// be proved never to panic.
fn product(a: Integer, b: Integer) -> Integer {
  claim result.value() == a.value() * b.value()

  var sum = Integer.from_int(0), left = copy b.magnitude
  var shifted = if b.negative { a.neg() } else { copy a }
  while not left.is_zero() {
    invariant sum.value() + shifted.value() * left.value() == a.value() * b.value()
    decreases left.value()

    digit = left.low_bits(62).to_u64() else panic("62 bits fit in a u64")
    sum = sum.add(shifted.mul_int(Int(digit)))
    shifted = shifted.shl(62)
    left = left.shr(62)
  }

  sum
}

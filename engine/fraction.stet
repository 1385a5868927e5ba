// The exact fractions that callers get as answers.

import big { Integer }
import ./slope { Slope }

// A fraction in lowest terms, with a positive denominator. Its parts are big integers, because
// those of the mean of two slopes can take 129 bits.
pub type Fraction { pub readonly numerator: Integer, pub readonly denominator: Integer }

pub Fraction is Equal

// Prints as "-3/4", or as "5" if it's a whole number.
Fraction is Shown {
  fn text(self) -> Text {
    if @denominator.to_int() == 1 { "{@numerator}" } else { "{@numerator}/{@denominator}" }
  }
}

// Returns the nearest float.
pub fn Fraction.to_float(self) -> F64 {
  @numerator.divide_to_float(@denominator) else panic("a slope is within a float's range")
}

pub fn of_slope(slope: Slope) -> Fraction {
  require slope.run > 0

  rise = if slope.is_falling { -i128(slope.rise) } else { i128(slope.rise) }
  in_lowest_terms(Integer.from_i128(rise), Integer.from_i128(slope.run))
}

pub fn mean(a: Fraction, b: Fraction) -> Fraction {
  numerator = a.numerator.mul(b.denominator).add(b.numerator.mul(a.denominator))
  in_lowest_terms(numerator, a.denominator.mul(b.denominator).mul_int(2))
}

fn in_lowest_terms(numerator: Integer, denominator: Integer) -> Fraction {
  common = numerator.magnitude.gcd(denominator.magnitude).to_integer()
  Fraction { numerator: quotient(numerator, common), denominator: quotient(denominator, common) }
}

fn quotient(multiple: Integer, factor: Integer) -> Integer {
  division = multiple.div_rem_truncated(factor) else panic("a denominator's factor isn't zero")
  division.quotient
}

// The exact fractions that callers get as answers.

import big { Integer }
import ./divisors { is_coprime }
import ./slope { Slope }

const max_places = 100

// A fraction in lowest terms, with a positive denominator. Its parts are big integers, because
// those of the mean of two slopes can take 129 bits, and those of a trend line's values more.
pub type Fraction { pub readonly numerator: Integer, pub readonly denominator: Integer }
  claim @denominator.value() > 0 and is_coprime(@numerator.value().abs(), @denominator.value())

pub spec fn Fraction.rise(self) -> Int { @numerator.value() }
pub spec fn Fraction.run(self) -> Int { @denominator.value() }

pub spec fn Fraction.is_ratio(self, top: Int, bottom: Int) -> Bool {
  @rise() * bottom == top * @run()
}

pub spec fn is_value_of(fraction: Fraction, slope: Slope) -> Bool {
  fraction.rise() * slope.run == slope.signed_rise() * fraction.run()
}

pub spec fn Fraction.is_mean_of(self, a: Fraction, b: Fraction) -> Bool {
  @rise() * (2 * a.run() * b.run()) == (a.rise() * b.run() + b.rise() * a.run()) * @run()
}

pub Fraction is Equal

// Prints as "-3/4", or as "5" if it's a whole number.
Fraction is Shown {
  fn text(self) -> Text {
    if @denominator.to_int() == 1 { "{@numerator}" } else { "{@numerator}/{@denominator}" }
  }
}

// Returns the nearest float.
pub fn Fraction.to_float(self) -> F64 {
  @numerator.divide_to_float(@denominator) else panic("every answer is within a float's range")
}

// Writes the nearest decimal with exactly that many places, such as "-0.75". A tie goes to the even
// digit. It's none unless `places` is from 0 to 100.
pub fn Fraction.to_decimal(self, places: Int) -> Text? {
  claim (result is not none) == (0 <= places <= 100)

  if places < 0 or places > max_places { return none }

  units = @numerator.mul(Integer.from_int(10).pow(places)).div_rounded(@denominator, :half_even)
    else panic("the denominator isn't zero")
  sign = if units.negative { "-" } else { "" }
  digits = units.magnitude.decimal().pad_start(places + 1, '0')
  point = digits.size - places
  if places == 0 { "{sign}{digits}" } else { "{sign}{digits[..point]}.{digits[point..]}" }
}

pub fn of_slope(slope: Slope) -> Fraction {
  require slope.run > 0
  claim is_value_of(result, slope)
  claim terminates
  claim never panics except ["deep recursion"]

  rise = if slope.is_falling { -i128(slope.rise) } else { i128(slope.rise) }
  in_lowest_terms(Integer.from_i128(rise), Integer.from_i128(slope.run))
}

pub fn mean(a: Fraction, b: Fraction) -> Fraction {
  claim result.is_mean_of(a, b)
  claim terminates
  claim never panics except ["deep recursion"]

  numerator = a.numerator.mul(b.denominator).add(b.numerator.mul(a.denominator))
  in_lowest_terms(numerator, a.denominator.mul(b.denominator).mul_int(2))
}

internal fn in_lowest_terms(numerator: Integer, denominator: Integer) -> Fraction {
  proved require denominator.value() > 0
  claim result.rise() * denominator.value() == numerator.value() * result.run()

  (top, bottom) = divisors.reduce(numerator.magnitude, denominator.magnitude)
  Fraction {
    numerator: Integer.from_sign_and_magnitude(numerator.negative, top),
    denominator: bottom.to_integer(),
  }
}

// So `==` compares fractions by their values.
pub proof fn equals_by_value(a: Fraction, b: Fraction) {
  require a.rise() * b.run() == b.rise() * a.run()
  claim a == b

  divisors.lowest_terms_are_unique(a.rise().abs(), a.run(), b.rise().abs(), b.run())
  a.numerator.equals_by_value(b.numerator)
  a.denominator.equals_by_value(b.denominator)
}

pub proof fn one_mean(mean: Fraction, other: Fraction, a: Fraction, b: Fraction) {
  require mean.is_mean_of(a, b), other.is_mean_of(a, b)
  claim mean == other

  (rise, run) = (a.rise() * b.run() + b.rise() * a.run(), 2 * a.run() * b.run())
  slope.cross_products_chain(mean.rise(), mean.run(), rise, run, other.rise(), other.run())
  slope.cross_products_chain(other.rise(), other.run(), rise, run, mean.rise(), mean.run())
  equals_by_value(mean, other)
}

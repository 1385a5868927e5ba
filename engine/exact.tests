// Exact arithmetic on floats, for the tests of the quick search's error bounds.

import big { Integer }
import ./slope { Observation }

// Returns a float times 2^256, which is a whole number for any that the search works with.
pub fn scaled(number: F64) -> Integer {
  Integer.from_float(number * 2.0.powi(256)) else panic("the search's floats are finite")
}

// Returns how much higher b is than a above a line that falls by `steepness`, times 2^256. Prices
// are upside down if `sign` is -1.
pub fn gap(a: Observation, b: Observation, sign: F64, steepness: Integer) -> Integer {
  by_price = Integer.from_int(b.price).sub_int(a.price).mul(scaled(sign))
  by_price.add(Integer.from_int(b.time).sub_int(a.time).mul(steepness))
}

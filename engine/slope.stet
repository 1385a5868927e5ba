// Observations, and the exact slope between two of them.

import u128

// A price at a time. Each is a whole number of any unit, such as cents and milliseconds.
pub data Observation { time: Int, price: Int }

pub spec fn has_slope(a: Observation, b: Observation) -> Bool { a.time != b.time }
pub spec fn share_time(a: Observation, b: Observation) -> Bool { a.time == b.time }

// The fraction rise / run, negated if it's falling. It isn't reduced, so compare two by `is_below`
// and not by `==`. The sign is kept apart because the difference of two Ints takes 65 bits.
pub data Slope { is_falling: Bool, rise: u64, run: u64 } where rise > 0 or not is_falling

// The two vertical slopes, which lie below and above those of all pairs.
pub const straight_down = Slope { is_falling: true, rise: 1, run: 0 }
pub const straight_up = Slope { is_falling: false, rise: 1, run: 0 }

pub spec fn Slope.signed_rise(self) -> Int {
  if @is_falling { -Int(@rise) } else { Int(@rise) }
}

// Returns the slope of the line through two observations, given in either order.
pub fn Slope.between(a: Observation, b: Observation) -> Slope {
  require a.time != b.time
  claim result.run == (b.time - a.time).abs()
  claim result.signed_rise() == if a.time < b.time { b.price - a.price } else { a.price - b.price }

  Slope {
    is_falling: (a.price != b.price) & ((a.time < b.time) != (a.price < b.price)),
    rise: distance(a.price, b.price),
    run: distance(a.time, b.time),
  }
}

pub fn Slope.is_below(self, other: Slope) -> Bool {
  claim if @run > 0 and other.run > 0 {
    result == (@signed_rise() * other.run < other.signed_rise() * @run)
  }

  if @is_falling != other.is_falling { return @is_falling }
  mine = u128.mul_wide(@rise, other.run)
  theirs = u128.mul_wide(other.rise, @run)
  if @is_falling { theirs.less(mine) } else { mine.less(theirs) }
}

pub fn distance(a: Int, b: Int) -> u64 {
  claim result == (a - b).abs()

  u64(i128(max(a, b)) - min(a, b))
}

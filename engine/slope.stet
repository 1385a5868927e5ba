// Observations, and the exact slope between two of them.

part proofs/slope

import u128

// A price at a time. Each is a whole number of any unit, such as cents and milliseconds.
pub data Observation { time: Int, price: Int }

pub spec fn has_slope(a: Observation, b: Observation) -> Bool { a.time != b.time }
pub spec fn share_time(a: Observation, b: Observation) -> Bool { a.time == b.time }

// The fraction rise / run, negated if it's falling. It isn't reduced, so compare two by `is_below`
// and not by `==`. The sign is kept apart because the difference of two Ints takes 65 bits.
pub data Slope { is_falling: Bool, rise: u64, run: u64 } where rise > 0 or not is_falling

// The two vertical slopes, which lie below and above those of all pairs.
pub const straight_down = Slope { is_falling: true, rise: 1, run: 0 }
pub const straight_up = Slope { is_falling: false, rise: 1, run: 0 }

pub spec fn Slope.signed_rise(self) -> Int {
  if @is_falling { -Int(@rise) } else { Int(@rise) }
}

// It's a slope that a search can try: a finite one, or one of the two vertical ones.
pub spec fn Slope.is_trial(self) -> Bool { @run > 0 or @rise == 1 }

pub spec fn Slope.lies_below(self, other: Slope) -> Bool {
  opaque

  if @run == 0 and other.run == 0 { return @is_falling and not other.is_falling }
  @signed_rise() * other.run < other.signed_rise() * @run
}

// How high a point is above the line of this slope through (0, 0), times the run.
pub spec fn Slope.height_of(self, point: Observation) -> Int {
  opaque

  point.price * @run - point.time * @signed_rise()
}

// The same as `Slope.between`, but with a value for any pair.
pub spec fn slope_of(a: Observation, b: Observation) -> Slope {
  opaque

  Slope {
    is_falling: (a.time < b.time and a.price > b.price) or (a.time > b.time and a.price < b.price),
    rise: u64.wrap((a.price - b.price).abs()),
    run: u64.wrap((a.time - b.time).abs()),
  }
}

// Returns the slope of the line through two observations, given in either order.
pub fn Slope.between(a: Observation, b: Observation) -> Slope {
  require a.time != b.time
  claim result.run == (b.time - a.time).abs()
  claim result.signed_rise() == if a.time < b.time { b.price - a.price } else { a.price - b.price }
  claim result == slope_of(a, b)

  Slope {
    is_falling: (a.price != b.price) & ((a.time < b.time) != (a.price < b.price)),
    rise: distance(a.price, b.price),
    run: distance(a.time, b.time),
  }
}

pub fn Slope.is_below(self, other: Slope) -> Bool {
  claim if @run > 0 and other.run > 0 {
    result == (@signed_rise() * other.run < other.signed_rise() * @run)
  }

  claim if @is_trial() and other.is_trial() { result == @lies_below(other) }

  if @is_falling != other.is_falling { return @is_falling }
  mine = u128.mul_wide(@rise, other.run)
  theirs = u128.mul_wide(other.rise, @run)
  if @is_falling { theirs.less(mine) } else { mine.less(theirs) }
}

pub fn distance(a: Int, b: Int) -> u64 {
  claim result == (a - b).abs()

  u64(i128(max(a, b)) - min(a, b))
}

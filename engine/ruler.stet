// Measures how high each observation lies above a line of a trial slope.
//
// A height takes up to 129 bits. It's read a word at a time, since the first word nearly always
// settles the order, and words are much faster to sort.

import u128 { U128 }
import ./slope { Observation, Slope, distance }

// The earliest and latest times, and the lowest and highest prices.
pub data Bounds { least: Observation, most: Observation }

pub spec fn Bounds.has(self, point: Observation) -> Bool {
  @least.time <= point.time <= @most.time and @least.price <= point.price <= @most.price
}

pub fn Bounds.of(observations: [Observation]) -> Bounds {
  require observations.size > 0
  claim every point in observations {
    result.least.time <= point.time <= result.most.time
      and result.least.price <= point.price <= result.most.price
  }

  var least = observations[0], most = observations[0]
  for point in observations {
    least = Observation { time: min(least.time, point.time), price: min(least.price, point.price) }
    most = Observation { time: max(most.time, point.time), price: max(most.price, point.price) }
  }

  Bounds { least, most }
}

// The line goes through `bottom`, the corner of the bounds that's lowest under this slope, so that
// no height is negative. Every height fits in `bits` bits.
pub type Ruler { slope: Slope, bottom: Observation, pub readonly bits: BitCount }

pub type BitCount = Int where 0 <= it <= 129

pub fn Ruler.new(slope: Slope, bounds: Bounds) -> Ruler {
  var bottom = bounds.least, top = bounds.most
  if not slope.is_falling { swap(edit bottom.time, edit top.time) }
  (carry, rest) = height(slope, bottom, top)
  Ruler { slope, bottom, bits: if carry { 129 } else { rest.bit_width() } }
}

// Returns the 64 bits of an observation's height that start at bit `shift`.
pub inline fn Ruler.read(self, point: Observation, shift: Int) -> u64 {
  require 0 <= shift < 128

  (carry, rest) = height(@slope, @bottom, point)
  two_words = if shift < 64 { rest } else { U128 { high: u64(carry), low: rest.high } }
  two_words.shr(shift % 64).low
}

// Returns a height, times the slope's run to make it whole, as its top bit and the other 128.
inline fn height(slope: Slope, bottom: Observation, point: Observation) -> (Bool, U128) {
  claim Int(result.0) * pow256(16) + result.1.value()
    == (point.price - bottom.price).abs() * slope.run
      + (point.time - bottom.time).abs() * slope.rise

  by_price = u128.mul_wide(distance(point.price, bottom.price), slope.run)
  by_time = u128.mul_wide(distance(point.time, bottom.time), slope.rise)
  sum = by_price.wrapping_add(by_time)
  (sum.less(by_price), sum)
}

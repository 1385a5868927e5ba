// Measures how high each observation lies above a line of a trial slope.
//
// A height takes up to 129 bits. It's read a word at a time, since the first word nearly always
// settles the order, and words are much faster to sort.

part proofs/ruler

import u128 { U128 }
import ./slope { Observation, Slope, distance }

// The earliest and latest times, and the lowest and highest prices.
pub data Bounds { least: Observation, most: Observation }

pub spec fn Bounds.has(self, point: Observation) -> Bool {
  @least.time <= point.time <= @most.time and @least.price <= point.price <= @most.price
}

// The line goes through `bottom`, the corner of the bounds that's lowest under this slope, so that
// no height is negative. Every height fits in `bits` bits.
pub type Ruler { pub readonly slope: Slope, bottom: Observation, pub readonly bits: BitCount }

pub type BitCount = Int where 0 <= it <= 129

// A point's height, without its lowest `shift` bits.
pub spec fn Ruler.coarse(self, point: Observation, shift: Int) -> Int {
  opaque

  (@slope.height_of(point) - @slope.height_of(@bottom)) / pow2(max(shift, 0))
}

// The point is on the side of `bottom` where heights rise, and its height has at most `bits` bits.
pub spec fn Ruler.reaches(self, point: Observation) -> Bool {
  opaque

  exact_height(@slope, @bottom, point) == @slope.height_of(point) - @slope.height_of(@bottom)
    and 0 <= exact_height(@slope, @bottom, point) < pow2(@bits)
}

pub fn Ruler.new(slope: Slope, bounds: Bounds) -> Ruler {
  claim result.slope == slope
  claim every point: Observation { not bounds.has(point) or result.reaches(point) }

  var bottom = bounds.least, top = bounds.most
  if not slope.is_falling { swap(edit bottom.time, edit top.time) }
  (carry, rest) = height(slope, bottom, top)
  ruler = Ruler { slope, bottom, bits: if carry { 129 } else { rest.bit_width() } }
  proof width_is_enough(rest)
  prove every point: Observation { not bounds.has(point) or ruler.reaches(point) } by {
    corners_bound_heights(slope, bottom, top, point)
  }

  ruler
}

// Returns the 64 bits of an observation's height that start at bit `shift`.
pub inline fn Ruler.read(self, point: Observation, shift: Int) -> u64 {
  require 0 <= shift < 128
  claim if @reaches(point) { result == @coarse(point, shift) % (1 << 64) }

  (carry, rest) = height(@slope, @bottom, point)
  two_words = if shift < 64 { rest } else { U128 { high: u64(carry), low: rest.high } }
  proof words_shift(Int(carry), rest, shift)
  two_words.shr(shift % 64).low
}

// Returns a height, times the slope's run to make it whole, as its top bit and the other 128.
inline fn height(slope: Slope, bottom: Observation, point: Observation) -> (Bool, U128) {
  claim Int(result.0) * pow256(16) + result.1.value() == exact_height(slope, bottom, point)

  by_price = u128.mul_wide(distance(point.price, bottom.price), slope.run)
  by_time = u128.mul_wide(distance(point.time, bottom.time), slope.rise)
  sum = by_price.wrapping_add(by_time)
  (sum.less(by_price), sum)
}

spec fn exact_height(slope: Slope, bottom: Observation, point: Observation) -> Int {
  (point.price - bottom.price).abs() * slope.run + (point.time - bottom.time).abs() * slope.rise
}

// Orders the points by their height above a trial slope, quickly and to within a known error.
//
// Only falling slopes are tried, and rising ones are found by turning the prices upside down. A
// pair is *steeper* than a trial if it falls faster, which is when its later point is the lower.
// Points of one price, which are common, then stay in order of time however close they are.

import ./network
import ./ordering { KeyBits, Ordering }
import ./series { Point, Series, coarse_price, coarse_time }
import ./slope { Slope }
import ./span { Span }

pub table Side | sign: F64 {
  falling      | 1.0
  rising       | -1.0
}

pub fn Side.steepness(self, slope: Slope) -> F64 {
  (if slope.is_falling { @sign } else { -@sign }) * F64(slope.rise) / F64(slope.run)
}

// The points have to hold all of their prices, though not of their times. Past a billion of
// them, too many would share each key.
pub fn can_tilt(series: Series) -> Bool {
  series.price_shift == 0 and 0 < series.points.size <= 1 << 30
}

// Returns the pairs of one time that an exact order reverses, though they have no slope.
pub fn reversed_without_slope(series: Series, side: Side) -> Int {
  if side is :falling { 0 } else { series.pair_count() - series.slope_count - series.twin_count }
}

// Returns about the number of pairs that are steeper than a trial.
pub fn count_steeper(series: Series, side: Side, steepness: F64) -> Int {
  reversed = Tilt.new(series, side, steepness).sort(series.points).reversed
  reversed - reversed_without_slope(series, side)
}

// Returns about how far off a sort's count of the steeper pairs may be. Points that are nearly
// level can share a key, and then keep their order whichever is the higher. This is only an
// estimate, which guides the aim and the width of a window, so no answer depends on it.
pub fn count_noise(series: Series) -> F64 { F64(series.points.size) / 128.0 }

// Returns the exact ranks of the slopes that are 0.
pub fn level_ranks(series: Series) -> Span {
  require can_tilt(series)

  by_price = ordering.sort_by(series.points, series.price_range().bit_width(), part => {
    part.map(point => u32(coarse_price(point)))
  })

  var equal = 0, streak = 0, last = u64.max_value()
  for band in by_price.bands {
    for at in band {
      price = coarse_price(series.points[at])
      streak = (streak + 1) * Int(price == last)
      equal += streak
      last = price
    }
  }

  Span { start: by_price.reversed, end: by_price.reversed + equal - series.twin_count }
}

// A line to measure from. It falls by `drop` in a unit of coarse time, and starts at `start`.
pub data Line { sign: F64, drop: F64, start: F64 }

pub inline fn Line.height(self, point: Point) -> F64 {
  by_price = to_float(coarse_price(point)).mul_add(@sign, -@start)
  to_float(coarse_time(point)).mul_add(@drop, by_price)
}

// Converts a number that's below 2^52, in a way that any vector processor can.
pub inline fn to_float(number: u64) -> F64 {
  F64.from_bits(number | 0x4330_0000_0000_0000) - 4_503_599_627_370_496.0
}

// Returns a bound on the error of the gap between two heights, for a line that passes among the
// points. That's from the bits that a coarse time lacks, and from a few roundings of F64s.
pub fn height_error(series: Series, drop: F64) -> F64 {
  lacking = if series.time_shift > 0 { drop } else { 0.0 }
  lacking + (F64(series.price_range()) + drop * series.coarse_duration()) / F64(1 << 47)
}

// Gives each height a key. Keys are evenly spaced for heights within about `spread` of the line,
// and beyond that like floats, so that wild quotes leave most of the keys for the others.
pub type Tilt {
  pub readonly side: Side,
  pub readonly line: Line,
  pub readonly spread: F32,
  lowest_step: u32,
  shift: Int where 0 <= it <= max_shift,
  bits: KeyBits,
}

// Heights take up to 30 bits of steps, and a key has at least 19. The margins in neighbors.stet are
// only enough for an order that's as sharp as that.
const max_shift = 11
pub const max_blur = 0.0005

// The steepness of any falling pair is within these.
pub const least_steepness = 1.0 / F64(u64.max_value())
pub const most_steepness = F64(1 << 32)

// `steepness` is in units of price per unit of time.
pub fn Tilt.new(series: Series, side: Side, steepness: F64) -> Tilt {
  require can_tilt(series), least_steepness <= steepness <= most_steepness

  var line = Line { sign: side.sign, drop: steepness * series.time_unit(), start: 0.0 }
  (low, middle, high) = quartiles(series.points, point => line.height(point))
  line.start = middle
  spread = F32(max((high - low) / 4.0, height_error(series, line.drop)))

  // These are beyond any point's height.
  by_price = side.sign * F64(series.price_range())
  margin = 2.0 * height_error(series, line.drop)
  least = min(by_price, 0.0) - middle - margin
  most = max(by_price, 0.0) + line.drop * series.coarse_duration() - middle + margin

  lowest_step = step_of(F32(least), spread)
  step_bits = (step_of(F32(most), spread) - lowest_step).bit_width()
  shift = max(step_bits - ordering.best_key_bits(series.points.size), 0)
  Tilt { side, line, spread, lowest_step, shift, bits: step_bits - shift }
}

// If a point comes after one of height h, it's at most `blur() * (h.abs() + spread)` lower.
pub fn Tilt.blur(self) -> F64 {
  claim 0.0 <= result <= max_blur

  F64((1 << @shift) + 2) / F64(1 << 22)
}

pub fn Tilt.sort(self, points: [Point]) -> Ordering {
  ordering.sort_by(points, @bits, part => @keys_of(part))
}

simd fn Tilt.keys_of(self, points: [Point]) -> List<u32> {
  // The sort pads them to this size.
  var keys = List.filled(network.padded_size(points.size), u32(0))
  keys.truncate(points.size)
  @find_keys(points, edit keys)
  keys
}

inline fn Tilt.find_keys(self, points: [Point], edit keys: [u32]) {
  require keys.size == points.size

  var at = 0
  while at + 16 <= points.size {
    points.prefetch(at + 256)
    points.prefetch(at + 264)
    var heights = [F32(0); 16]
    for k in 0..16 { heights[k] = F32(@line.height(points[at + k])) }
    for k in 0..16 { keys[at + k] = @key(heights[k]) }
    at += 16
  }

  for rest in at..points.size { keys[rest] = @key(F32(@line.height(points[rest]))) }
}

inline fn Tilt.key(self, height: F32) -> u32 { (step_of(height, @spread) - @lowest_step) >> @shift }

// Counts the floats from 2 up to a scaled height, and goes that far up or down from the bits of 2.
inline fn step_of(height: F32, spread: F32) -> u32 {
  bits = height.abs().mul_add(2.0 / spread, 2.0).bits()
  if height < 0.0 { bits ^ 0x7fff_ffff } else { bits }
}

// Returns the quartiles of a measure, over 16 of the points.
pub inline fn quartiles(points: [Point], measure: fn(Point) -> F64) -> (F64, F64, F64) {
  require points.size > 0

  var values = [0.0; 16]
  for k in 0..16 { values[k] = measure(points[(2 * k + 1) * points.size / 32]) }
  quartiles_of(values)
}

simd fn quartiles_of(values: [F64; 16]) -> (F64, F64, F64) {
  var ranks = [0; 16], sorted = [0.0; 16]
  for at, value in values {
    for k in 0..16 {
      ranks[k] += Int((value < values[k]) | ((value == values[k]) & (at < k)))
    }
  }

  for k in 0..16 { sorted[ranks[k]] = values[k] }
  (sorted[3], sorted[8], sorted[12])
}

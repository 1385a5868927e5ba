// Compares each point with those that follow it in an order, to see which pairs change places on
// the way from the order's slope to a window of slopes.
//
// It works in F32s, with margins for every error. A pair is *close* if the margins leave any doubt
// about which side of the window it's on. For the rest, it's certain.

part proofs/neighbors

import masks
import ./series { Point, Series, coarse_price, coarse_time }
import ./tilt { Line, Tilt, height_error, max_blur, to_float }

// The steepnesses that are within `radius` of `middle`.
pub data Window { middle: F64, radius: F64 }

// A point is compared with at most this many that follow it.
pub const max_reach = 1024

// An F32 is rounded by 2^-24 of its size. This leaves room for every rounding in a comparison.
const rounding = 1.0 / F64(1 << 20)

// What it takes to compare neighbors, in units of price and of coarse time.
pub type Gauge {
  line: Line,
  // How much faster than the line each end of the window drops.
  near_turn: F64,
  far_turn: F64,
  // The most that a point can lose in height on the way to either end.
  fall: F64,
  // The most that errors can add to the gap between two heights, apart from F32s' rounding of them.
  doubt: F64,
  blur: F64,
  spread: F64,
}

pub fn Gauge.new(series: Series, tilt: Tilt, window: Window) -> Gauge {
  (line, duration) = (tilt.line, series.coarse_duration())
  (middle, radius) = (window.middle * series.time_unit(), window.radius * series.time_unit())
  turn = middle - line.drop
  error = height_error(series, max(line.drop, middle + radius))
  Gauge {
    line,
    near_turn: turn - radius.copysign(turn),
    far_turn: turn + radius.copysign(turn),
    fall: max(radius - turn, 0.0) * duration,
    doubt: doubt_for(error, (turn.abs() + radius) * duration),
    blur: tilt.blur(),
    spread: F64(tilt.spread),
  }
}

// `swing` is the most that a height can change by on the way to either end of the window.
inline fn doubt_for(error: F64, swing: F64) -> F64 { 1.25 * error + rounding * swing }

// Some points in order, and space to work on them. Each list of numbers ends in some padding.
pub type Stretch {
  size: Size = 0,
  positions: List<u32> = [],
  points: List<Point> = [],
  prices: List<u32> = [],
  // These are measured from `base`, under the order's slope and under each end of the window.
  base: F64 = 0.0,
  heights: List<F32> = [],
  near: List<F32> = [],
  far: List<F32> = [],
  // The first `mark_count` marks are in use.
  marks: List<Mark> = [],
  mark_count: Size = 0,
  // The number of times that it has compared a row of 16 points with another, over all its loads.
  pub readonly comparisons: Int = 0,
}

pub fn Stretch.new() -> Stretch { Stretch {} }

const padding = 32

// Bit `16 * j + k` of `bits` says that points `at + k` and `at + k + distance + j` are close.
data Mark { bits: u64, at: u32, distance: u32 }

// Takes the points at the positions that `read` gives.
pub fn Stretch.load(edit self, points: [Point], gauge: Gauge, read: fn(edit List<u32>)) {
  read(edit @positions)
  @size = @positions.size
  padded = @size.round_up(16) + padding
  @points.grow_to(padded, 0)
  gather(points, @positions, edit @points[..@size])
  @positions.grow_to(padded, 0)
  @prices.grow_to(padded, 0)
  @heights.grow_to(padded, 0.0)
  @near.grow_to(padded, 0.0)
  @far.grow_to(padded, 0.0)

  @base = gauge.line.height(@points[@size / 2])
  measure(
    @points[..padded],
    gauge,
    @base,
    edit @prices[..padded],
    edit @heights[..padded],
    edit @near[..padded],
    edit @far[..padded],
  )

  // No comparison with a NaN is true, so nothing is close to the padding, or passes it.
  @heights[@size..padded].fill(F32.nan())
  @near[@size..padded].fill(F32.nan())
  @far[@size..padded].fill(F32.nan())
}

fn gather(points: [Point], positions: [u32], edit found: [Point]) {
  require found.size == positions.size

  var at = 0
  while at + 4 <= positions.size {
    // Neighbors often share a line of the cache, so it's enough to fetch every other one ahead.
    if at + 164 <= positions.size {
      points.prefetch(positions[at + 160])
      points.prefetch(positions[at + 162])
    }

    for k in 0..4 { found[at + k] = points[positions[at + k]] }
    at += 4
  }

  for rest in at..positions.size { found[rest] = points[positions[rest]] }
}

simd fn measure(
  points: [Point],
  gauge: Gauge,
  base: F64,
  edit prices: [u32],
  edit heights: [F32],
  edit near: [F32],
  edit far: [F32],
) {
  require prices.size == points.size, heights.size == points.size
  require near.size == points.size, far.size == points.size

  var at = 0
  while at + 16 <= points.size {
    var time = [F32(0); 16], height = [F32(0); 16]
    for k in 0..16 { time[k] = F32(to_float(coarse_time(points[at + k]))) }
    for k in 0..16 { height[k] = F32(gauge.line.height(points[at + k]) - base) }
    for k in 0..16 { prices[at + k] = u32(coarse_price(points[at + k])) }
    for k in 0..16 { heights[at + k] = height[k] }
    for k in 0..16 { near[at + k] = turned(height[k], time[k], gauge.near_turn) }

    for k in 0..16 { far[at + k] = turned(height[k], time[k], gauge.far_turn) }

    at += 16
  }
}

inline fn turned(height: F32, time: F32, turn: F64) -> F32 { time.mul_add(F32(turn), height) }

// Marks the close pairs that start in the first `count` points. Of the others, it returns how many
// more are steeper than the window than the order reversed. It's none if that takes more points
// than the stretch has, which can't happen if it has the last of the order, or more than
// `max_reach`.
pub simd fn Stretch.compare(edit self, count: Size, has_last: Bool, gauge: Gauge) -> Int? {
  require count <= @size, count % 16 == 0 or count == @size

  padded = @size.round_up(16) + padding
  (heights, near, far) = (@heights[..padded], @near[..padded], @far[..padded])
  (prices, positions) = (@prices[..padded], @positions[..padded])

  (doubt, blur) = (F32(gauge.doubt), rounded_blur(gauge.blur))
  slack = slack_for(gauge.doubt, gauge.blur * (@base.abs() + gauge.spread))
  is_one_sided = (gauge.near_turn < 0.0) == (gauge.far_turn < 0.0)
  direction = F32(if gauge.far_turn < 0.0 { 1.0 } else { -1.0 })

  // These counts are floats so that they need no checks, and are far too small to be rounded.
  var changes = [0.0; 16], marked: Size = 0
  for at in 0..count by 16 {
    @marks.grow_to(marked + max_reach / 4 + 1, Mark { bits: 0, at: 0, distance: 0 })
    (price, position) = (row(prices, at), row(positions, at))
    var near_low = row(near, at), near_high = row(near, at)
    var far_low = row(far, at), far_high = row(far, at)
    var tied_limit = row(heights, at), limit = [F32(0); 16]
    for k in 0..16 {
      margin = margin_at(tied_limit[k], doubt)
      (near_low[k], near_high[k]) = (near_low[k] - margin, near_high[k] + margin)
      (far_low[k], far_high[k]) = (far_low[k] - margin, far_high[k] + margin)
    }

    // Once the order reaches a point above `limit`, no later one can be close or pass. Above
    // `tied_limit`, every later one is truly higher under the order's slope.
    for k in 0..16 {
      highest = if near_high[k] > far_high[k] { near_high[k] } else { far_high[k] }
      limit[k] = widen(highest + F32(gauge.fall), slack, blur)
      tied_limit[k] = if is_one_sided { widen(tied_limit[k], slack, blur) } else { limit[k] }
    }

    var change = [F32(0); 16], passed = [F32(0); 16], next = at + 1
    end = if has_last { at + max_reach } else { min(at + max_reach, @size - 20) }
    loop {
      if next > end { return none }

      var bits: u64 = 0
      for j in 0..4 {
        (to_near, to_far) = (row(near, next + j), row(far, next + j))
        (to_price, to_position) = (row(prices, next + j), row(positions, next + j))
        for k in 0..16 {
          has_passed = (to_near[k] < near_low[k]) & (to_far[k] < far_low[k])
          step = if to_position[k] > position[k] { F32(1) } else { F32(-1) }
          change[k] = if has_passed { change[k] + step } else { change[k] }
        }

        // A pair of one price is never steeper, and never reversed.
        close = masks.bitmask_x16(k => {
          ((to_near[k] >= near_low[k]) | (to_far[k] >= far_low[k]))
            & ((to_near[k] <= near_high[k]) | (to_far[k] <= far_high[k]))
            & (to_price[k] != price[k])
        })

        bits |= u64(close) << (16 * j)
      }

      @marks[marked] = Mark { bits, at: u32(at), distance: u32(next - at) }
      marked += Int(bits != 0)
      next += 4
      if not any_at_most(row(heights, next), tied_limit) { break }
    }

    // From here on, each gap only shrinks on the way from the near end to the far one.
    while any_at_most(row(heights, next), limit) {
      if next > end { return none }

      var bits: u64 = 0
      for j in 0..4 {
        (to_near, to_far) = (row(near, next + j), row(far, next + j))
        for k in 0..16 {
          passed[k] = if to_near[k] < near_low[k] { passed[k] + 1.0 } else { passed[k] }
        }

        close =
          masks.bitmask_x16(k => (to_far[k] <= far_high[k]) & (not (to_near[k] < near_low[k])))
        bits |= u64(close) << (16 * j)
      }

      @marks[marked] = Mark { bits, at: u32(at), distance: u32(next - at) }
      marked += Int(bits != 0)
      next += 4
    }

    for k in 0..16 { changes[k] += F64(passed[k].mul_add(direction, change[k])) }
    @comparisons += next - at - 1
  }

  @mark_count = marked
  changes.sum().to_int() else panic("a stretch has few pairs")
}

inline fn margin_at(height: F32, doubt: F32) -> F32 { height.abs().mul_add(F32(rounding), doubt) }
inline fn rounded_blur(blur: F64) -> F32 { F32(blur + 4.0 * rounding) }

// `base_blur` is how far the order can be off for points that are level with the base.
inline fn slack_for(doubt: F64, base_blur: F64) -> F32 { F32(2.0 * doubt + base_blur) }

// Returns a height that's far enough above this one that no point after it in the order is lower.
inline fn widen(height: F32, slack: F32, blur: F32) -> F32 {
  (height.abs() + 2.0 * slack).mul_add(blur, height + slack)
}

inline fn any_at_most(heights: [F32; 16], limits: [F32; 16]) -> Bool {
  masks.bitmask_x16(k => heights[k] <= limits[k]) != 0
}

inline fn row<T: Plain>(items: [T], at: Int) -> [T; 16] {
  sixteen = items[at..at + 16]
  var found = [sixteen[0]; 16]
  for k in 0..16 { found[k] = sixteen[k] }
  found
}

pub simd fn Stretch.close_count(self) -> Int {
  @marks[..@mark_count].sum(mark => mark.bits.count_ones())
}

// Adds the positions of each close pair, with the one that's first in the order first.
pub simd fn Stretch.list_close(self, edit pairs: List<(u32, u32)>) {
  for mark in @marks[..@mark_count] {
    var bits = mark.bits
    while bits != 0 {
      bit = masks.first_set_bit(bits)
      bits = masks.clear_first_set_bit(bits)
      at = Int(mark.at) + bit % 16
      pairs.push((@positions[at], @positions[at + mark.distance + bit / 16]))
    }
  }
}

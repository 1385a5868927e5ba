// Lists the slopes in a narrow window, and counts those that are steeper than it, exactly.
//
// It starts from an order under a trial slope that's near the window. Only neighbors in that order
// can change places on the way there, so it compares each point with the next few, in floats. A
// pair is *close* if that leaves any doubt about which side of the window it's on. Close pairs are
// listed, and judged by their exact times and prices.

import masks
import parallel
import sorted
import ./ordering { Ordering }
import ./series { Point, Series, coarse_price, coarse_time }
import ./slope { Slope }
import ./tilt { Line, Tilt, height_error, reversed_without_slope, to_float }

// The steepnesses that are within `radius` of `middle`.
pub data Window { middle: F64, radius: F64 }

// Too many points are level with each other, or too many pairs are close.
pub type TooCrowded {}

// `depth` runs from 0 at the window's steep end to 1 at the other, and is only approximate.
data Close { earlier: u32, later: u32, depth: F32 }

// Every slope in the window is in `close`, with perhaps a few from outside it. `steeper` counts the
// slopes that aren't there, and are steeper than the window.
pub type Listing { pub readonly steeper: Int, close: List<List<Close>>, window: Window, sign: F64 }

// A core takes this many points at a time, and lists at most twice as many pairs.
const part_size = 1 << 14

// Heights are measured afresh for each stretch of this many points, so that F32s can hold them.
const stretch_size = 2048

// A point is compared with at most this many that follow it.
const max_reach = 1024

pub fn Listing.new(series: Series, tilt: Tilt, sorted: Ordering, window: Window) -> Listing {
  require window.middle / F64(1 << 36) <= window.radius <= window.middle

  gauge = Gauge.new(series, tilt, window)
  size = series.points.size
  var parts = parallel.filled_by(size.ceil_div(part_size), number => {
    start = number * part_size
    list_part(series, gauge, sorted, start, min(start + part_size, size))
  })

  steeper =
    sorted.reversed - reversed_without_slope(series, tilt.side) + parts.sum(part => part.change)
  var close = List<List<Close>>()
  for part in take parts { close.push(take part.close) }
  Listing { steeper, close, window, sign: tilt.side.sign }
}

pub fn Listing.size(self) -> Int { @close.sum(part => part.size) }

// Returns the slopes that have `first` and `last` steeper ones before them, if both are in the
// window. They should be near each other, since all those between them are compared exactly.
pub fn Listing.find(self, series: Series, first: Int, last: Int) -> (Slope, Slope)? {
  require first <= last

  size = @size()
  if first < @steeper or last >= @steeper + size { return none }

  // A depth's error is far less than a bin, so pairs that are two bins apart are in the right
  // order.
  bins = min(size.ceil_div(4), 4096)
  var counts = List.filled(bins, 0)
  for part in @close {
    for pair in part { counts[bin_of(pair, bins)] += 1 }
  }

  var low = 0, before = @steeper
  while before + counts[low] <= first {
    before += counts[low]
    low += 1
  }

  var high = low, through = before + counts[low]
  while through <= last {
    high += 1
    through += counts[high]
  }

  if low > 0 { before -= counts[low - 1] }
  var finalists = List<Slope>()
  for part in @close {
    for pair in part {
      if (low - 1 <= bin_of(pair, bins)) & (bin_of(pair, bins) <= high + 1) {
        finalists.push(
          Slope.between(series.observation(pair.earlier), series.observation(pair.later))
        )
      }
    }
  }

  (try @select(edit finalists, first - before), try @select(edit finalists, last - before))
}

inline fn bin_of(pair: Close, bins: Int) -> Int {
  (pair.depth * F32(bins)).to_int_clamped(0, bins - 1)
}

// A slope from outside the window may have unlisted ones on either side, so its rank isn't known.
fn Listing.select(self, edit slopes: [Slope], place: Int) -> Slope? {
  index = if @sign > 0.0 { place } else { slopes.size - 1 - place }
  sorted.select_nth(edit slopes, index, Slope.is_below)
  found = slopes[index]
  steepness = (if found.is_falling { @sign } else { -@sign }) * F64(found.rise) / F64(found.run)
  if (steepness - @window.middle).abs() <= @window.radius { found } else { none }
}

// What it takes to compare neighbors. All but `window` are in coarse units of time.
data Gauge {
  window: Window,
  line: Line,
  // How much more the window's middle drops than the line, and how much more than that its end
  // does.
  turn: F64,
  radius: F64,
  duration: F64,
  // The most that errors can add to the gap between two heights, apart from F32s' rounding of them.
  doubt: F64,
  blur: F64,
  spread: F64,
}

// An F32 is rounded by 2^-24 of its size. This leaves room for every rounding in a comparison.
const rounding = 1.0 / F64(1 << 20)

fn Gauge.new(series: Series, tilt: Tilt, window: Window) -> Gauge {
  (line, duration) = (tilt.line, series.coarse_duration())
  (middle, radius) = (window.middle * series.time_unit(), window.radius * series.time_unit())
  turn = middle - line.drop
  error = height_error(series, max(line.drop, middle + radius))
  doubt = 1.25 * error + rounding * (turn.abs() + radius) * duration
  Gauge { window, line, turn, radius, duration, doubt, blur: tilt.blur(), spread: F64(tilt.spread) }
}

// `change` is what to add to the pairs that the order reversed, to get the steeper unlisted ones.
data Part { change: Int, close: List<Close> }

// Compares each point in `first..end` of the order with its neighbors.
fn list_part(series: Series, gauge: Gauge, sorted: Ordering, first: Size, end: Size) -> Part {
  var part = Part { change: 0, close: [] }, start = first, reach = 64
  var stretch = Stretch {}, order = List<u32>(), marks = List<Mark>()
  while start < end {
    size = min(stretch_size, end - start)
    sorted.read(start, size + reach, edit order)
    stretch.measure(series.points, order, gauge)
    marks.clear()
    is_last = start + order.size == series.points.size
    if stretch.compare(size, is_last, gauge, edit marks) is some(change) {
      marked = marks.sum(mark => mark.bits.count_ones())
      if part.close.size + marked > end - first + part_size { fail TooCrowded {} }
      part.change += change
      list_marked(series, gauge, order, marks, edit part)
      start += size
    } else {
      if reach >= max_reach { fail TooCrowded {} }
      reach *= 4
    }
  }

  part
}

// Some points in order. Heights are measured from `base`, and the lists end in some padding.
type Stretch {
  size: Size = 0,
  base: F64 = 0.0,
  points: List<Point> = [],
  times: List<F32> = [],
  prices: List<u32> = [],
  // Under the order's slope, and under the window's middle.
  old_heights: List<F32> = [],
  heights: List<F32> = [],
}

const padding = 48

simd fn Stretch.measure(edit self, points: [Point], order: [u32], gauge: Gauge) {
  require order.size > 0

  @size = order.size
  padded = order.size.round_up(16) + padding
  @points.grow_to(padded, 0)
  @times.grow_to(padded, 0.0)
  @prices.grow_to(padded, 0)
  @old_heights.grow_to(padded, 0.0)
  @heights.grow_to(padded, 0.0)
  gather(points, order, edit @points[..order.size])

  @base = gauge.line.height(@points[order.size / 2])
  measure_rows(
    @points[..padded],
    gauge,
    @base,
    edit @times[..padded],
    edit @prices[..padded],
    edit @old_heights[..padded],
    edit @heights[..padded],
  )

  // No comparison with a NaN is true, so nothing is close to the padding, or passes it.
  @old_heights[order.size..padded].fill(F32.nan())
  @heights[order.size..padded].fill(F32.nan())
}

inline fn gather(points: [Point], order: [u32], edit found: [Point]) {
  require found.size == order.size

  for at, position in order { found[at] = points[position] }
}

inline fn measure_rows(
  points: [Point],
  gauge: Gauge,
  base: F64,
  edit times: [F32],
  edit prices: [u32],
  edit old_heights: [F32],
  edit heights: [F32],
) {
  require times.size == points.size, prices.size == points.size
  require old_heights.size == points.size, heights.size == points.size

  var at = 0
  while at + 16 <= points.size {
    var time = [F32(0); 16], height = [F32(0); 16]
    for k in 0..16 { time[k] = F32(to_float(coarse_time(points[at + k]))) }
    for k in 0..16 { height[k] = F32(gauge.line.height(points[at + k]) - base) }
    for k in 0..16 { prices[at + k] = u32(coarse_price(points[at + k])) }
    for k in 0..16 { times[at + k] = time[k] }
    for k in 0..16 { old_heights[at + k] = height[k] }
    for k in 0..16 { heights[at + k] = height[k] + F32(gauge.turn) * time[k] }
    at += 16
  }
}

// Bit `16 * j + k` of `bits` says that points `at + k` and `at + k + distance + j` are close.
data Mark { bits: u64, at: u32, distance: u32 }

// Marks the close pairs that start in the first `count` points, and returns the change in the
// number of steeper pairs from the others. It's none if that takes more points than the stretch
// has.
simd fn Stretch.compare(
  self,
  count: Int,
  is_last: Bool,
  gauge: Gauge,
  edit marks: List<Mark>,
) -> Int? {
  (radius, doubt, blur) = (F32(gauge.radius), F32(gauge.doubt), F32(gauge.blur + 4.0 * rounding))

  // No point can lose more than this on the way to the window, or be lower than the order says by
  // more.
  fall = max(gauge.radius - gauge.turn, 0.0) * gauge.duration
  slack = F32(fall + 2.0 * gauge.doubt + gauge.blur * (@base.abs() + gauge.spread))
  lift = F32(gauge.turn + gauge.radius)

  var changes = [0.0; 16], at = 0
  while at < count {
    (time, price, height) = (row(@times, at), row(@prices, at), row(@heights, at))
    var limit = row(@old_heights, at), margin = [F32(0); 16], change = [F32(0); 16]
    for k in 0..16 { margin[k] = doubt + F32(rounding) * height[k].abs() }
    for k in 0..16 { limit[k] += lift * time[k] + slack }
    for k in 0..16 { limit[k] += blur * (limit[k].abs() + slack) }

    var distance = 1
    loop {
      next = at + distance
      (times, prices, heights) =
        (@times[next..next + 19], @prices[next..next + 19], @heights[next..next + 19])
      var bits: u64 = 0
      for j in 0..4 {
        var gap = [F32(0); 16], width = [F32(0); 16], later = [F32(0); 16]
        for k in 0..16 { gap[k] = heights[j + k] - height[k] }
        for k in 0..16 { later[k] = times[j + k] - time[k] }
        for k in 0..16 { width[k] = radius * later[k].abs() + margin[k] }
        for k in 0..16 {
          change[k] += if gap[k] < -width[k] {
            if later[k] < 0.0 { F32(-1) } else { F32(1) }
          } else {
            0.0
          }
        }

        // A pair of one price is never steeper, and never reversed.
        close = masks.bitmask_x16(k => (gap[k].abs() <= width[k]) & (prices[j + k] != price[k]))
        bits |= u64(close) << (16 * j)
      }

      if bits != 0 {
        marks.push(Mark { bits, at: u32(at), distance: u32(distance) })
      }

      distance += 4
      if at + distance + 16 > @size and not is_last { return none }

      ahead = row(@old_heights, at + distance)
      if masks.bitmask_x16(k => ahead[k] <= limit[k]) == 0 { break }
      if distance > max_reach { return none }
    }

    for k in 0..16 { changes[k] += F64(change[k]) }
    at += 16
  }

  changes.sum().to_int()
}

inline fn row<T: Plain>(items: [T], at: Int) -> [T; 16] {
  sixteen = items[at..at + 16]
  var found = [sixteen[0]; 16]
  for k in 0..16 { found[k] = sixteen[k] }
  found
}

fn list_marked(series: Series, gauge: Gauge, order: [u32], marks: [Mark], edit part: Part) {
  (sign, steepest) = (gauge.line.sign, gauge.window.middle + gauge.window.radius)
  scale = 0.5 / gauge.window.radius
  for mark in marks {
    var bits = mark.bits
    while bits != 0 {
      bit = masks.first_set_bit(bits)
      bits = masks.clear_first_set_bit(bits)
      at = Int(mark.at) + bit % 16
      (a, b) = (order[at], order[at + mark.distance + bit / 16])
      (earlier, later) = (min(a, b), max(a, b))
      ((start, from), (end, to)) = (series.offsets(earlier), series.offsets(later))
      drop = sign * (to_float(from) - to_float(to))
      part.change -= Int(a > b)
      if start == end {
        part.change += Int(drop > 0.0)
      } else {
        part.close.push(Close {
          earlier,
          later,
          depth: F32((steepest - drop / F64(end - start)) * scale),
        })
      }
    }
  }
}

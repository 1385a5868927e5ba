// Lists the slopes in a narrow window, and counts those that are steeper than it, exactly.
//
// It starts from an order under a trial slope that's near the window, so only neighbors in that
// order can change places on the way there. Floats settle most of those pairs. The rest are listed,
// and judged by their exact times and prices.

import masks
import parallel
import sorted
import ./budget { Budget, cost_of_window }
import ./neighbors { Gauge, Stretch, Window, max_reach }
import ./ordering { Ordering }
import ./series { Series }
import ./slope { Slope }
import ./tilt { Side, Tilt, reversed_without_slope, to_float }

// Every slope in the window is listed, with perhaps some from just outside it. `steeper` counts the
// slopes that aren't listed, and are steeper than the window.
pub type Shortlist { pub readonly steeper: Int, parts: List<Part>, window: Window, side: Side }

// The pairs that start in one part of the order.
type Part {
  // What to add to the pairs that the order reversed, to get the steeper ones that aren't listed.
  change: Int = 0,
  pairs: List<(u32, u32)> = [],
  // About where each pair is in the window, from 0 at its steep end to `max_depth` at the other.
  depths: List<u16> = [],
}

// What came of comparing one part's points. It has no part if they were too crowded to finish.
data Scan { part: Part?, cost: F64 }

const max_depth = 4095

// A window's radius is at least this fraction of its middle. In a much narrower one, an F64's
// rounding of a slope could change its depth by 1.
const narrowest = 1.0 / F64(1 << 36)

// A core takes this many points at a time, and lists at most twice as many pairs.
const part_size = 1 << 15

// Heights are measured afresh for each stretch of this many points, so that F32s can hold them.
const stretch_size = 1024

// Returns the window that's nearest to this one, of those that can be listed.
pub fn window_around(middle: F64, radius: F64) -> Window {
  Window { middle, radius: radius.clamp(middle * narrowest, middle) }
}

// It's none if the window is too crowded: too many points are level with each other, or too many
// pairs are in or near it. Either way, it pays for the work that it did.
pub fn Shortlist.new(
  series: Series,
  tilt: Tilt,
  sorted: Ordering,
  window: Window,
  edit budget: Budget,
) -> Shortlist? {
  require window.middle * narrowest <= window.radius <= window.middle

  gauge = Gauge.new(series, tilt, window)
  size = series.points.size
  scans = parallel.filled_by(size.ceil_div(part_size), number => {
    start = number * part_size
    var scan = find_close(series, gauge, sorted, start, min(start + part_size, size))
    if edit scan.part is some(part) { part.judge(series, tilt.side, window) }
    scan
  })

  budget.pay(scans.sum(scan => scan.cost))
  var parts = List<Part>()
  for scan in take scans { parts.push(try take scan.part) }

  change = parts.sum(part => part.change) - reversed_without_slope(series, tilt.side)
  Shortlist { steeper: sorted.reversed + change, parts, window, side: tilt.side }
}

// Compares each point in `first..end` of the order with its neighbors.
fn find_close(series: Series, gauge: Gauge, sorted: Ordering, first: Size, end: Size) -> Scan {
  var part = Part {}, stretch = Stretch.new(), start = first, reach = 64
  while start < end {
    // Each pass either moves on, or looks four times as far.
    invariant 0 < reach < 4 * max_reach
    decreases (end - start, 4 * max_reach - reach)

    size = min(stretch_size, end - start)
    stretch.load(series.points, gauge, (edit order) => sorted.read(start, size + reach, edit order))
    if stretch.compare(size, start + size + reach >= series.points.size, gauge) is some(change) {
      if part.pairs.size + stretch.close_count() > end - first + part_size { break }
      part.change += change
      stretch.list_close(edit part.pairs)
      start += size
    } else {
      if reach >= max_reach { break }
      reach *= 4
    }
  }

  cost = cost_of_window(start - first, stretch.comparisons, part.pairs.size)
  Scan { part: if start < end { none } else { part }, cost }
}

// Takes the close pairs out of the count, and finds their depths. Those of one time have no slope,
// so they're counted as an exact order would have them, and dropped. So are those that turn out to
// be outside the window, which on a steady trend can be far more than those in it.
simd fn Part.judge(edit self, series: Series, side: Side, window: Window) {
  (sign, steepest) = (side.sign, window.middle + window.radius)
  scale = F64(max_depth + 1) / (2.0 * window.radius)
  var depths = List.filled(@pairs.size, 0.0), kept: Size = 0, change = 0
  for at in 0..@pairs.size {
    if @pairs.get(at + 16) is some(soon) {
      series.prefetch_fine(soon.0)
      series.prefetch_fine(soon.1)
    }

    (a, b) = @pairs[at]
    ((start, from), (end, to)) = (series.offsets(min(a, b)), series.offsets(max(a, b)))
    drop = sign * (to_float(from) - to_float(to))
    change -= Int(a > b)
    if start == end {
      change += Int(drop > 0.0)
    } else {
      // A depth is off by far less than 1.
      depth = (steepest - drop / F64(end - start)) * scale
      (is_steeper, is_shallower) = (depth < -1.0, depth > F64(max_depth + 2))
      change += Int(is_steeper)
      @pairs[kept] = (a, b)
      depths[kept] = depth
      kept += Int(not (is_steeper | is_shallower))
    }
  }

  @change += change
  @pairs.truncate(kept)
  @depths = depths[..kept].map(depth => u16(depth.to_int_clamped(0, max_depth)))
}

pub fn Shortlist.size(self) -> Int { @parts.sum(part => part.pairs.size) }

// Returns the slopes that have `first` and `last` steeper ones before them, if both are in the
// window. They should be near each other, since all those between them are compared exactly.
pub fn Shortlist.find(self, series: Series, first: Int, last: Int) -> (Slope, Slope)? {
  require first <= last

  size = @size()
  if first < @steeper or last >= @steeper + size { return none }

  // Count the pairs in bins of depth, with a few in each.
  shift = max(max_depth.bit_width() + 2 - size.bit_width(), 0)
  var counts = List.filled((max_depth >> shift) + 1, 0)
  for part in @parts {
    for depth in part.depths { counts[Int(depth) >> shift] += 1 }
  }

  var low = 0, before = @steeper
  while before + counts[low] <= first {
    before += counts[low]
    low += 1
  }

  var high = low, through = before + counts[low]
  while through <= last {
    high += 1
    through += counts[high]
  }

  // A depth is off by far less than 1, so only pairs in neighboring bins can be in the wrong order.
  if low > 0 { before -= counts[low - 1] }
  (least, most) = (max(low - 1, 0) << shift, min(((high + 2) << shift) - 1, max_depth))
  var finalists = List<Slope>()
  for part in @parts {
    part.add_slopes(series, u16(least), u16(most), edit finalists)
  }

  steeper = try @select(edit finalists, first - before)
  (steeper, if last == first { steeper } else { try @select(edit finalists, last - before) })
}

// Adds the slopes of the pairs whose depths are in `least..=most`.
simd fn Part.add_slopes(self, series: Series, least: u16, most: u16, edit slopes: List<Slope>) {
  for start in 0..@depths.size by 32 {
    depths = @depths[start..].first_items(32)
    var found: u64 = 0
    if depths.size == 32 {
      found = masks.bitmask_x32(k => (least <= depths[k]) & (depths[k] <= most))
    } else {
      for k, depth in depths { found |= u64((least <= depth) & (depth <= most)) << k }
    }

    while found != 0 {
      (a, b) = @pairs[start + masks.first_set_bit(found)]
      slopes.push(Slope.between(series.observation(a), series.observation(b)))
      found = masks.clear_first_set_bit(found)
    }
  }
}

// A slope from outside the window may have unlisted ones on either side, so its rank isn't known.
// The sign is tested by itself, because the subtraction can round a slope that's just past 0 into a
// window that ends there, and slopes of 0 aren't listed.
fn Shortlist.select(self, edit slopes: [Slope], place: Int) -> Slope? {
  index = if @side is :falling { place } else { slopes.size - 1 - place }
  sorted.select_nth(edit slopes, index, Slope.is_below)
  found = slopes[index]
  steepness = @side.steepness(found)
  if steepness >= 0.0 and (steepness - @window.middle).abs() <= @window.radius {
    found
  } else {
    none
  }
}

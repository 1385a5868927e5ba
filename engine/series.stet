// Observations in order of time, packed so that a pass over them reads half as much memory.

import masks
import parallel
import ./ruler { Bounds }
import ./slope { Observation, distance }

// The number of pairs has to fit in an Int, with room for a sampler to look past the last one.
pub const max_observations = 4_000_000_000

// A core packs this many points at a time.
const chunk_size = 1 << 14

// The top 32 bits of a point's time and then those of its price, each measured from the lowest.
pub type Point = u64

pub inline fn coarse_time(point: Point) -> u64 { point >> 32 }
pub inline fn coarse_price(point: Point) -> u64 { point & 0xffff_ffff }

// Starts to fetch 64 points that are a little way after `at`.
pub inline fn fetch_ahead(points: [Point], at: Int) {
  for line in 0..8 { points.prefetch(at + 256 + 8 * line) }
}

// The number of low bits that a Point leaves out.
pub type Shift = Int where 0 <= it <= 32

// Those bits of each point. Usually they're just a few from its time.
type Fine = times(List<u16>) | both(List<u64>)

// The points are sorted by time and then by price.
pub type Series {
  pub readonly points: List<Point>,
  fine: Fine,
  pub readonly bounds: Bounds,
  pub readonly time_shift: Shift,
  pub readonly price_shift: Shift,
  pub readonly slope_count: Int,
  // The number of pairs that have the same time and the same coarse price.
  pub readonly twin_count: Int,
}

pub fn Series.new(observations: [Observation]) -> Series {
  require observations.size <= max_observations
  claim result.points.size == observations.size

  (bounds, is_in_time_order) = survey(observations)

  // Packed points can be sorted by price only if they hold the whole of it.
  if is_in_time_order and shift_for(bounds.least.price, bounds.most.price) == 0 {
    pack(observations, bounds)
  } else {
    pack(in_order(observations, is_in_time_order), bounds)
  }
}

pub fn Series.pair_count(self) -> Int {
  size = i128(@points.size)
  Int(size * (size - 1) / 2)
}

pub fn Series.price_range(self) -> u64 { distance(@bounds.least.price, @bounds.most.price) }

// Returns the units of time in a unit of coarse time.
pub fn Series.time_unit(self) -> F64 { F64(1 << @time_shift) }

// Returns a bound on every time, in coarse units.
pub fn Series.coarse_duration(self) -> F64 {
  F64((distance(@bounds.least.time, @bounds.most.time) >> @time_shift) + 1)
}

// Returns how far a point's time and price are above the lowest ones.
pub inline fn Series.offsets(self, at: Int) -> (u64, u64) {
  (low_time, low_price) = match @fine {
    :times(times) => (u64(times[at]), u64(0))
    :both(both) => (coarse_time(both[at]), coarse_price(both[at]))
  }

  point = @points[at]
  (
    (coarse_time(point) <<% @time_shift) | low_time,
    (coarse_price(point) <<% @price_shift) | low_price,
  )
}

// Starts to fetch the bits of a point that a Point leaves out.
pub inline fn Series.prefetch_fine(self, at: Int) {
  match @fine {
    :times(times) => times.prefetch(at)
    :both(both) => both.prefetch(at)
  }
}

pub fn Series.observation(self, at: Int) -> Observation {
  ((time, price), least) = (@offsets(at), @bounds.least)
  Observation { time: Int(i128(time) + least.time), price: Int(i128(price) + least.price) }
}

pub fn Series.observations(self) -> List<Observation> {
  List.filled_by(@points.size, at => @observation(at))
}

fn shift_for(least: Int, most: Int) -> Shift { max(distance(least, most).bit_width() - 32, 0) }

// Returns the observations' bounds, and whether they're in order of time.
fn survey(observations: [Observation]) -> (Bounds, Bool) {
  if observations.is_empty() {
    return (Bounds.of([Observation { time: 0, price: 0 }]), true)
  }

  parts = parallel.filled_by(observations.size.ceil_div(chunk_size), chunk => {
    // It takes one more, to compare with the next chunk.
    survey_part(observations[chunk * chunk_size..].first_items(chunk_size + 1))
  })

  if not parts.all(part => part.1) { return (Bounds.of(observations), false) }
  (Bounds.of(parts.flat_map(part => [part.0.least, part.0.most])), true)
}

// The bounds of time are right only if it's in order.
simd fn survey_part(part: [Observation]) -> (Bounds, Bool) {
  require part.size > 0

  var least = part[0], most = part[part.size - 1], steps_back = 0
  var lowest = least.price, highest = least.price
  for at in 1..part.size {
    lowest = min(lowest, part[at].price)
    highest = max(highest, part[at].price)
    steps_back |= Int(part[at].time < part[at - 1].time)
  }

  (least.price, most.price) = (lowest, highest)
  (Bounds { least, most }, steps_back == 0)
}

fn in_order(observations: [Observation], is_in_time_order: Bool) -> List<Observation> {
  claim result.size == observations.size

  var points = copy observations, start = 0
  if not is_in_time_order { points.sort_by_int(point => point.time) }
  while start < points.size {
    end = end_of_time(points, start)
    if end - start > 1 { points[start..end].sort_by_int(point => point.price) }
    start = end
  }

  points
}

// Returns the position of the first point after `start` that has another time.
pub fn end_of_time(points: [Observation], start: Int) -> Int {
  require 0 <= start < points.size
  claim start < result <= points.size

  var end = start + 1
  while end < points.size and points[end].time == points[start].time { end += 1 }
  end
}

fn pack(observations: [Observation], bounds: Bounds) -> Series {
  claim result.points.size == observations.size

  (size, least) = (observations.size, bounds.least)
  time_shift = shift_for(least.time, bounds.most.time)
  price_shift = shift_for(least.price, bounds.most.price)

  // Each part has all of a time's points, so that it can sort and count them by itself.
  chunks = size.ceil_div(chunk_size)
  var starts: List<Int> = [0], points = List.filled(size, u64(0))
  for chunk in 1..=chunks {
    starts.push(
      end_of_time(observations, max(min(chunk * chunk_size, size), starts[chunk - 1]) - 1)
    )
  }

  counts = parallel.map_parts(edit points, starts, (number, edit part) => {
    given = observations[starts[number]..starts[number + 1]]
    pack_part(given, least, time_shift, price_shift, edit part)
  })

  fine: Fine = if time_shift <= 16 and price_shift == 0 {
    var times = List.filled(size, u16(0))
    times.parallel_chunks(chunk_size, (start, edit chunk) => {
      pack_low_times(observations[start..start + chunk.size], least.time, edit chunk)
    })

    :times(times)
  } else {
    :both(observations.map(point => {
      low_price = above(least.price, point.price) & ((u64(1) << price_shift) - 1)
      (above(least.time, point.time) <<% 32) | low_price
    }))
  }

  slope_count = Int(i128(size) * (size - 1) / 2) - counts.sum(count => count.0)
  twin_count = counts.sum(count => count.1)
  Series { points, fine, bounds, time_shift, price_shift, slope_count, twin_count }
}

// The difference always fits a u64, though it may not fit an Int on the way.
inline fn above(least: Int, number: Int) -> u64 { u64.wrap(number -% least) }

simd fn pack_low_times(given: [Observation], earliest: Int, edit times: [u16]) {
  require times.size == given.size

  for at, point in given { times[at] = u16.wrap(above(earliest, point.time)) }
}

// Packs the points and sorts each time's by price. Returns the pairs of one time, and the twins.
simd fn pack_part(
  given: [Observation],
  least: Observation,
  time_shift: Shift,
  price_shift: Shift,
  edit points: [Point],
) -> (Int, Int) {
  require points.size == given.size

  // Each has a bit for each point but the first, which says if it has the time of the one before.
  var repeats = List<u64>(), same_time = Streaks {}, twins = Streaks {}
  for at, point in given {
    time = above(least.time, point.time) >> time_shift
    points[at] = (time <<% 32) | (above(least.price, point.price) >> price_shift)
  }

  for start in 1..given.size by 64 {
    repeat = compare_neighbors(given, start, (a, b) => a.time == b.time)
    var falls = repeat & compare_neighbors(points, start, (a, b) => a > b)
    while falls != 0 {
      sort_time_at(given, start + masks.first_set_bit(falls), edit points)
      falls = masks.clear_first_set_bit(falls)
    }

    same_time.add(repeat)
    repeats.push(repeat)
  }

  for number, repeat in repeats {
    twins.add(repeat & compare_neighbors(points, 1 + 64 * number, (a, b) => a == b))
  }

  (same_time.pairs, twins.pairs)
}

// Returns a bit for each of up to 64 items from `start`, from a test of it and the one before.
inline fn compare_neighbors<T: Plain>(items: [T], start: Int, test: fn(T, T) -> Bool) -> u64 {
  require 1 <= start <= items.size

  if start + 64 <= items.size {
    return masks.bitmask_x64(k => test(items[start + k - 1], items[start + k]))
  }

  var mask: u64 = 0
  for k in 0..items.size - start {
    mask |= u64(test(items[start + k - 1], items[start + k])) << k
  }

  mask
}

// Sorts all the points that have the time of the one at `at`, unless that's been done.
fn sort_time_at(given: [Observation], at: Int, edit points: [Point]) {
  if points[at - 1] <= points[at] { return }

  var start = at - 1
  while start > 0 and given[start - 1].time == given[at].time { start -= 1 }
  points[start..end_of_time(given, at)].sort()
}

// Counts the pairs within groups of items, from a bit for each item that joins the one before it.
type Streaks { pairs: Int = 0, length: Int = 0 }

inline fn Streaks.add(edit self, joins: u64) {
  @pairs += @length * (~joins).trailing_zeros()
  @length = if joins == u64.max_value() { @length + 64 } else { (~joins).leading_zeros() }

  var longer = joins
  while longer != 0 {
    @pairs += longer.count_ones()
    longer &= longer >> 1
  }
}

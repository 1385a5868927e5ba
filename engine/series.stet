// Observations in order of time, packed so that a pass over them reads half as much memory.

part proofs/series

import masks
import parallel
import ./counting { count_pairs }
import ./ruler { Bounds }
import ./slope { Observation, distance, has_slope, share_time }

// The number of pairs has to fit in an Int, with room for a sampler to look past the last one.
pub const max_observations = 4_000_000_000

// A core packs this many points at a time.
const chunk_size = 1 << 14

// The top 32 bits of a point's time and then those of its price, each measured from the lowest.
pub type Point = u64

pub inline fn coarse_time(point: Point) -> u64 { point >> 32 }
pub inline fn coarse_price(point: Point) -> u64 { point & 0xffff_ffff }

// Starts to fetch 64 points that are a little way after `at`.
pub inline fn fetch_ahead(points: [Point], at: Int) {
  for line in 0..8 { points.prefetch(at + 256 + 8 * line) }
}

// The number of low bits that a Point leaves out.
pub type Shift = Int where 0 <= it <= 32

// Those bits of each point. Usually they're just a few from its time.
type Fine = times(List<u16>) | both(List<u64>)

// The points are sorted by time and then by price.
pub type Series {
  pub readonly points: List<Point>,
  fine: Fine,
  pub readonly bounds: Bounds,
  pub readonly time_shift: Shift,
  pub readonly price_shift: Shift,
  pub readonly slope_count: Int,
  // The number of pairs that have the same time and the same coarse price.
  pub readonly twin_count: Int,
  // The observations that the points stand for.
  pub readonly quotes: ProofOnly<List<Observation>>,
}
  claim @points.size == @quotes.size <= max_observations
  claim is_sorted(@quotes) and @slope_count == count_pairs(@quotes, has_slope)
  claim every quote in @quotes { @bounds.has(quote) }
  claim every at in 0..@quotes.size {
    unpacks_to(@points[at], @fine, at, @bounds.least, @time_shift, @price_shift, @quotes[at])
  }

// In order of time, and then of price.
pub spec fn is_sorted(given: [Observation]) -> Bool {
  every j in 0..given.size {
    every i in 0..j {
      given[i].time < given[j].time
        or (given[i].time == given[j].time and given[i].price <= given[j].price)
    }
  }
}

pub fn Series.new(observations: [Observation]) -> Series {
  require observations.size <= max_observations
  claim result.points.size == observations.size and is_permutation(result.quotes, observations)
  claim terminates
  claim never panics

  // Packed points can be sorted by price only if they hold the whole of it.
  survey = Survey.of(observations)
  if survey.is_in_time_order
      and shift_for(survey.bounds.least.price, survey.bounds.most.price) == 0 {
    return pack(observations, take survey)
  }

  sorted = in_order(observations, survey.is_in_time_order)
  pack(sorted, Survey.of(sorted))
}

pub fn Series.pair_count(self) -> Int {
  claim result == @points.size * (@points.size - 1) / 2

  size = i128(@points.size)
  Int(size * (size - 1) / 2)
}

pub fn Series.price_range(self) -> u64 { distance(@bounds.least.price, @bounds.most.price) }

// Returns the units of time in a unit of coarse time.
pub fn Series.time_unit(self) -> F64 { F64(1 << @time_shift) }

// Returns a bound on every time, in coarse units.
pub fn Series.coarse_duration(self) -> F64 {
  F64((distance(@bounds.least.time, @bounds.most.time) >> @time_shift) + 1)
}

// Returns how far a point's time and price are above the lowest ones.
pub inline fn Series.offsets(self, at: Int) -> (u64, u64) {
  claim 0 <= at < @quotes.size
  claim result.0 == @quotes[at].time - @bounds.least.time
  claim result.1 == @quotes[at].price - @bounds.least.price

  proof if 0 <= at < @quotes.size {
    bits_come_back(@quotes[at], @bounds.least, @time_shift, @price_shift)
  }

  (low_time, low_price) = match @fine {
    :times(times) => (u64(times[at]), u64(0))
    :both(both) => (coarse_time(both[at]), coarse_price(both[at]))
  }

  point = @points[at]
  (
    (coarse_time(point) <<% @time_shift) | low_time,
    (coarse_price(point) <<% @price_shift) | low_price,
  )
}

// Starts to fetch the bits of a point that a Point leaves out.
pub inline fn Series.prefetch_fine(self, at: Int) {
  match @fine {
    :times(times) => times.prefetch(at)
    :both(both) => both.prefetch(at)
  }
}

pub fn Series.observation(self, at: Int) -> Observation {
  claim 0 <= at < @quotes.size and result == @quotes[at]

  ((time, price), least) = (@offsets(at), @bounds.least)
  Observation { time: Int(i128(time) + least.time), price: Int(i128(price) + least.price) }
}

pub fn Series.observations(self) -> List<Observation> {
  claim result == @quotes

  List.filled_by(@points.size, at => @observation(at))
}

fn shift_for(least: Int, most: Int) -> Shift {
  claim (most - least).abs() < 1 << (32 + result)

  max(distance(least, most).bit_width() - 32, 0)
}

// What one pass over the observations finds. The rest is right only if they're in order of time.
data Survey {
  is_in_time_order: Bool,
  bounds: Bounds,
  // The low bits of each time, measured from the first.
  low_times: List<u16>,
  // A bit for each observation, which says whether it has the time of the one before.
  repeats: List<u64>,
}

fn Survey.of(observations: [Observation]) -> Survey {
  claim result.describes(observations)
  claim if result.is_in_time_order { is_by_time(observations) }

  size = observations.size
  var low_times = List.filled(size, u16(0)), repeats = List.filled(size.ceil_div(64), u64(0))
  var chunks = List.filled(size.ceil_div(chunk_size), (0, 0, true))
  parallel.each_index(chunks.size, number => {
    invariant every word in 0..min(number * (chunk_size / 64), repeats.size) {
      marks_word(observations, word * 64, repeats[word])
    }

    invariant every at in 0..min(number * chunk_size, size) {
      is_summed_up(observations, at, chunks[at / chunk_size])
    }

    chunks[number] = survey_chunk(
      observations,
      number * chunk_size,
      edit low_times.chunk_up_to(number, chunk_size),
      edit repeats.chunk_up_to(number, chunk_size / 64),
    )
  })

  bounds = Bounds {
    least: Observation {
      time: observations.first()?.time else 0,
      price: chunks.map(chunk => chunk.0).min() else 0,
    },
    most: Observation {
      time: observations.last()?.time else 0,
      price: chunks.map(chunk => chunk.1).max() else 0,
    },
  }

  Survey { is_in_time_order: chunks.all(chunk => chunk.2), bounds, low_times, repeats }
}

// Looks at as many observations from `first` as there are `low_times`. Returns their lowest and
// highest prices, and whether they're in order of time.
simd fn survey_chunk(
  all: [Observation],
  first: Size,
  edit low_times: [u16],
  edit repeats: [u64],
) -> (Int, Int, Bool) {
  proved require first + low_times.size <= all.size, repeats.size == (low_times.size + 63) / 64
  claim every at in 0..low_times.size { low_times[at] == low_time(all, first + at) }
  claim every word in 0..repeats.size { marks_word(all, first + 64 * word, repeats[word]) }
  claim every at in first..first + low_times.size { is_summed_up(all, at, result) }

  earliest = all[0].time
  var lowest = Int.max_value(), highest = Int.min_value(), steps_back: u64 = 0
  for number, edit repeat in repeats {
    invariant every at in first..first + min(64 * number, low_times.size) {
      is_summed_up(all, at, (lowest, highest, steps_back == 0))
    }

    start = first + 64 * number
    for line in 0..16 { all.prefetch(start + 128 + 4 * line) }
    edit low = low_times.chunk_up_to(number, 64)
    for k, point in all[start..start + low.size] {
      invariant every at in first..start + k { lowest <= all[at].price <= highest }

      lowest = min(lowest, point.price)
      highest = max(highest, point.price)
      low[k] = u16.wrap(above(earliest, point.time))
    }

    repeat = compare_neighbors(all, start, (a, b) => a.time == b.time)
    steps_back |= compare_neighbors(all, start, (a, b) => a.time > b.time)
  }

  (lowest, highest, steps_back == 0)
}

fn in_order(observations: [Observation], is_in_time_order: Bool) -> List<Observation> {
  proved require not is_in_time_order or is_by_time(observations)
  claim result.size == observations.size and is_permutation(result, observations)
  claim is_by_time(result) and is_by_price_within_times(result)

  var points = copy observations, start = 0
  if not is_in_time_order { points.sort_by_int(point => point.time) }
  while start < points.size {
    invariant is_by_time(points) and not is_repeat(points, start)

    end = end_of_time(points, start)
    if end - start > 1 { points[start..end].sort_by_int(point => point.price) }
    start = end
  }

  points
}

// Returns the position of the first point after `start` that has another time.
pub fn end_of_time(points: [Observation], start: Int) -> Int {
  require 0 <= start < points.size
  claim start < result <= points.size
  claim every at in start..result { points[at].time == points[start].time }
  claim result == points.size or points[result].time != points[start].time

  var end = start + 1
  while end < points.size and points[end].time == points[start].time { end += 1 }
  end
}

fn pack(observations: [Observation], take survey: Survey) -> Series {
  proved require observations.size <= max_observations
  proved require survey.describes(observations), is_by_time(observations)
  proved require shift_for(survey.bounds.least.price, survey.bounds.most.price) == 0
    or is_by_price_within_times(observations)
  claim result.points.size == observations.size and is_permutation(result.quotes, observations)

  Survey { bounds, low_times, repeats, .. } = take survey
  (size, least) = (observations.size, bounds.least)
  time_shift = shift_for(least.time, bounds.most.time)
  price_shift = shift_for(least.price, bounds.most.price)

  (points, same_time, twin_count) =
    pack_parts(observations, repeats, least, time_shift, price_shift)
  fine = fine_bits(observations, take low_times, least, time_shift, price_shift)
  slope_count = Int(i128(size) * (size - 1) / 2) - same_time

  spec quotes = settled_quotes(observations, points, least, price_shift)
  proof packing_loses_nothing(observations, points, fine, bounds, time_shift, price_shift)
  proof slopes_are_the_other_pairs(quotes, observations)
  Series {
    points,
    fine,
    bounds,
    time_shift,
    price_shift,
    slope_count,
    twin_count,
    quotes: proof_only(quotes),
  }
}

// Returns the points, and the number of pairs of one time and of twins.
fn pack_parts(
  given: [Observation],
  repeats: [u64],
  least: Observation,
  time_shift: Shift,
  price_shift: Shift,
) -> (List<Point>, Int, Int) {
  spec packed = packed_points(given, least, time_shift, price_shift)
  proved require marks_repeats(given, repeats), is_by_time(given), given.size <= max_observations
  claim is_settled(given, packed, result.0) and result.1 == count_pairs(given, share_time)
  claim terminates
  claim never panics

  starts = part_starts(given.size, repeats, proof_only(given))
  var points = List.filled(given.size, u64(0))
  counts = parallel.map_parts(edit points, starts, (number, edit part) => {
    invariant every k in 0..number {
      part_is_settled(given, packed, points, starts[k], starts[k + 1])
    }

    (start, end) = (starts[number], starts[number + 1])
    proof marks_part(given, repeats, start, end)
    prove packed[start..end] == packed_points(given[start..end], least, time_shift, price_shift)
    part_repeats = repeats[start / 64..end.ceil_div(64)]
    pack_part(given[start..end], part_repeats, least, time_shift, price_shift, edit part)
  })

  same_times = counts.map(count => count.0)
  prove every k in 0..counts.size {
    counts[k].0 == count_pairs(given[starts[k]..starts[k + 1]], share_time)
      and 0 <= counts[k].1 <= counts[k].0
  }

  proof parts_add_up(given, packed, points, starts, same_times, same_times.size)
  proof product_grows(given.size, given.size, max_observations, max_observations)
  proof sum_le(counts, count => count.1, count => count.0)
  (points, same_times.sum(), counts.sum(count => count.1))
}

inline fn pack_part(
  given: [Observation],
  repeats: [u64],
  least: Observation,
  time_shift: Shift,
  price_shift: Shift,
  edit points: [Point],
) -> (Int, Int) {
  proved require marks_repeats(given, repeats), is_by_time(given), points.size == given.size
  proved require given.size <= max_observations
  claim is_settled(given, packed_points(given, least, time_shift, price_shift), points)
  claim result.0 == count_pairs(given, share_time) and 0 <= result.1 <= result.0

  pack_points(given, least, time_shift, price_shift, edit points)
  settle(edit points, repeats, proof_only(given))
}

// Each part has all of a time's points, so that it can sort and count them by itself. The list ends
// with the size.
fn part_starts(size: Size, repeats: [u64], given: ProofOnly<[Observation]>) -> List<Int> {
  proved require given.size == size, marks_repeats(given, repeats)
  claim is_partition(given, result)
  claim every k in 0..result.size - 1 { result[k] % 64 == 0 }

  var starts: List<Int> = [0]
  for number, repeat in repeats {
    invariant every start in starts {
      0 <= start <= min(64 * number, size) and start % 64 == 0 and not is_repeat(given, start)
    }

    if 64 * number - starts[starts.size - 1] >= chunk_size and repeat & 1 == 0 {
      starts.push(64 * number)
    }
  }

  starts.push(size)
  starts
}

fn fine_bits(
  given: [Observation],
  take low_times: List<u16>,
  least: Observation,
  time_shift: Shift,
  price_shift: Shift,
) -> Fine {
  proved require low_times.size == given.size
  proved require every at in 0..given.size {
    low_times[at] == u16.wrap(above(least.time, given[at].time))
  }

  claim every at in 0..given.size {
    has_low_bits(result, at, given[at], least, time_shift, price_shift)
  }

  if time_shift <= 16 and price_shift == 0 { return :times(low_times) }
  :both(given.map(point => low_bits(point, least, price_shift)))
}

inline fn low_bits(given: Observation, least: Observation, price_shift: Shift) -> u64 {
  low_price = above(least.price, given.price) & ((u64(1) << price_shift) - 1)
  (above(least.time, given.time) <<% 32) | low_price
}

// The difference always fits a u64, though it may not fit an Int on the way.
inline fn above(least: Int, number: Int) -> u64 { u64.wrap(number -% least) }

simd fn pack_points(
  given: [Observation],
  least: Observation,
  time_shift: Shift,
  price_shift: Shift,
  edit points: [Point],
) {
  require points.size == given.size
  claim points == packed_points(given, least, time_shift, price_shift)

  var at = 0
  while at + 16 <= given.size {
    invariant every k in 0..at {
      points[k] == point_of(given[k], least, time_shift, price_shift)
    }

    for line in 0..4 { given.prefetch(at + 128 + 4 * line) }
    for k in 0..16 {
      points[at + k] = point_of(given[at + k], least, time_shift, price_shift)
    }

    at += 16
  }

  for rest in at..given.size {
    points[rest] = point_of(given[rest], least, time_shift, price_shift)
  }
}

inline fn point_of(
  given: Observation,
  least: Observation,
  time_shift: Shift,
  price_shift: Shift,
) -> Point {
  time = above(least.time, given.time) >> time_shift
  (time <<% 32) | (above(least.price, given.price) >> price_shift)
}

// Sorts each time's points by price. Returns the number of pairs of one time, and of twins.
simd fn settle(
  edit points: [Point],
  repeats: [u64],
  given: ProofOnly<[Observation]>,
) -> (Int, Int) {
  proved require given.size == points.size, marks_repeats(given, repeats), is_by_time(given)
  proved require points.size <= max_observations
  claim is_settled(given, old points, points) and result.0 == count_pairs(given, share_time)
  claim 0 <= result.1 <= result.0

  var same_time = Streaks {}, twins = Streaks {}
  for number, repeat in repeats {
    invariant is_settling(given, old points, points)
    invariant same_time.pairs == repeats_before(given, 64 * number)
    invariant same_time.length == streak_at(given, 64 * number - 1)

    var falls = repeat & compare_neighbors(points, 64 * number, (a, b) => a > b)
    while falls != 0 {
      invariant every at in 0..64 * number { not is_fall(given, points, at) }
      invariant every k in 0..64 {
        has_bit(falls, k) or not is_fall(given, points, 64 * number + k)
      }

      invariant every k in 0..64 { not has_bit(falls, k) or is_repeat(given, 64 * number + k) }

      sort_time_at(edit points, repeats, 64 * number + masks.first_set_bit(falls), given)
      falls = masks.clear_first_set_bit(falls)
    }

    proof word_has_streaks(given, 64 * number, repeat, 64)
    proof streaks_fit(given, 64 * number + 64)
    same_time.add(repeat)
  }

  proof streaks_are_pairs(given, 64 * repeats.size)
  for number, repeat in repeats {
    invariant 0 <= twins.pairs <= repeats_before(given, 64 * number)

    joins = repeat & compare_neighbors(points, 64 * number, (a, b) => a == b)
    proof word_has_streaks(given, 64 * number, repeat, 64)
    proof fewer_bits_have_shorter_streaks(
      joins,
      twins.length,
      repeat,
      streak_at(given, 64 * number - 1),
      64,
    )
    proof streaks_fit(given, 64 * number + 64)
    twins.add(joins)
  }

  (same_time.pairs, twins.pairs)
}

// Returns a bit for each of up to 64 items from `start`, from a test of it and the one before.
inline fn compare_neighbors<T: Plain>(items: [T], start: Int, test: fn(T, T) -> Bool) -> u64 {
  require 0 <= start <= items.size
  claim every k in 0..64 {
    has_bit(result, k)
      == (0 < start + k < items.size and test(items[start + k - 1], items[start + k]))
  }

  if 0 < start <= items.size - 64 {
    return masks.bitmask_x64(k => test(items[start + k - 1], items[start + k]))
  }

  var mask: u64 = 0
  for k in Int(start == 0)..min(items.size - start, 64) {
    mask |= u64(test(items[start + k - 1], items[start + k])) << k
  }

  mask
}

// Sorts all the points that have the time of the one at `at`, unless that's been done.
fn sort_time_at(edit points: [Point], repeats: [u64], at: Size, given: ProofOnly<[Observation]>) {
  proved require given.size == points.size, marks_repeats(given, repeats), is_repeat(given, at)
  claim is_settling(given, old points, points) and not is_fall(given, points, at)
  claim every k in 0..points.size {
    not is_fall(given, points, k) or is_fall(given, old points, k)
  }

  if points[at - 1] <= points[at] { return }

  var start = at - 1, end = at + 1
  while is_set(repeats, start, given) {
    invariant 0 <= start < at and every k in start..at { given[k].time == given[at].time }

    start -= 1
  }

  while end < points.size and is_set(repeats, end, given) {
    invariant at < end <= points.size and every k in at..end { given[k].time == given[at].time }

    end += 1
  }

  if end - start == 2 { points.swap(start, at) } else { points[start..end].sort() }
  proof one_time_reordered(given, old points, points, start, end)
}

fn is_set(repeats: [u64], at: Size, given: ProofOnly<[Observation]>) -> Bool {
  proved require marks_repeats(given, repeats), at < given.size
  claim result == is_repeat(given, at)

  (repeats[at / 64] >> (at % 64)) & 1 == 1
}

// Counts the pairs within groups of items, from a bit for each item that joins the one before it.
type Streaks { pairs: Int = 0, length: Int = 0 }

inline fn Streaks.add(edit self, joins: u64) {
  proved require 0 <= @length <= max_observations, @pairs >= 0
  proved require @pairs + streaks_in(joins, @length, 64) <= Int.max_value()
  claim @pairs == old @pairs + streaks_in(joins, old @length, 64)
  claim @length == streak_in(joins, old @length, 63)

  proof streak_is_carried(joins, @length, 64)
  proof last_streak(joins, @length)
  @pairs += @length * (~joins).trailing_zeros()
  @length = if joins == u64.max_value() { @length + 64 } else { (~joins).leading_zeros() }

  var longer = joins
  while longer != 0 {
    invariant @pairs + streaks_in(longer, 0, 64) == old @pairs + streaks_in(joins, old @length, 64)
    decreases longer

    proof streaks_shorten(longer, 64)
    proof ones_are_bits(longer)
    @pairs += longer.count_ones()
    longer &= longer <<% 1
  }
}

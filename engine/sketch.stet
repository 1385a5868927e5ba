// A small sample of a series, whose ranks are close to the series' own once they're scaled up.
//
// It takes one point from each of some even steps, which is far more accurate than chance would be
// for a price that wanders. Wild quotes would spoil that, so they're set aside, and their pairs are
// counted roughly. A sketch only guides a search, so a poor one can't change an answer.

import masks
import parallel
import ./series { Point, Series, coarse_price, coarse_time, fetch_ahead }
import ./slope { Observation }
import ./tilt { Side, can_tilt, quartiles, to_float }

pub type Sketch {
  pub readonly series: Series,
  // The wild quotes, if they have enough pairs among themselves to matter.
  pub readonly wild: Series?,
  // The number of the whole series' pairs that each pair here stands for.
  pub readonly weight: F64,
  // These pairs are too steep to depend on the trial slope, and have no pair to stand for them.
  hidden_falling: F64,
  hidden_rising: F64,
}

pub fn Sketch.hidden(self, side: Side) -> F64 {
  if side is :falling { @hidden_falling } else { @hidden_rising }
}

// Returns a sketch of about one point in `stride`.
pub fn Sketch.new(series: Series, stride: Int) -> Sketch {
  require can_tilt(series), 2 <= stride <= series.points.size
  claim result.series.points.size <= series.points.size / stride

  points = series.points
  tame = Tame.new(points)
  wild = tame.wild
  steps = max(tame.count / stride, 1)
  parts = parallel.filled_by(steps.ceil_div(steps_per_part), part => {
    first = part * steps_per_part
    tame.sample(series, first, min(first + steps_per_part, steps), steps)
  })

  proof parts_have_every_step(parts, steps)

  // Of the pairs within a step whose price moves, about half fall.
  step = F64(tame.count) / F64(steps)
  within_steps = F64(parts.sum(part => part.moves)) * step * (step - 1.0) / 4.0

  // A wild quote makes a falling pair with each tame one on one side of it, and a rising pair with
  // each on the other.
  var falling = 0
  for number, at in wild {
    before = Int(at) - number
    falling += if coarse_price(points[at]) > tame.highest { tame.count - before } else { before }
  }

  pairs_of_wild = F64(wild.size) * F64(wild.size) / 2.0
  has_many_wild = pairs_of_wild > F64(points.size)
  either_way = within_steps + if has_many_wild { 0.0 } else { pairs_of_wild / 2.0 }
  Sketch {
    series: Series.new(parts.flat_map(part => part.points)),
    wild: if has_many_wild { Series.new(wild.map(at => series.observation(at))) } else { none },
    weight: step * step,
    hidden_falling: F64(falling) + either_way,
    hidden_rising: F64(wild.size * tame.count - falling) + either_way,
  }
}

// A core takes this many steps, or looks for wild quotes in this many points, at a time.
const steps_per_part = 1 << 10
const chunk_size = 1 << 14

// The `count` points whose coarse prices are in `lowest..=highest`. `wild` lists the others.
data Tame { lowest: u64, highest: u64, count: Int, wild: List<u32> }

fn Tame.new(points: [Point]) -> Tame {
  (low, _, high) = quartiles(points, point => to_float(coarse_price(point)))
  margin = 12.0 * (high - low)
  (lowest, highest) =
    (u64((low - margin).to_int_clamped(0)), u64((high + margin).to_int_clamped(0)))
  wild = parallel
    .filled_by(points.size.ceil_div(chunk_size), chunk => {
      start = chunk * chunk_size
      find_wild(points[start..].first_items(chunk_size), start, lowest, highest)
    })
    .flatten()

  Tame { lowest, highest, count: points.size - wild.size, wild }
}

// `moves` counts the steps in which a typical pair differs in both time and price.
data Sample { points: List<Observation>, moves: Int }

// Takes a point from each of the steps in `first..end`, when the tame points are cut into `steps`.
simd fn Tame.sample(self, series: Series, first: Int, end: Int, steps: Int) -> Sample {
  claim result.points.size == max(end - first, 0)

  points = series.points
  (stride, longer_steps) = (@count / steps, @count % steps)
  tame_before = first * stride + first * longer_steps / steps
  var passed = @wild.size.partition_point(number => Int(@wild[number]) - number <= tame_before)
  var start = tame_before + passed, leftover = first * longer_steps % steps

  var sample = Sample { points: [], moves: 0 }, owed = 0
  sample.points.reserve(end - first)
  for _ in first..end {
    points.prefetch(start + 512)
    points.prefetch(start + 520)
    series.prefetch_fine(start + 512)
    leftover += longer_steps
    size = stride + Int(leftover >= steps)
    if leftover >= steps { leftover -= steps }

    var middle = start + size / 2, stop = start + size
    while passed < @wild.size and @wild[passed] < stop {
      owed -= price_at(points, @wild[passed])
      middle += Int(@wild[passed] <= middle)
      (stop, passed) = (stop + 1, passed + 1)
    }

    // Choose the point that keeps the sample's total price nearest to that of all the points.
    owed += points[start..stop].sum(point => Int(coarse_price(point)))
    var chosen = middle, miss = owed - price_at(points, middle) * size
    for other in [start, stop - 1] {
      other_miss = owed - price_at(points, other) * size
      is_nearer = Int(other_miss.abs() < miss.abs())
      chosen += (other - chosen) * is_nearer
      miss += (other_miss - miss) * is_nearer
    }

    owed = miss
    sample.points.push(series.observation(chosen))
    (a, b) = (points[middle], points[middle - (size + 1) / 3])
    sample.moves += Int((coarse_time(a) != coarse_time(b)) & (coarse_price(a) != coarse_price(b)))
    start = stop
  }

  sample
}

inline fn price_at(points: [Point], at: Int) -> Int { Int(coarse_price(points[at])) }

simd fn find_wild(points: [Point], start: Size, lowest: u64, highest: u64) -> List<u32> {
  var wild = List<u32>(), at = 0
  while at + 64 <= points.size {
    fetch_ahead(points, at)
    var found = masks.bitmask_x64(k => is_outside(points[at + k], lowest, highest))
    while found != 0 {
      wild.push(u32(start + at + masks.first_set_bit(found)))
      found = masks.clear_first_set_bit(found)
    }

    at += 64
  }

  for rest in at..points.size {
    if is_outside(points[rest], lowest, highest) { wild.push(u32(start + rest)) }
  }

  wild
}

inline fn is_outside(point: Point, lowest: u64, highest: u64) -> Bool {
  (coarse_price(point) < lowest) | (coarse_price(point) > highest)
}

proof fn parts_have_every_step(parts: [Sample], steps: Int) {
  require steps >= 0,
    every at, part in parts {
      part.points.size <= max(min(steps - at * steps_per_part, steps_per_part), 0)
    }

  decreases parts.size
  claim parts.flat_map(part => part.points).size <= min(parts.size * steps_per_part, steps)

  if parts.size > 0 { parts_have_every_step(parts[..parts.size - 1], steps) }
}

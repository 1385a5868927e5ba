import random
import ../markets { QuickMarket }
import ./exact
import ./slope { Observation }

type Count = Int where 10 <= it <= 150

test "the ranks of the level slopes are exact" (market: QuickMarket, count: Count, seed: Int) {
  var rng = random.new(seed)
  points = market.observations(count, edit rng)
  series = Series.new(points)
  if not can_tilt(series) { return }

  start = points.sum(a => points.count(b => a.time < b.time and a.price > b.price))
  end = points.sum(a => points.count(b => a.time < b.time and a.price >= b.price))
  expect level_ranks(series) == Span { start, end }
}

test "an order is off by no more than its blur" (market: QuickMarket, side: Side, seed: Int) {
  var rng = random.new(seed)
  series = Series.new(market.observations(200, edit rng))
  tilt = Tilt.new(series, side, F64(1 << rng.below(62)) / F64(1 << 62) * F64(1 << rng.below(30)))
  heights = tilt.sort(series.points).order().map(at => tilt.line.height(series.points[at]))
  var lowest_later = F64.infinity()
  for height in reverse heights {
    expect lowest_later >= height - tilt.blur() * (height.abs() + F64(tilt.spread))
    lowest_later = min(lowest_later, height)
  }
}

test "it counts the steeper pairs, and leaves out those of one time" {
  quotes = [(0, 50), (1, 47), (1, 49), (1, 49), (2, 55), (4, 40)]
  series = Series.new(quotes.map(((time, price)) => Observation { time, price }))
  (side, steeper) = each((Side.falling, 5), (Side.rising, 4))
  expect count_steeper(series, side, 2.4) == steeper
}

type TimeBits = Int where 1 <= it <= 64

// Times whose low bits are often all 0 or all 1, so that a coarse time lacks as much as it can.
fn awkward_points(time_bits: TimeBits, edit rng: random.Rng) -> List<Observation> {
  (price_bits, lacking) = (rng.between(1, 32), (u64(1) << max(time_bits - 32, 0)) - 1)
  List.filled_by(16, at => {
    offset = rng.next() >> (64 - time_bits)
    time = if at == 0 { 0 } else { [offset, offset | lacking, offset & ~lacking][rng.below(3)] }
    Observation { time: Int(i128(time) + Int.min_value()), price: rng.below(1 << price_bits) }
  })
}

fn any_steepness(edit rng: random.Rng) -> F64 {
  (1.0 + rng.float()) * 2.0.powi(rng.between(-64, 31))
}

// Roundings may use only a quarter of their share, so that this notices a bound that has shrunk
// before it's so small that a rare input would break it.
test "the gap between two heights is within its error bound" (side: Side, seed: Int) {
  var rng = random.new(seed)
  series = Series.new(awkward_points(each(1, 20, 32, 33, 48, 64), edit rng))
  steepness = any_steepness(edit rng)
  line = Tilt.new(series, side, steepness).line
  lacking = if series.time_shift > 0 { line.drop } else { 0.0 }
  allowed = exact.scaled(lacking + (height_error(series, line.drop) - lacking) / 4.0)

  base = line.height(series.points[rng.below(16)])
  heights = series.points.map(point => exact.scaled(line.height(point) - base))
  for a in 0..16 {
    for b in 0..a {
      gap = exact.gap(
        series.observation(a),
        series.observation(b),
        side.sign,
        exact.scaled(steepness),
      )
      expect heights[b].sub(heights[a]).sub(gap).abs().compare(allowed) <= 0
    }
  }
}

// Returns the furthest height in the direction of `reach` that has the same key as `height`.
fn end_of_key(tilt: Tilt, height: F64, reach: F64) -> F64 {
  var inside = height, outside = height + reach
  expect tilt.key(F32(outside)) != tilt.key(F32(height))
  for _ in 0..70 {
    middle = (inside + outside) / 2.0
    if tilt.key(F32(middle)) == tilt.key(F32(height)) { inside = middle } else { outside = middle }
  }

  inside
}

test "keys are in order, and the heights that share one are within the blur" (seed: Int) {
  var rng = random.new(seed)
  spread = F32((1.0 + rng.float()) * 2.0.powi(rng.between(-47, 70)))
  line = Line { sign: 1.0, drop: 1.0, start: 0.0 }
  tilt = Tilt {
    side: :falling,
    line,
    spread,
    lowest_step: u32(rng.below(1 << 20)),
    shift: each(0..=max_shift),
    bits: 32,
  }

  // Keys are widest for their size just after the scaled height passes a power of 2.
  for _ in 0..20 {
    scale = 2.0.powi(rng.between(0, 48)) * if rng.chance(0.5) { 1.0 + rng.float() } else { 1.0 }
    height = F64(spread) * (scale - 1.0) * F64(2 * rng.below(2) - 1)
    reach = height.abs() + F64(spread)
    (low, high) = (end_of_key(tilt, height, -reach / 8.0), end_of_key(tilt, height, reach / 8.0))
    expect tilt.key(F32(low - reach / 1e6)) < tilt.key(F32(height))
    expect tilt.key(F32(height)) < tilt.key(F32(high + reach / 1e6))
    expect high - low <= tilt.blur() * (high.abs() + F64(spread))
  }
}

import random
import ../markets { Market }
import ./slope { Observation }

type Count = Int where 10 <= it <= 150

test "the ranks of the level slopes are exact" (market: Market, count: Count, seed: Int) {
  var rng = random.new(seed)
  points = market.observations(count, edit rng)
  series = Series.new(points)
  if not can_tilt(series) { return }

  start = points.sum(a => points.count(b => a.time < b.time and a.price > b.price))
  end = points.sum(a => points.count(b => a.time < b.time and a.price >= b.price))
  expect level_ranks(series) == Span { start, end }
}

test "an order is off by no more than its blur" (market: Market, side: Side, seed: Int) {
  var rng = random.new(seed)
  series = Series.new(market.observations(200, edit rng))
  tilt = Tilt.new(series, side, F64(1 << rng.below(62)) / F64(1 << 62) * F64(1 << rng.below(30)))
  heights = tilt.sort(series.points).order().map(at => tilt.line.height(series.points[at]))
  var lowest_later = F64.infinity()
  for height in reverse heights {
    expect lowest_later >= height - tilt.blur() * (height.abs() + F64(tilt.spread))
    lowest_later = min(lowest_later, height)
  }
}

test "it counts the steeper pairs, and leaves out those of one time" {
  quotes = [(0, 50), (1, 47), (1, 49), (1, 49), (2, 55), (4, 40)]
  series = Series.new(quotes.map(((time, price)) => Observation { time, price }))
  (side, steeper) = each((Side.falling, 5), (Side.rising, 4))
  expect count_steeper(series, side, 2.4) == steeper
}

import random
import ../checks/compare { is_same }
import ../markets { QuickMarket }
import ./budget { cost_of_sort }
import ./search { Search }
import ./slope { Observation }

// Checks the quick search against the thorough one, and returns whether it gave an answer.
fn agrees(series: Series, guide: Guide, rank: Int, seed: Int) -> Bool {
  (lower, upper) = guide.find(series, rank, rank + 1, seed) else return false
  var search = Search.new(series, series.points.size, seed)
  expect is_same(lower, search.find(rank)) and is_same(upper, search.find(rank + 1))
  true
}

test "any answer that it gives is the thorough search's" (market: QuickMarket, seed: Int) {
  set_time_limit(120s)
  var rng = random.new(seed)
  series =
    Series.new(market.observations(fewest_points + rng.below(1 << rng.between(4, 10)), edit rng))
  guide = Guide.new(series) else return
  _ = agrees(series, guide, rng.below(series.slope_count - 1), seed)
}

test "it answers for the quartiles of ordinary markets, with sketches and without" {
  set_time_limit(120s)
  market = each(
    QuickMarket.ticks, QuickMarket.bursts, QuickMarket.scattered, QuickMarket.steep,
    QuickMarket.centuries,
  )
  var rng = random.new(1)
  series = Series.new(market.observations(each(150, 900, 3300), edit rng))
  guide = Guide.new(series) else panic("these markets suit it")
  for quarter in 1..4 {
    expect agrees(series, guide, series.slope_count * quarter / 4, 0)
  }
}

test "it's exact on each side of the level slopes, even if the guide misleads it" {
  set_time_limit(120s)
  var rng = random.new(2)
  series = Series.new(QuickMarket.ticks.observations(450, edit rng))
  level = level_ranks(series)
  var guide = Guide.new(series) else panic("this market suits it")
  wrong = each(0, series.slope_count)
  guide.near_level = each(guide.near_level, Span { start: wrong, end: wrong })
  for rank in [level.start - 2, level.start - 1, level.end - 1, level.end] {
    _ = agrees(series, guide, rank, 0)
  }

  for rank in [level.start / 2, level.start, level.end - 2, (level.end + series.slope_count) / 2] {
    expect agrees(series, guide, rank, 0)
  }
}

test "it answers when a sort's count is far from a window's" {
  // Each price is near one of two levels, which are so far apart that many points share a key.
  var rng = random.new(1)
  series = Series.new(List.filled_by(300, at => Observation {
    time: 1000 * at + rng.below(1000),
    price: 200 * at + rng.below(1 << 16) + (rng.below(2) << 30),
  }))

  guide = Guide.new(series) else panic("this market suits it")
  for rank in [20_500, 21_900, 25_100] { expect agrees(series, guide, rank, 0) }
}

test "it gives up once its budget is spent, however its tries miss" (
  market: QuickMarket,
  seed: Int,
) {
  set_time_limit(120s)
  var rng = random.new(seed)
  series = Series.new(market.observations(100, edit rng))
  guide = Guide.new(series) else return
  rank = rng.below(series.slope_count)
  side = each(Side.all)

  // A window needs a sort first, and that uses up the budget.
  var budget = Budget.new(100)
  budget.pay(budget.left - 1.0)
  expect guide.find_on(side, series, rank, rank, seed, edit budget) is none
  expect budget.left > -cost_of_sort(100)
}

import random
import ./helpers { bounds_of }

fn expect_same_observations(given: [Observation]) {
  series = Series.new(given)
  expect series.observations() == given.sorted_by(point => (point.time, point.price))

  var per_time = Map<Int, Int>(), per_quote = Map<(Int, u64), Int>()
  for point in given {
    per_time.increment(point.time)
    per_quote.increment(
      (point.time, distance(point.price, series.bounds.least.price) >> series.price_shift)
    )
  }

  expect series.slope_count == series.pair_count() - pairs_within(per_time.values())
  expect series.twin_count == pairs_within(per_quote.values())
  if not given.is_empty() { expect series.bounds == bounds_of(given) }
}

fn pairs_within(groups: [Int]) -> Int { groups.sum(size => size * (size - 1) / 2) }

type Small = Int where -2 <= it <= 2

test "it's sorted, and counts each pair of different times once" (quotes: List<(Small, Small)>) {
  expect_same_observations(quotes.map(((time, price)) => Observation { time, price }))
}

test "it keeps every bit of any observations" (given: List<Observation>) {
  expect_same_observations(given)
  expect_same_observations(given.sorted_by(point => point.time))
}

// Returns quotes in order of time, about `streak` to each time.
fn quotes(count: Size, streak: Int, time_bits: Int, price_bits: Int) -> List<Observation> {
  var rng = random.new(streak), time = 0
  prices = [0, 1, 2, (1 << price_bits) - 1]
  List.filled_by(count, at => {
    if rng.below(streak) == 0 { time += 1 + rng.below(1 << 9) }
    Observation {
      time: if at < count - 1 { time } else { (1 << time_bits) - 1 },
      price: prices[rng.below(4)] - 7,
    }
  })
}

test "it does so on each side of the widths that it packs differently" {
  expect_same_observations(quotes(400, each(1, 3, 150), each(32, 33, 48, 49), each(32, 33)))
}

test "it does so for times that are shared between chunks" {
  set_time_limit(120s)
  expect_same_observations(quotes(2 * chunk_size + 9, each(40, 1 << 40), 45, 25))
}

test "it notices a step back in time between two chunks" {
  var given = List.filled_by(chunk_size + 2, time => Observation { time, price: 0 })
  given.swap(chunk_size - 1, chunk_size)
  expect not Survey.of(given).is_in_time_order
}

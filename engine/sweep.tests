import random
import ./helpers { list_slopes }
import ./slope { straight_up }

fn in_fixed_order(slopes: [Slope]) -> List<Slope> {
  slopes.sorted_by(slope => (slope.is_falling, slope.rise, slope.run))
}

// Moves up and down at random, among the points' own slopes and the vertical ones.
fn expect_exact_moves(points: [Observation], seed: u64) {
  slopes = list_slopes(points)
  stops = slopes + [straight_down, straight_up]
  var sweep = Sweep.new(Series.new(points)), rng = random.new(seed)
  for _ in 0..8 {
    (from, to) = (sweep.at.slope, stops[rng.below(stops.size)])
    (low, high) = if from.is_below(to) { (from, to) } else { (to, from) }
    if not low.is_below(high) { continue }

    var crossed = List<Slope>()
    sweep.move_to(to, Sampler.new(gap: 1, room: slopes.size, seed: 0), edit crossed)
    expect sweep.at.ranks.start == slopes.count(slope => slope.is_below(to))
    expect sweep.at.ranks.end == slopes.count(slope => not to.is_below(slope))
    between = slopes.filter(slope => low.is_below(slope) and slope.is_below(high))
    expect in_fixed_order(crossed) == in_fixed_order(between)
  }
}

type Count = Int where 1 <= it <= 40

test "it ranks each trial, and lists the slopes that it crosses" (count: Count, seed: u64) {
  // A small grid has many ties. Clusters that are far apart also need every word of a height.
  spacing = each(0, 1 << 30, Int.max_value() - 3)
  var rng = random.new(seed)
  points = List.filled_by(count, _ => Observation {
    time: (rng.below(3) - 1) * spacing + rng.below(4),
    price: (rng.below(3) - 1) * spacing + rng.below(4),
  })

  expect_exact_moves(points, seed)
}

test "it does so for any observations" (points: [Observation; 6], seed: u64) {
  expect_exact_moves(points, seed)
}

type Small = Int where -2 <= it <= 2

test "at the start, it offers each pair of different times once" (quotes: List<(Small, Small)>) {
  if quotes.is_empty() { return }

  series = Series.new(quotes.map(((time, price)) => Observation { time, price }))
  slopes = list_slopes(series.observations())
  var sampler = Sampler.new(gap: 1, room: slopes.size + 1, seed: 0), listed = List<Slope>()
  Sweep.new(series).sample_all(edit sampler, edit listed)
  expect listed == slopes
}

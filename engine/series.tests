type Small = Int where -2 <= it <= 2

test "it's sorted, and has each pair of different times once" (quotes: List<(Small, Small)>) {
  points = quotes.map(((time, price)) => Observation { time, price })
  series = Series.new(points)
  expect series.points == points.sorted_by(point => (point.time, point.price))

  var slopes = List<Slope>()
  for a in series.points {
    for b in series.points {
      if a.time < b.time { slopes.push(Slope.between(a, b)) }
    }
  }

  var sampler = Sampler.new(gap: 1, room: slopes.size + 1, seed: 0), listed = List<Slope>()
  series.sample(edit sampler, edit listed)
  expect listed == slopes
  expect series.slope_count == slopes.size
}

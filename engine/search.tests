import ./slope { Observation }

type Tiny = Int where 1 <= it <= 40

// With so little room, samples are often poor, empty or cut short, which is rare at real sizes.
test "it finds every rank, and keeps within even a tiny room" (room: Tiny, side: Tiny, seed: Int) {
  var rng = random.new(seed)
  series = Series.new(List.filled_by(12, _ => Observation {
    time: rng.below(side),
    price: rng.below(side),
  }))

  points = series.observations()
  slopes = points.flat_map(a => {
    points.filter(b => a.time < b.time).map(b => Slope.between(a, b))
  })

  for rank in 0..slopes.size {
    var search = Search.new(series, room, Int.wrap(rng.next()))
    found = search.find(rank)
    expect slopes.count(slope => slope.is_below(found)) <= rank
    expect slopes.count(slope => not found.is_below(slope)) > rank
    expect search.sample.size <= room
  }
}

test "it recovers from a sample that has only the lowest slopes, or only the highest" {
  // On this parabola, the slope between times a and b is a + b, so the middle one is 99.
  points = List.filled_by(100, time => Observation { time, price: time * time })
  series = Series.new(points)
  first = each(0, 70)
  var search = Search.new(series, room: 100, seed: 0)
  search.sample = points[first + 1..first + 30].map(point => Slope.between(points[first], point))
  found = search.find(series.slope_count / 2)
  expect not found.is_falling and found.rise == 99 * found.run
}

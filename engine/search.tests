import ./helpers { list_slopes }
import ./slope { Observation }

type Tiny = Int where 1 <= it <= 40

// With so little room, samples are often poor, empty or cut short, which is rare at real sizes.
test "it finds every rank, and keeps within even a tiny room" (room: Tiny, side: Tiny, seed: Int) {
  var rng = random.new(seed)
  series = Series.new(List.filled_by(12, _ => Observation {
    time: rng.below(side),
    price: rng.below(side),
  }))

  slopes = list_slopes(series.observations())
  for rank in 0..slopes.size {
    var search = Search.new(series, room, Int.wrap(rng.next()))
    found = search.find(rank)
    expect slopes.count(slope => slope.is_below(found)) <= rank
    expect slopes.count(slope => not found.is_below(slope)) > rank
    expect search.sample.size <= room
  }
}

test "it recovers from a sample that has only the lowest slopes, or only the highest" {
  // On this parabola, the slope between times a and b is a + b, so the middle one is 99.
  points = List.filled_by(100, time => Observation { time, price: time * time })
  series = Series.new(points)
  first = each(0, 70)
  var search = Search.new(series, room: 100, seed: 0)
  search.sample = points[first + 1..first + 30].map(point => Slope.between(points[first], point))
  found = search.find(series.slope_count / 2)
  expect not found.is_falling and found.rise == 99 * found.run
}

// Runs a search, and returns the sample that it starts with and the one after each round.
fn samples_of(series: Series, rank: Int, seed: Int) -> List<List<Slope>> {
  var search = Search.new(series, series.points.size, seed)
  var samples: List<List<Slope>> = [search.sample]
  _ = search.find(rank, sample => samples.push(sample.list()))
  samples
}

fn count_rounds(series: Series, rank: Int, seed: Int) -> Int {
  samples_of(series, rank, seed).size - 1
}

// Bursts of 64 quotes that are far apart. Each falls in a straight line, by its own drop.
fn bursts(drops: [Int]) -> Series {
  var rng = random.new(1), points = List<Observation>()
  for burst, drop in drops {
    level = rng.below(1 << 56)
    for at in 0..64 {
      points.push(Observation { time: (burst << 48) + at, price: level - drop * at })
    }
  }

  Series.new(points)
}

// Replays a search, and makes some bursts in each sample of its range the steepest that are left.
// The leap that trusts that sample then crosses only those, and the next has to sample again.
fn against_samples(burst_count: Size, samples: Int, rank: Int, seed: Int) -> Series {
  // Until a burst is made steep, its drop says which it is.
  var drops = List.filled_by(burst_count, burst => burst_count + burst)
  var seen = Set<Int>(), steep = 1 << 20
  for number in 0..samples {
    replayed = samples_of(bursts(drops), rank, seed)
    var chosen = 0
    for slope in replayed[min(2 * number, replayed.size - 1)] {
      burst = Int(slope.rise / slope.run) - burst_count
      if slope.run < 64 and burst < burst_count and seen.add(burst) and chosen < 8 {
        (drops[burst], steep, chosen) = (steep, steep - 1, chosen + 1)
      }
    }
  }

  bursts(drops)
}

test "quotes that are crafted against its samples can't keep it going" {
  set_time_limit(120s)
  (seed, rank) = (0, 120_000)
  series = against_samples(burst_count: 1024, samples: 6, rank, seed)
  expect count_rounds(series, rank, seed) <= 7
}

test "nor can they with another known seed, at another size or rank" {
  set_time_limit(120s)
  seed = each(-3..0)
  var rng = random.new(seed)
  burst_count = rng.between(600, 1200)
  rank = rng.between(100 * burst_count, 128 * burst_count)
  series = against_samples(burst_count, samples: each(2, 5), rank, seed)
  expect count_rounds(series, rank, seed) <= 7
}

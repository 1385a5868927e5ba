// Checks that the quick search still finds the middle ranks where many points share a key, so that
// its sorts' counts are rough. Ordinary markets only get like that with tens of millions of quotes.

import random
import ../engine/fraction
import ../engine/quick { Guide }
import ../engine/series { Series }
import ../engine/slope { Observation }
import ./recount { has_rank }

const markets = 2000

fn main() -> u8 {
  var answered = 0
  for seed in 0..markets {
    var rng = random.new(seed)
    points = two_levels(edit rng)
    series = Series.new(points)
    guide = Guide.new(series) else panic("these markets suit it")
    count = series.slope_count
    rank = rng.between(count * 2 / 5, count * 3 / 5)
    (found, _) = guide.find(series, rank, rank, seed) else continue
    answered += 1
    if not has_rank(points, count, fraction.of_slope(found), rank) {
      Console.print("market {seed} has a wrong slope at rank {rank}")
      return 1
    }
  }

  Console.print("the quick search answered {answered} of {markets}")
  if answered * 100 >= markets * 99 { 0 } else { 1 }
}

// A noisy trend at each of two levels, which are so far apart that they leave few keys for either.
fn two_levels(edit rng: random.Rng) -> List<Observation> {
  count = rng.between(300, 4000)
  noise = count * count * rng.between(1, 4) / 2
  rise = rng.between(-noise, noise)
  List.filled_by(count, at => Observation {
    time: 1000 * at + rng.below(1000),
    price: rise * at / count + rng.below(noise) + (rng.below(2) << 30),
  })
}

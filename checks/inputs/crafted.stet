// Quotes that are crafted against a known seed, by replaying the thorough search's first draws.

import medianslope { Observation }
import random

// Two times, and the slope that their prices are to have.
data Link { earlier: Int, later: Int, slope: Int = 0 }

// Returns quotes at the times 0, 1, 2 and so on. When the search selects the middle of its first
// sample, each pivot that it draws is the highest that's left.
pub fn against_pivots(count: Size, seed: Int) -> List<Observation> {
  var rng = random.new(seed)
  var links = first_sample(count, rng.next())

  // A partition around the highest slope keeps the others in order. They're held in rows here, so
  // that taking one out is quick.
  var rows = List.filled_by(links.size, at => at).chunks(512).map(row => row.list())
  for left in reverse links.size / 2..=links.size {
    var place = rng.below(left), row = 0
    while place >= rows[row].size {
      place -= rows[row].size
      row += 1
    }

    links[rows[row].remove(place)].slope = left
  }

  prices = prices_for(count, links, edit rng)
  List.filled_by(count, time => Observation { time, price: prices[time] })
}

// The sampler picks one pair from each `gap` in a row.
fn first_sample(count: Size, seed: u64) -> List<Link> {
  pairs = count * (count - 1) / 2
  gap = pairs.ceil_div(count.ceil_div(4))
  var rng = random.new(seed), links = List<Link>(), earlier = 0, passed = 0
  for start in 0..pairs by gap {
    pick = start + rng.below(gap)
    if pick >= pairs { break }
    while pick >= passed + count - 1 - earlier {
      passed += count - 1 - earlier
      earlier += 1
    }

    links.push(Link { earlier, later: earlier + 1 + pick - passed })
  }

  links
}

// The links are so few that they seldom make a cycle, so one price settles all that are linked to
// it.
fn prices_for(count: Size, links: [Link], edit rng: random.Rng) -> List<Int> {
  var partners = List.filled(count, List<(Int, Int)>())
  for link in links {
    partners[link.earlier].push((link.later, link.slope))
    partners[link.later].push((link.earlier, link.slope))
  }

  var prices = List<Int?>.filled(count, none), waiting = List<(Int, Int)>()
  for first in 0..count {
    waiting.push((first, rng.below(1 << 40)))
    while waiting.pop() is some((time, price)) {
      if prices[time] is not none { continue }
      prices[time] = price
      for (other, slope) in partners[time] { waiting.push((other, price + slope * (other - time))) }
    }
  }

  prices.filter_map(price => price)
}

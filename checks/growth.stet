// The calls whose work the growth scripts in test/ count.

import medianslope { Slopes }
import ../bench/markets { Market }

// When the feed is out, and quotes a price that's far from the real ones.
pub type Outage = no_outage | opening | closing | flickering

pub fn prepare(market: Market, outage: Outage, count: Size) {
  var points = market.observations(count)
  for at, edit point in points {
    is_out = match outage {
      :no_outage => false
      :opening => at < count / 6
      :closing => at >= count - count / 6
      :flickering => at % 8 == 1
    }

    if is_out { point.price = -1_000_000_000 }
  }

  _ = Slopes.new(points)
}

pub fn find_median(market: Market, count: Size) {
  _ = Slopes.new(market.observations(count)).median()
}

pub fn find_middle(market: Market, count: Size) {
  slopes = Slopes.new(market.observations(count))
  _ = slopes.at_rank(slopes.count() / 2)
}

// It goes through no more pairs than there are observations.
pub fn find_pairs(market: Market, count: Size) {
  slopes = Slopes.new(market.observations(count))
  pairs = slopes.pairs_at_rank(slopes.count() / 2) else panic("the times differ")
  _ = pairs.iter().get(min(count, pairs.count()) - 1)
}

type Multiple = Decimal(0)

// A multiple of 1 makes up to half of the quotes wild.
pub fn screen(market: Market, count: Size) {
  quotes = market.observations(count)
  line = Slopes.new(quotes).trend_line() else panic("the times differ")
  _ = line.wild_quotes(quotes, Multiple(1))
}

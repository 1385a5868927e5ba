// Times a call on a steady trend against its yardstick, which is the thorough search alone.
//
// For that it uses the same quotes with their times added to their prices. That only raises every
// slope by 1, but the prices then span so much that it's all left to the thorough search.

import medianslope { Observation, Slopes }
import ./timing

// This many times the yardstick on one core is about twice on four, where the quick search takes a
// third as long and the thorough one takes the same.
pub const most_on_one_core = 4.0

// Describes how slow the call is, if it takes more than `limit` times as long as its yardstick.
pub fn slowness(quotes: [Observation], limit: F64, call: readonly fn(Slopes)) -> Text? {
  raised = quotes.map(quote => Observation { ..quote, price: quote.price + quote.time })
  ratio = try timing.excess(limit, () => call(Slopes.new(quotes)), () => call(Slopes.new(raised)))
  "it takes {ratio.to_fixed(1)} times as long as its yardstick"
}

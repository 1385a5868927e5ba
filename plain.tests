// The plain version, written from the definitions: list every pairwise slope or residual, and sort
// them. It shares no code with the package, and gives its fractions as text.

import big { Integer }

data Ratio { rise: Integer, run: Integer }

pub type Pairs { pub sorted: List<Ratio>, pub same_time: Int }

// Each quote is a time and a price.
pub fn all_pairs(quotes: [(Int, Int)]) -> Pairs {
  var slopes = List<Ratio>(), same_time = 0
  for at, a in quotes {
    for b in quotes[..at] {
      if a.0 == b.0 {
        same_time += 1
      } else {
        (early, late) = if a.0 < b.0 { (a, b) } else { (b, a) }
        slopes.push(Ratio {
          rise: Integer.from_int(late.1).sub_int(early.1),
          run: Integer.from_int(late.0).sub_int(early.0),
        })
      }
    }
  }

  slopes.sort_with(Ratio.is_below)
  Pairs { sorted: slopes, same_time }
}

pub fn Pairs.at_rank(self, rank: Int) -> Text { reduced(@sorted[rank]) }

pub fn Pairs.median(self) -> Text? {
  if @sorted.is_empty() { none } else { reduced(median_of(@sorted)) }
}

// Lists each pair whose slope is the one at `rank`, as its earlier quote and its later one.
pub fn pairs_at_rank(quotes: [(Int, Int)], rank: Int) -> List<((Int, Int), (Int, Int))>? {
  slopes = all_pairs(quotes).sorted
  wanted = try slopes.get(rank)
  var found = quotes.flat_map(early => quotes.map(late => (early, late)))
  found.retain(((early, late)) => {
    rise = Integer.from_int(late.1).sub_int(early.1)
    run = Integer.from_int(late.0).sub_int(early.0)
    early.0 < late.0 and rise.mul(wanted.run) == wanted.rise.mul(run)
  })

  found.sorted_by(((early, late)) => (early.0, early.1, late.0))
}

pub type Line { slope: Ratio, intercept: Ratio, scatter: Ratio }

pub fn trend_line(quotes: [(Int, Int)]) -> Line? {
  slopes = all_pairs(quotes).sorted
  if slopes.is_empty() { return none }

  slope = median_of(slopes)
  intercept = median_of(quotes.map(((time, price)) => whole(price).minus(slope.times(whole(time)))))
  line = Line { slope, intercept, scatter: whole(0) }
  Line { ..line, scatter: median_of(quotes.map(quote => line.gap_to(quote).abs())) }
}

pub fn Line.summary(self) -> Text {
  "{reduced(@slope)}, {reduced(@intercept)}, {reduced(@scatter)}"
}

pub fn Line.price_at(self, time: Int) -> Text { reduced(@height_at(time)) }
pub fn Line.change_over(self, span: Int) -> Text { reduced(@slope.times(whole(span))) }
pub fn Line.residual(self, quote: (Int, Int)) -> Text { reduced(@gap_to(quote)) }

// Lists each wild quote as "position: residual". The multiple is given in hundredths.
pub fn Line.wild_quotes(self, quotes: [(Int, Int)], hundredths: Int, floor: Int) -> Text? {
  if hundredths < 0 or floor < 0 { return none }

  multiple = Ratio { rise: Integer.from_int(hundredths), run: Integer.from_int(100) }
  distances = quotes.map(quote => @gap_to(quote).abs())
  var wild = List.filled_by(quotes.size, at => at)
  wild.retain(at => multiple.times(@scatter).is_below(distances[at]))
  wild.retain(at => whole(floor).is_below(distances[at]))
  wild.sort_with((a, b) => {
    distances[b].is_below(distances[a]) or (a < b and not distances[a].is_below(distances[b]))
  })

  wild.map(at => "{at}: {@residual(quotes[at])}").join(", ")
}

fn Line.height_at(self, time: Int) -> Ratio { @intercept.plus(@slope.times(whole(time))) }
fn Line.gap_to(self, quote: (Int, Int)) -> Ratio { whole(quote.1).minus(@height_at(quote.0)) }

fn median_of(take ratios: List<Ratio>) -> Ratio {
  ratios.sort_with(Ratio.is_below)
  sum = ratios[(ratios.size - 1) / 2].plus(ratios[ratios.size / 2])
  Ratio { rise: sum.rise, run: sum.run.shl(1) }
}

fn whole(number: Int) -> Ratio {
  Ratio { rise: Integer.from_int(number), run: Integer.from_int(1) }
}

fn Ratio.is_below(self, other: Ratio) -> Bool {
  @rise.mul(other.run).compare(other.rise.mul(@run)) < 0
}

fn Ratio.plus(self, other: Ratio) -> Ratio {
  Ratio { rise: @rise.mul(other.run).add(other.rise.mul(@run)), run: @run.mul(other.run) }
}

fn Ratio.minus(self, other: Ratio) -> Ratio { @plus(other.times(whole(-1))) }

fn Ratio.times(self, other: Ratio) -> Ratio {
  Ratio { rise: @rise.mul(other.rise), run: @run.mul(other.run) }
}

fn Ratio.abs(self) -> Ratio { Ratio { rise: @rise.abs(), run: @run } }

fn reduced(ratio: Ratio) -> Text {
  common = ratio.rise.magnitude.gcd(ratio.run.magnitude).to_integer()
  rise = ratio.rise.div_rem_floor(common) else panic("the run isn't zero")
  run = ratio.run.div_rem_floor(common) else panic("the run isn't zero")
  "{rise.quotient}/{run.quotient}".trim_suffix("/1")
}

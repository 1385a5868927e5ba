// The trend line of a slope, and how far quotes stand off it.

part proofs/trend

import big { Integer }
import parallel
import ./counting
import ./fraction { Fraction, in_lowest_terms }
import ./middle { are_middle, is_twice_median, twice_median, values }
import ./slope { Observation }

// The line whose price is (offset + rise × time) / run. Its prices and residuals are whole numbers
// of 1 / run, so they can be compared without reducing a fraction for each quote.
type WholeLine { rise: Integer, offset: Integer, run: Integer }
  claim @run.value() > 0

WholeLine is Equal

spec fn WholeLine.gap(self, quote: Observation) -> Int {
  quote.price * @run.value() - quote.time * @rise.value() - @offset.value()
}

fn WholeLine.price_at(self, time: Int) -> Integer { @rise.mul_int(time).add(@offset) }

fn WholeLine.residual(self, quote: Observation) -> Integer {
  claim result.value() == @gap(quote)

  @run.mul_int(quote.price).sub(@price_at(quote.time))
}

// It doesn't keep the observations that it was fitted to.
pub type TrendLine {
  pub readonly slope: Fraction,
  // The median of price - slope × time.
  pub readonly intercept: Fraction,
  // The median of the fitted observations' absolute residuals.
  pub readonly scatter: Fraction,
  whole: WholeLine,
}
  claim @whole.rise.value() == 2 * @slope.rise() and @whole.run.value() == 2 * @slope.run()
  claim @intercept.rise() * @whole.run.value() == @whole.offset.value() * @intercept.run()

pub TrendLine is Equal

// Claims count in units of 1 / scale(), which makes the line's prices and residuals whole numbers.
pub spec fn TrendLine.scale(self) -> Int { @slope.run() * @intercept.run() }

// This is intercept + slope × time.
pub spec fn TrendLine.scaled_price(self, time: Int) -> Int {
  @intercept.rise() * @slope.run() + @slope.rise() * @intercept.run() * time
}

pub spec fn TrendLine.scaled_residual(self, quote: Observation) -> Int {
  quote.price * @scale() - @scaled_price(quote.time)
}

// Each quote's price - slope × time, in units of 1 / slope.run().
pub spec fn heights_of(quotes: [Observation], slope: Fraction) -> [Int] {
  quotes.map(quote => quote.price * slope.run() - slope.rise() * quote.time)
}

pub spec fn TrendLine.distances_to(self, quotes: [Observation]) -> [Int] {
  quotes.map(quote => @scaled_residual(quote).abs())
}

// Its intercept and its scatter are the medians that they should be, given its slope.
pub spec fn TrendLine.fits(self, quotes: [Observation]) -> Bool {
  is_median(@intercept, heights_of(quotes, @slope), @slope.run())
    and is_median(@scatter, @distances_to(quotes), @scale())
}

// The numbers are in units of 1 / scale.
pub spec fn is_median(median: Fraction, numbers: [Int], scale: Int) -> Bool {
  any lower in numbers {
    any upper in numbers {
      are_middle(numbers, lower, upper) and median.is_ratio(lower + upper, 2 * scale)
    }
  }
}

// Returns the line of this slope that passes through the middle of the quotes.
pub fn fit(quotes: [Observation], take slope: Fraction) -> TrendLine {
  require quotes.size > 0
  claim result.slope == old slope and result.fits(quotes)

  through_origin = WholeLine {
    rise: slope.numerator,
    offset: Integer.from_int(0),
    run: slope.denominator,
  }

  heights = parallel.map(quotes, quote => through_origin.residual(quote))
  prove values(heights) == heights_of(quotes, slope)

  // The rise and the run are doubled too, since the median may lie halfway between two heights.
  whole = WholeLine {
    rise: slope.numerator.mul_int(2),
    offset: twice_median(heights),
    run: slope.denominator.mul_int(2),
  }

  distances = parallel.map(quotes, quote => whole.residual(quote).abs())
  prove values(distances) == quotes.map(quote => whole.gap(quote).abs())
  twice_scatter = twice_median(distances)
  line = TrendLine {
    slope,
    intercept: in_lowest_terms(whole.offset, whole.run),
    scatter: in_lowest_terms(twice_scatter, whole.run.mul_int(2)),
    whole,
  }

  proof intercept_fits(line, quotes)
  proof scatter_fits(line, quotes, twice_scatter.value())
  line
}

// Returns intercept + slope × time.
pub fn TrendLine.price_at(self, time: Int) -> Fraction {
  claim result.is_ratio(@scaled_price(time), @scale())

  in_lowest_terms(@whole.price_at(time), @whole.run)
}

// Returns slope × span. The span may be negative.
pub fn TrendLine.change_over(self, span: Int) -> Fraction {
  claim result.is_ratio(@slope.rise() * span, @slope.run())

  in_lowest_terms(@slope.numerator.mul_int(span), @slope.denominator)
}

// Returns the quote's price less the line's price at its time.
pub fn TrendLine.residual(self, quote: Observation) -> Fraction {
  claim result.is_ratio(@scaled_residual(quote), @scale())

  in_lowest_terms(@whole.residual(quote), @whole.run)
}

// `position` is its index in the list that was screened.
pub data WildQuote { position: Int, observation: Observation, residual: Fraction }

// Returns the quotes whose absolute residual is strictly greater than both multiple × scatter and
// `floor`, which is in units of price. The farthest comes first, and ties go by position. It's none
// if the multiple or the floor is negative.
//
// The multiple may be of any Decimal type, such as `type Multiple = Decimal(2)`.
pub fn TrendLine.wild_quotes<Multiple: Decimal>(
  self,
  quotes: [Observation],
  multiple: Multiple,
  floor: Int = 0,
) -> List<WildQuote>? {
  @screen(quotes, Limits { units: multiple.units, units_in_one: 10.pow(Multiple.places), floor })
}

// The multiple is units / units_in_one.
pub data Limits { units: Int, units_in_one: Int where it > 0, floor: Int }

pub spec fn is_wild(line: TrendLine, quote: Observation, limits: Limits) -> Bool {
  distance = line.scaled_residual(quote).abs()
  distance * limits.units_in_one * line.scatter.run()
      > limits.units * line.scatter.rise() * line.scale()
    and distance > limits.floor * line.scale()
}

pub spec fn describes(line: TrendLine, found: WildQuote, quotes: [Observation]) -> Bool {
  0 <= found.position < quotes.size
    and found.observation == quotes[found.position]
    and found.residual.is_ratio(line.scaled_residual(found.observation), line.scale())
}

pub spec fn lists_before(line: TrendLine, a: WildQuote, b: WildQuote) -> Bool {
  lead = line.scaled_residual(a.observation).abs() - line.scaled_residual(b.observation).abs()
  lead > 0 or (lead == 0 and a.position < b.position)
}

// It has each wild quote once, and no other, with the right details and in the right order.
pub spec fn is_wild_list(
  line: TrendLine,
  wild: [WildQuote],
  quotes: [Observation],
  limits: Limits,
) -> Bool {
  (every at in 0..quotes.size {
    wild.count(found => found.position == at) == Int(is_wild(line, quotes[at], limits))
  })
    and (every found in wild { describes(line, found, quotes) })
    and every at in 1..wild.size { lists_before(line, wild[at - 1], wild[at]) }
}

// This isn't generic, so that it's proved once for every Decimal type, and not by each caller.
fn TrendLine.screen(self, quotes: [Observation], limits: Limits) -> List<WildQuote>? {
  claim (result is none) == (limits.units < 0 or limits.floor < 0)
  claim if result is some(wild) { is_wild_list(self, wild, quotes, limits) }

  if limits.units < 0 or limits.floor < 0 { return none }

  limit = @tame_limit(limits)
  outliers = @whole.outliers(quotes, limit)
  wild = parallel.map(outliers, outlier => WildQuote {
    position: outlier.position,
    observation: quotes[outlier.position],
    residual: in_lowest_terms(outlier.residual, @whole.run),
  })

  proof outliers_are_wild(self, quotes, limits, limit.value(), outliers, wild)
  wild
}

// Returns the farthest that a quote can be from the line and not be wild, in the whole line's
// units. Rounding down loses nothing, since residuals are whole numbers of those.
fn TrendLine.tame_limit(self, limits: Limits) -> Integer {
  proved require limits.floor >= 0
  claim result.value() >= 0 and is_tame_limit(self, limits, result.value())

  by_floor = @whole.run.mul_int(limits.floor)
  product = @whole.run.mul(@scatter.numerator).mul_int(limits.units)
  by_scatter = product.div_rem_floor(@scatter.denominator.mul_int(limits.units_in_one))
    else panic("the divisor isn't zero")
  proof larger_limit_decides(
    self,
    limits,
    by_scatter.quotient.value(),
    by_scatter.remainder.value(),
  )
  if by_floor.compare(by_scatter.quotient) > 0 { by_floor } else { by_scatter.quotient }
}

// A wild quote whose residual is still in the whole line's units.
data Outlier { position: Int, residual: Integer }

// Returns the quotes that are farther from the line than `limit`, with the farthest first.
fn WholeLine.outliers(self, quotes: [Observation], limit: Integer) -> List<Outlier> {
  proved require limit.value() >= 0
  claim are_outliers(self, quotes, quotes.size, limit.value(), result)
  claim is_farthest_first(result)

  var outliers = List<Outlier>()
  for position, quote in quotes {
    invariant are_outliers(self, quotes, position, limit.value(), outliers)
    invariant every j in 0..outliers.size {
      every i in 0..j { outliers[i].position < outliers[j].position }
    }

    residual = @residual(quote)
    if is_farther(residual, limit) { outliers.push(Outlier { position, residual }) }
  }

  // The sort is stable, so ties stay in order of position.
  outliers.sort_with((a, b) => is_farther(a.residual, b.residual))
  outliers
}

fn is_farther(a: Integer, b: Integer) -> Bool {
  claim result == (a.value().abs() > b.value().abs())

  a.magnitude.compare(b.magnitude) > 0
}

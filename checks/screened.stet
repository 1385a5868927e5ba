// Checks the line and the wild quotes of one large market, and the peak memory of finding them.

import big { Integer }
import medianslope { Fraction, Observation, Slopes, TrendLine, WildQuote }
import ./peak { Run }

type Multiple = Decimal(0)

// This is in bytes, and includes the caller's own list, and a wild list of half its size.
const most_per_observation = 220

fn main() -> u8 {
  run = Run.from_args()
  quotes = run.observations()
  line = Slopes.new(quotes).trend_line() else panic("the times differ")
  wild = line.wild_quotes(quotes, Multiple(1)) else panic("the multiple isn't negative")

  if not run.is_within(most_per_observation) { return 1 }

  fault = fault_in(quotes, line, wild) else return 0
  Console.print(fault)
  1
}

// Works out every residual again from the slope and the intercept, in units of 1 / scale.
fn fault_in(quotes: [Observation], line: TrendLine, wild: [WildQuote]) -> Text? {
  scale = line.slope.denominator.mul(line.intercept.denominator).mul(line.scatter.denominator)
  (slope, intercept) = (scaled(line.slope, scale), scaled(line.intercept, scale))
  residuals =
    quotes.map(quote => scale.mul_int(quote.price).sub(intercept).sub(slope.mul_int(quote.time)))
  if not sum_of_middle_two(residuals).is_zero() { return "the median residual isn't 0" }

  scatter = scaled(line.scatter, scale)
  distances = residuals.map(Integer.abs)
  if sum_of_middle_two(distances) != scatter.mul_int(2) { return "the scatter is wrong" }

  if wild.size != distances.count(distance => distance.compare(scatter) > 0) {
    return "the number of wild quotes is wrong"
  }

  for at, found in wild {
    position = found.position
    if found.observation != quotes[position]
        or scaled(found.residual, scale) != residuals[position]
        or distances[position].compare(scatter) <= 0 {
      return "quote {position} is wrongly listed"
    }

    before = wild.get(at - 1) else continue
    order = distances[before.position].compare(distances[position])
    if order < 0 or (order == 0 and before.position >= position) {
      return "quote {position} is out of order"
    }
  }

  none
}

fn scaled(fraction: Fraction, scale: Integer) -> Integer {
  division = scale.div_rem_floor(fraction.denominator) else panic("a denominator isn't zero")
  if not division.remainder.is_zero() { panic("every denominator divides the scale") }
  fraction.numerator.mul(division.quotient)
}

fn sum_of_middle_two(take numbers: List<Integer>) -> Integer {
  numbers.sort_with((a, b) => a.compare(b) < 0)
  numbers[(numbers.size - 1) / 2].add(numbers[numbers.size / 2])
}

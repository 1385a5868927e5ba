// Times a day's quartiles for 10 busy instruments and 1,000 quiet ones. The answers go to standard
// output, so that two builds can be compared, and the times go to standard error.

import medianslope { Observation, Slopes }
import random
import ./quotes { trading_day }

fn main() {
  var rng = random.new(1), busy = 0s, quiet = 0s
  for _ in 0..10 { busy += report(trading_day(1_000_000, edit rng)) }
  for _ in 0..1000 {
    quiet += report(trading_day(rng.between(500, 5000), edit rng))
  }

  Log.line("busy {busy.ms()} ms, quiet {quiet.ms()} ms")
}

// Prints an instrument's quartiles, and returns the time that it took to find them.
fn report(quotes: [Observation]) -> Duration {
  start = Clock.monotonic()
  slopes = Slopes.new(quotes)
  last = slopes.count() - 1
  quartiles = [slopes.at_rank(last / 4), slopes.median(), slopes.at_rank(last - last / 4)]
  elapsed = Clock.monotonic() - start
  Console.print(quartiles.map(found => found.map(slope => "{slope}") else "none").join(" "))
  elapsed
}

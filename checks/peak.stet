// What the checks of peak memory share. A process has only one peak, so a script runs such a check
// once for each market and size.

import medianslope { Observation }
import unix { Process }
import ../bench/markets { Market }

// Any run may take this many bytes, besides those that it's allowed for each observation.
const most_besides = 16 << 20

pub data Run { market: Market, count: Int }

// The program's arguments are a market's name, and the number of observations.
pub fn Run.from_args() -> Run {
  [name, number] = Env.args() else panic("it takes two arguments")
  Run {
    market: Market.from_name(name) else panic("there's no such market"),
    count: number.to_int() else panic("the count isn't a number"),
  }
}

pub fn Run.observations(self) -> List<Observation> { @market.observations(@count) }

// Prints the peak so far, and says whether it's within this many bytes for each observation.
pub fn Run.is_within(self, most_per_observation: Int) -> Bool {
  :ok(_, _, peak) = Process.resource_usage() else panic("the system reports its memory")
  Console.print("{@market.name}, {@count} observations: {peak / @count} bytes each")
  peak <= most_per_observation * @count + most_besides
}

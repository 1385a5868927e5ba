// Prints the name of each market, for the scripts that go through them all.

import ../bench/markets { Market }

fn main() {
  for market in Market.all { Console.print(market.name) }
}

// Checks that quotes which are crafted against a seed take little longer with it than with another.

import medianslope { Slopes }
import ./inputs/crafted
import ./timing

const other_seed = 12_345
const most = 3.0

fn main() -> u8 {
  var faults = List<Text>()
  for (count, seed) in [(100_000, 0), (400_000, 7), (1_000_000, 0)] {
    if fault_in(count, seed) is some(fault) {
      faults.push("{count} quotes, against the seed {seed}: {fault}")
    }
  }

  for fault in faults { Console.print(fault) }
  u8(not faults.is_empty())
}

fn fault_in(count: Size, seed: Int) -> Text? {
  slopes = Slopes.new(crafted.against_pivots(count, seed))
  if slopes.median(seed) != slopes.median(other_seed) { return "the seed changes the median" }

  ratio = try timing.excess(
    most,
    () => { _ = slopes.median(seed) },
    () => { _ = slopes.median(other_seed) },
  )
  "the median takes {ratio.to_fixed(1)} times as long as with another seed"
}

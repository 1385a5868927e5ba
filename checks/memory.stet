// Checks the peak memory of whole calls on one market.

import medianslope { Slopes }
import ./peak { Run }

// This is in bytes, and includes the 16 of the caller's own list.
const most_per_observation = 110

fn main() -> u8 {
  run = Run.from_args()
  slopes = Slopes.new(run.observations())
  for seed in 0..2 { _ = slopes.median(seed) }

  // The ends are always left to the thorough search.
  for rank in [0, slopes.count() / 4, slopes.count() - 1] { _ = slopes.at_rank(rank) }

  u8(not run.is_within(most_per_observation))
}

// Evenly timed quotes on a steady trend, as an accruing fund or a crawling peg has.

import medianslope { Observation }

// The price goes up by `rise` in all, and each is up to `noise` above the trend.
pub data Steady {
  count: Size,
  gap: Int,
  rise: Int,
  noise: Int,
  start: Int = 0,
  // The quote that's a third of the way through has lost its time.
  has_zero_time: Bool = false,
}

pub fn Steady.observations(self) -> List<Observation> {
  var luck = 1
  List.filled_by(@count, at => {
    luck = luck * 48_271 % 2_147_483_647
    Observation {
      time: if @has_zero_time and at == @count / 3 { 0 } else { @start + at * @gap },
      price: 1_000_000 + (at * @rise).floor_div(@count) + luck % @noise,
    }
  })
}

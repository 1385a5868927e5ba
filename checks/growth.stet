// The calls whose work test/growth.sh counts.

import medianslope { Observation, Slopes }

// The feed is out for the first sixth of the day, and quotes a price of 0.
pub fn prepare(count: Size) {
  _ = Slopes.new(List.filled_by(count, time => {
    Observation { time, price: if time < count / 6 { 0 } else { 1_000_000 + time % 1000 } }
  }))
}

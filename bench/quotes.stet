// A made-up trading day of one instrument. One quote in five has the time of the one before, one in
// five moves by a cent, and one in 200 is wild.

import medianslope { Observation }
import random

const opening_time = 1_799_418_600_000_000_000  // In nanoseconds since 1970.
const day_length = 23_400_000_000_000.0
const opening_price = 1_870_000  // In ten-thousandths of a dollar.
const cent = 100

pub fn trading_day(count: Size, edit rng: random.Rng) -> List<Observation> {
  mean_gap = day_length / (0.8 * F64(count))
  var time = opening_time, level = opening_price + cent * rng.between(-50, 50)
  List.filled_by(count, at => {
    // Quotes come fastest near the open and the close. The mean of `pace` is 1.
    progress = F64(at) / F64(count)
    pace = 0.25 + 4.5 * progress * (1.0 - progress)
    luck = rng.float()
    if rng.below(5) != 0 {
      time += 1 + (3.0 * luck * luck * pace * mean_gap).to_int_clamped()
    }

    if rng.below(5) == 0 { level += cent * (2 * rng.below(2) - 1) }
    price = if rng.below(200) == 0 { [0, level * 10, level / 10][rng.below(3)] } else { level }
    Observation { time, price }
  })
}

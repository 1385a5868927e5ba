// A price that rests at 0, with regular spikes that a sketch takes to be commoner than they are.
// The last quote is so much later that its slopes are nearly 0.

import medianslope { Observation }
import random

// The highest spike and the last time are powers of 2, whose exponents are drawn from these ranges.
// Each includes both of its ends.
pub data Spiked { spike_bits: (Int, Int), last_time_bits: (Int, Int) }

pub fn Spiked.observations(self, edit rng: random.Rng) -> List<Observation> {
  (period, width, until) = (8 * rng.between(1, 3), rng.between(1, 3), rng.between(20, 400))
  (phase, bits) = (rng.below(8), rng.between(@spike_bits.0, @spike_bits.1))
  early = List.filled_by(399, time => {
    is_spike = ((time + phase) % period < width and time < until) or (time % 25 == 12 and time < 99)
    Observation { time, price: if is_spike { 1 << rng.between(bits - 4, bits) } else { 0 } }
  })

  early + [Observation { time: 1 << rng.between(@last_time_bits.0, @last_time_bits.1), price: 1 }]
}

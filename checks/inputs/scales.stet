// Random numbers of any magnitude, for making up markets.

import random

// Returns a number from 1 to 2^bits, which is as likely to have few bits as many.
pub fn any_scale(bits: Int, edit rng: random.Rng) -> Int {
  1 + rng.below(1 << rng.between(0, bits))
}

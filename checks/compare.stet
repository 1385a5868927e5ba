// Compares the slopes that the engine gives, for the checks and for the engine's tests.

import ../engine/slope { Slope }

// A slope isn't in lowest terms, so `==` would tell 1/2 from 2/4.
pub fn is_same(a: Slope, b: Slope) -> Bool { not a.is_below(b) and not b.is_below(a) }

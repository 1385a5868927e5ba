// A guess at the steepness that has a given number of steeper pairs, which improves as it's tried.

import random
import ./ordering
import ./series { Series, coarse_price, coarse_time }
import ./tilt { Side, least_steepness, most_steepness, to_float }

// `density` is the number of pairs in a unit of steepness, and `doubt` is about the fraction by
// which that's wrong.
pub type Aim {
  pub readonly steepness: F64,
  pub readonly density: F64,
  pub readonly doubt: F64,
  // The last steepness that was tried, and the number of pairs by which it missed.
  last: (F64, F64)? = none,
  // The target is between these.
  floor: F64 = least_steepness,
  ceiling: F64 = most_steepness,
}

const sample_size = 128

// Makes a first guess from some random pairs. It's none if too few of them are on this side.
pub fn Aim.from_sample(series: Series, side: Side, target: F64, seed: Int) -> Aim? {
  require series.slope_count > 0

  drops = sample_drops(series, side, seed)
  falling = drops.count(drop => drop > 0.0)
  pairs_each = F64(series.pair_count()) / F64(sample_size)
  if falling < 2 { return none }

  // The steepest is last in this order.
  ranked = order_of(drops)
  place = (target / pairs_each).to_int_clamped(0, falling - 1)
  (first, last) = (max(place - 8, 0), min(place + 8, falling - 1))
  found =
    [first, place, last].map(at => F64(drops[ranked[sample_size - 1 - at]]) / series.time_unit())
  (steep, guess, shallow) = (found[0], found[1], found[2])
  if steep <= shallow { return none }
  density = pairs_each * F64(last - first) / (steep - shallow)
  Aim { steepness: guess.clamp(least_steepness, most_steepness), density, doubt: 0.3 }
}

// Returns how fast each of some random pairs falls in coarse time, or 0 if it doesn't.
simd fn sample_drops(series: Series, side: Side, seed: Int) -> List<F32> {
  var rng = random.new(seed), firsts = [u64(0); sample_size], seconds = [u64(0); sample_size]
  size = u64(series.points.size)
  for k in 0..sample_size {
    luck = rng.next()
    firsts[k] = series.points[Int(luck.mul_high(size))]
    seconds[k] = series.points[Int(luck.rotate_left(32).mul_high(size))]
  }

  List.filled_by(sample_size, k => {
    run = F32(to_float(coarse_time(seconds[k])) - to_float(coarse_time(firsts[k])))
    fall = F32(side.sign * (to_float(coarse_price(firsts[k])) - to_float(coarse_price(seconds[k]))))
    if fall * run > 0.0 { fall / run } else { 0.0 }
  })
}

// Sorts drops, of which some are above 0, by as many bits as fit in one pass of the sort.
simd fn order_of(drops: [F32]) -> List<u32> {
  var least = u32.max_value(), most: u32 = 0
  for drop in drops {
    least = min(least, if drop > 0.0 { drop.bits() } else { u32.max_value() })
    most = max(most, drop.bits())
  }

  bits = ordering.best_key_bits(drops.size)
  shift = max((most - least).bit_width() - (bits - 1), 0)
  keys = drops.map(drop => ((max(drop.bits(), least) - least) >> shift) + u32(drop > 0.0))
  ordering.sort(take keys, bits).order()
}

// Takes the aim from a sketch of `size` points to the series that it stands for.
pub fn Aim.scaled_up(self, weight: F64, size: Int) -> Aim {
  doubt = (@doubt * @doubt + 3.0 / F64(size)).sqrt()
  Aim { steepness: @steepness, density: @density * weight, doubt }
}

// Keeps the guess, but won't compare the next count with any earlier one.
pub fn Aim.forget_trials(edit self) {
  self = Aim { steepness: @steepness, density: @density, doubt: @doubt }
}

// Learns that the pairs that are steeper than the guess are `shortfall` too few, and guesses again.
// The count may be off by about `noise`.
pub fn Aim.correct(edit self, shortfall: F64, noise: F64) {
  tried = @steepness
  if @last is some((before, shortfall_before)) {
    @measure(before, shortfall - shortfall_before, noise)
  }

  @last = (tried, shortfall)
  if shortfall > 4.0 * noise { @ceiling = tried }
  if shortfall < -4.0 * noise { @floor = tried }

  @steepness = (tried - shortfall / @density).clamp(tried / 4.0, tried * 4.0)
  if not (@floor <= @steepness <= @ceiling) {
    @steepness = (tried + @steepness.clamp(@floor, @ceiling)) / 2.0
    if @steepness != tried { @density = shortfall / (tried - @steepness) }
  }

  @doubt = (@doubt * @doubt + ((@steepness - tried) / tried).powi(2) / 4.0).sqrt()
}

// Blends in the density between two trials, by how far each can be trusted.
fn Aim.measure(edit self, before: F64, crossed: F64, noise: F64) {
  moved = @steepness - before
  if moved == 0.0 { return }
  if crossed * moved <= 0.0 {
    @density /= 2.0
    return
  }

  density = crossed / moved
  variance = 3.0 / crossed.abs() + (noise / crossed).powi(2) + (moved / @steepness).powi(2) / 4.0
  surprise = ((density - @density) / density).powi(2)
  old_variance = max(@doubt * @doubt, surprise - variance)
  share = old_variance / (old_variance + variance)
  @density += share * (density - @density)
  @doubt = (share * variance).sqrt()
}

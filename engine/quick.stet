// The quick search, which usually sorts all the points just once.
//
// Samples of growing size narrow down a trial slope. A merge sort under it counts the slopes below
// it, and a window of the slopes around the wanted rank is then listed. An answer is exact, but
// this gives none if its floats can't tell the slopes apart, as when very many are equal, or once
// its misses have cost about as much as the thorough search would.

import ./aim { Aim }
import ./approach { close_in }
import ./budget { Budget }
import ./series { Series }
import ./sketch { Sketch }
import ./slope { Slope }
import ./span { Span }
import ./tilt { Side, can_tilt, count_noise, count_steeper, level_ranks }

// Each sketch is of the one before. `near_level` has the ranks whose slopes may well be 0.
pub type Guide { sketches: List<Sketch>, near_level: Span }

// The thorough search is faster for fewer points than this.
const fewest_points = 16

pub fn suits(series: Series) -> Bool {
  series.points.size >= fewest_points and series.slope_count > 0 and can_tilt(series)
}

// It's none if the quick search doesn't suit the series.
pub fn Guide.new(series: Series) -> Guide? {
  claim (result is not none) == suits(series)

  if not suits(series) { return none }

  // A sketch is always smaller than its series. Testing that shows that the loop ends.
  var sketches = List<Sketch>(), size = series.points.size
  while sketch_of(if sketches.last() is some(last) { last.series } else { series }) is some(sketch)
      and sketch.series.points.size < size {
    decreases size

    size = sketch.series.points.size
    sketches.push(sketch)
  }

  all_ranks = Span { start: 0, end: series.slope_count }
  near_level = if sketches.first() is some(sketch) {
    guess_level(series, sketch)
  } else {
    all_ranks
  }

  Guide { sketches, near_level }
}

// Scales up the ranks of the sketch's level slopes, and widens them by its likely error.
fn guess_level(series: Series, sketch: Sketch) -> Span {
  level = level_ranks(sketch.series)
  margin = F64(series.points.size) * sketch.weight.sqrt() / 2.0
    + sketch.weight * F64(level.end - level.start) / 16.0
  falling = sketch.weight * F64(level.start) + sketch.hidden(:falling)
  rising = sketch.weight * F64(sketch.series.slope_count - level.end) + sketch.hidden(:rising)
  Span {
    start: (falling - margin).to_int_clamped(0),
    end: series.slope_count - (rising - margin).to_int_clamped(0),
  }
}

fn sketch_of(series: Series) -> Sketch? {
  claim if result is some(sketch) { sketch.series.points.size < series.points.size }

  size = series.points.size
  if size < 400 { return none }

  sketch = Sketch.new(series, if size > 8192 { 16 } else { 8 })
  if sketch.series.slope_count > 0 { sketch } else { none }
}

// Returns the slopes of two ranks that are equal or next to each other.
pub fn Guide.find(self, series: Series, first: Int, last: Int, seed: Int) -> (Slope, Slope)? {
  require 0 <= first <= last < series.slope_count

  var budget = Budget.new(series.points.size)

  // Slopes of 0 are often too many to list, so they're counted, unless the rank seems far from
  // them.
  var tried: Side? = none
  if not @near_level.has(first) {
    side: Side = if first < @near_level.start { :falling } else { :rising }
    if @find_on(side, series, first, last, seed, edit budget) is some(found) { return found }
    tried = side
  }

  level = level_ranks(series)
  if level.has(first) and level.has(last) {
    zero = Slope { is_falling: false, rise: 0, run: 1 }
    return (zero, zero)
  }

  side: Side = if last < level.start {
    :falling
  } else if first >= level.end {
    :rising
  } else {
    return none
  }

  if side == tried { none } else { @find_on(side, series, first, last, seed, edit budget) }
}

fn Guide.find_on(
  self,
  side: Side,
  series: Series,
  first: Int,
  last: Int,
  seed: Int,
  edit budget: Budget,
) -> (Slope, Slope)? {
  top = series.slope_count - 1
  ranks = if side is :falling {
    Span { start: first, end: last + 1 }
  } else {
    Span { start: top - last, end: top - first + 1 }
  }

  aim = try aim_for(series, @sketches, side, F64(ranks.start), seed)
  (steeper, other) = try close_in(series, side, ranks, aim, edit budget)
  if side is :falling { (steeper, other) } else { (other, steeper) }
}

// Guesses the steepness that has `target` steeper pairs, from the series' sketches if it has any.
fn aim_for(series: Series, sketches: [Sketch], side: Side, target: F64, seed: Int) -> Aim? {
  decreases sketches.size

  sketch = sketches.first() else return Aim.from_sample(series, side, target, seed)
  var rest = target - sketch.hidden(side)
  guess_of_wild = F64(sketch.wild?.slope_count else 0) / 2.0
  if rest <= guess_of_wild { return none }

  // allow(deep-input): each call has one sketch fewer.
  var aim =
    try aim_for(sketch.series, sketches[1..], side, (rest - guess_of_wild) / sketch.weight, seed)
  if sketch.wild is some(wild) { rest -= F64(count_steeper(wild, side, aim.steepness)) }

  // There's no use in getting much nearer than the sketch is to the series.
  tolerance = 0.3 * F64(series.points.size) / sketch.weight
  var best = aim, least_miss = F64.infinity()
  for _ in 0..8 {
    shortfall = rest / sketch.weight - F64(count_steeper(sketch.series, side, aim.steepness))
    aim.correct(shortfall, count_noise(sketch.series))
    if shortfall.abs() < least_miss { (best, least_miss) = (aim, shortfall.abs()) }
    if shortfall.abs() * aim.doubt <= tolerance { break }
  }

  best.scaled_up(sketch.weight, sketch.series.points.size)
}

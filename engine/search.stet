// The thorough search, which finds the slope of any rank in any series, by narrowing a range of
// slopes until it can be listed.
//
// Chance only chooses the trial slopes. Their ranks are counted exactly, and an answer is either a
// trial that has the rank, or comes from a complete list of the range.

part proofs/search

import random
import ./counting { is_drawn_from }
import ./ranks {
  all_slopes, are_finite, copies_between, count_below, count_between, count_up_to, has_rank,
  is_between,
}
import ./sampler { Sampler }
import ./selection
import ./series { Series }
import ./slope { Slope, straight_down, straight_up }
import ./span { Span }
import ./sweep { Sweep, Trial }

// The most slopes that a search may hold at once.
pub type Room = Size where it >= 1

// A search seldom needs this many leaps, unless its quotes were crafted against its draws. It then
// draws from a hash of the quotes, so that changing one to suit a draw changes that draw.
const leaps_per_seed = 4

// The range is the slopes strictly between `low` and `high`. The sweep is at one of those two, and
// `sample` has some of the range, with no pair twice.
pub type Search {
  sweep: Sweep,
  low: Trial,
  high: Trial,
  sample: List<Slope>,
  room: Room,
  rng: random.Rng,
  // The number of leaps since `rng` was seeded.
  leaps: Int where 0 <= it < leaps_per_seed = 0,
} where sample.size <= room
  // So what it holds grows with the observations, and never with their pairs.
  claim @room <= max(@sweep.quotes.size, 256)
  claim is_range(all_slopes(@sweep.quotes), @low, @high)
    and (@sweep.at == @low or @sweep.at == @high)
  claim is_sample(@sample, all_slopes(@sweep.quotes), @low.slope, @high.slope)

// Every slope of the series.
pub spec fn Search.slopes(self) -> [Slope] { all_slopes(@sweep.quotes) }

// The rank is that of the range's low end, or of a slope in the range.
pub spec fn Search.holds(self, rank: Int) -> Bool { @low.ranks.start <= rank < @high.ranks.start }

pub spec fn Search.can_find(self, rank: Int) -> Bool { @low.ranks.start <= rank < @high.ranks.end }

pub fn Search.new(series: Series, room: Room, seed: Int) -> Search {
  require series.slope_count > 0, room <= max(series.points.size, 256)
  claim result.slopes() == all_slopes(series.quotes)
  claim every rank in 0..series.slope_count { result.holds(rank) }
  claim terminates
  claim never panics

  count = series.slope_count
  sweep = Sweep.new(series)
  high = Trial { slope: straight_up, ranks: Span { start: count, end: count } }
  var rng = random.new(seed), sample = List<Slope>()
  var sampler = sampler_for(count, room, edit rng)
  sample.reserve(min(room, count))
  sweep.sample_all(edit sampler, edit sample)
  proof ranks.slopes_are_finite(series.quotes)
  proof starts_with_all(all_slopes(series.quotes), sample, sweep.at, high)
  Search { low: sweep.at, high, sweep, sample, room, rng }
}

// Returns the slope that has `rank` slopes before it in sorted order. A new search can find any
// rank. After that it can find the next one up, which usually takes no more narrowing.
//
// `after_round` is shown the sample at the end of each round, so that a test can follow the search.
pub fn Search.find(edit self, rank: Int, after_round: fn([Slope]) = ignore) -> Slope {
  require @low.ranks.start <= rank < @high.ranks.end
  claim has_rank(@slopes(), result, rank) and @slopes() == (old self).slopes()
  claim if (old self).holds(rank) and rank + 1 < @slopes().size { @can_find(rank + 1) }
  claim terminates
  claim never panics except ["deep recursion"]

  // This ends whatever the luck. A probe takes at least one slope out of the range, and a leap
  // either does so too, or crosses the whole range and so brings back a sample to probe.
  loop {
    invariant @slopes() == (old self).slopes() and @can_find(rank)
    decreases 2 * @width() + Int(@sample.is_empty())

    if @known(rank) is some(slope) { return slope }
    if not @sample.is_empty() { @probe(rank) }
    if @known(rank) is some(slope) { return slope }
    @leap(rank)
    after_round(@sample)
  }
}

pub fn ignore(_sample: [Slope]) {}

// Returns the slope of a rank, if that takes no more narrowing.
fn Search.known(edit self, rank: Int) -> Slope? {
  proved require @can_find(rank)
  claim if result is some(slope) { has_rank(@slopes(), slope, rank) } else { @range().has(rank) }
  claim @is_reordered(old self)

  proof ends_have_their_ranks(@slopes(), @low, @high)
  if @low.ranks.has(rank) { return @low.slope }
  if @high.ranks.has(rank) { return @high.slope }
  range = @range()
  if @sample.size != @width() { return none }

  found = @select(rank - range.start)
  proof whole_range_is_listed(@sample, @slopes(), @low, @high, found)
  found
}

fn Search.range(self) -> Span { Span { start: @low.ranks.end, end: @high.ranks.start } }

// Returns the number of slopes in the range.
fn Search.width(self) -> Int { @high.ranks.start - @low.ranks.end }

// Tries the sample's best guess, which puts one end of the range close to the rank.
fn Search.probe(edit self, rank: Int) {
  proved require @range().has(rank), @sample.size > 0
  claim @slopes() == (old self).slopes() and @holds(rank) and @width() < (old self).width()

  range = @range()
  guess = @select(scale(rank - range.start, @width(), @sample.size))
  @try_slope(guess, rank, Sampler.counting_only())
}

// Moves from the end that the sweep is at to a little past the rank, sampling what it crosses. If
// it falls short, that sample is out of range, and the next leap goes all the way to the far end.
fn Search.leap(edit self, rank: Int) {
  proved require @range().has(rank)
  claim @slopes() == (old self).slopes() and @holds(rank) and @width() <= (old self).width()
  claim if old @sample.is_empty() { @sample.size > 0 }

  range = @range()
  is_upward = rank >= @sweep.at.ranks.end
  distance = if is_upward { rank - range.start } else { range.end - 1 - rank }

  // Pass the sampled slopes that are expected before the rank, and three standard deviations more.
  expected = scale(distance, @width(), @sample.size)
  reach = expected + 3 * expected.isqrt() + 6
  (target, crossed) = if reach <= @sample.size {
    place = if is_upward { reach - 1 } else { @sample.size - reach }
    (@select(place), scale(reach, @sample.size, @width()))
  } else {
    (if is_upward { @high.slope } else { @low.slope }, @width())
  }

  @leaps = (@leaps + 1) % leaps_per_seed
  if @leaps == 0 { @rng = random.new(@sweep.digest(salt: @rng.next())) }

  @sample.clear()
  sampler = sampler_for(crossed, @room, edit @rng)
  @try_slope(target, rank, sampler)
}

// Moves the sweep to a slope, and keeps the side of the range that the rank is on. The slope is
// either one from the range, or its far end.
fn Search.try_slope(edit self, trial: Slope, rank: Int, take sampler: Sampler) {
  spec is_inside = is_in_range(trial, (old self).slopes(), old @low.slope, old @high.slope)
  proved require @range().has(rank), sampler.seen == 0
  proved require sampler.room == 0 or (@sample.is_empty() and sampler.room <= @room)
  proved require is_inside or trial == if @sweep.at == @low { @high.slope } else { @low.slope }
  claim @slopes() == (old self).slopes() and @holds(rank)
  claim if is_inside { @width() < (old self).width() } else { @width() == (old self).width() }
  claim if not is_inside and old sampler.next_pick < @width() { @sample.size > 0 }

  spec (slopes, from) = (@slopes(), @sweep.at.slope)
  proof trial_is_in_reach(slopes, @low, @high, from, trial)
  @sweep.move_to(trial, sampler, edit @sample)
  proof crossed_slopes_are_in_range(
    @sample,
    old @sample,
    slopes,
    @low.slope,
    @high.slope,
    from,
    trial,
  )
  proof range_narrows(slopes, @low, @high, @sweep.at)
  spec crossed = @sample
  if rank < @sweep.at.ranks.start {
    @high = @sweep.at
    @sample.retain(slope => slope.is_below(trial))
    proof lower_part_is_kept(@sample, crossed, slopes, @low.slope, old @high.slope, trial)
  } else {
    @low = @sweep.at
    @sample.retain(slope => trial.is_below(slope))
    proof upper_part_is_kept(@sample, crossed, slopes, old @low.slope, @high.slope, trial)
  }
}

// Returns a sampler for about `count` slopes. It lists them if they should fit. Otherwise it aims
// to fill a quarter of the room, which leaves a margin for a count that's too low.
fn sampler_for(count: Int, room: Room, edit rng: random.Rng) -> Sampler {
  claim result.seen == 0 and result.room == room and result.next_pick < max(count, 1)

  gap = if count <= room { 1 } else { count.ceil_div(room.ceil_div(4)) }
  Sampler.new(gap, room, rng.next())
}

// Returns the slope that would be at `place` if the sample were sorted.
fn Search.select(edit self, place: Int) -> Slope {
  proved require 0 <= place < @sample.size
  claim @is_reordered(old self) and is_in_range(result, @slopes(), @low.slope, @high.slope)
  claim has_rank(@sample, result, place)

  selection.select(edit @sample, place, edit @rng)
}

// Returns the number that's to `to` as `part` is to `whole`, rounded down.
fn scale(part: Int, whole: Int, to: Int) -> Int {
  proved require 0 <= part <= whole, whole > 0, to >= 0
  claim 0 <= result <= to and (result < to or part == whole or to == 0)

  Int(i128(part) * to / whole)
}

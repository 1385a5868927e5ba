// The thorough search, which finds the slope of any rank in any series, by narrowing a range of
// slopes until it can be listed.
//
// Chance only chooses the trial slopes. Their ranks are counted exactly, and an answer is either a
// trial that has the rank, or comes from a complete list of the range.

import random
import sorted
import ./sampler { Sampler }
import ./series { Series }
import ./slope { Slope, straight_up }
import ./sweep { Span, Sweep, Trial }

// The most slopes that a search may hold at once.
pub type Room = Size where it >= 1

// The range is the slopes strictly between `low` and `high`. The sweep is at one of those two, and
// `sample` has some of the range, with no pair twice.
pub type Search {
  sweep: Sweep,
  low: Trial,
  high: Trial,
  sample: List<Slope>,
  room: Room,
  rng: random.Rng,
} where sample.size <= room

pub fn Search.new(series: Series, room: Room, seed: Int) -> Search {
  require series.slope_count > 0

  count = series.slope_count
  sweep = Sweep.new(series)
  high = Trial { slope: straight_up, ranks: Span { start: count, end: count } }
  var search = Search { low: sweep.at, high, sweep, sample: [], room, rng: random.new(seed) }
  var sampler = search.sampler_for(count)
  search.sample.reserve(min(room, count))
  search.sweep.sample_all(edit sampler, edit search.sample)
  search
}

// Returns the slope that has `rank` slopes before it in sorted order. A new search can find any
// rank. After that it can find the next one up, which usually takes no more narrowing.
pub fn Search.find(edit self, rank: Int) -> Slope {
  require @low.ranks.start <= rank < @high.ranks.end

  // This ends whatever the luck. A probe takes at least one slope out of the range, and a leap
  // either does so too, or crosses the whole range and so brings back a sample to probe.
  loop {
    if @known(rank) is some(slope) { return slope }
    if not @sample.is_empty() { @probe(rank) }
    if @known(rank) is some(slope) { return slope }
    @leap(rank)
  }
}

// Returns the slope of a rank, if that takes no more narrowing.
fn Search.known(edit self, rank: Int) -> Slope? {
  if @low.ranks.has(rank) { return @low.slope }
  if @high.ranks.has(rank) { return @high.slope }
  range = @range()
  if range.has(rank) and @sample.size == range.size() { @select(rank - range.start) } else { none }
}

fn Search.range(self) -> Span { Span { start: @low.ranks.end, end: @high.ranks.start } }

// Tries the sample's best guess, which puts one end of the range close to the rank.
fn Search.probe(edit self, rank: Int) {
  range = @range()
  guess = @select(scale(rank - range.start, range.size(), @sample.size))
  @try_slope(guess, rank, Sampler.counting_only())
}

// Moves from the end that the sweep is at to a little past the rank, sampling what it crosses. If
// it falls short, that sample is out of range, and the next leap goes all the way to the far end.
fn Search.leap(edit self, rank: Int) {
  range = @range()
  is_upward = rank >= @sweep.at.ranks.end
  distance = if is_upward { rank - range.start } else { range.end - 1 - rank }

  // Pass the sampled slopes that are expected before the rank, and three standard deviations more.
  expected = scale(distance, range.size(), @sample.size)
  reach = expected + 3 * expected.isqrt() + 6
  (target, crossed) = if reach <= @sample.size {
    place = if is_upward { reach - 1 } else { @sample.size - reach }
    (@select(place), scale(reach, @sample.size, range.size()))
  } else {
    (if is_upward { @high.slope } else { @low.slope }, range.size())
  }

  @sample.clear()
  sampler = @sampler_for(crossed)
  @try_slope(target, rank, sampler)
}

// Moves the sweep to a slope, and keeps the side of the range that the rank is on.
fn Search.try_slope(edit self, trial: Slope, rank: Int, take sampler: Sampler) {
  @sweep.move_to(trial, sampler, edit @sample)
  if rank < @sweep.at.ranks.start {
    @high = @sweep.at
    @sample.retain(slope => slope.is_below(trial))
  } else {
    @low = @sweep.at
    @sample.retain(slope => trial.is_below(slope))
  }
}

// Returns a sampler for about `count` slopes. It lists them if they should fit. Otherwise it aims
// to fill a quarter of the room, which leaves a margin for a count that's too low.
fn Search.sampler_for(edit self, count: Int) -> Sampler {
  gap = if count <= @room { 1 } else { count.ceil_div(@room.ceil_div(4)) }
  Sampler.new(gap, @room, @rng.next())
}

// Returns the slope that would be at `place` if the sample were sorted.
fn Search.select(edit self, place: Int) -> Slope {
  sorted.select_nth(edit @sample, place, Slope.is_below)
  @sample[place]
}

// Returns the number that's to `to` as `part` is to `whole`, rounded down.
fn scale(part: Int, whole: Int, to: Int) -> Int { Int(i128(part) * to / whole) }

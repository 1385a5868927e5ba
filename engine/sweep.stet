// Keeps the observations in order of height under a trial slope, as that slope moves.
//
// Two observations change places exactly when the trial slope crosses their own. So sorting from
// one trial's order into the next one's reverses just the pairs whose slopes lie between the two.
// Pairs observed at the same time never change places.

import ./inversions { Pair, position }
import ./ruler { Bounds, Ruler }
import ./sampler { Sampler }
import ./series { Series, end_of_time, max_observations }
import ./slope { Observation, Slope, straight_down }

// The numbers in `start..end`.
pub data Span { start: Int, end: Int }

pub fn Span.size(self) -> Int { @end - @start }
pub fn Span.has(self, number: Int) -> Bool { @start <= number < @end }

// A slope, and the ranks of the pairwise slopes that equal it. So `ranks.start` of them are lower.
pub data Trial { slope: Slope, ranks: Span }

pub type Sweep {
  pub readonly at: Trial,
  order: List<Observation>,
  // The parts of `order` that have one height. Each is in order of time, forward or backward.
  ties: List<Span>,
  bounds: Bounds,
  // These are working space, which is kept so that a move needn't allocate.
  spare: List<Observation>,
  words: List<u64>,
  scratch: List<u64>,
  picked: List<Pair>,
}

// Starts below every slope, where the order of height is that of time.
pub fn Sweep.new(series: Series) -> Sweep {
  require series.points.size > 0

  size = series.points.size
  Sweep {
    at: Trial { slope: straight_down, ranks: Span { start: 0, end: 0 } },
    order: series.observations(),
    ties: [],
    bounds: series.bounds,
    spare: List.filled(size, Observation { time: 0, price: 0 }),
    words: List.filled(size, u64(0)),
    scratch: List.filled(size, u64(0)),
    picked: [],
  }
}

// Offers the sampler every pair that has a slope, and adds the slopes that it picks to `sample`.
pub fn Sweep.sample_all(self, edit sampler: Sampler, edit sample: List<Slope>) {
  require @at.slope == straight_down

  var later = 0, picked = List<Pair>()
  for at in 0..@order.size {
    if at == later { later = end_of_time(@order, at) }
    while sampler.wants_any(@order.size - later) {
      picked.push((u32(at), u32(later + sampler.pick())))
    }

    sampler.skip(@order.size - later)
  }

  add_slopes(@order, picked, edit sample)
}

// Moves to another trial slope. The slopes that lie strictly between the two are offered to
// `sampler`, which has to be a new one, and those that it picks are added to `sample`.
pub fn Sweep.move_to(edit self, slope: Slope, take sampler: Sampler, edit sample: List<Slope>) {
  require @at.slope.is_below(slope) or slope.is_below(@at.slope)
  require sampler.seen == 0

  is_upward = @at.slope.is_below(slope)
  @leave_ties(is_upward)
  ruler = Ruler.new(slope, @bounds)
  @sort(Span { start: 0, end: @order.size }, ruler, ruler.bits, edit sampler, edit sample)

  equal = @ties.sum(tie => count_slopes(@order[tie.start..tie.end]))
  start = if is_upward {
    @at.ranks.end + sampler.seen
  } else {
    @at.ranks.start - sampler.seen - equal
  }

  @at = Trial { slope, ranks: Span { start, end: start + equal } }
}

// Puts tied points in the order that they have just above the trial slope (latest first) or just
// below it, so that the next sort doesn't count their pairs again.
fn Sweep.leave_ties(edit self, is_upward: Bool) {
  for tie in @ties {
    edit tied = @order[tie.start..tie.end]
    (first, last) = (tied[0].time, tied[tied.size - 1].time)
    is_backward = if is_upward { first < last } else { first > last }
    if is_backward { tied.reverse() }
  }

  @ties.clear()
}

// Sorts a part of the order whose heights differ only in their lowest `bits` bits, and records its
// ties. It sorts by as many of those bits as fit in a word, and then sorts each group that agrees
// on those by the rest. Each sort is stable, so no pair is reversed twice.
fn Sweep.sort(
  edit self,
  part: Span,
  ruler: Ruler,
  bits: Int,
  edit sampler: Sampler,
  edit sample: List<Slope>,
) {
  require 1 <= part.size() <= max_observations
  decreases bits

  position_bits = (part.size() - 1).bit_width()
  position_mask = u32((1 << position_bits) - 1)
  bits_left = max(bits - (64 - position_bits), 0)

  edit points = @order[part.start..part.end]
  edit words = @words[part.start..part.end]
  edit before = @spare[..part.size()]
  for at, point in points {
    invariant every k in 0..at { position(words[k], position_mask) == k }

    // This shifts out the high bits, which the whole part shares.
    words[at] = inversions.word_of(ruler.read(point, bits_left), at, position_bits)
    before[at] = point
  }

  @picked.clear()
  inversions.sort(edit words, edit @scratch, position_mask, edit sampler, edit @picked)
  add_slopes(before, @picked, edit sample)
  for at, word in words { points[at] = before[position(word, position_mask)] }

  var start = part.start
  while start < part.end {
    var end = start + 1
    while end < part.end and (@words[end] ^ @words[start]) <= position_mask { end += 1 }
    group = Span { start, end }
    if group.size() > 1 {
      if bits_left == 0 {
        @ties.push(group)
      } else {
        // allow(deep-input): each level uses up at least 32 of a height's 129 bits.
        @sort(group, ruler, bits_left, edit sampler, edit sample)
      }
    }

    start = end
  }
}

// Adds the slope of each pair. Sampled points are far apart in memory, so it's faster to collect
// their positions first, and fetch them ahead here.
fn add_slopes(points: [Observation], pairs: [Pair], edit slopes: List<Slope>) {
  for at, (a, b) in pairs {
    if pairs.get(at + 32) is some(soon) {
      points.prefetch(soon.0)
      points.prefetch(soon.1)
    }

    slopes.push(Slope.between(points[a], points[b]))
  }
}

// Counts the pairs whose times differ. Points of the same time have to be next to each other.
fn count_slopes(points: [Observation]) -> Int {
  var count = 0, at_other_times = 0
  for at in 1..points.size {
    if points[at].time != points[at - 1].time { at_other_times = at }
    count += at_other_times
  }

  count
}

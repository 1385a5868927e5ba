// Keeps the observations in order of height under a trial slope, as that slope moves.
//
// Two observations change places exactly when the trial slope crosses their own. So sorting from
// one trial's order into the next one's reverses just the pairs whose slopes lie between the two.
// Pairs observed at the same time never change places.

part proofs/sweep, proofs/stable

import sha256 { Sha256 }
import ./counting { count_pairs }
import ./inversions { Positions, flips, flips_of, is_ascending, is_flip_of, is_flipped, position }
import ./ranks {
  all_slopes, copies_between, count_below, count_between, count_up_to, is_between, pairs_with,
}
import ./ruler { Bounds, Ruler, coarse_heights_keep_order, few_bits_compare }
import ./sampler { Sampler }
import ./series { Series, end_of_time, is_sorted, max_observations }
import ./slope { Observation, Slope, has_slope, heights_give_side, slope_of, straight_down }
import ./span { Span }

// A slope, and the ranks of the pairwise slopes that equal it. So `ranks.start` of them are lower.
pub data Trial { slope: Slope, ranks: Span }

pub spec fn Trial.is_ranked(self, slopes: [Slope]) -> Bool {
  @slope.is_trial()
    and @ranks.start == count_below(slopes, @slope)
    and @ranks.end == count_up_to(slopes, @slope)
}

pub type Sweep {
  pub readonly at: Trial,
  pub readonly quotes: ProofOnly<List<Observation>>,
  order: List<Observation>,
  // The parts of `order` that have one height. Each is in order of time, forward or backward.
  ties: List<Span>,
  bounds: Bounds,
  // These are working space, which is kept so that a move needn't allocate.
  words: List<u64>,
  spares: Spares,
}
  claim @at.is_ranked(all_slopes(@quotes))
  claim is_permutation(@order, @quotes) and every point in @order { @bounds.has(point) }
  claim is_lined_up(@order, @at.slope, true) or is_lined_up(@order, @at.slope, false)
  claim lists_ties(@ties, @order, 0, @at.slope) or (@ties.is_empty() and @at.slope.run == 0)
  claim 0 < @order.size <= max_observations
    and @words.size == @order.size
    and @spares.can_hold(@order.size)

type Spares { points: List<Observation>, words: List<u64>, picked: List<Positions> }

spec fn Spares.can_hold(self, size: Int) -> Bool { @points.size >= size and @words.size >= size }

// Starts below every slope, where the order of height is that of time.
pub fn Sweep.new(series: Series) -> Sweep {
  require series.points.size > 0
  claim result.at.slope == straight_down and result.quotes == series.quotes

  size = series.points.size
  proof starts_lined_up(series.quotes)
  Sweep {
    at: Trial { slope: straight_down, ranks: Span { start: 0, end: 0 } },
    quotes: series.quotes,
    order: series.observations(),
    ties: [],
    bounds: series.bounds,
    words: List.filled(size, u64(0)),
    spares: Spares {
      points: List.filled(size, Observation { time: 0, price: 0 }),
      words: List.filled(size, u64(0)),
      picked: [],
    },
  }
}

// Returns a hash of the observations, which nobody can steer by choosing them.
pub fn Sweep.digest(self, salt: u64) -> u64 {
  var hash = Sha256.new()
  hash.add(salt.le_bytes())
  for point in @order {
    hash.add(u64.wrap(point.time).le_bytes())
    hash.add(u64.wrap(point.price).le_bytes())
  }

  hash.digest().load_le64(0)
}

// Offers the sampler every pair that has a slope, and adds the slopes that it picks to `sample`.
pub fn Sweep.sample_all(self, edit sampler: Sampler, edit sample: List<Slope>) {
  require @at.slope == straight_down, sampler.seen == 0
  claim sample.size - old sample.size == old sampler.room - sampler.room
  claim every slope: Slope {
    sample.count_of(slope) <= (old sample).count_of(slope) + all_slopes(@quotes).count_of(slope)
  }

  proof straight_down_is_by_time(@order)
  var later = 0, picked = List<Positions>()
  for at in 0..@order.size {
    invariant at <= later <= @order.size and picked.size == old sampler.room - sampler.room
    invariant every k in at..later { @order[k].time == @order[at].time }
    invariant at == later or later == @order.size or @order[later].time > @order[at].time
    invariant 2 * sampler.seen <= at * (2 * max_observations - at - 1)
    invariant are_slopes(@order, picked)
    invariant every slope: Slope {
      slopes_at(@order, picked).count_of(slope) + pairs_with(@order[at..], slope)
        <= pairs_with(@order, slope)
    }

    if at == later { later = end_of_time(@order, at) }
    offer_later(proof_only(@order), at, later, @order.size, edit sampler, edit picked)
    proof first_point_is_done(@order, at, later)
  }

  add_slopes(@order, picked, edit sample)
  prove every slope: Slope {
    all_slopes(@quotes).count_of(slope) == pairs_with(@order, slope)
  } by {
    ranks.copies_in_any_order(@quotes, @order, slope)
  }
}

// Offers the pair of the point at `at` with each in `start..end`.
inline fn offer_later(
  points: ProofOnly<[Observation]>,
  at: Int,
  start: Int,
  end: Int,
  edit sampler: Sampler,
  edit picked: List<Positions>,
) {
  proved require 0 <= at < start <= end <= max_observations,
    end == points.size,
    are_slopes(points, picked)
  proved require every k in start..end { has_slope(points[at], points[k]) }
  proved require sampler.can_count(end - start)
  claim picked.size - old picked.size == old sampler.room - sampler.room
    and are_slopes(points, picked)
  claim every slope: Slope {
    slopes_at(points, picked).count_of(slope)
      <= slopes_at(points, old picked).count_of(slope)
        + partners(points[at], points[start..], slope)
  }

  spec var done = start
  while sampler.wants_any(end - start) {
    invariant start <= done <= min(end, start + sampler.next_pick - sampler.seen)
    invariant picked.size - old picked.size == old sampler.room - sampler.room
      and are_slopes(points, picked)
    invariant every slope: Slope {
      slopes_at(points, picked).count_of(slope)
        <= slopes_at(points, old picked).count_of(slope)
          + partners(points[at], points[start..done], slope)
    }

    decreases end - done

    other = start + sampler.pick()
    proof one_more_partner(points, picked, at, start, done, other)
    picked.push((u32(at), u32(other)))
    spec done = other + 1
  }

  proof partners_only_grow(points, at, start, done, end)
  sampler.skip(end - start)
}

// Moves to another trial slope. The slopes that lie strictly between the two are offered to
// `sampler`, which has to be a new one, and those that it picks are added to `sample`.
pub fn Sweep.move_to(edit self, slope: Slope, take sampler: Sampler, edit sample: List<Slope>) {
  spec slopes = all_slopes(old @quotes)
  spec from = old @at.slope
  require @at.slope.is_below(slope) or slope.is_below(@at.slope)
  require sampler.seen == 0, slope.run > 0 or slope.rise == 1
  claim @at.slope == slope and @quotes == old @quotes
  claim is_lined_up(@order, slope, from.lies_below(slope))
  claim (old sample).is_prefix_of(sample) and sample.size - old sample.size <= old sampler.room
  claim if old sampler.next_pick < count_between(slopes, from, slope) {
    sample.size > old sample.size
  }

  claim every crossed: Slope {
    sample.count_of(crossed)
      <= (old sample).count_of(crossed) + copies_between(slopes, crossed, from, slope)
  }

  is_upward = @at.slope.is_below(slope)
  leave_ties(edit @order, @ties, is_upward, proof_only(@at.slope))
  @ties.clear()

  ruler = Ruler.new(slope, @bounds)
  proof move_can_start(@order, old @order, @bounds, from, ruler, is_upward)
  proof crossings_are_between(@quotes, @order, from, slope, is_upward)
  proof pairs_fit(@quotes)
  spec before = @order
  equal = sort(
    edit @order,
    edit @words,
    Pass { ruler, bits: ruler.bits, first: 0, is_forward: proof_only(is_upward) },
    edit @ties,
    edit @spares,
    edit sampler,
    edit sample,
  )

  proof move_is_ranked(@quotes, before, from, slope, is_upward)
  start = if is_upward {
    @at.ranks.end + sampler.seen
  } else {
    @at.ranks.start - sampler.seen - equal
  }

  @at = Trial { slope, ranks: Span { start, end: start + equal } }
}

// In order of height under the slope, and then of time.
pub spec fn is_by_line(points: [Observation], slope: Slope) -> Bool {
  every j in 0..points.size {
    every i in 0..j {
      slope.height_of(points[i]) < slope.height_of(points[j])
        or (slope.height_of(points[i]) == slope.height_of(points[j])
          and points[i].time <= points[j].time)
    }
  }
}

// Returns the observations with those on each line of the slope together, earliest first.
pub fn line_up(series: Series, slope: Slope) -> List<Observation> {
  require series.points.size > 0, slope.run > 0
  claim is_permutation(result, series.quotes) and is_by_line(result, slope)

  var sweep = Sweep.new(series), sample = List<Slope>()
  sweep.move_to(slope, Sampler.counting_only(), edit sample)
  take sweep.order
}

// Puts tied points in the order that they have just above the trial slope (latest first) or just
// below it, so that the next sort doesn't count their pairs again.
fn leave_ties(edit order: [Observation], ties: [Span], is_upward: Bool, slope: ProofOnly<Slope>) {
  proved require slope.is_trial(),
    is_lined_up(order, slope, true) or is_lined_up(order, slope, false)
  proved require lists_ties(ties, order, 0, slope) or (ties.is_empty() and slope.run == 0)
  claim is_permutation(order, old order) and is_lined_up(order, slope, not is_upward)

  for _done, tie in ties {
    invariant has_left(order, old order, ties, _done, slope, not is_upward)

    spec before = order
    turn_if_backward(edit order[tie.start..tie.end], is_upward, slope)
    proof tie_is_left(order, before, old order, ties, _done, slope, not is_upward)
  }

  proof all_ties_are_left(order, old order, ties, slope, not is_upward)
}

inline fn turn_if_backward(edit tied: [Observation], is_upward: Bool, slope: ProofOnly<Slope>) {
  proved require slope.is_trial(), tied.size > 0, is_tie(tied, slope)
  proved require is_lined_up(tied, slope, true) or is_lined_up(tied, slope, false)
  claim is_permutation(tied, old tied)
    and is_tie(tied, slope)
    and is_lined_up(tied, slope, not is_upward)

  (first, last) = (tied[0].time, tied[tied.size - 1].time)
  is_backward = if is_upward { first < last } else { first > last }
  if is_backward { tied.reverse() }
  proof if is_backward { tie_turns(tied, old tied, slope, not is_upward) }
}

// A sort of some points whose heights differ only in their lowest `bits` bits. They start at
// `first` in the whole order, and each tie is to end up forward in time or backward.
data Pass { ruler: Ruler, bits: Int, first: Int, is_forward: ProofOnly<Bool> }

// Sorts points by height, adds their ties to `ties`, and returns the number of slopes within those.
// It sorts by as many bits as fit in a word, and then sorts each group that agrees on those by the
// rest. Each sort is stable, so no pair is reversed twice.
fn sort(
  edit points: [Observation],
  edit words: [u64],
  pass: Pass,
  edit ties: List<Span>,
  edit spares: Spares,
  edit sampler: Sampler,
  edit sample: List<Slope>,
) -> Int {
  spec slope = pass.ruler.slope
  require 1 <= points.size <= max_observations, 0 <= pass.bits <= 129
  proved require words.size == points.size, spares.can_hold(points.size), pass.suits(points)
  proved require sampler.can_count(crossings(points, slope, none))
  decreases pass.bits
  claim is_permutation(points, old points) and is_lined_up(points, slope, pass.is_forward)
  claim adds_ties(ties, old ties, points, pass.first, slope)
    and result == level_slopes(old points, slope)
  claim sampler.follows(
    old sampler,
    crossings(old points, slope, none),
    sample.size - old sample.size,
  )
  claim has_sampled(sample, old sample, old points, slope)
  claim spares.points.size == old spares.points.size and spares.words.size == old spares.words.size

  position_bits = (points.size - 1).bit_width()
  mask = u32((1 << position_bits) - 1)
  bits_left = max(pass.bits - (64 - position_bits), 0)
  sort_by_word(
    edit points,
    edit words,
    pass,
    bits_left,
    position_bits,
    edit spares,
    edit sampler,
    edit sample,
  )

  spec rough = points
  spec rough_words = words
  spec (seen, room, next_pick, sampled) = (sampler.seen, sampler.room, sampler.next_pick, sample)
  var start = 0, level = 0
  while start < points.size {
    // `start` is always where a group begins, so no group is sorted in two pieces.
    invariant is_boundary(rough, start, pass.ruler, bits_left)
    invariant points[start..] == rough[start..]
      and every k in start..points.size { words[k] == rough_words[k] }
    invariant is_permutation(points[..start], rough[..start])
      and is_lined_up(points[..start], slope, pass.is_forward)
    invariant adds_ties(ties, old ties, points[..start], pass.first, slope)
      and level == level_slopes(rough[..start], slope)
    invariant sampler.seen == seen + crossings(rough[..start], slope, none)
    invariant has_sampled(sample, sampled, rough[..start], slope)

    var end = start + 1
    while end < points.size and (words[end] ^ words[start]) <= mask { end += 1 }

    spec (before, was_ties, was_sample) = (points, ties, sample)
    group = Pass { ..pass, bits: bits_left, first: pass.first + start }
    prove points[start..end] == rough[start..end]
    proof group_is_found(rough, start, end, pass, group)
    proof group_has_few_pairs(rough, start, end, slope)
    if end - start > 1 and bits_left > 0 {
      // allow(deep-input): each level uses up at least 32 of a height's 129 bits.
      level += sort(
        edit points[start..end],
        edit words[start..end],
        group,
        edit ties,
        edit spares,
        edit sampler,
        edit sample,
      )
    } else {
      level += record_tie(points[start..end], group, edit ties)
      proof samples_nothing(sample, rough[start..end], slope)
    }

    prove points[..start] == before[..start] and points[end..] == rough[end..]
    proof group_is_done(
      points,
      rough,
      start,
      end,
      pass,
      ties,
      was_ties,
      old ties,
      sample,
      was_sample,
      sampled,
    )
    start = end
  }

  proof pass_is_done(rough, old points, sample, sampled, old sample, slope)
  level
}

// Takes points of one height, and returns the number of slopes among them.
inline fn record_tie(tied: [Observation], pass: Pass, edit ties: List<Span>) -> Int {
  spec slope = pass.ruler.slope
  proved require pass.suits(tied), tied.size == 1 or (tied.size > 1 and pass.bits == 0)
  claim is_lined_up(tied, slope, pass.is_forward) and crossings(tied, slope, none) == 0
  claim adds_ties(ties, old ties, tied, pass.first, slope) and result == level_slopes(tied, slope)

  proof group_is_a_tie(tied, pass)
  if tied.size == 1 { return 0 }
  ties.push(Span { start: pass.first, end: pass.first + tied.size })
  count_slopes(tied)
}

// Sorts points by the bits of their heights from `shift` up. It leaves each one's key in `words`.
fn sort_by_word(
  edit points: [Observation],
  edit words: [u64],
  pass: Pass,
  shift: Int,
  position_bits: Int,
  edit spares: Spares,
  edit sampler: Sampler,
  edit sample: List<Slope>,
) {
  spec slope = pass.ruler.slope
  require 0 <= shift < 128, 0 <= position_bits <= 32, words.size == points.size
  proved require pass.suits(points), spares.can_hold(points.size)
  proved require points.size <= 1 << position_bits, pass.bits <= shift + 64 - position_bits
  proved require sampler.can_count(crossings(points, slope, none))
  claim is_permutation(points, old points)
    and pass.suits(points)
    and is_by_key(points, pass.ruler, shift)
  claim shows_keys(words, points, pass.ruler, shift, u32((1 << position_bits) - 1))
  claim sampler.follows(
    old sampler,
    crossings(old points, slope, none) - crossings(points, slope, none),
    sample.size - old sample.size,
  )
  claim has_sampled_some(sample, old sample, points, old points, slope)
  claim spares.points.size == old spares.points.size and spares.words.size == old spares.words.size

  (ruler, mask) = (pass.ruler, u32((1 << position_bits) - 1))
  edit before = spares.points[..points.size]
  for at, point in points {
    // This shifts out the high bits, which all the points share.
    words[at] = inversions.word_of(ruler.read(point, shift), at, position_bits)
    proof word_is_made(point, at, ruler, shift, position_bits)
    before[at] = point
  }

  spec unsorted = words
  proof words_stand_for_points(words, points, pass, shift, position_bits)
  proof flips_are_crossings(words, points, ruler, shift, mask)
  spares.picked.clear()
  inversions.sort(edit words, edit spares.words, mask, edit sampler, edit spares.picked)
  proof picks_are_slopes(spares.picked, unsorted, old points, pass, shift, mask)
  add_slopes(before, spares.picked, edit sample)

  for at, word in words { points[at] = before[position(word, mask)] }

  proof word_sort_is_stable(points, old points, words, unsorted, pass, shift, mask)
  proof word_sort_is_sampled(
    points,
    old points,
    words,
    unsorted,
    spares.picked,
    sample,
    old sample,
    ruler,
    shift,
    mask,
  )
}

// Adds the slope of each pair. Sampled points are far apart in memory, so it's faster to collect
// their positions first, and fetch them ahead here.
fn add_slopes(points: [Observation], picked: [Positions], edit slopes: List<Slope>) {
  proved require are_slopes(points, picked)
  claim slopes == old slopes + slopes_at(points, picked)

  for at, (a, b) in picked {
    if picked.get(at + 32) is some(soon) {
      points.prefetch(soon.0)
      points.prefetch(soon.1)
    }

    slopes.push(Slope.between(points[a], points[b]))
  }
}

// Counts the pairs whose times differ.
fn count_slopes(points: [Observation]) -> Int {
  proved require 0 < points.size <= max_observations,
    is_monotonic(points, true) or is_monotonic(points, false)
  claim result == count_pairs(points, has_slope)

  var count = 0, at_other_times = 0
  for at in 1..points.size {
    invariant 0 <= at_other_times < at and count == count_pairs(points[..at], has_slope)

    if points[at].time != points[at - 1].time { at_other_times = at }
    proof other_times_are_slopes(points, at, at_other_times)
    count += at_other_times
  }

  count
}

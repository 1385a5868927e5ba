// The terms and lemmas of the proof that a series holds the caller's observations.

part of series

spec fn is_by_time(given: [Observation]) -> Bool {
  every j in 0..given.size {
    every i in 0..j { given[i].time <= given[j].time }
  }
}

// The observation at `at` has the time of the one before it.
spec fn is_repeat(given: [Observation], at: Int) -> Bool {
  0 < at < given.size and given[at - 1].time == given[at].time
}

spec fn is_by_price_within_times(given: [Observation]) -> Bool {
  every at in 1..given.size {
    not is_repeat(given, at) or given[at - 1].price <= given[at].price
  }
}

spec fn low_time(given: [Observation], at: Int) -> u16 {
  require 0 <= at < given.size

  u16.wrap(above(given[0].time, given[at].time))
}

// The word has a bit for each repeat among the 64 observations from `start`.
spec fn marks_word(given: [Observation], start: Int, word: u64) -> Bool {
  every k in 0..64 { has_bit(word, k) == is_repeat(given, start + k) }
}

spec fn marks_repeats(given: [Observation], repeats: [u64]) -> Bool {
  repeats.size == (given.size + 63) / 64
    and every word in 0..repeats.size { marks_word(given, 64 * word, repeats[word]) }
}

// What `survey_chunk` returned allows for the observation at `at`.
spec fn is_summed_up(given: [Observation], at: Int, summary: (Int, Int, Bool)) -> Bool {
  0 <= at < given.size
    and summary.0 <= given[at].price <= summary.1
    and (at == 0 or not summary.2 or given[at - 1].time <= given[at].time)
}

spec fn Survey.describes(self, given: [Observation]) -> Bool {
  marks_repeats(given, @repeats)
    and @low_times.size == given.size
    and (every at in 0..given.size { @low_times[at] == low_time(given, at) })
    and (every point in given { @bounds.least.price <= point.price <= @bounds.most.price })
    and @bounds.least.time == (given.first()?.time else 0)
    and @bounds.most.time == (given.last()?.time else 0)
}

// Sorting each time's points

// Each point, with the time of the observation that's in its place.
spec fn timed(given: [Observation], points: [Point]) -> [(Int, Point)] {
  require given.size == points.size
  decreases given.size
  claim result.size == given.size
  claim every at in 0..given.size {
    result[at].0 == given[at].time and result[at].1 == points[at]
  }

  if given.size == 0 { return [] }
  last = given.size - 1
  timed(given[..last], points[..last]) + [(given[last].time, points[last])]
}

// The point at `at` is lower than one of the same time before it.
spec fn is_fall(given: [Observation], points: [Point], at: Int) -> Bool {
  is_repeat(given, at) and at < points.size and points[at - 1] > points[at]
}

spec fn has_no_falls(given: [Observation], points: [Point]) -> Bool {
  every at in 0..points.size { not is_fall(given, points, at) }
}

// Points have only moved among those of their own time, and only if some were out of order.
spec fn is_settling(given: [Observation], before: [Point], after: [Point]) -> Bool {
  before.size == given.size
    and after.size == given.size
    and is_permutation(timed(given, after), timed(given, before))
    and (after == before or not has_no_falls(given, before))
}

spec fn is_settled(given: [Observation], before: [Point], after: [Point]) -> Bool {
  opaque

  is_settling(given, before, after) and has_no_falls(given, after)
}

proof fn one_time_reordered(
  given: [Observation],
  before: [Point],
  after: [Point],
  start: Int,
  end: Int,
) {
  require before.size == given.size, counting.is_reordered(after, before, start, end), start < end
  require every at in start..end { given[at].time == given[start].time }
  claim is_permutation(timed(given, after), timed(given, before))

  time = given[start].time
  (new, was) = (timed(given, after), timed(given, before))
  permutation_map(after[start..end], before[start..end], point => (time, point))
  prove identical(new[start..end], after[start..end].map(point => (time, point)))
  prove identical(was[start..end], before[start..end].map(point => (time, point)))
  prove identical(new[..start], was[..start]) and identical(new[end..], was[end..])
}

// Counting the pairs of one time

// The number of set bits in a row that end at bit `k`, if `carried` more come before bit 0.
spec fn streak_in(word: u64, carried: Int, k: Int) -> Int {
  decreases k + 1
  claim carried < 0 or result >= 0

  if k < 0 { carried } else if has_bit(word, k) { streak_in(word, carried, k - 1) + 1 } else { 0 }
}

spec fn streaks_in(word: u64, carried: Int, count: Int) -> Int {
  claim carried < 0 or result >= 0

  if count <= 0 {
    0
  } else {
    streaks_in(word, carried, count - 1) + streak_in(word, carried, count - 1)
  }
}

proof fn streak_is_carried(word: u64, carried: Int, count: Int) {
  require 0 <= count <= 64
  decreases count

  spec ones = (~word).trailing_zeros()
  claim streak_in(word, carried, count - 1)
    == streak_in(word, 0, count - 1) + if count <= ones { carried } else { 0 }
  claim streaks_in(word, carried, count) == streaks_in(word, 0, count) + carried * min(count, ones)

  if count > 0 { streak_is_carried(word, carried, count - 1) }
}

proof fn streak_from(word: u64, carried: Int, start: Int, end: Int) {
  require 0 <= start <= end, every k in start..end { has_bit(word, k) }
  decreases end
  claim streak_in(word, carried, end - 1) == streak_in(word, carried, start - 1) + end - start

  if start < end { streak_from(word, carried, start, end - 1) }
}

proof fn last_streak(word: u64, carried: Int) {
  claim streak_in(word, carried, 63)
    == if word == u64.max_value() { carried + 64 } else { (~word).leading_zeros() }

  start = 64 - (~word).leading_zeros()
  prove (start == 0) == (word == u64.max_value()) and not has_bit(word, start - 1)
  streak_from(word, carried, start, 64)
}

// Clearing the first bit of each streak makes every streak 1 shorter.
proof fn streaks_shorten(word: u64, count: Int) {
  require 0 <= count <= 64
  decreases count

  spec shorter = word & (word <<% 1)
  claim streak_in(word, 0, count - 1) >= 0
  claim streak_in(shorter, 0, count - 1) == max(streak_in(word, 0, count - 1) - 1, 0)
  claim streaks_in(word, 0, count)
    == streaks_in(shorter, 0, count) + range_list(0, count).count(k => has_bit(word, k))

  if count > 0 {
    streaks_shorten(word, count - 1)
    prove has_bit(shorter, count - 1) == (has_bit(word, count - 1) and has_bit(word, count - 2))
  }
}

proof fn ones_are_bits(word: u64) {
  claim word.count_ones() == range_list(0, 64).count(k => has_bit(word, k))
}

// The number of repeats in a row that end at `at`.
spec fn streak_at(given: [Observation], at: Int) -> Int {
  decreases at
  claim 0 <= result <= max(min(at, given.size), 0)

  if is_repeat(given, at) { streak_at(given, at - 1) + 1 } else { 0 }
}

spec fn repeats_before(given: [Observation], end: Int) -> Int {
  if end <= 0 { 0 } else { repeats_before(given, end - 1) + streak_at(given, end - 1) }
}

proof fn word_has_streaks(given: [Observation], start: Int, word: u64, count: Int) {
  require start >= 0, marks_word(given, start, word), 0 <= count <= 64
  decreases count

  spec carried = streak_at(given, start - 1)
  claim streak_in(word, carried, count - 1) == streak_at(given, start + count - 1)
  claim repeats_before(given, start + count)
    == repeats_before(given, start) + streaks_in(word, carried, count)

  if count > 0 { word_has_streaks(given, start, word, count - 1) }
}

proof fn streak_is_count(given: [Observation], at: Int) {
  require is_by_time(given), 0 <= at < given.size
  decreases at

  spec time = given[at].time
  claim streak_at(given, at) == given[..at].count(point => point.time == time)

  if is_repeat(given, at) { streak_is_count(given, at - 1) }
}

proof fn streaks_are_pairs(given: [Observation], end: Int) {
  require is_by_time(given), end >= 0
  decreases end
  claim repeats_before(given, end) == count_pairs(given[..min(end, given.size)], share_time)

  if end > 0 { streaks_are_pairs(given, end - 1) }
  if 0 < end <= given.size { streak_is_count(given, end - 1) }
}

proof fn streaks_fit(given: [Observation], end: Int) {
  require is_by_time(given), given.size <= max_observations, end >= 0
  claim 0 <= repeats_before(given, end) <= Int.max_value()

  streaks_are_pairs(given, end)
}

proof fn fewer_bits_have_shorter_streaks(
  part: u64,
  less: Int,
  word: u64,
  carried: Int,
  count: Int,
) {
  require part & word == part, 0 <= less <= carried, 0 <= count <= 64
  decreases count
  claim streak_in(part, less, count - 1) <= streak_in(word, carried, count - 1)
  claim streaks_in(part, less, count) <= streaks_in(word, carried, count)

  if count > 0 {
    fewer_bits_have_shorter_streaks(part, less, word, carried, count - 1)
    prove has_bit(word, count - 1) or not has_bit(part, count - 1)
  }
}

proof fn slopes_are_the_other_pairs(quotes: [Observation], given: [Observation]) {
  require is_permutation(quotes, given)
  claim count_pairs(quotes, has_slope)
    == given.size * (given.size - 1) / 2 - count_pairs(given, share_time)

  counting.symmetric(quotes, given, has_slope)
  counting.all_pass_one(given, has_slope, share_time)
}

// Packing a part at a time

// The parts between `starts` cover the observations, and no time is in two of them.
spec fn is_partition(given: [Observation], starts: [Int]) -> Bool {
  starts.size > 0
    and starts[0] == 0
    and starts[starts.size - 1] == given.size
    and (every start in starts { 0 <= start <= given.size and not is_repeat(given, start) })
    and every j in 0..starts.size {
      every i in 0..j { starts[i] <= starts[j] }
    }
}

spec fn part_is_settled(
  given: [Observation],
  before: [Point],
  after: [Point],
  start: Int,
  end: Int,
) -> Bool {
  0 <= start <= end <= given.size
    and before.size == given.size
    and after.size == given.size
    and is_settled(given[start..end], before[start..end], after[start..end])
}

proof fn marks_part(given: [Observation], repeats: [u64], start: Int, end: Int) {
  require marks_repeats(given, repeats), 0 <= start <= end <= given.size, start % 64 == 0
  require end % 64 == 0 or end == given.size, not is_repeat(given, start)
  claim marks_repeats(given[start..end], repeats[start / 64..(end + 63) / 64])
}

proof fn parts_add_up(
  given: [Observation],
  before: [Point],
  after: [Point],
  starts: [Int],
  counts: [Int],
  done: Int,
) {
  require is_by_time(given), is_partition(given, starts), 0 <= done <= counts.size
  require before.size == given.size, after.size == given.size, counts.size == starts.size - 1
  require every k in 0..counts.size {
    (start, end) = (starts[k], starts[k + 1])
    part_is_settled(given, before, after, start, end)
      and counts[k] == count_pairs(given[start..end], share_time)
  }

  decreases done

  spec end = starts[done]
  claim is_settled(given[..end], before[..end], after[..end])
  claim counts[..done].sum() == count_pairs(given[..end], share_time)

  if done > 0 {
    parts_add_up(given, before, after, starts, counts, done - 1)
    start = starts[done - 1]
    two_parts_settle(given, before, after, start, end)
    two_parts_share_no_time(given, start, end)
  }
}

proof fn two_parts_settle(
  given: [Observation],
  before: [Point],
  after: [Point],
  cut: Int,
  end: Int,
) {
  require before.size == given.size, after.size == given.size, 0 <= cut <= end <= given.size
  require is_settled(given[..cut], before[..cut], after[..cut]), not is_repeat(given, cut)
  require is_settled(given[cut..end], before[cut..end], after[cut..end])
  claim is_settled(given[..end], before[..end], after[..end])

  two_parts_fall(given, before, cut, end)
  two_parts_fall(given, after, cut, end)
}

proof fn two_parts_fall(given: [Observation], points: [Point], cut: Int, end: Int) {
  require points.size == given.size, 0 <= cut <= end <= given.size, not is_repeat(given, cut)
  claim has_no_falls(given[..end], points[..end])
    == (has_no_falls(given[..cut], points[..cut])
      and has_no_falls(given[cut..end], points[cut..end]))
  claim identical(
    timed(given[..end], points[..end]),
    timed(given[..cut], points[..cut]) + timed(given[cut..end], points[cut..end]),
  )
}

proof fn two_parts_share_no_time(given: [Observation], cut: Int, end: Int) {
  require is_by_time(given), 0 <= cut <= end <= given.size, not is_repeat(given, cut)
  claim count_pairs(given[..end], share_time)
    == count_pairs(given[..cut], share_time) + count_pairs(given[cut..end], share_time)

  counting.joined(given[..cut], given[cut..end], share_time)
  counting.none_across(given[..cut], given[cut..end], share_time)
}

// Unpacking

spec fn packed_points(
  given: [Observation],
  least: Observation,
  time_shift: Shift,
  price_shift: Shift,
) -> [Point] {
  given.map(point => point_of(point, least, time_shift, price_shift))
}

spec fn has_low_bits(
  fine: Fine,
  at: Int,
  given: Observation,
  least: Observation,
  time_shift: Shift,
  price_shift: Shift,
) -> Bool {
  match fine {
    :times(times) => time_shift <= 16
      and price_shift == 0
      and times.get(at) == u16.wrap(above(least.time, given.time))
    :both(both) => both.get(at) == low_bits(given, least, price_shift)
  }
}

// The point and its fine bits are those of the quote, and neither leaves any of it out.
spec fn unpacks_to(
  point: Point,
  fine: Fine,
  at: Int,
  least: Observation,
  time_shift: Shift,
  price_shift: Shift,
  quote: Observation,
) -> Bool {
  fits(quote, least, time_shift, price_shift)
    and point == point_of(quote, least, time_shift, price_shift)
    and has_low_bits(fine, at, quote, least, time_shift, price_shift)
}

spec fn fits(
  quote: Observation,
  least: Observation,
  time_shift: Shift,
  price_shift: Shift,
) -> Bool {
  0 <= quote.time - least.time < 1 << (32 + time_shift)
    and 0 <= quote.price - least.price < 1 << (32 + price_shift)
}

// Points that hold all of their prices may have moved. Any others were in order already.
spec fn settled_quotes(
  given: [Observation],
  points: [Point],
  least: Observation,
  price_shift: Shift,
) -> [Observation] {
  require given.size == points.size

  if price_shift > 0 { given } else { timed(given, points).map(item => repriced(item, least)) }
}

spec fn repriced(item: (Int, Point), least: Observation) -> Observation {
  Observation { time: Int.wrap(item.0), price: least.price +% Int.wrap(coarse_price(item.1)) }
}

proof fn point_has_offsets(
  quote: Observation,
  least: Observation,
  time_shift: Shift,
  price_shift: Shift,
) {
  require fits(quote, least, time_shift, price_shift)

  spec point = point_of(quote, least, time_shift, price_shift)
  spec time = above(least.time, quote.time)
  spec price = above(least.price, quote.price)
  claim time == quote.time - least.time and price == quote.price - least.price
  claim coarse_time(point) == time >> time_shift and coarse_price(point) == price >> price_shift

  prove time >> time_shift < 1 << 32 and price >> price_shift < 1 << 32
}

proof fn bits_come_back(
  quote: Observation,
  least: Observation,
  time_shift: Shift,
  price_shift: Shift,
) {
  require fits(quote, least, time_shift, price_shift)

  spec point = point_of(quote, least, time_shift, price_shift)
  spec low = low_bits(quote, least, price_shift)
  spec time = above(least.time, quote.time)
  spec price = above(least.price, quote.price)
  claim time == quote.time - least.time and price == quote.price - least.price
  claim (coarse_time(point) <<% time_shift) | coarse_time(low) == time
  claim (coarse_price(point) <<% price_shift) | coarse_price(low) == price
  claim time_shift > 16 or (coarse_time(point) <<% time_shift) | u64(u16.wrap(time)) == time
  claim price_shift > 0 or coarse_price(point) == price

  point_has_offsets(quote, least, time_shift, price_shift)
  halves_join(time, price, time_shift, price_shift)
}

proof fn halves_join(time: u64, price: u64, time_shift: Shift, price_shift: Shift) {
  spec low = (time <<% 32) | (price & ((u64(1) << price_shift) - 1))
  claim (time >> time_shift <<% time_shift) | (low >> 32) == time by bits
  claim (price >> price_shift <<% price_shift) | (low & 0xffff_ffff) == price by bits
  claim time_shift > 16 or (time >> time_shift <<% time_shift) | u64(u16.wrap(time)) == time by bits
}

proof fn points_are_by_price(
  a: Observation,
  b: Observation,
  least: Observation,
  time_shift: Shift,
  price_shift: Shift,
) {
  require fits(a, least, time_shift, price_shift), fits(b, least, time_shift, price_shift)
  require a.time == b.time

  spec is_kept =
    point_of(a, least, time_shift, price_shift) <= point_of(b, least, time_shift, price_shift)
  claim if a.price <= b.price { is_kept }
  claim if is_kept and price_shift == 0 { a.price <= b.price }

  point_has_offsets(a, least, time_shift, price_shift)
  point_has_offsets(b, least, time_shift, price_shift)
}

proof fn sorted_by_neighbors(given: [Observation]) {
  require is_by_time(given), is_by_price_within_times(given)
  claim is_sorted(given)
}

proof fn packing_loses_nothing(
  given: [Observation],
  points: [Point],
  fine: Fine,
  bounds: Bounds,
  time_shift: Shift,
  price_shift: Shift,
) {
  spec least = bounds.least
  spec packed = packed_points(given, least, time_shift, price_shift)

  require is_by_time(given), price_shift == 0 or is_by_price_within_times(given)
  require is_settled(given, packed, points)
  require every quote in given {
    bounds.has(quote) and fits(quote, least, time_shift, price_shift)
  }

  require every at in 0..given.size {
    has_low_bits(fine, at, given[at], least, time_shift, price_shift)
  }

  spec quotes = settled_quotes(given, points, least, price_shift)
  claim quotes.size == given.size and is_permutation(quotes, given) and is_sorted(quotes)
  claim every quote in quotes { bounds.has(quote) }
  claim every at in 0..given.size {
    unpacks_to(points[at], fine, at, least, time_shift, price_shift, quotes[at])
  }

  if price_shift > 0 {
    prove every at in 0..given.size { not is_fall(given, packed, at) } by {
      if is_repeat(given, at) {
        points_are_by_price(given[at - 1], given[at], least, time_shift, price_shift)
      }
    }

    prove points == packed
  } else {
    moved_points_are_quotes(given, points, least, time_shift)
    prove every quote in quotes { bounds.has(quote) and fits(quote, least, time_shift, 0) }
    prove every at in 1..given.size {
      not is_repeat(quotes, at) or quotes[at - 1].price <= quotes[at].price
    } by {
      prove not is_fall(given, points, at)
    }

    prove every at in 0..given.size {
      low_bits(quotes[at], least, 0) == low_bits(given[at], least, 0)
    }
  }

  sorted_by_neighbors(quotes)
}

proof fn moved_points_are_quotes(
  given: [Observation],
  points: [Point],
  least: Observation,
  time_shift: Shift,
) {
  spec packed = packed_points(given, least, time_shift, 0)

  require is_settling(given, packed, points),
    every quote in given { fits(quote, least, time_shift, 0) }

  spec quotes = settled_quotes(given, points, least, 0)
  claim quotes.size == given.size and is_permutation(quotes, given)
  claim every at in 0..given.size {
    quotes[at].time == given[at].time and points[at] == point_of(quotes[at], least, time_shift, 0)
  }

  (new, was) = (timed(given, points), timed(given, packed))
  prove every at in 0..given.size { repriced(was[at], least) == given[at] } by {
    point_has_offsets(given[at], least, time_shift, 0)
  }

  prove identical(was.map(item => repriced(item, least)), given)
}

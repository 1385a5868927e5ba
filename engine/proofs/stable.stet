// The proof that sorting by height a word at a time is stable, and reverses each pair just once.

part of sweep

// The ruler reaches the points, their heights agree above `bits`, and their ties are in order. No
// pair of one time is to be reversed.
spec fn can_sort(points: [Observation], ruler: Ruler, bits: Int, is_forward: Bool) -> Bool {
  opaque

  (every point in points {
    ruler.reaches(point) and ruler.coarse(point, bits) == ruler.coarse(points[0], bits)
  })
    and every j in 0..points.size {
      every i in 0..j { can_pass(points[i], points[j], ruler.slope, is_forward) }
    }
}

spec fn can_pass(a: Observation, b: Observation, slope: Slope, is_forward: Bool) -> Bool {
  (not is_level(slope, a, b) or is_in_tie_order(a, b, is_forward))
    and (not is_crossed(a, b, slope, none) or has_slope(a, b))
}

spec fn Pass.suits(self, points: [Observation]) -> Bool {
  @bits >= 0
    and 0 <= @first <= max_observations - points.size
    and can_sort(points, @ruler, @bits, @is_forward)
}

// One word

spec fn is_by_key(points: [Observation], ruler: Ruler, shift: Int) -> Bool {
  opaque

  every j in 0..points.size {
    every i in 0..j {
      ruler.coarse(points[i], shift) <= ruler.coarse(points[j], shift)
    }
  }
}

spec fn shows_keys(
  words: [u64],
  points: [Observation],
  ruler: Ruler,
  shift: Int,
  mask: u32,
) -> Bool {
  words.size == points.size and every j in 0..points.size {
    every i in 0..j {
      ((words[j] ^ words[i]) <= mask)
        == (ruler.coarse(points[j], shift) == ruler.coarse(points[i], shift))
    }
  }
}

spec fn is_word_for(
  word: u64,
  point: Observation,
  at: Int,
  ruler: Ruler,
  shift: Int,
  bits: Int,
) -> Bool {
  opaque

  0 <= bits <= 32
    and position(word, u32((1 << bits) - 1)) == at
    and (not ruler.reaches(point) or word >> bits == ruler.coarse(point, shift) % pow2(64 - bits))
}

proof fn word_is_made(point: Observation, at: Int, ruler: Ruler, shift: Int, bits: Int) {
  require 0 <= shift < 128, 0 <= bits <= 32, 0 <= at < 1 << bits
  claim is_word_for(
    inversions.word_of(ruler.read(point, shift), at, bits),
    point,
    at,
    ruler,
    shift,
    bits,
  )

  if ruler.reaches(point) {
    low_bits_of_word(ruler.coarse(point, shift), ruler.read(point, shift), bits)
  }
}

proof fn low_bits_of_word(number: Int, word: u64, bits: Int) {
  require number >= 0, word == number % (1 << 64), 0 <= bits <= 32
  claim word & (u64.max_value() >> bits) == number % pow2(64 - bits)
}

proof fn words_compare(x: u64, y: u64, bits: Int) {
  require 0 <= bits <= 32

  spec mask = u32((1 << bits) - 1)
  claim ((x ^ y) <= mask) == (x >> bits == y >> bits) by bits
  claim (x > y)
    == (x >> bits > y >> bits
      or (x >> bits == y >> bits and position(x, mask) > position(y, mask))) by bits
}

// The two words compare as their points' keys do, and then as their positions.
spec fn compare_as_points(
  x: u64,
  y: u64,
  points: [Observation],
  ruler: Ruler,
  shift: Int,
  mask: u32,
) -> Bool {
  (i, j) = (position(x, mask), position(y, mask))
  (a, b) = (ruler.coarse(point_at(points, i), shift), ruler.coarse(point_at(points, j), shift))
  ((x ^ y) <= mask) == (a == b) and (x > y) == (a > b or (a == b and i > j))
}

// Each word has its own position and the key of the point there.
spec fn stand_for(
  words: [u64],
  points: [Observation],
  ruler: Ruler,
  shift: Int,
  mask: u32,
) -> Bool {
  shift >= 0
    and words.size == points.size
    and (every at, word in words { position(word, mask) == at and ruler.reaches(points[at]) })
    and every x in words {
      every y in words { compare_as_points(x, y, points, ruler, shift, mask) }
    }
}

proof fn words_stand_for_points(
  words: [u64],
  points: [Observation],
  pass: Pass,
  shift: Int,
  bits: Int,
) {
  require pass.suits(points),
    words.size == points.size,
    shift >= 0,
    0 <= bits <= 32,
    pass.bits <= shift + 64 - bits
  require every at in 0..words.size {
    is_word_for(words[at], points[at], at, pass.ruler, shift, bits)
  }

  spec mask = u32((1 << bits) - 1)
  claim stand_for(words, points, pass.ruler, shift, mask)

  prove every i in 0..words.size {
    every j in 0..words.size {
      compare_as_points(words[i], words[j], points, pass.ruler, shift, mask)
    }
  } by {
    few_bits_compare(pass.ruler, points[i], points[j], pass.bits, shift, 64 - bits)
    words_compare(words[i], words[j], bits)
  }
}

proof fn sorted_words_have_points(
  words: [u64],
  unsorted: [u64],
  before: [Observation],
  ruler: Ruler,
  shift: Int,
  mask: u32,
) {
  require stand_for(unsorted, before, ruler, shift, mask), is_permutation(words, unsorted)
  claim every word in words {
    position(word, mask) < before.size and unsorted[position(word, mask)] == word
  }

  claim every x in words {
    every y in words { compare_as_points(x, y, before, ruler, shift, mask) }
  }
}

// `points` is what sorting the words of `before` makes of it.
spec fn is_word_sort(
  points: [Observation],
  before: [Observation],
  words: [u64],
  unsorted: [u64],
  ruler: Ruler,
  shift: Int,
  mask: u32,
) -> Bool {
  stand_for(unsorted, before, ruler, shift, mask)
    and is_permutation(words, unsorted)
    and is_ascending(words)
    and points.size == words.size
    and every at in 0..words.size { points[at] == point_at(before, position(words[at], mask)) }
}

proof fn word_sort_is_permutation(
  points: [Observation],
  before: [Observation],
  words: [u64],
  unsorted: [u64],
  ruler: Ruler,
  shift: Int,
  mask: u32,
) {
  require is_word_sort(points, before, words, unsorted, ruler, shift, mask)
  claim is_permutation(points, before)

  prove identical(points, words.map(word => point_at(before, position(word, mask))))
  prove identical(before, unsorted.map(word => point_at(before, position(word, mask))))
}

proof fn word_sort_is_stable(
  points: [Observation],
  before: [Observation],
  words: [u64],
  unsorted: [u64],
  pass: Pass,
  shift: Int,
  mask: u32,
) {
  spec ruler = pass.ruler

  require is_word_sort(points, before, words, unsorted, ruler, shift, mask), pass.suits(before)

  claim is_permutation(points, before) and pass.suits(points)
  claim is_by_key(points, ruler, shift) and shows_keys(words, points, ruler, shift, mask)

  word_sort_is_permutation(points, before, words, unsorted, ruler, shift, mask)
  sorted_words_have_points(words, unsorted, before, ruler, shift, mask)

  prove every j in 0..points.size {
    every i in 0..j {
      ruler.coarse(points[i], shift) <= ruler.coarse(points[j], shift)
        and ((words[j] ^ words[i]) <= mask)
          == (ruler.coarse(points[j], shift) == ruler.coarse(points[i], shift))
        and can_pass(points[i], points[j], ruler.slope, pass.is_forward)
    }
  }
}

spec fn words_cross(
  x: u64,
  y: u64,
  before: [Observation],
  slope: Slope,
  only: Slope?,
  mask: u32,
) -> Bool {
  is_crossed(point_at(before, position(x, mask)), point_at(before, position(y, mask)), slope, only)
}

// The pairs that a sort of the words reverses are the ones that no longer need reversing after it.
proof fn word_sort_crosses(
  points: [Observation],
  before: [Observation],
  words: [u64],
  unsorted: [u64],
  ruler: Ruler,
  shift: Int,
  mask: u32,
  only: Slope?,
) {
  spec slope = ruler.slope

  require is_word_sort(points, before, words, unsorted, ruler, shift, mask)

  claim crossings(before, slope, only)
    == crossings(points, slope, only)
      + count_pairs(unsorted, (x, y) => x > y and words_cross(x, y, before, slope, only, mask))

  prove every j in 0..before.size {
    every i in 0..j {
      unsorted[i] <= unsorted[j] or not is_crossed(before[j], before[i], slope, only)
    }
  } by {
    prove compare_as_points(unsorted[i], unsorted[j], before, ruler, shift, mask)
  }

  counting.alike(
    before,
    (a, b) => is_crossed(a, b, slope, only),
    unsorted,
    (x, y) => words_cross(x, y, before, slope, only, mask),
  )
  counting.shared_out(
    unsorted,
    (x, y) => words_cross(x, y, before, slope, only, mask),
    (x, y) => x > y and words_cross(x, y, before, slope, only, mask),
    (x, y) => words_cross(min(x, y), max(x, y), before, slope, only, mask),
  )
  counting.symmetric(
    words,
    unsorted,
    (x, y) => words_cross(min(x, y), max(x, y), before, slope, only, mask),
  )
  counting.alike(
    points,
    (a, b) => is_crossed(a, b, slope, only),
    words,
    (x, y) => words_cross(min(x, y), max(x, y), before, slope, only, mask),
  )
}

proof fn flipped_words_cross(
  unsorted: [u64],
  before: [Observation],
  ruler: Ruler,
  shift: Int,
  mask: u32,
) {
  require stand_for(unsorted, before, ruler, shift, mask)
  claim every j in 0..before.size {
    every i in 0..j {
      unsorted[i] <= unsorted[j] or is_crossed(before[i], before[j], ruler.slope, none)
    }
  }
}

proof fn flips_are_crossings(
  words: [u64],
  points: [Observation],
  ruler: Ruler,
  shift: Int,
  mask: u32,
) {
  require stand_for(words, points, ruler, shift, mask)

  spec slope = ruler.slope
  claim flips(words) <= crossings(points, slope, none)

  flipped_words_cross(words, points, ruler, shift, mask)
  counting.alike(
    points,
    (a, b) => is_crossed(a, b, slope, none),
    words,
    (x, y) => words_cross(x, y, points, slope, none, mask),
  )
  counting.shared_out(
    words,
    (x, y) => words_cross(x, y, points, slope, none, mask),
    is_flipped,
    (x, y) => x <= y and words_cross(x, y, points, slope, none, mask),
  )
}

spec fn flipped_pairs(words: [u64], mask: u32) -> [Positions] {
  counting.list_pairs(words, is_flipped, (x, y) => (position(x, mask), position(y, mask)))
}

spec fn are_flips(picked: [Positions], words: [u64], mask: u32) -> Bool {
  every pair: Positions { picked.count_of(pair) <= flips_of(words, mask, pair) }
}

proof fn picks_are_drawn(picked: [Positions], words: [u64], mask: u32) {
  require are_flips(picked, words, mask)
  claim counting.is_drawn_from(picked, flipped_pairs(words, mask))

  prove every pair in picked {
    flipped_pairs(words, mask).count_of(pair) == flips_of(words, mask, pair)
  } by {
    counting.listed(
      words,
      is_flipped,
      (x, y) => (position(x, mask), position(y, mask)),
      other => identical(other, pair),
      (a, b) => is_flip_of(a, b, mask, pair),
    )
  }
}

proof fn picks_are_slopes(
  picked: [Positions],
  unsorted: [u64],
  before: [Observation],
  pass: Pass,
  shift: Int,
  mask: u32,
) {
  require stand_for(unsorted, before, pass.ruler, shift, mask),
    pass.suits(before),
    are_flips(picked, unsorted, mask)
  claim are_slopes(before, picked)

  flipped_words_cross(unsorted, before, pass.ruler, shift, mask)
  prove every j in 0..before.size {
    every i in 0..j {
      unsorted[i] <= unsorted[j] or has_slope(before[i], before[j])
    }
  }

  prove every pair in picked { is_slope(before, pair) } by {
    counting.none_pass(unsorted, (a, b) => is_flip_of(a, b, mask, pair))
  }
}

proof fn picks_of_one_slope(
  picked: [Positions],
  unsorted: [u64],
  before: [Observation],
  ruler: Ruler,
  shift: Int,
  mask: u32,
  found: Slope,
) {
  require stand_for(unsorted, before, ruler, shift, mask), are_flips(picked, unsorted, mask)
  claim slopes_at(before, picked).count_of(found) <= count_pairs(
    unsorted,
    (x, y) => x > y and words_cross(x, y, before, ruler.slope, found, mask),
  )

  flipped_words_cross(unsorted, before, ruler, shift, mask)
  picks_are_drawn(picked, unsorted, mask)

  counting.drawn_count(
    picked,
    flipped_pairs(unsorted, mask),
    pair => slope_at(before, pair) == found,
  )
  counting.listed(
    unsorted,
    is_flipped,
    (x, y) => (position(x, mask), position(y, mask)),
    pair => slope_at(before, pair) == found,
    (x, y) => x > y and slope_at(before, (position(x, mask), position(y, mask))) == found,
  )
  counting.alike(
    unsorted,
    (x, y) => x > y and slope_at(before, (position(x, mask), position(y, mask))) == found,
    unsorted,
    (x, y) => x > y and words_cross(x, y, before, ruler.slope, found, mask),
  )
}

proof fn word_sort_is_sampled(
  points: [Observation],
  before: [Observation],
  words: [u64],
  unsorted: [u64],
  picked: [Positions],
  sample: [Slope],
  was: [Slope],
  ruler: Ruler,
  shift: Int,
  mask: u32,
) {
  spec slope = ruler.slope

  require is_word_sort(points, before, words, unsorted, ruler, shift, mask),
    are_flips(picked, unsorted, mask)
  require identical(sample, was + slopes_at(before, picked))

  claim flips(unsorted) == crossings(before, slope, none) - crossings(points, slope, none)
  claim has_sampled_some(sample, was, points, before, slope)

  flipped_words_cross(unsorted, before, ruler, shift, mask)
  word_sort_crosses(points, before, words, unsorted, ruler, shift, mask, none)
  counting.alike(
    unsorted,
    is_flipped,
    unsorted,
    (x, y) => x > y and words_cross(x, y, before, slope, none, mask),
  )
  prove every found: Slope {
    sample.count_of(found) + crossings(points, slope, found)
      <= was.count_of(found) + crossings(before, slope, found)
  } by {
    word_sort_crosses(points, before, words, unsorted, ruler, shift, mask, found)
    picks_of_one_slope(picked, unsorted, before, ruler, shift, mask, found)
  }
}

// The groups that agree on a word

spec fn is_boundary(points: [Observation], at: Int, ruler: Ruler, shift: Int) -> Bool {
  0 <= at <= points.size
    and (at == 0
      or at == points.size
      or ruler.coarse(points[at - 1], shift) != ruler.coarse(points[at], shift))
}

spec fn is_all_lower(low: [Observation], high: [Observation], slope: Slope) -> Bool {
  opaque

  every a in low {
    every b in high { slope.height_of(a) < slope.height_of(b) }
  }
}

proof fn samples_nothing(sample: [Slope], points: [Observation], slope: Slope) {
  claim has_sampled(sample, sample, points, slope)
}

proof fn group_is_found(rough: [Observation], start: Int, end: Int, pass: Pass, group: Pass) {
  spec ruler = pass.ruler

  require pass.suits(rough),
    is_by_key(rough, ruler, group.bits),
    is_boundary(rough, start, ruler, group.bits)
  require start < end <= rough.size,
    ruler.coarse(rough[end - 1], group.bits) == ruler.coarse(rough[start], group.bits)
  require group.ruler == ruler,
    group.bits >= 0,
    group.first == pass.first + start,
    group.is_forward == pass.is_forward

  claim group.suits(rough[start..end])
    and is_all_lower(rough[..start], rough[start..end], ruler.slope)

  prove every at in start..end {
    ruler.coarse(rough[at], group.bits) == ruler.coarse(rough[start], group.bits)
  }

  prove every at in 0..start {
    ruler.coarse(rough[at], group.bits) < ruler.coarse(rough[start], group.bits)
  }
}

proof fn group_is_a_tie(tied: [Observation], pass: Pass) {
  spec slope = pass.ruler.slope

  require pass.suits(tied), tied.size == 1 or (tied.size > 1 and pass.bits == 0)

  claim is_tie(tied, slope)
    and is_monotonic(tied, pass.is_forward)
    and is_lined_up(tied, slope, pass.is_forward)
  claim crossings(tied, slope, none) == 0
    and level_slopes(tied, slope) == count_pairs(tied, has_slope)

  prove every point in tied { is_level(slope, point, tied[0]) } by {
    coarse_heights_keep_order(pass.ruler, point, tied[0], 0)
    coarse_heights_keep_order(pass.ruler, tied[0], point, 0)
  }

  counting.none_pass(tied, (a, b) => is_crossed(a, b, slope, none))
  counting.alike(tied, has_slope, tied, (a, b) => has_slope(a, b) and is_level(slope, a, b))
}

proof fn crossings_add_up(low: [Observation], high: [Observation], slope: Slope, only: Slope?) {
  require is_all_lower(low, high, slope)
  claim crossings(low + high, slope, only)
    == crossings(low, slope, only) + crossings(high, slope, only)
  claim level_slopes(low + high, slope) == level_slopes(low, slope) + level_slopes(high, slope)

  counting.joined(low, high, (a, b) => is_crossed(a, b, slope, only))
  counting.none_across(low, high, (a, b) => is_crossed(a, b, slope, only))
  counting.joined(low, high, (a, b) => has_slope(a, b) and is_level(slope, a, b))
  counting.none_across(low, high, (a, b) => has_slope(a, b) and is_level(slope, a, b))
}

proof fn group_has_few_pairs(points: [Observation], start: Int, end: Int, slope: Slope) {
  require 0 <= start <= end <= points.size <= max_observations,
    is_all_lower(points[..start], points[start..end], slope)
  claim crossings(points[..start], slope, none) + crossings(points[start..end], slope, none)
    <= crossings(points, slope, none)
  claim level_slopes(points[..start], slope) + level_slopes(points[start..end], slope)
    <= Int.max_value()
}

proof fn samples_add_up(
  sample: [Slope],
  middle: [Slope],
  first: [Slope],
  low: [Observation],
  high: [Observation],
  slope: Slope,
) {
  require is_all_lower(low, high, slope),
    has_sampled(middle, first, low, slope),
    has_sampled(sample, middle, high, slope)
  claim has_sampled(sample, first, low + high, slope)

  prove every found: Slope {
    sample.count_of(found) <= first.count_of(found) + crossings(low + high, slope, found)
  } by {
    crossings_add_up(low, high, slope, found)
  }
}

proof fn added_ties_join(
  ties: [Span],
  middle: [Span],
  was: [Span],
  points: [Observation],
  cut: Int,
  first: Int,
  slope: Slope,
) {
  require 0 <= cut < points.size, cut == 0 or not is_level(slope, points[cut - 1], points[cut])
  require adds_ties(middle, was, points[..cut], first, slope),
    adds_ties(ties, middle, points[cut..], first + cut, slope)
  claim adds_ties(ties, was, points, first, slope)
}

proof fn group_is_done(
  points: [Observation],
  rough: [Observation],
  start: Int,
  end: Int,
  pass: Pass,
  ties: [Span],
  ties_before: [Span],
  first_ties: [Span],
  sample: [Slope],
  sample_before: [Slope],
  first_sample: [Slope],
) {
  spec slope = pass.ruler.slope

  require 0 <= start < end <= points.size, points.size == rough.size

  spec low = rough[..start]
  spec high = rough[start..end]

  require is_all_lower(low, high, slope),
    is_permutation(points[..start], low),
    is_permutation(points[start..end], high)
  require is_lined_up(points[..start], slope, pass.is_forward),
    is_lined_up(points[start..end], slope, pass.is_forward)
  require adds_ties(ties_before, first_ties, points[..start], pass.first, slope)
  require adds_ties(ties, ties_before, points[start..end], pass.first + start, slope)
  require has_sampled(sample_before, first_sample, low, slope),
    has_sampled(sample, sample_before, high, slope)

  claim is_permutation(points[..end], rough[..end])
    and is_lined_up(points[..end], slope, pass.is_forward)
  claim adds_ties(ties, first_ties, points[..end], pass.first, slope)
  claim has_sampled(sample, first_sample, rough[..end], slope)
  claim crossings(rough[..end], slope, none)
    == crossings(low, slope, none) + crossings(high, slope, none)
  claim level_slopes(rough[..end], slope) == level_slopes(low, slope) + level_slopes(high, slope)

  added_ties_join(ties, ties_before, first_ties, points[..end], start, pass.first, slope)
  samples_add_up(sample, sample_before, first_sample, low, high, slope)
  crossings_add_up(low, high, slope, none)
}

proof fn pass_is_done(
  rough: [Observation],
  before: [Observation],
  sample: [Slope],
  middle: [Slope],
  was: [Slope],
  slope: Slope,
) {
  require is_permutation(rough, before),
    has_sampled_some(middle, was, rough, before, slope),
    has_sampled(sample, middle, rough, slope)
  claim has_sampled(sample, was, before, slope)
    and level_slopes(rough, slope) == level_slopes(before, slope)

  counting.symmetric(rough, before, (a, b) => has_slope(a, b) and is_level(slope, a, b))
}

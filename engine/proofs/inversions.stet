// The terms and lemmas of the proof that the merge sort counts its pairs, and picks none twice.

part of inversions

spec fn passes_of(passed: [u64], word: u64, mask: u32, pair: Positions) -> Int {
  passed.count(other => is_flip_of(other, word, mask, pair))
}

spec fn flips_across(left: [u64], right: [u64], mask: u32, pair: Positions) -> Int {
  count_across(left, right, (a, b) => is_flip_of(a, b, mask, pair))
}

// Each new pick is a pair that was out of order in `before`, and no longer is in `words`.
spec fn has_picked(
  picked: [Positions],
  was: [Positions],
  words: [u64],
  before: [u64],
  mask: u32,
) -> Bool {
  every pair: Positions {
    picked.count_of(pair) + flips_of(words, mask, pair)
      <= was.count_of(pair) + flips_of(before, mask, pair)
  }
}

spec fn has_picked_from(picked: [Positions], was: [Positions], before: [u64], mask: u32) -> Bool {
  every pair: Positions {
    picked.count_of(pair) <= was.count_of(pair) + flips_of(before, mask, pair)
  }
}

spec fn has_picked_across(
  picked: [Positions],
  was: [Positions],
  left: [u64],
  right: [u64],
  mask: u32,
) -> Bool {
  every pair: Positions {
    picked.count_of(pair) <= was.count_of(pair) + flips_across(left, right, mask, pair)
  }
}

proof fn no_flips(words: [u64], mask: u32) {
  require is_ascending(words)
  claim flips(words) == 0
  claim every pair: Positions { flips_of(words, mask, pair) == 0 }
}

proof fn part_is_reordered(words: [u64], before: [u64], start: Int, end: Int, mask: u32) {
  require counting.is_reordered(words, before, start, end), is_ascending(words[start..end])
  claim flips(words) == flips(before) - flips(before[start..end])
  claim every pair: Positions {
    flips_of(words, mask, pair)
      == flips_of(before, mask, pair) - flips_of(before[start..end], mask, pair)
  } by {
    counting.reordered(words, before, start, end, (a, b) => is_flip_of(a, b, mask, pair))
    counting.none_pass(words[start..end], (a, b) => is_flip_of(a, b, mask, pair))
  }

  counting.reordered(words, before, start, end, is_flipped)
  counting.none_pass(words[start..end], is_flipped)
}

proof fn part_is_sorted(
  picked: [Positions],
  was: [Positions],
  words: [u64],
  before: [u64],
  start: Int,
  end: Int,
  mask: u32,
) {
  require counting.is_reordered(words, before, start, end), is_ascending(words[start..end])
  require has_picked_from(picked, was, before[start..end], mask)
  claim is_permutation(words, before) and has_picked(picked, was, words, before, mask)
  claim flips(words) == flips(before) - flips(before[start..end])

  part_is_reordered(words, before, start, end, mask)
}

// Runs

spec fn has_positions(words: [u64], first: Int, mask: u32) -> Bool {
  every word in words { first <= position(word, mask) < first + words.size }
}

spec fn is_run(words: [u64], first: Int, mask: u32) -> Bool {
  is_ascending(words) and has_positions(words, first, mask)
}

spec fn has_run_at(words: [u64], start: Int, width: Int, mask: u32) -> Bool {
  opaque

  not (0 <= start < words.size and width > 0)
    or is_run(words[start..min(start + width, words.size)], start, mask)
}

// A run starts at each multiple of `width` in `from..to`.
spec fn has_runs(words: [u64], from: Int, to: Int, width: Int, mask: u32) -> Bool {
  width > 0
    and every start in from..to { start % width != 0 or has_run_at(words, start, width, mask) }
}

proof fn run_is_added(words: [u64], before: [u64], start: Int, width: Int, mask: u32) {
  spec end = min(start + width, words.size)

  require has_runs(before, 0, start, width, mask), start % width == 0
  require counting.is_reordered(words, before, start, end), is_ascending(words[start..end])
  require has_positions(before[start..end], start, mask)

  claim has_runs(words, 0, start + width, width, mask)
}

proof fn next_two_runs(words: [u64], start: Int, width: Int, mask: u32) {
  require has_runs(words, start, words.size, width, mask), start >= 0, start % (2 * width) == 0
  require start + width < words.size

  spec both = words[start..min(start + 2 * width, words.size)]
  claim are_two_runs(both[..width], both[width..], start + width, mask)
  claim has_positions(both, start, mask)
}

proof fn last_run_stays(words: [u64], start: Int, width: Int, mask: u32) {
  require has_runs(words, start, words.size, width, mask),
    has_runs(words, 0, start, 2 * width, mask)
  require start >= 0, start % (2 * width) == 0, start + width >= words.size
  claim has_runs(words, 0, words.size, 2 * width, mask)
}

// Blocks

spec fn is_distinct(words: [u64]) -> Bool {
  every j in 0..words.size {
    every i in 0..j { words[i] != words[j] }
  }
}

// The number of words in `start..end` that are below `word`.
spec fn lower_in(words: [u64], start: Int, end: Int, word: u64) -> Int {
  decreases end - start
  claim 0 <= result <= max(end - start, 0)

  if end <= start { return 0 }
  lower_in(words, start, end - 1, word) + Int(0 < end <= words.size and words[end - 1] < word)
}

proof fn lower_is_count(words: [u64], start: Int, end: Int, word: u64) {
  require 0 <= start <= end <= words.size
  decreases end
  claim lower_in(words, start, end, word) == words[start..end].count(other => other < word)

  if start < end { lower_is_count(words, start, end - 1, word) }
}

proof fn place_is_rank(words: [u64], sorted: [u64], place: Int) {
  require is_distinct(words),
    is_permutation(sorted, words),
    is_ascending(sorted),
    0 <= place < sorted.size
  claim lower_in(words, 0, words.size, sorted[place]) == place

  word = sorted[place]
  lower_is_count(words, 0, words.size, word)
  prove sorted[..place].count(other => other < word) == place
}

proof fn ranks_are_places(words: [u64], sorted: [u64], ranks: [Int]) {
  require is_distinct(words),
    is_permutation(sorted, words),
    is_ascending(sorted),
    ranks.size == words.size
  require every k in 0..words.size { ranks[k] == lower_in(words, 0, words.size, words[k]) }
  claim every k in 0..words.size {
    0 <= ranks[k] < sorted.size and sorted[ranks[k]] == words[k]
  } by {
    if sorted.find(words[k]) is some(place) { place_is_rank(words, sorted, place) }
  }
}

proof fn every_place_is_filled(words: [u64], sorted: [u64], ranks: [Int], ranked: [u64]) {
  require is_distinct(words), is_permutation(sorted, words), is_ascending(sorted)
  require ranks.size == words.size, ranked.size == words.size, sorted.size == words.size
  require every k in 0..words.size {
    ranks[k] == lower_in(words, 0, words.size, words[k])
      and ranks[k] < words.size
      and ranked[ranks[k]] == sorted[ranks[k]]
  }

  claim identical(ranked, sorted)

  prove every place in 0..sorted.size { ranked[place] == sorted[place] } by {
    place_is_rank(words, sorted, place)
  }
}

proof fn passes_are_flips(words: [u64], passed: [Int], start: Int) {
  require passed.size == words.size, 0 <= start <= words.size
  require every k in 0..words.size { passed[k] == lower_in(words, k + 1, words.size, words[k]) }
  decreases words.size - start
  claim passed[start..].sum() == flips(words[start..])

  if start < words.size {
    (word, rest) = (words[start], words[start + 1..])
    passes_are_flips(words, passed, start + 1)
    lower_is_count(words, start + 1, words.size, word)
    counting.first_with_rest(word, rest, is_flipped)
  }
}

// The words of `run` from `at` are above `word`, and the others aren't.
spec fn is_split(run: [u64], at: Int, word: u64) -> Bool {
  0 <= at <= run.size and every k in 0..run.size { (run[k] > word) == (k >= at) }
}

proof fn split_counts(run: [u64], at: Int, word: u64, mask: u32) {
  require is_split(run, at, word)
  claim run.count(other => is_flipped(other, word)) == run.size - at
  claim every pair: Positions {
    passes_of(run[at..], word, mask, pair) <= passes_of(run, word, mask, pair)
  }
}

proof fn prefixes_grow(words: [u64], given: [u64], at: Int) {
  require 0 <= at < words.size, at < given.size, words[at] == given[at]
  require is_permutation(words[..at], given[..at])
  claim is_permutation(words[..at + 1], given[..at + 1])
}

proof fn word_is_inserted(words: [u64], run: [u64], at: Int, mask: u32) {
  require run.size < words.size,
    is_permutation(run, words[..run.size]),
    is_split(run, at, words[run.size])

  spec earlier = words[..run.size]
  spec word = words[run.size]
  claim flips(words[..run.size + 1]) == flips(earlier) + run.size - at
  claim every pair: Positions {
    flips_of(earlier, mask, pair) + passes_of(run[at..], word, mask, pair)
      <= flips_of(words[..run.size + 1], mask, pair)
  }

  split_counts(run, at, word, mask)
}

proof fn one_more_pass(passed: [u64], done: Int, place: Int, word: u64, mask: u32) {
  require 0 <= done <= place < passed.size
  claim every pair: Positions {
    passes_of(passed[..done], word, mask, pair) + Int(is_flip_of(passed[place], word, mask, pair))
      <= passes_of(passed[..place + 1], word, mask, pair)
  }
}

// Merging

spec fn can_merge(left: [u64], right: [u64]) -> Bool {
  is_ascending(left) and is_ascending(right) and every a in left {
    every b in right { a != b }
  }
}

spec fn are_two_runs(left: [u64], right: [u64], first_right: Int, mask: u32) -> Bool {
  is_ascending(left)
    and is_ascending(right)
    and (every word in left { position(word, mask) < first_right })
    and every word in right { position(word, mask) >= first_right }
}

// The merge of `left[i..]` and `right[j..]`.
spec fn merged_from(left: [u64], right: [u64], i: Int, j: Int) -> [u64] {
  require 0 <= i <= left.size, 0 <= j <= right.size
  decreases left.size - i + right.size - j
  claim result.size == left.size - i + right.size - j

  if i == left.size { return right[j..] }
  if j == right.size { return left[i..] }
  if right[j] < left[i] {
    [right[j]] + merged_from(left, right, i, j + 1)
  } else {
    [left[i]] + merged_from(left, right, i + 1, j)
  }
}

proof fn merge_is_sorted(left: [u64], right: [u64], i: Int, j: Int) {
  require is_ascending(left), is_ascending(right), 0 <= i <= left.size, 0 <= j <= right.size
  decreases left.size - i + right.size - j

  spec merged = merged_from(left, right, i, j)
  claim is_ascending(merged) and is_permutation(merged, left[i..] + right[j..])
  claim every word in merged {
    (i < left.size and word >= left[i]) or (j < right.size and word >= right[j])
  }

  if i < left.size and j < right.size {
    if right[j] < left[i] {
      merge_is_sorted(left, right, i, j + 1)
    } else {
      merge_is_sorted(left, right, i + 1, j)
      prove identical(left[i..], [left[i]] + left[i + 1..])
    }
  }
}

// The merge begins with the words of `left[..i]` and `right[..j]`.
spec fn is_cut(left: [u64], right: [u64], i: Int, j: Int) -> Bool {
  0 <= i <= left.size
    and 0 <= j <= right.size
    and (i == 0 or j == right.size or left[i - 1] < right[j])
    and (j == 0 or i == left.size or right[j - 1] < left[i])
}

proof fn merge_goes_on(left: [u64], right: [u64], i: Int, j: Int) {
  require can_merge(left, right), is_cut(left, right, i, j)
  decreases i + j
  claim identical(merged_from(left, right, 0, 0)[i + j..], merged_from(left, right, i, j))

  if i > 0 and (j == 0 or left[i - 1] > right[j - 1]) {
    merge_goes_on(left, right, i - 1, j)
  } else if j > 0 {
    merge_goes_on(left, right, i, j - 1)
  }
}

// The number of pairs of a word in `right[..j]` and a lower one on the left.
spec fn kept_by(left: [u64], right: [u64], j: Int) -> Int {
  decreases j

  if j <= 0 or j > right.size { return 0 }
  word = right[j - 1]
  kept_by(left, right, j - 1) + left.size - left.count(other => is_flipped(other, word))
}

proof fn flipped_or_kept(left: [u64], right: [u64], j: Int) {
  require 0 <= j <= right.size
  decreases j
  claim count_across(left, right[..j], is_flipped) == left.size * j - kept_by(left, right, j)

  if j > 0 { flipped_or_kept(left, right, j - 1) }
}

proof fn kept_grows(left: [u64], right: [u64], start: Int, end: Int) {
  require 0 <= start <= end <= right.size
  decreases end
  claim 0 <= kept_by(left, right, end) - kept_by(left, right, start) <= left.size * (end - start)

  if start < end { kept_grows(left, right, start, end - 1) }
}

proof fn kept_fits(left: [u64], right: [u64], j: Int, j_end: Int) {
  require 0 <= j <= right.size,
    0 <= j_end <= right.size,
    j <= j_end,
    left.size + right.size <= max_size
  claim 0 <= left.size * right.size <= 1 << 62
  claim 0
    <= kept_by(left, right, j) + kept_by(left, right, right.size) - kept_by(left, right, j_end)
    <= 1 << 62

  kept_grows(left, right, 0, right.size)
}

proof fn step_forward(left: [u64], right: [u64], i: Int, j: Int) {
  require can_merge(left, right), is_cut(left, right, i, j), i + j < left.size + right.size

  spec next = merged_from(left, right, 0, 0)[i + j]
  claim if i == left.size or (j < right.size and right[j] < left[i]) {
    next == right[j]
      and is_cut(left, right, i, j + 1)
      and kept_by(left, right, j + 1) == kept_by(left, right, j) + i
  } else {
    next == left[i] and is_cut(left, right, i + 1, j)
  }

  merge_goes_on(left, right, i, j)
  if i == left.size or (j < right.size and right[j] < left[i]) {
    split_counts(left, i, right[j], 0)
  }
}

proof fn step_back(left: [u64], right: [u64], i: Int, j: Int) {
  require can_merge(left, right), is_cut(left, right, i, j), i > 0, j > 0

  spec last = merged_from(left, right, 0, 0)[i + j - 1]
  claim if left[i - 1] < right[j - 1] {
    last == right[j - 1]
      and is_cut(left, right, i, j - 1)
      and kept_by(left, right, j) == kept_by(left, right, j - 1) + i
  } else {
    last == left[i - 1] and is_cut(left, right, i - 1, j)
  }

  if left[i - 1] < right[j - 1] {
    step_forward(left, right, i, j - 1)
  } else {
    step_forward(left, right, i - 1, j)
  }
}

proof fn rest_is_one_run(left: [u64], right: [u64], i: Int, j: Int, i_end: Int, j_end: Int) {
  require can_merge(left, right), is_cut(left, right, i, j), is_cut(left, right, i_end, j_end)
  require i <= i_end, j <= j_end, i == i_end or j == j_end
  decreases i_end - i + j_end - j

  spec whole = merged_from(left, right, 0, 0)
  claim every k in i + j..i_end + j_end {
    whole[k] == if i < i_end { left[k - j] } else { right[k - i] }
  }

  claim kept_by(left, right, j_end) == kept_by(left, right, j) + i * (j_end - j)

  if i < i_end {
    rest_is_one_run(left, right, i + 1, j, i_end, j_end)
  } else if j < j_end {
    step_forward(left, right, i, j)
    rest_is_one_run(left, right, i, j + 1, i_end, j_end)
  }
}

proof fn next_is_offered(left: [u64], right: [u64], i: Int, j: Int, first_right: Int, mask: u32) {
  require are_two_runs(left, right, first_right, mask), is_cut(left, right, i, j)
  require i + j < left.size + right.size

  spec word = merged_from(left, right, 0, 0)[i + j]
  claim if position(word, mask) < first_right {
    is_cut(left, right, i + 1, j)
  } else {
    is_cut(left, right, i, j + 1)
      and is_split(left, i, word)
      and count_across(left, right[..j + 1], is_flipped)
        == count_across(left, right[..j], is_flipped) + left.size - i
      and every pair: Positions {
        flips_across(left, right[..j], mask, pair) + passes_of(left[i..], word, mask, pair)
          <= flips_across(left, right[..j + 1], mask, pair)
      }
  }

  step_forward(left, right, i, j)
  if position(word, mask) >= first_right { split_counts(left, i, word, mask) }
}

// The words before `start` are below the whole right run, and none from `end` is below a left word.
spec fn is_overlap(words: [u64], start: Int, middle: Int, end: Int) -> Bool {
  0 <= start <= middle <= end <= words.size
    and 0 < middle < words.size
    and (start == 0 or words[start - 1] < words[middle])
    and (end == words.size or words[end] >= words[middle - 1])
}

proof fn overlap_is_enough(
  words: [u64],
  before: [u64],
  start: Int,
  middle: Int,
  end: Int,
  mask: u32,
) {
  require is_overlap(before, start, middle, end),
    is_ascending(before[..middle]),
    is_ascending(before[middle..])

  spec (left, right) = (before[start..middle], before[middle..end])

  require identical(words, before[..start] + merged_from(left, right, 0, 0) + before[end..])

  claim is_ascending(words) and is_permutation(words, before)
  claim flips(before) == count_across(left, right, is_flipped)
  claim every pair: Positions {
    flips_of(before, mask, pair) == flips_across(left, right, mask, pair)
  }

  merged = merged_from(left, right, 0, 0)
  merge_is_sorted(left, right, 0, 0)
  prove identical(words[start..end], merged) and identical(before[start..end], left + right)
  counting.reordered_whole(words, before, start, end)
  part_is_reordered(words, before, start, end, mask)
  no_flips(words, mask)
  flips_are_across(left, right, mask)
}

proof fn flips_are_across(left: [u64], right: [u64], mask: u32) {
  require is_ascending(left), is_ascending(right)
  claim flips(left + right) == count_across(left, right, is_flipped)
  claim every pair: Positions {
    flips_of(left + right, mask, pair) == flips_across(left, right, mask, pair)
  } by {
    counting.joined(left, right, (a, b) => is_flip_of(a, b, mask, pair))
  }

  counting.joined(left, right, is_flipped)
  no_flips(left, mask)
  no_flips(right, mask)
}

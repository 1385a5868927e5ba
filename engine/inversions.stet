// A merge sort that counts the pairs that it reverses, and reports a sample of them.
//
// It sorts words, each of which has a key in its high bits and its starting position in its low
// bits. So no two words are equal, and those with the same key stay in order.

part proofs/inversions

import ./counting { count_across, count_pairs }
import ./sampler { Sampler }

// Runs of up to this many words are sorted without merging.
const block_size = 32

// A position has at most 32 bits.
const max_size = 1 << 32

// The positions of two words.
pub type Positions = (u32, u32)

pub inline fn position(word: u64, mask: u32) -> u32 { u32.wrap(word) & mask }

// Shifts a key up by `bits`, and loses any of it that doesn't fit, to make room for a position.
internal inline fn word_of(key: u64, at: Int, bits: Int) -> u64 {
  proved require 0 <= bits <= 32, 0 <= at < 1 << bits
  claim position(result, u32((1 << bits) - 1)) == at by bits
  claim result >> bits == key & (u64.max_value() >> bits) by bits

  (key <<% bits) | u64(at)
}

pub spec fn is_ascending(words: [u64]) -> Bool {
  every j in 0..words.size {
    every i in 0..j { words[i] <= words[j] }
  }
}

pub spec fn is_flipped(a: u64, b: u64) -> Bool { a > b }

pub spec fn is_flip_of(a: u64, b: u64, mask: u32, pair: Positions) -> Bool {
  a > b and position(a, mask) == pair.0 and position(b, mask) == pair.1
}

// The number of pairs that are out of order, and the number of those that have given positions.
pub spec fn flips(words: [u64]) -> Int { count_pairs(words, is_flipped) }

pub spec fn flips_of(words: [u64], mask: u32, pair: Positions) -> Int {
  count_pairs(words, (a, b) => is_flip_of(a, b, mask, pair))
}

// Sorts `words`, whose positions have to start as 0, 1, 2 and so on. Each pair that was out of
// order is offered to the sampler once, and those that it picks are added to `picked`.
internal fn sort(
  edit words: [u64],
  edit scratch: [u64],
  mask: u32,
  edit sampler: Sampler,
  edit picked: List<Positions>,
) {
  require scratch.size >= words.size
  proved require every at, word in words { position(word, mask) == at }
  proved require words.size <= max_size, sampler.can_count(flips(words))
  claim is_ascending(words) and is_permutation(words, old words)
  claim sampler.follows(old sampler, flips(old words), picked.size - old picked.size)
  claim every pair: Positions {
    picked.count_of(pair) <= (old picked).count_of(pair) + flips_of(old words, mask, pair)
  }

  sort_blocks(edit words, mask, edit sampler, edit picked)
  var width = block_size
  while width < words.size {
    invariant width > 0 and has_runs(words, 0, words.size, width, mask)
    invariant sampler.follows(
      old sampler,
      flips(old words) - flips(words),
      picked.size - old picked.size,
    )

    merge_pass(edit words, edit scratch, width, mask, edit sampler, edit picked)
    width *= 2
  }

  prove words.size == 0 or is_run(words[..min(width, words.size)], 0, mask)
  proof no_flips(words, mask)
}

fn sort_blocks(edit words: [u64], mask: u32, edit sampler: Sampler, edit picked: List<Positions>) {
  proved require every at, word in words { position(word, mask) == at }
  proved require sampler.can_count(flips(words))
  claim has_runs(words, 0, words.size, block_size, mask) and is_permutation(words, old words)
  claim sampler.follows(old sampler, flips(old words) - flips(words), picked.size - old picked.size)
  claim has_picked(picked, old picked, words, old words, mask)

  var start = 0
  while start < words.size {
    invariant every at in start..words.size { position(words[at], mask) == at }
    invariant sampler.follows(
      old sampler,
      flips(old words) - flips(words),
      picked.size - old picked.size,
    )

    end = min(start + block_size, words.size)
    spec (before, was_picked) = (words, picked)
    proof counting.within_part(words, start, end, is_flipped)
    sort_block(edit words[start..end], mask, edit sampler, edit picked)
    proof part_is_sorted(picked, was_picked, words, before, start, end, mask)
    proof run_is_added(words, before, start, block_size, mask)
    start += block_size
  }
}

// Merges each two runs of `width` words.
fn merge_pass(
  edit words: [u64],
  edit scratch: [u64],
  width: Int,
  mask: u32,
  edit sampler: Sampler,
  edit picked: List<Positions>,
) {
  require 0 < width < words.size <= scratch.size
  proved require has_runs(words, 0, words.size, width, mask)
  proved require words.size <= max_size, sampler.can_count(flips(words))
  claim has_runs(words, 0, words.size, 2 * width, mask) and is_permutation(words, old words)
  claim sampler.follows(old sampler, flips(old words) - flips(words), picked.size - old picked.size)
  claim has_picked(picked, old picked, words, old words, mask)

  var start = 0
  while start + width < words.size {
    invariant sampler.follows(
      old sampler,
      flips(old words) - flips(words),
      picked.size - old picked.size,
    )

    end = min(start + 2 * width, words.size)
    spec (before, was_picked) = (words, picked)
    proof counting.within_part(words, start, end, is_flipped)
    proof next_two_runs(words, start, width, mask)
    merge_runs(
      edit words[start..end],
      edit scratch,
      width,
      start + width,
      mask,
      edit sampler,
      edit picked,
    )
    proof part_is_sorted(picked, was_picked, words, before, start, end, mask)
    proof run_is_added(words, before, start, 2 * width, mask)
    start += 2 * width
  }

  proof last_run_stays(words, start, width, mask)
}

// Merges the runs before and after `middle`. The right one's positions start at `first_right`.
inline fn merge_runs(
  edit words: [u64],
  edit scratch: [u64],
  middle: Int,
  first_right: Int,
  mask: u32,
  edit sampler: Sampler,
  edit picked: List<Positions>,
) {
  require 0 < middle < words.size <= scratch.size
  proved require are_two_runs(words[..middle], words[middle..], first_right, mask)
  proved require words.size <= max_size, sampler.can_count(flips(words))
  claim is_ascending(words) and is_permutation(words, old words)
  claim sampler.follows(old sampler, flips(old words), picked.size - old picked.size)
  claim has_picked_from(picked, old picked, old words, mask)

  (start, end) = overlap(words, middle)
  edit runs = scratch[..end - start]
  runs.copy_from(words[start..end])
  (left, right) = (runs[..middle - start], runs[middle - start..])
  reversed = merge(left, right, edit words[start..end])
  proof overlap_is_enough(words, old words, start, middle, end, mask)
  if sampler.wants_any(reversed) {
    offer_merged(
      left,
      proof_only(right),
      words[start..end],
      first_right,
      mask,
      edit sampler,
      edit picked,
    )
  } else {
    sampler.skip(reversed)
  }
}

fn sort_block(edit words: [u64], mask: u32, edit sampler: Sampler, edit picked: List<Positions>) {
  proved require is_distinct(words)
  proved require sampler.can_count(flips(words))
  claim is_ascending(words) and is_permutation(words, old words)
  claim sampler.follows(old sampler, flips(old words), picked.size - old picked.size)
  claim has_picked_from(picked, old picked, old words, mask)

  if words.size == block_size {
    var ranked = [u64(0); block_size]
    reversed = rank_sort(words, edit ranked)
    if not sampler.wants_any(reversed) {
      sampler.skip(reversed)
      words.copy_from(ranked)
      return
    }
  }

  insertion_sort(edit words, mask, edit sampler, edit picked)
}

// Places each word by the number that are lower, and returns the number of pairs that it reversed.
// With vectors, comparing every pair is faster than branching, but it can't say which they were.
simd fn rank_sort(words: [u64], edit ranked: [u64; block_size]) -> Int {
  require words.size == block_size
  proved require is_distinct(words)
  claim is_ascending(ranked) and is_permutation(ranked, words) and result == flips(words)

  var row = [u64(0); block_size], ranks = [0; block_size], passed = [0; block_size]
  for k in 0..block_size { row[k] = words[k] }
  for at, word in words {
    invariant every k in 0..block_size { ranks[k] == lower_in(words, 0, at, words[k]) }
    invariant every k in 0..block_size { passed[k] == lower_in(words, k + 1, at, words[k]) }

    for k in 0..block_size {
      ranks[k] += Int(word < row[k])
      passed[k] += Int((word < row[k]) & (at > k))
    }
  }

  spec sorted = words.sorted()
  proof ranks_are_places(words, sorted, ranks)
  for k in 0..block_size {
    invariant every i in 0..k { ranked[ranks[i]] == sorted[ranks[i]] }

    ranked[ranks[k]] = words[k]
  }

  proof every_place_is_filled(words, sorted, ranks, ranked)
  proof passes_are_flips(words, passed, 0)
  passed.sum()
}

fn insertion_sort(
  edit words: [u64],
  mask: u32,
  edit sampler: Sampler,
  edit picked: List<Positions>,
) {
  proved require sampler.can_count(flips(words))
  claim is_ascending(words) and is_permutation(words, old words)
  claim sampler.follows(old sampler, flips(old words), picked.size - old picked.size)
  claim has_picked_from(picked, old picked, old words, mask)

  for from in 0..words.size {
    invariant is_ascending(words[..from]) and is_permutation(words[..from], (old words)[..from])

    // The rest haven't been touched yet.
    invariant words[from..] == (old words)[from..]

    spec before = words
    word = words[from]
    to = insert_last(edit words[..from + 1])
    proof prefixes_grow(before, old words, from)
    proof permutation_transitive(words[..from + 1], before[..from + 1], (old words)[..from + 1])
    proof word_is_inserted(old words, before[..from], to, mask)
    proof counting.within_part(old words, 0, from + 1, is_flipped)
    offer_passed(words[to + 1..from + 1], word, mask, edit sampler, edit picked)
  }
}

// Moves the last word down to its place among the others, which are sorted, and returns that place.
inline fn insert_last(edit words: [u64]) -> Int {
  spec run = (old words)[..words.size - 1]
  spec last = (old words)[words.size - 1]
  proved require words.size > 0, is_ascending(words[..words.size - 1])
  claim is_split(run, result, last) and words == run[..result] + [last] + run[result..]
  claim is_ascending(words) and is_permutation(words, old words)

  var to = words.size - 1
  word = words[to]
  while to > 0 and words[to - 1] > word {
    words[to] = words[to - 1]
    to -= 1
  }

  words[to] = word
  to
}

// Offers the pair of `word` with each of the higher words that it has passed.
inline fn offer_passed(
  passed: [u64],
  word: u64,
  mask: u32,
  edit sampler: Sampler,
  edit picked: List<Positions>,
) {
  proved require every other in passed { other > word }
  proved require sampler.can_count(passed.size)
  claim sampler.follows(old sampler, passed.size, picked.size - old picked.size)
  claim every pair: Positions {
    picked.count_of(pair) <= (old picked).count_of(pair) + passes_of(passed, word, mask, pair)
  }

  spec var done = 0
  while sampler.wants_any(passed.size) {
    invariant 0 <= done <= min(passed.size, sampler.next_pick - sampler.seen)
    invariant every pair: Positions {
      picked.count_of(pair)
        <= (old picked).count_of(pair) + passes_of(passed[..done], word, mask, pair)
    }

    decreases passed.size - done

    place = sampler.pick()
    picked.push((position(passed[place], mask), position(word, mask)))
    proof one_more_pass(passed, done, place, word, mask)
    spec done = place + 1
  }

  sampler.skip(passed.size)
}

// Returns the part of two neighboring runs that a merge would move. It's small when the words are
// nearly sorted, as they are for most of a search.
fn overlap(words: [u64], middle: Int) -> (Int, Int) {
  require 0 < middle < words.size
  proved require is_ascending(words[..middle]), is_ascending(words[middle..])
  claim is_overlap(words, result.0, middle, result.1)

  (last_left, first_right) = (words[middle - 1], words[middle])
  (
    words[..middle].partition_point(word => word < first_right),
    middle + words[middle..].partition_point(word => word < last_left),
  )
}

// Merges two sorted runs, and returns the number of pairs that it reversed. Each step has to wait
// for the one before it, so it works from both ends at once, which the processor overlaps.
fn merge(left: [u64], right: [u64], edit out: [u64]) -> Int {
  require out.size == left.size + right.size
  proved require can_merge(left, right), out.size <= max_size
  claim out == merged_from(left, right, 0, 0) and result == count_across(left, right, is_flipped)

  // What's still to merge is left[i..i_end] and right[j..j_end]. `kept` counts the pairs of a right
  // word that has been placed and a lower left word.
  var i = 0, j = 0, i_end = left.size, j_end = right.size, kept = 0
  spec whole = merged_from(left, right, 0, 0)
  while i < i_end and j < j_end {
    // Each end has taken just the words that belong at that end of the whole merge.
    invariant is_cut(left, right, i, j)
      and is_cut(left, right, i_end, j_end)
      and i <= i_end
      and j <= j_end
    invariant every k in 0..out.size { out[k] == whole[k] or i + j <= k < i_end + j_end }
    invariant kept
      == kept_by(left, right, j) + kept_by(left, right, right.size) - kept_by(left, right, j_end)
    decreases i_end - i + j_end - j

    // In this many steps, the ends can't pass each other, and neither can leave its run.
    steps = min(i_end - i, j_end - j)
    spec (i_was, j_was, i_end_was, j_end_was) = (i, j, i_end, j_end)
    for _step in 0..steps {
      invariant i >= i_was and j >= j_was and i + j == i_was + j_was + _step
      invariant i_end <= i_end_was
        and j_end <= j_end_was
        and i_end + j_end == i_end_was + j_end_was - _step
      invariant kept
        == kept_by(left, right, j) + kept_by(left, right, right.size) - kept_by(left, right, j_end)

      proof kept_fits(left, right, j, j_end)
      proof step_forward(left, right, i, j)
      (a, b) = (left[i], right[j])
      out[i + j] = min(a, b)
      kept += only_if(b < a, i)
      j += Int(b < a)
      i += Int(b >= a)

      proof step_back(left, right, i_end, j_end)
      (c, d) = (left[i_end - 1], right[j_end - 1])
      out[i_end + j_end - 1] = max(c, d)
      kept += only_if(c < d, i_end)
      j_end -= Int(c < d)
      i_end -= Int(c >= d)
    }
  }

  proof rest_is_one_run(left, right, i, j, i_end, j_end)
  proof flipped_or_kept(left, right, right.size)
  out[i + j..i_end + j_end].copy_from(if i < i_end { left[i..i_end] } else { right[j..j_end] })
  left.size * right.size - kept - i * (j_end - j)
}

// It has no branch.
inline fn only_if(condition: Bool, number: Int) -> Int {
  claim result == if condition { number } else { 0 }

  number & -Int(condition)
}

// Offers the pairs that a merge reversed. The right run's positions start at `first_right`, and
// each of its words has passed the left words that come after it in `merged`.
fn offer_merged(
  left: [u64],
  right: ProofOnly<[u64]>,
  merged: [u64],
  first_right: Int,
  mask: u32,
  edit sampler: Sampler,
  edit picked: List<Positions>,
) {
  proved require are_two_runs(left, right, first_right, mask),
    merged == merged_from(left, right, 0, 0)
  proved require sampler.can_count(count_across(left, right, is_flipped))
  claim sampler.follows(
    old sampler,
    count_across(left, right, is_flipped),
    picked.size - old picked.size,
  )
  claim has_picked_across(picked, old picked, left, right, mask)

  var taken = 0
  for _at, word in merged {
    invariant sampler.follows(
      old sampler,
      count_across(left, right[.._at - taken], is_flipped),
      picked.size - old picked.size,
    )
    invariant has_picked_across(picked, old picked, left, right[.._at - taken], mask)

    is_right = position(word, mask) >= first_right
    proof next_is_offered(left, right, taken, _at - taken, first_right, mask)
    proof if is_right {
      counting.across_prefix(left, right, _at - taken + 1, is_flipped)
    }

    passed = left[taken..taken + only_if(is_right, left.size - taken)]
    offer_passed(passed, word, mask, edit sampler, edit picked)
    taken += Int(not is_right)
  }
}

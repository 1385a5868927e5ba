// A merge sort that counts the pairs that it reverses, and reports a sample of them.
//
// It sorts words, each of which has a key in its high bits and its starting position in its low
// bits. So no two words are equal, and those with the same key stay in order.

import ./sampler { Sampler }

// Runs of up to this many words are sorted without merging.
const block_size = 32

// Sorts `words`, whose positions (`word & position_mask`) have to start as 0, 1, 2 and so on. Each
// pair that was out of order is offered to the sampler once, and `report` gets the positions of
// those that it picks.
pub fn sort(
  edit words: [u64],
  edit scratch: [u64],
  position_mask: u64,
  edit sampler: Sampler,
  report: fn(Int, Int),
) {
  require scratch.size >= words.size

  for start in 0..words.size by block_size {
    end = min(start + block_size, words.size)
    sort_block(edit words[start..end], edit sampler, (a, b) => {
      report(Int(a & position_mask), Int(b & position_mask))
    })
  }

  var width = block_size
  while width < words.size {
    var middle = width
    while middle < words.size {
      (start, end) = overlap(words, middle - width, middle, min(middle + width, words.size))
      edit runs = scratch[..end - start]
      runs.copy_from(words[start..end])
      left = runs[..middle - start]
      reversed = merge(left, runs[middle - start..], edit words[start..end])
      if sampler.wants_any(reversed) {
        offer_merged(left, words[start..end], middle, position_mask, edit sampler, report)
      } else {
        sampler.skip(reversed)
      }

      middle += 2 * width
    }

    width *= 2
  }
}

fn sort_block(edit words: [u64], edit sampler: Sampler, report: fn(u64, u64)) {
  if words.size == block_size {
    var ranked = [u64(0); block_size]
    reversed = rank_sort(words, edit ranked)
    if not sampler.wants_any(reversed) {
      sampler.skip(reversed)
      words.copy_from(ranked)
      return
    }
  }

  insertion_sort(edit words, edit sampler, report)
}

// Places each word by the number that are lower, and returns the number of pairs that it reversed.
// With vectors, comparing every pair is faster than branching, but it can't say which they were.
simd fn rank_sort(words: [u64], edit ranked: [u64; block_size]) -> Int {
  require words.size == block_size

  var row = [u64(0); block_size], ranks = [0; block_size], passed = [0; block_size]
  for k in 0..block_size { row[k] = words[k] }
  for at, word in words {
    for k in 0..block_size {
      ranks[k] += Int(word < row[k])
      passed[k] += Int((word < row[k]) & (at > k))
    }
  }

  for k in 0..block_size { ranked[ranks[k]] = words[k] }
  passed.sum()
}

fn insertion_sort(edit words: [u64], edit sampler: Sampler, report: fn(u64, u64)) {
  for from in 1..words.size {
    word = words[from]
    var to = from
    while to > 0 and words[to - 1] > word {
      words[to] = words[to - 1]
      to -= 1
    }

    words[to] = word
    sampler.offer(from - to, passed => report(words[to + 1 + passed], word))
  }
}

// Returns the part of two neighboring runs that a merge would move. It's small when the words are
// nearly sorted, as they are for most of a search.
fn overlap(words: [u64], start: Int, middle: Int, end: Int) -> (Int, Int) {
  (last_left, first_right) = (words[middle - 1], words[middle])
  (
    start + words[start..middle].partition_point(word => word < first_right),
    middle + words[middle..end].partition_point(word => word < last_left),
  )
}

// Merges two sorted runs, and returns the number of pairs that it reversed. Each step has to wait
// for the one before it, so it works from both ends at once, which the processor overlaps.
fn merge(left: [u64], right: [u64], edit out: [u64]) -> Int {
  require out.size == left.size + right.size

  // What's still to merge is left[i..i_end] and right[j..j_end]. `kept` counts the pairs of a right
  // word that has been placed and a lower left word.
  var i = 0, j = 0, i_end = left.size, j_end = right.size, kept = 0
  while i < i_end and j < j_end {
    // In this many steps, the ends can't pass each other, and neither can leave its run.
    steps = min(i_end - i, j_end - j)
    for _ in 0..steps {
      (a, b) = (left[i], right[j])
      out[i + j] = min(a, b)
      kept += i & -Int(b < a)
      j += Int(b < a)
      i += Int(b >= a)

      (c, d) = (left[i_end - 1], right[j_end - 1])
      out[i_end + j_end - 1] = max(c, d)
      kept += i_end & -Int(c < d)
      j_end -= Int(c < d)
      i_end -= Int(c >= d)
    }
  }

  out[i + j..i_end + j_end].copy_from(if i < i_end { left[i..i_end] } else { right[j..j_end] })
  left.size * right.size - kept - i * (j_end - j)
}

// Offers the pairs that a merge reversed. The right run's positions start at `middle`, and each of
// its words has passed the left words that come after it in `merged`.
fn offer_merged(
  left: [u64],
  merged: [u64],
  middle: Int,
  position_mask: u64,
  edit sampler: Sampler,
  report: fn(Int, Int),
) {
  var taken = 0
  for word in merged {
    position = Int(word & position_mask)
    is_right = position >= middle
    sampler.offer(Int(is_right) * (left.size - taken), passed => {
      report(Int(left[taken + passed] & position_mask), position)
    })

    taken += Int(not is_right)
  }
}

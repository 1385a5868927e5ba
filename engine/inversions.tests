import random

data Sorted { words: List<u64>, count: Int, reported: List<(Int, Int)> }

fn words_of(keys: [u16]) -> List<u64> {
  List.filled_by(keys.size, position => (u64(keys[position]) << 48) | u64(position))
}

fn sort_keys(keys: [u16], take sampler: Sampler) -> Sorted {
  var words = words_of(keys), scratch = List.filled(keys.size, u64(0))
  var picked = List<Positions>()
  sort(edit words, edit scratch, 0xffff, edit sampler, edit picked)
  Sorted { words, count: sampler.seen, reported: picked.map(((a, b)) => (Int(a), Int(b))) }
}

fn plain_inversions(keys: [u16]) -> List<(Int, Int)> {
  var pairs = List<(Int, Int)>()
  for a in 0..keys.size {
    for b in a + 1..keys.size {
      if keys[a] > keys[b] { pairs.push((a, b)) }
    }
  }

  pairs
}

// Tries counting, listing and sampling against a look at every pair.
fn expect_plain_results(keys: [u16], seed: u64) {
  inversions = plain_inversions(keys)
  counted = sort_keys(keys, Sampler.counting_only())
  listed = sort_keys(keys, Sampler.new(1, inversions.size, seed))
  sampled = sort_keys(keys, Sampler.new(100, inversions.size, seed))
  for outcome in [counted, listed, sampled] {
    expect outcome.words == words_of(keys).sorted()
    expect outcome.count == inversions.size
  }

  expect counted.reported.is_empty()
  expect listed.reported.sorted() == inversions
  expect Set.of(inversions).has_all(Set.of(sampled.reported))
  expect inversions.size / 100 <= Set.of(sampled.reported).size <= inversions.size.ceil_div(100)
}

test "it finds the pairs that are out of order" (keys: List<u16>, seed: u64) {
  expect_plain_results(keys, seed)
}

type Shape = ascending | descending | shuffled | few_keys | nearly_sorted | strays

test "it finds them in each shape of list, at sizes around those of its runs" {
  size = each(0, 1, 31, 32, 33, 63, 64, 65, 97, 128, 129, 300)
  shape = each(Shape.all)
  var rng = random.new(size)
  keys = List.filled_by(size, at => u16(match shape {
    :ascending => at
    :descending => 0xffff - at
    :shuffled => rng.below(1 << 16)
    :few_keys => rng.below(3)
    :nearly_sorted => at + rng.below(9)
    :strays => if rng.below(20) == 0 { rng.below(size) } else { at }
  }))

  expect_plain_results(keys, rng.next())
}

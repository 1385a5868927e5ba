import random

fn expect_plain_results(keys: [u16]) {
  bits = position_bits(keys.size)
  var words = List.filled_by(keys.size, at => (u32(keys[at]) << bits) | u32(at))
  expected = words.sorted()
  words.grow_to(padded_size(keys.size), 0)
  pad(edit words, keys.size, bits)

  var reversed = 0
  for at, key in keys { reversed += keys[..at].count(earlier => earlier > key) }
  expect sort(edit words) == reversed
  expect words[..keys.size] == expected
}

test "it sorts, and counts the pairs that were out of order" (keys: List<u16>) {
  expect_plain_results(keys)
}

type Shape = ascending | descending | shuffled | few_keys

test "it does so for each shape of list, with whole and short runs" {
  size = each(0, 1, 127, 128, 129, 256, 300, 512, 640, 896, 1100)
  shape = each(Shape.all)
  var rng = random.new(size)
  expect_plain_results(List.filled_by(size, at => u16(match shape {
    :ascending => at
    :descending => 0xffff - at
    :shuffled => rng.below(1 << 16)
    :few_keys => rng.below(3)
  })))
}

test "the longest list can be all backward, with keys as high as the padding's" {
  count = max_size - 3
  var words = List.filled_by(max_size, at => (u32(max_size - 1 - at) << 16) | u32(at))
  pad(edit words, count, 16)
  expect sort(edit words) == count * (count - 1) / 2
  expect words.is_sorted()
}

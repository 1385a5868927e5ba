import random

fn expect_plain_results(keys: [u32], bits: KeyBits) {
  var reversed = 0
  for at, key in keys { reversed += keys[..at].count(earlier => earlier > key) }
  order = List.filled_by(keys.size, at => u32(at)).sorted_by(at => keys[at])
  found = sort(keys, bits, block_size: 128)
  var part = List<u32>()
  found.read(keys.size / 3, keys.size / 2 + 9, edit part)
  expect part == order[keys.size / 3..].first_items(keys.size / 2 + 9)
  expect found.reversed == reversed and found.order() == order
}

test "it sorts stably, and counts the pairs that were out of order" (keys: List<u32>) {
  expect_plain_results(keys, 32)
}

type Shape = descending | shuffled | few_keys | one_common_key | clustered | sawtooth

test "it does so for each shape of list, over several blocks" {
  set_time_limit(120s)
  (size, bits) = each((513, 0), (640, 3), (700, 20), (129, 26), (900, 32))
  shape = each(Shape.all)
  limit = 1 << bits
  var rng = random.new(size)
  keys = List.filled_by(size, at => u32(match shape {
    :descending => (size - at) * (limit - 1) / size
    :shuffled => rng.below(limit)
    :few_keys => rng.below(3) * (limit - 1) / 2
    :one_common_key => if rng.below(9) == 0 { rng.below(limit) } else { limit - 1 }
    :clustered => if rng.below(50) == 0 { rng.below(limit) } else { rng.below(min(limit, 300)) }
    // The sample of these is a poor one.
    :sawtooth => at % 5 * (limit - 1) / 5 + rng.below(limit.ceil_div(5))
  }))

  expect_plain_results(keys, bits)
}

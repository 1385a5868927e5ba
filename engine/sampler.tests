// Returns the numbers of the pairs that are picked, counting through all the batches.
fn picks(edit sampler: Sampler, batches: [u8]) -> List<Int> {
  var picked = List<Int>()
  for count in batches {
    while sampler.wants_any(count) { picked.push(sampler.seen + sampler.pick()) }
    sampler.skip(count)
  }

  picked
}

type SmallGap = Int where 1 <= it <= 50

test "one pair is picked from each stretch" (batches: List<u8>, gap: SmallGap, seed: u64) {
  total = batches.sum(count => Int(count))
  var sampler = Sampler.new(gap, room: total, seed: seed)
  picked = picks(edit sampler, batches)
  expect sampler.seen == total
  expect total / gap <= picked.size <= total.ceil_div(gap)
  for stretch, number in picked { expect number / gap == stretch }
}

test "a full sampler picks no more, and still counts" {
  var sampler = Sampler.new(gap: 1, room: 3, seed: 0)
  expect picks(edit sampler, [2, 0, 5, 9]) == [0, 1, 2]
  expect sampler.seen == 16
}

test "any pair of a stretch can be picked" {
  var sampler = Sampler.new(gap: 5, room: 100, seed: 1)
  expect Set.of(picks(edit sampler, [250]).map(number => number % 5)).size == 5
}

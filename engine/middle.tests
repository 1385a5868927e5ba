test "it's the sum of the middle two in sorted order" (small: List<i8>, is_wide: Bool) {
  if small.is_empty() { return }

  shift = if is_wide { 190 } else { 0 }
  in_order = small.sorted()
  sum = Int(in_order[(small.size - 1) / 2]) + in_order[small.size / 2]
  numbers = small.map(number => Integer.from_int(number).shl(shift))
  expect twice_median(numbers) == Integer.from_int(sum).shl(shift)
}

test "it finds each rank, however soon it has to sort what's left" (small: List<i8>, seed: Int) {
  splits = u8(each(0..4))
  var numbers = small.map(number => Integer.from_int(number)), rng = random.new(seed)
  for place, expected in small.sorted() {
    rng.shuffle(edit numbers)
    expect select(edit numbers, place, splits, edit rng) == Integer.from_int(expected)
  }
}

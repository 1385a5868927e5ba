test "it's the sum of the middle two in sorted order" (small: List<i8>, is_wide: Bool) {
  if small.is_empty() { return }

  shift = if is_wide { 190 } else { 0 }
  in_order = small.sorted()
  sum = Int(in_order[(small.size - 1) / 2]) + in_order[small.size / 2]
  numbers = small.map(number => Integer.from_int(number).shl(shift))
  expect twice_median(numbers) == Integer.from_int(sum).shl(shift)
}

import ../checks/compare { is_same }

type Small = Int where 1 <= it <= 4

test "it finds each rank, among many equal slopes" (ratios: List<(Bool, Small, Small)>, seed: Int) {
  var slopes =
    ratios.map(((is_falling, rise, run)) => Slope { is_falling, rise: u64(rise), run: u64(run) })
  var sorted = copy slopes, rng = random.new(seed)
  sorted.sort_with(Slope.is_below)
  for place, expected in sorted {
    expect is_same(select(edit slopes, place, edit rng), expected)
  }
}

test "it finds each rank of some integers, however soon it has to sort what's left" (
  small: List<i8>,
  seed: Int,
) {
  passes = u8(each(0..4))
  var numbers = small.map(number => Integer.from_int(number)), rng = random.new(seed)
  for place, expected in small.sorted() {
    rng.shuffle(edit numbers)
    expect select(edit numbers, place, edit rng, passes) == Integer.from_int(expected)
  }
}

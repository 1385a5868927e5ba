type Small = Int where 1 <= it <= 4

test "it finds each rank, among many equal slopes" (ratios: List<(Bool, Small, Small)>, seed: Int) {
  var slopes =
    ratios.map(((is_falling, rise, run)) => Slope { is_falling, rise: u64(rise), run: u64(run) })
  var sorted = copy slopes, rng = random.new(seed)
  sorted.sort_with(Slope.is_below)
  for place, expected in sorted {
    found = select(edit slopes, place, edit rng)
    expect not found.is_below(expected) and not expected.is_below(found)
  }
}

fn ratio(rise: i128, run: u64) -> Fraction {
  of_slope(Slope { is_falling: rise < 0, rise: u64(rise.abs()), run })
}

test "a fraction is in lowest terms" {
  expect "{ratio(-6, 8)}" == "-3/4"
  expect "{ratio(10, 2)}" == "5"
  expect "{ratio(0, 7)}" == "0"
  expect ratio(2, 6) == ratio(3, 9)
}

test "a mean is exact" {
  expect mean(ratio(1, 2), ratio(1, 3)) == ratio(5, 12)
  expect mean(ratio(-1, 2), ratio(1, 2)) == ratio(0, 1)
  expect mean(ratio(-7, 2), ratio(-1, 2)) == ratio(-2, 1)
}

test "a mean can be too wide for an i128" {
  widest = u64.max_value()
  middle = mean(ratio(1, widest), ratio(1, widest - 1))
  expect "{middle}" == "36893488147419103229/680564733841876926816068750421279113220"
}

expect ratio(-1, 3).to_float() == -1.0 / 3.0

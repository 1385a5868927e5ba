fn ratio(rise: i128, run: u64) -> Fraction {
  of_slope(Slope { is_falling: rise < 0, rise: u64(rise.abs()), run })
}

test "a fraction is in lowest terms" {
  expect "{ratio(-6, 8)}" == "-3/4"
  expect "{ratio(10, 2)}" == "5"
  expect "{ratio(0, 7)}" == "0"
  expect ratio(2, 6) == ratio(3, 9)
}

test "a mean is exact" {
  expect mean(ratio(1, 2), ratio(1, 3)) == ratio(5, 12)
  expect mean(ratio(-1, 2), ratio(1, 2)) == ratio(0, 1)
  expect mean(ratio(-7, 2), ratio(-1, 2)) == ratio(-2, 1)
}

test "a mean can be too wide for an i128" {
  widest = u64.max_value()
  middle = mean(ratio(1, widest), ratio(1, widest - 1))
  expect "{middle}" == "36893488147419103229/680564733841876926816068750421279113220"
}

expect ratio(-1, 3).to_float() == -1.0 / 3.0

type Places = Int where 0 <= it <= 100

test "a decimal reads back as the nearest, or the even one" (rise: Int, run: u64, places: Places) {
  if run == 0 { return }

  exact = ratio(rise, run)
  text = exact.to_decimal(places) else panic("it has a fair number of places")
  (whole, after_point) = text.cut('.')
  expect after_point?.size == if places == 0 { none } else { places }
  expect whole.trim_prefix("-").to_u64().map(number => "{number}") == whole.trim_prefix("-")

  units = Integer.parse_decimal(text.replace(".", "")) else panic("it's a number")
  expect text.starts_with("-") == (units.sign() < 0)

  scaled = exact.numerator.mul(Integer.from_int(10).pow(places))
  versus_half = units.mul(exact.denominator).sub(scaled).abs().shl(1).compare(exact.denominator)
  expect versus_half < 0 or (versus_half == 0 and not units.magnitude.is_odd())
}

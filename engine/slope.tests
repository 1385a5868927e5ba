fn from_origin(time: Int, price: Int) -> Slope {
  Slope.between(Observation { time: 0, price: 0 }, Observation { time, price })
}

test from_origin {
  2, 3   => Slope { is_falling: false, rise: 3, run: 2 }
  2, -3  => Slope { is_falling: true, rise: 3, run: 2 }
  -2, 3  => Slope { is_falling: true, rise: 3, run: 2 }
  -2, -3 => Slope { is_falling: false, rise: 3, run: 2 }
  2, 0   => Slope { is_falling: false, rise: 0, run: 2 }
}

test "slopes are ordered by their exact values" {
  most = Int.max_value()
  ascending = [
    straight_down,
    from_origin(1, Int.min_value()),
    from_origin(3, -1),
    from_origin(5, 0),
    from_origin(most - 1, most - 2),  // A float can't tell this from the next two.
    from_origin(most, most - 1),
    from_origin(7, 7),
    straight_up,
  ]

  for i, a in ascending {
    for j, b in ascending { expect a.is_below(b) == (i < j) }
  }
}

expect not from_origin(2, 1).is_below(from_origin(4, 2))
expect not from_origin(4, 2).is_below(from_origin(2, 1))
expect distance(Int.min_value(), Int.max_value()) == u64.max_value()

fn observed(quotes: [(Int, Int)]) -> List<Observation> {
  quotes.map(((time, price)) => Observation { time, price })
}

fn counts(quotes: [(Int, Int)]) -> (Int, Int) {
  slopes = Slopes.new(observed(quotes))
  (slopes.count(), slopes.same_time_pairs())
}

test counts {
  []                                       => (0, 0)
  [(1, 5)]                                 => (0, 0)
  [(1, 5), (2, 5)]                         => (1, 0)
  [(1, 5), (1, 6), (1, 5)]                 => (0, 3)
  [(2, 5), (1, 6), (2, 7), (1, 6), (3, 0)] => (8, 2)
}

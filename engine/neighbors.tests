import random
import ../markets { QuickMarket }
import ./exact
import ./slope { Observation }
import ./tilt { Side }

test "a gauge is as wide as the proofs of its margins need" (
  market: QuickMarket,
  side: Side,
  seed: Int,
) {
  var rng = random.new(seed)
  series = Series.new(market.observations(20, edit rng))
  middle = (1.0 + rng.float()) * 2.0.powi(rng.between(-60, 28))
  window = Window { middle, radius: middle / F64(1 << rng.between(0, 36)) }
  tilt = Tilt.new(series, side, middle * each(0.5, 0.999, 1.0, 1.001, 2.0))
  gauge = Gauge.new(series, tilt, window)
  expect gauge.blur >= tilt.blur() and gauge.spread >= F64(tilt.spread)

  // This allows for the rounding of the test's own F64s.
  (nearly, latest) = (1.0 - 1e-12, F64(coarse_time(series.points[19])))
  for turn in [0.0, gauge.near_turn, gauge.far_turn] {
    error = height_error(series, tilt.line.drop + turn)
    expect gauge.doubt >= nearly * doubt_for(error, latest * turn.abs())
    expect gauge.fall >= nearly * latest * -turn
  }
}

// Most points are near one line. The rest are near another, so far above that many share a key.
fn two_bands(steepness: F64, edit rng: random.Rng) -> List<Observation> {
  level = 1 << rng.between(24, 30)
  noise = level >> rng.between(14, 24)
  List.filled_by(240, at => {
    time = rng.below(1 << 30)
    above = if at % 5 == 0 { level + rng.below(noise) } else { rng.below(4) }
    Observation { time, price: above - (steepness * F64(time)).to_int_clamped() }
  })
}

test "it finds every pair that changes places, where the order is at its most blurred" (seed: Int) {
  set_time_limit(120s)
  var rng = random.new(seed)
  trial = (1.0 + rng.float()) / 64.0
  series = Series.new(two_bands(trial, edit rng))
  tilt = Tilt.new(series, :falling, trial)
  turn = each(-1.0, 0.0, 1.0) / F64(1 << rng.between(18, 32))
  window = Window { middle: trial + turn, radius: 1.0 / F64(1 << rng.between(28, 36)) }
  gauge = Gauge.new(series, tilt, window)

  // The stretch has only the upper band, so its base is far from the line.
  order = copy tilt.sort(series.points).order()[192..]
  var stretch = Stretch.new(), close = List<(u32, u32)>()
  stretch.load(series.points, gauge, (edit positions) => positions.extend(order))
  change = stretch.compare(order.size, has_last: true, gauge)
  stretch.list_close(edit close)

  is_close = Set.of(close)
  ends = [-1.0, 1.0].map(way => exact.scaled(window.middle).add(exact.scaled(way * window.radius)))
  var expected = 0
  for at, b in order {
    for a in order[..at] {
      (first, second) = (series.observation(a), series.observation(b))
      if is_close.has((a, b)) or first.price == second.price { continue }

      signs = ends.map(end => exact.gap(first, second, 1.0, end).sign())
      expect signs[0] == signs[1] and signs[0] != 0
      if signs[0] < 0 {
        expected += if a < b { 1 } else { -1 }
      }
    }
  }

  expect change == expected
}

import random
import ../markets { QuickMarket }
import ./tilt { count_steeper }

test "its ranks are within a few pairs per point of the real ones" {
  (side, seed) = (each(Side.all), each(0..4))
  var rng = random.new(seed)
  series = Series.new(QuickMarket.ticks.observations(4000, edit rng))
  sketch = Sketch.new(series, 8)

  steepness = 1e-11
  estimate = sketch.weight * F64(count_steeper(sketch.series, side, steepness))
    + F64(sketch.wild.map(wild => count_steeper(wild, side, steepness)) else 0)
    + sketch.hidden(side)

  expect (estimate - F64(count_steeper(series, side, steepness))).abs() < 3.0 * 4000.0
}

type Stride = Int where 2 <= it <= 40

test "any prices can be sketched" (prices: List<u32>, stride: Stride) {
  // The level quotes make all the others wild, wherever they are.
  for level in [0, 2 * prices.size] {
    var points = List.filled(level, u32(7)) + prices + List.filled(level, u32(7))
    points.rotate_left(each(0, level))
    if points.size < stride { continue }

    series =
      Series.new(List.filled_by(points.size, time => Observation { time, price: points[time] }))
    expect 1 <= Sketch.new(series, stride).series.points.size <= points.size / stride
  }
}

test "the parts of a long sketch meet, and skip the wild quotes" {
  size = 3 * steps_per_part * 3 + 100
  points =
    List.filled_by(size, time => Observation { time, price: if time % 3 == 0 { 99 } else { 0 } })
  tame = Tame {
    lowest: 0,
    highest: 0,
    count: size * 2 / 3,
    wild: List.filled_by(size.ceil_div(3), at => u32(3 * at)),
  }

  (series, steps) = (Series.new(points), tame.count / 5)
  whole = tame.sample(series, 0, steps, steps).points
  cut = each(1, 2, 3, 700)
  expect tame.sample(series, 0, cut, steps).points + tame.sample(series, cut, steps, steps).points
    == whole
  expect whole.all(point => point.time % 3 != 0 and point.price == 0)
}

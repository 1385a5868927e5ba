import random
import ../checks/compare { is_same }
import ../markets { QuickMarket }
import ./exact
import ./helpers { list_slopes }
import ./slope { Observation }

fn steepest_first(points: [Observation], side: Side) -> List<Slope> {
  var slopes = list_slopes(points)
  slopes.sort_with(Slope.is_below)
  if side is :rising { slopes.reverse() }
  slopes
}

fn try_shortlist(series: Series, tilt: Tilt, window: Window) -> Shortlist? {
  var budget = Budget.new(series.points.size)
  Shortlist.new(series, tilt, tilt.sort(series.points), window, edit budget)
}

fn shortlist_of(series: Series, tilt: Tilt, window: Window) -> Shortlist {
  try_shortlist(series, tilt, window) else panic("the window isn't crowded")
}

test "it finds the slopes in a window, and never gives a wrong one" (side: Side, seed: Int) {
  set_time_limit(120s)
  var rng = random.new(seed)
  points = each(QuickMarket.all).observations(20 + rng.below(25), edit rng)
  series = Series.new(points)
  slopes = steepest_first(points, side)
  falling = slopes.count(slope => side.steepness(slope) > 0.0)
  if falling == 0 { return }

  // The trial and the window's middle are slopes themselves, so some points are exactly level.
  (from, rank) = (rng.below(falling), rng.below(falling))
  tilt = Tilt.new(series, side, side.steepness(slopes[if rng.chance(0.3) { rank } else { from }]))
  middle = side.steepness(slopes[rank])
  window = Window { middle, radius: middle / F64(1 << rng.between(1, 36)) }
  shortlist = shortlist_of(series, tilt, window)

  expect shortlist.find(series, rank, rank) is not none
  for first in max(shortlist.steeper - 1, 0)..min(
    shortlist.steeper + shortlist.size() + 1,
    slopes.size - 1,
  ) {
    is_inside =
      slopes[first..first + 2].all(slope => (side.steepness(slope) - middle).abs() <= window.radius)
    found = shortlist.find(series, first, first + 1)
    expect (found is not none) == is_inside
    if found is some((a, b)) {
      expect is_same(a, slopes[first]) and is_same(b, slopes[first + 1])
    }
  }
}

test "it looks as far ahead as it has to, from one stretch or part into the next" {
  set_time_limit(120s)

  // Two level lines pass through each other at a slope of -2. The other points are far below.
  (start, count) = (each(stretch_size - 50, part_size - 50), 90)
  level = List.filled_by(start, at => Observation { time: 0, price: -9 * at - 1000 })
  lines = List.filled_by(count, at => Observation { time: 1000 + at, price: 0 })
    + List.filled_by(count, at => Observation { time: 9000 + at, price: -16_000 })

  series = Series.new(
    level.map(point => Observation { time: point.time, price: point.price - 100_000 }) + lines
  )
  tilt = Tilt.new(series, :falling, 2.1)
  window = Window { middle: 2.0, radius: 0.00001 }
  shortlist = shortlist_of(series, tilt, window)
  expect shortlist.steeper == count * (count - 1) / 2
  expect shortlist.size() == count
}

test "it lists none of a tie that's outside the window, though floats leave it in doubt" {
  // Each early quote falls by 1 in 2^20 to its partner. The last makes such times look the same.
  early =
    List.filled_by(100, at => Observation { time: (at % 2) << 20, price: 10 * (at / 2) - at % 2 })
  series = Series.new(early + [Observation { time: 1 << 60, price: 0 }])
  (middle, steeper) = each((1.25 / F64(1 << 20), 1225), (0.75 / F64(1 << 20), 1275))
  tilt = Tilt.new(series, :falling, middle)
  window = Window { middle, radius: middle / 8.0 }
  shortlist = shortlist_of(series, tilt, window)
  expect shortlist.size() == 0 and shortlist.steeper == steeper
}

test "it gives up on points that are all in line" {
  series = Series.new(List.filled_by(each(300, 5000), time => Observation { time, price: -time }))
  tilt = Tilt.new(series, :falling, 1.0)
  window = Window { middle: 1.0, radius: 0.1 }
  expect try_shortlist(series, tilt, window) is none
}

test "it pays more for points that are nearer to a line, even if it gives up" {
  costs = [1 << 20, 1 << 4, 1].map(noise => {
    var rng = random.new(1)
    series =
      Series.new(List.filled_by(300, time => Observation { time, price: rng.below(noise) - time }))
    tilt = Tilt.new(series, :falling, 1.0)
    window = Window { middle: 1.0, radius: 0.001 }
    var budget = Budget.new(300)
    _ = Shortlist.new(series, tilt, tilt.sort(series.points), window, edit budget)
    Budget.new(300).left - budget.left
  })

  expect 0.0 < costs[0] < min(costs[1], costs[2])
}

test "a window that reaches 0 doesn't rank a slope that's just past it" {
  // One slope is 0 and isn't listed. The two that are 2^-60 or so are too near 0 for an F64 to
  // tell.
  quotes = [(0, 0), (1, 0), (1 << 60, 1)]
  series = Series.new(quotes.map(((time, price)) => Observation { time, price }))
  tilt = Tilt.new(series, :falling, 1.0)
  shortlist = shortlist_of(series, tilt, Window { middle: 1.0, radius: 1.0 })
  expect shortlist.find(series, 0, 0) is none
}

// Bands of points that each lie as close to a line of this steepness as whole prices can. So many
// pairs are in doubt, and the distance between the bands makes their heights large.
fn banded_points(
  steepness: F64,
  time_bits: Int,
  side: Side,
  edit rng: random.Rng,
) -> List<Observation> {
  levels = List.filled_by(rng.between(1, 4), _ => rng.below(1 << rng.between(0, 30)))
  (noise, huddle_bits) = (rng.below(1 << rng.between(0, 8)), rng.between(0, time_bits))
  var time = 0
  List.filled_by(rng.between(16, 70), _ => {
    time = rng.below(1 << time_bits) * Int(rng.chance(0.5))
      + if rng.chance(0.5) { time % (1 << time_bits) } else { 0 }
    time += rng.below(1 << huddle_bits)
    fall = (steepness * F64(time)).round().to_int_clamped() + rng.below(noise + 1)
    price = levels[rng.below(levels.size)] - fall
    Observation { time, price: if side is :falling { price } else { -price } }
  })
}

test "each pair is listed or rightly counted, however near it is to an end of the window" (
  side: Side,
  seed: Int,
) {
  set_time_limit(120s)
  var rng = random.new(seed)
  time_bits = each(8, 30, 36, 58)
  edge = (1.0 + rng.float()) * 2.0.powi(rng.between(4, 28) - time_bits)
  series = Series.new(banded_points(edge, time_bits, side, edit rng))
  radius = edge / F64(1 << rng.between(2, 35))
  window = Window { middle: edge + radius * F64(2 * rng.below(2) - 1), radius }
  trial = if rng.chance(0.4) {
    window.middle + radius * (2.0 * rng.float() - 1.0)
  } else {
    edge * (1.0 + F64(rng.between(-1, 1)) / F64(1 << rng.between(1, 40)))
  }

  tilt = Tilt.new(series, side, trial)
  shortlist = shortlist_of(series, tilt, window)

  listed =
    shortlist.parts.flat_map(part => part.pairs.map(((a, b)) => (Int(min(a, b)), Int(max(a, b)))))
  is_listed = Set.of(listed)
  expect is_listed.size == listed.size

  (middle, points) = (exact.scaled(window.middle), series.observations())
  (steep, shallow) = (middle.add(exact.scaled(radius)), middle.sub(exact.scaled(radius)))
  var steeper = 0
  for b, later in points {
    for a, earlier in points[..b] {
      if earlier.time == later.time or is_listed.has((a, b)) { continue }
      if exact.gap(earlier, later, side.sign, steep).sign() < 0 {
        steeper += 1
      } else {
        expect exact.gap(earlier, later, side.sign, shallow).sign() > 0
      }
    }
  }

  expect shortlist.steeper == steeper
}

test "it ranks slopes that floats put in the wrong order, across two bins of depth" (seed: Int) {
  set_time_limit(120s)

  // The slopes differ by about an F64's rounding, and the window's middle is where two bins meet.
  var rng = random.new(seed)
  step = (1 << 57) + rng.below(1 << 57)
  points =
    List.filled_by(16, at => Observation { time: at * step + rng.below(200), price: -1000 * at })
  series = Series.new(points)
  middle = 1000.0 / F64(step)
  tilt = Tilt.new(series, :falling, middle)
  window = Window { middle, radius: middle * narrowest }
  shortlist = shortlist_of(series, tilt, window)
  for rank, slope in steepest_first(points, :falling) {
    expect shortlist.find(series, rank, rank) is some((found, _)) and is_same(found, slope)
  }
}

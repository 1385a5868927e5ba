// What several of the engine's tests work out from the observations, the slow way.

import ./ruler { Bounds }
import ./slope { Observation, Slope }

pub fn list_slopes(points: [Observation]) -> List<Slope> {
  points.flat_map(a => points.filter(b => a.time < b.time).map(b => Slope.between(a, b)))
}

pub fn bounds_of(observations: [Observation]) -> Bounds {
  var least = observations[0], most = observations[0]
  for point in observations {
    least = Observation { time: min(least.time, point.time), price: min(least.price, point.price) }
    most = Observation { time: max(most.time, point.time), price: max(most.price, point.price) }
  }

  Bounds { least, most }
}

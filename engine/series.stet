// Observations in order of time, and the pairs of them that have a slope.

import ./sampler { Sampler }
import ./slope { Observation, Slope }

// The number of pairs has to fit in an Int, with room for a sampler to look past the last one.
pub const max_observations = 4_000_000_000

// The positions of two points.
pub type Pair = (u32, u32)

// The points are sorted by time and then by price.
pub type Series { pub readonly points: List<Observation>, pub readonly slope_count: Int }

pub fn Series.new(observations: [Observation]) -> Series {
  require observations.size <= max_observations

  var points = copy observations
  if not is_in_time_order(points) { points.sort_by_int(point => point.time) }
  var start = 0
  while start < points.size {
    end = end_of_time(points, start)
    if end - start > 1 { points[start..end].sort_by_int(point => point.price) }
    start = end
  }

  slope_count = count_slopes(points)
  Series { points, slope_count }
}

// Offers the sampler every pair that has a slope, and adds the slopes that it picks to `sample`.
pub fn Series.sample(self, edit sampler: Sampler, edit sample: List<Slope>) {
  var later = 0, picked = List<Pair>()
  for at in 0..@points.size {
    if at == later { later = end_of_time(@points, at) }
    sampler.offer(@points.size - later, place => picked.push((u32(at), u32(later + place))))
  }

  add_slopes(@points, picked, edit sample)
}

// Adds the slope of each pair. Sampled points are far apart in memory, so it's faster to collect
// their positions first, and fetch them ahead here.
pub fn add_slopes(points: [Observation], pairs: [Pair], edit slopes: List<Slope>) {
  for at, (a, b) in pairs {
    if pairs.get(at + 32) is some(soon) {
      points.prefetch(soon.0)
      points.prefetch(soon.1)
    }

    slopes.push(Slope.between(points[a], points[b]))
  }
}

// Counts the pairs whose times differ. Points of the same time have to be next to each other.
pub fn count_slopes(points: [Observation]) -> Int {
  var count = 0, at_other_times = 0
  for at in 1..points.size {
    if points[at].time != points[at - 1].time { at_other_times = at }
    count += at_other_times
  }

  count
}

fn is_in_time_order(points: [Observation]) -> Bool {
  every at in 1..points.size { points[at - 1].time <= points[at].time }
}

// Returns the position of the first point after `start` that has another time.
fn end_of_time(points: [Observation], start: Int) -> Int {
  require 0 <= start < points.size
  claim start < result <= points.size

  var end = start + 1
  while end < points.size and points[end].time == points[start].time { end += 1 }
  end
}

import big { Integer }
import ./helpers { bounds_of }

// Works out price * run - time * rise, from the ruler's corner, in big integers.
fn plain_height(ruler: Ruler, point: Observation) -> Integer {
  slope = ruler.slope
  rise = Integer.from_i128(if slope.is_falling { -i128(slope.rise) } else { i128(slope.rise) })
  price = Integer.from_int(point.price).sub_int(ruler.bottom.price)
  time = Integer.from_int(point.time).sub_int(ruler.bottom.time)
  price.mul(Integer.from_i128(slope.run)).sub(time.mul(rise))
}

fn expect_plain_heights(slope: Slope, points: [Observation]) {
  ruler = Ruler.new(slope, bounds_of(points))
  for point in points {
    expected = plain_height(ruler, point)
    expect not expected.negative and expected.magnitude.bit_length() <= ruler.bits
    for shift in [0, 1, 63, 64, 65, 97, 127] {
      expect ruler.read(point, shift) == expected.magnitude.shr(shift).low_bits(64).to_u64()
    }
  }
}

test "heights are exact" (slope: Slope, points: [Observation; 3]) {
  expect_plain_heights(slope, points)
}

test "heights are exact when they take 129 bits" {
  ends = [Int.min_value(), 0, Int.max_value()]
  points = ends.flat_map(time => ends.map(price => Observation { time, price }))
  slope = Slope { is_falling: each(false, true), rise: u64.max_value(), run: u64.max_value() - 1 }
  expect Ruler.new(slope, bounds_of(points)).bits == 129
  expect_plain_heights(slope, points)
}

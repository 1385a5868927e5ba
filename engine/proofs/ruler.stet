// Lemmas on heights, and on reading them a word at a time.

part of ruler

proof fn width_is_enough(number: U128) {
  claim number.value() < pow2(number.bit_width())

  word_fits_its_width(number.high)
  word_fits_its_width(number.low)  // This is the whole proof if the high word is 0.
  if number.high > 0 { pow2_of_sum(64, number.high.bit_width()) }
}

proof fn word_fits_its_width(word: u64) {
  claim word < pow2(word.bit_width())

  prove word.bit_width() == 64 or word >> word.bit_width() == 0 by bits

  cases word.bit_width()
}

proof fn corners_bound_heights(
  slope: Slope,
  bottom: Observation,
  top: Observation,
  point: Observation,
) {
  require bottom.price <= point.price <= top.price
  require if slope.is_falling {
    bottom.time <= point.time <= top.time
  } else {
    top.time <= point.time <= bottom.time
  }

  claim exact_height(slope, bottom, point) == slope.height_of(point) - slope.height_of(bottom)
  claim 0 <= exact_height(slope, bottom, point) <= exact_height(slope, bottom, top)
}

proof fn divide_twice(number: Int, first: Int, second: Int) {
  require number >= 0, first >= 0, second >= 0
  claim number / pow2(first + second) == number / pow2(first) / pow2(second)

  pow2_of_sum(first, second)
}

proof fn words_shift(carry: Int, rest: U128, shift: Int) {
  require 0 <= carry <= 1, 0 <= shift < 128

  spec whole = carry * pow256(16) + rest.value()
  spec two_words = if shift < 64 { rest } else { U128 { high: u64(carry), low: rest.high } }
  claim two_words.shr(shift % 64).low == whole / pow2(shift) % (1 << 64)

  shifted = two_words.shr(shift % 64).value()
  unit = pow2(shift % 64)
  division_is_unique(two_words.value(), unit, shifted, two_words.value() - shifted * unit)
  if shift < 64 {
    pow2_of_sum(shift, 64 - shift)
    extra = carry * pow2(64 - shift)
    division_is_unique(whole, unit, shifted + extra * (1 << 64), rest.value() - shifted * unit)
  } else {
    divide_twice(whole, 64, shift - 64)
  }
}

pub proof fn coarse_heights_keep_order(ruler: Ruler, a: Observation, b: Observation, shift: Int) {
  require ruler.reaches(a), ruler.reaches(b), shift >= 0

  spec is_lower = ruler.slope.height_of(a) < ruler.slope.height_of(b)
  claim if ruler.coarse(a, shift) < ruler.coarse(b, shift) { is_lower }
  claim if shift == 0 and is_lower { ruler.coarse(a, shift) < ruler.coarse(b, shift) }
}

// If two heights agree above bit `shift + width`, then `width` bits of them tell how far apart they
// are.
pub proof fn few_bits_compare(
  ruler: Ruler,
  a: Observation,
  b: Observation,
  bits: Int,
  shift: Int,
  width: Int,
) {
  require ruler.reaches(a), ruler.reaches(b), shift >= 0, width >= 0, 0 <= bits <= shift + width
  require ruler.coarse(a, bits) == ruler.coarse(b, bits)

  spec x = ruler.coarse(a, shift)
  spec y = ruler.coarse(b, shift)
  claim x >= 0 and y >= 0 and x - y == x % pow2(width) - y % pow2(width)

  (low, high) =
    (exact_height(ruler.slope, ruler.bottom, a), exact_height(ruler.slope, ruler.bottom, b))
  divide_twice(low, bits, shift + width - bits)
  divide_twice(high, bits, shift + width - bits)
  divide_twice(low, shift, width)
  divide_twice(high, shift, width)
}

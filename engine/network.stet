// A merge sort for vector processors, which counts the pairs that it reverses.
//
// It sorts words, each of which has a key in its high bits and its starting position in its low
// bits. So a word shows which of two merged runs it came from, and each word of the right run has
// passed as many left words as the places that it has moved.
//
// Each merge is a bitonic network. That compares each left word with its mirror image on the right,
// and then words that are half as far apart in each stage, so it never branches on a key.

// The words are sorted in whole tiles, each of which fits in a processor's vector registers.
pub const tile_size = 128
pub const max_size = 1 << 16

type Row = [u32; 16]
type Tile = [Row; 8]

// Returns the number of words that it takes to sort `count` keys.
pub fn padded_size(count: Size) -> Int { count.round_up(tile_size) }

// Returns the number of low bits that those words need for their positions.
pub fn position_bits(count: Size) -> Int { (max(count, tile_size) - 1).bit_width() }

// Fills the words after the first `count` with ones that stay where they are in a sort.
pub simd fn pad(edit words: [u32], count: Size, bits: Int) {
  require count <= words.size <= max_size, 0 <= bits <= 16

  for at in count..words.size { words[at] = (u32.max_value() <<% bits) | u32(at) }
}

// Sorts `words`, whose positions have to start as 0, 1, 2 and so on, and returns the number of
// pairs that were out of order.
pub fn sort(edit words: [u32]) -> Int {
  require words.size % tile_size == 0, words.size <= max_size

  var reversed = sort_tiles(edit words), half = tile_size
  while half < words.size {
    var start = 0
    while start + half < words.size {
      reversed += merge(edit words[start..min(start + 2 * half, words.size)], half)
      start += 2 * half
    }

    half *= 2
  }

  reversed
}

// The sum of the places that the right runs start in, over all the merges within a tile.
const places_in_tile =
  [1, 2, 4, 8, 16, 32, 64].sum(half => { tile_size / (2 * half) * sum_of_places(half, 2 * half) })

fn sum_of_places(start: Int, end: Int) -> Int { (start + end - 1) * (end - start) / 2 }

simd fn sort_tiles(edit words: [u32]) -> Int {
  require words.size <= max_size

  var places = [u32(0); 16], at = 0
  while at + tile_size <= words.size {
    var tile = [[u32(0); 16]; 8]
    load(words, at, edit tile)

    // These merges are within a pair of rows, so every stage takes a shuffle.
    shuffle_and_compare(edit tile, in_order, 1)
    add_places(tile, 1, 1, edit places)
    shuffle_and_compare(edit tile, 1, 3)
    shuffle_and_compare(edit tile, 3, 1)
    add_places(tile, 1, 2, edit places)
    shuffle_and_compare(edit tile, 1, 7)
    shuffle_and_compare(edit tile, 7, 2)
    shuffle_and_compare(edit tile, 2, 1)
    add_places(tile, 1, 4, edit places)
    shuffle_and_compare(edit tile, 1, 15)
    shuffle_and_compare(edit tile, 15, 4)
    shuffle_and_compare(edit tile, 4, 2)
    shuffle_and_compare(edit tile, 2, 1)
    add_places(tile, 1, 8, edit places)
    shuffle_and_compare(edit tile, 1, 31)
    finish_rows(edit tile, 31)
    add_places(tile, in_order, 16, edit places)

    compare_mirrored(edit tile, 2)
    compare_rows(edit tile, 1)
    finish_rows(edit tile, in_order)
    add_places(tile, in_order, 32, edit places)
    compare_mirrored(edit tile, 4)
    compare_rows(edit tile, 2)
    compare_rows(edit tile, 1)
    finish_rows(edit tile, in_order)
    add_places(tile, in_order, 64, edit places)

    store(tile, edit words, at)
    at += tile_size
  }

  words.size / tile_size * places_in_tile - places.sum(sum => Int(sum))
}

// Merges the sorted runs before and after `half`, and returns the number of pairs that it reversed.
// A short right run acts as if it ended in huge words, which no comparison would move.
simd fn merge(edit words: [u32], half: Int) -> Int {
  require tile_size <= half < words.size <= 2 * half <= max_size

  var at = half
  while at + 16 <= words.size {
    compare_at(edit words, 2 * half - 16 - at, at, is_mirrored: true)
    at += 16
  }

  var gap = half / 2
  while gap >= tile_size {
    var start = 0
    while start + gap < words.size {
      end = min(start + gap, words.size - gap)
      at = start
      while at + 16 <= end {
        compare_at(edit words, at, at + gap, is_mirrored: false)
        at += 16
      }

      start += 2 * gap
    }

    gap /= 2
  }

  sum_of_places(half, words.size) - finish_tiles(edit words, u32(half))
}

// Does the stages of a merge that are within a tile, and returns the sum of the right run's places.
inline fn finish_tiles(edit words: [u32], right_bit: u32) -> Int {
  require words.size <= max_size

  var places = [u32(0); 16], at = 0
  while at + tile_size <= words.size {
    var tile = [[u32(0); 16]; 8], sums = [u32(0); 16]
    load(words, at, edit tile)
    compare_rows(edit tile, 4)
    compare_rows(edit tile, 2)
    compare_rows(edit tile, 1)
    finish_rows(edit tile, in_order)
    for row in 0..8 {
      for k in 0..16 {
        sums[k] += if tile[row][k] & right_bit != 0 { u32(at) + u32(16 * row + k) } else { 0 }
      }
    }

    store(tile, edit words, at)
    for k in 0..16 { places[k] += sums[k] }
    at += tile_size
  }

  places.sum(sum => Int(sum))
}

// A pair of rows has 32 places, and a *layout* says which slot holds each. In layout `d`, the same
// lane of the two rows holds places `p` and `p ^ d`, with the lower place in the first row.
const in_order = 16

inline fn top_bit(layout: Int) -> Int {
  match layout {
    1 => 1
    2..=3 => 2
    4..=7 => 4
    8..=15 => 8
    else => 16
  }
}

inline fn place_of(layout: Int, slot: Int) -> Int {
  (top, lane) = (top_bit(layout), slot % 16)
  lower = lane % top + lane / top * 2 * top
  if slot < 16 { lower } else { lower ^ layout }
}

inline fn slot_of(layout: Int, place: Int) -> Int {
  top = top_bit(layout)
  (lower, row) = if place & top == 0 { (place, 0) } else { (place ^ layout, 1) }
  16 * row + lower % top + lower / (2 * top) * top
}

inline fn shuffle(edit tile: Tile, from: Int, to: Int) {
  for pair in 0..4 {
    var slots = [u32(0); 32]
    for k in 0..16 { slots[k] = tile[2 * pair][k] }
    for k in 0..16 { slots[16 + k] = tile[2 * pair + 1][k] }
    for k in 0..16 { tile[2 * pair][k] = slots[slot_of(from, place_of(to, k))] }
    for k in 0..16 {
      tile[2 * pair + 1][k] = slots[slot_of(from, place_of(to, 16 + k))]
    }
  }
}

inline fn shuffle_and_compare(edit tile: Tile, from: Int, to: Int) {
  shuffle(edit tile, from, to)
  compare_rows(edit tile, 1)
}

// Does the stages of a merge that are within a row, and leaves the places in order.
inline fn finish_rows(edit tile: Tile, layout: Int) {
  shuffle_and_compare(edit tile, layout, 8)
  shuffle_and_compare(edit tile, 8, 4)
  shuffle_and_compare(edit tile, 4, 2)
  shuffle_and_compare(edit tile, 2, 1)
  shuffle(edit tile, 1, in_order)
}

// Compares each row with row `row ^ distance`, lane by lane.
inline fn compare_rows(edit tile: Tile, distance: Int) {
  for row in 0..8 {
    if row < row ^ distance {
      for k in 0..16 {
        (tile[row][k], tile[row ^ distance][k]) = ordered(tile[row][k], tile[row ^ distance][k])
      }
    }
  }
}

// Starts to merge runs of `rows` rows. It leaves the right run's rows backward, which the later
// stages don't mind.
inline fn compare_mirrored(edit tile: Tile, rows: Int) {
  for row in 0..8 {
    if row & rows != 0 {
      var backward = [u32(0); 16]
      for k in 0..16 { backward[k] = tile[row][15 - k] }
      for k in 0..16 { tile[row][k] = backward[k] }
    }
  }

  compare_rows(edit tile, 2 * rows - 1)
}

inline fn compare_at(edit words: [u32], left: Int, right: Int, is_mirrored: Bool) {
  require 0 <= left <= right <= words.size - 16

  var low = [u32(0); 16], high = [u32(0); 16], given = [u32(0); 16]
  for k in 0..16 { low[k] = words[left + k] }
  for k in 0..16 { given[k] = words[right + k] }
  for k in 0..16 {
    (low[k], high[k]) = ordered(low[k], given[if is_mirrored { 15 - k } else { k }])
  }

  for k in 0..16 { words[left + k] = low[k] }
  for k in 0..16 { words[right + k] = high[k] }
}

// Intel's processors can do the exclusive or alongside the `min`, but not a `max`.
inline fn ordered(a: u32, b: u32) -> (u32, u32) { (min(a, b), a ^ b ^ min(a, b)) }

// Adds the place of each right word in its merge of two runs of `half`.
inline fn add_places(tile: Tile, layout: Int, half: Int, edit places: Row) {
  var sums = [u32(0); 16]
  for row in 0..8 {
    for k in 0..16 {
      place = (row / 2 * 32 + place_of(layout, row % 2 * 16 + k)) % (2 * half)
      sums[k] += if tile[row][k] & u32(half) != 0 { u32(place) } else { 0 }
    }
  }

  for k in 0..16 { places[k] += sums[k] }
}

inline fn load(words: [u32], at: Int, edit tile: Tile) {
  require 0 <= at <= words.size - tile_size

  for row in 0..8 {
    for k in 0..16 { tile[row][k] = words[at + 16 * row + k] }
  }
}

inline fn store(tile: Tile, edit words: [u32], at: Int) {
  require 0 <= at <= words.size - tile_size

  for row in 0..8 {
    for k in 0..16 { words[at + 16 * row + k] = tile[row][k] }
  }
}

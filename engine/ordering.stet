// A stable merge sort for any number of keys, which counts the pairs that it reverses.
//
// A short list goes straight to the vector sort. A long one is sorted in blocks, which are then all
// merged at once, one *band* of keys at a time. Each block and each band fits in a core's cache.

import parallel
import sorted/numbers
import ./network

// `order` has the keys' positions, from the lowest key to the highest.
pub data Ordering { order: List<u32>, reversed: Int }

pub type KeyBits = Int where 0 <= it <= 32
pub type BlockSize = Int where network.tile_size <= it <= 4096 and it.is_power_of_two()

// Returns the most bits that `count` keys can have at no extra cost. Few of such keys need be tied.
pub fn best_key_bits(count: Size) -> KeyBits {
  claim result >= 16

  if count <= 8192 { 32 - network.position_bits(count) } else { min(count.bit_width() + 9, 32) }
}

// Sorts keys that are below 2^bits. Only tests need to choose the size of a block.
pub fn sort(take keys: List<u32>, bits: KeyBits, block_size: BlockSize = 4096) -> Ordering {
  require keys.size <= 1 << 32

  if bits == 0 or keys.size <= 1 {
    return Ordering { order: List.filled_by(keys.size, at => u32(at)), reversed: 0 }
  }

  if keys.size <= 4 * block_size and bits + network.position_bits(keys.size) <= 32 {
    reversed = sort_short(edit keys, 0)
    return Ordering { order: keys, reversed }
  }

  // A block's words may have no room for the lowest bits of a key, so only its band sorts by those.
  dropped = max(bits + network.position_bits(block_size) - 32, 0)
  edges = choose_edges(keys, bits, dropped, block_size)
  blocks = Blocks.sort(take keys, edges, dropped, block_size)
  bounds = blocks.band_bounds()
  var order = List.filled(blocks.keys.size, u32(0))
  within_bands = parallel.map_parts(edit order, bounds, (number, edit part) => {
    if part.is_empty() { return 0 }

    band = blocks.band(number, part.size, u32(edges[number]))
    band_bits = (edges[number + 1] - edges[number] - 1).bit_width()

    // allow(may-not-terminate): a band's keys have at least one bit less.
    merged = sort(take band.keys, band_bits, block_size)
    look_up(merged.order, band.positions, edit part)
    band.reversed + merged.reversed
  })

  Ordering { order, reversed: blocks.reversed + within_bands.sum() }
}

// Sorts by all but the lowest `dropped` bits, and replaces the keys with their positions in order.
simd fn sort_short(edit keys: List<u32>, dropped: Int) -> Int {
  require keys.size <= network.max_size, 0 <= dropped < 32

  count = keys.size
  shift = network.position_bits(count)
  keys.grow_to(network.padded_size(count), 0)
  label(edit keys, dropped, shift)
  network.pad(edit keys, count, shift)
  reversed = network.sort(edit keys)
  keys.truncate(count)
  for edit word in keys { word &= (u32(1) << shift) - 1 }
  reversed
}

// Turns keys into words, by shifting them up to make room for their positions.
inline fn label(edit keys: [u32], dropped: Int, shift: Int) {
  require keys.size <= network.max_size, 0 <= dropped < 32, 0 <= shift < 32

  var at = 0
  while at + 16 <= keys.size {
    for k in 0..16 {
      keys[at + k] = (keys[at + k] >> dropped <<% shift) | u32(at + k)
    }

    at += 16
  }
}

fn look_up(places: [u32], table: [u32], edit found: [u32]) {
  require found.size == places.size

  for at, place in places { found[at] = table[place] }
}

// The keys' range is always cut into this many equal parts, so that each band is narrower than it.
const even_cuts = 32
const samples_per_band = 8

// Returns the key that starts each band, and then 2^bits. None has any of the `dropped` bits.
fn choose_edges(keys: [u32], bits: KeyBits, dropped: Int, block_size: BlockSize) -> List<Int> {
  // Each block records where each band starts, so the limit keeps that to a part of its size.
  bands = min(keys.size.ceil_div(block_size / 2), block_size / 8)
  stride = keys.size / (bands * samples_per_band)
  var sample = List.filled_by(bands * samples_per_band, at => keys[at * stride] >> dropped)
  numbers.sort_u32s(edit sample)

  step = max((1 << bits) / even_cuts, 1)
  var edges = List.filled_by((1 << bits) / step + 1, at => at * step)
  for band in 1..bands {
    key = sample[band * samples_per_band]
    edges.push(Int(key) << dropped)

    // A key that's this common gets a band to itself.
    if key == sample[(band - 1) * samples_per_band] { edges.push((Int(key) + 1) << dropped) }
  }

  edges.sort()
  edges.dedup()
  edges
}

// Keys that are sorted within each block, apart from their dropped bits.
type Blocks {
  size: BlockSize,
  keys: List<u32>,
  // Where each key started in its block.
  positions: List<u16>,
  // For each block, the number of its keys that are below each edge.
  cuts: List<u16>,
  edge_count: Size,
  reversed: Int,
}

fn Blocks.sort(take keys: List<u32>, edges: [Int], dropped: Int, size: BlockSize) -> Blocks {
  count = keys.size.ceil_div(size)
  edge_count = edges.size
  var positions = List.filled(keys.size, u16(0)), cuts = List.filled(count * edge_count, u16(0))
  var reversed = List.filled(count, 0)
  parallel.each_index(count, block => {
    edit part = keys.chunk_up_to(block, size)
    reversed[block] = sort_block(edit part, dropped, edit positions.chunk_up_to(block, size))
    find_cuts(part, edges, edit cuts.chunk(block, edge_count))
  })

  Blocks { size, keys, positions, cuts, edge_count, reversed: reversed.sum() }
}

simd fn sort_block(edit keys: [u32], dropped: Int, edit positions: [u16]) -> Int {
  require positions.size == keys.size

  given = copy keys
  var order = copy keys
  reversed = sort_short(edit order, dropped)
  look_up(order, given, edit keys)
  for at, position in order { positions[at] = u16(position) }
  reversed
}

fn find_cuts(keys: [u32], edges: [Int], edit cuts: [u16]) {
  require cuts.size == edges.size

  var at = 0
  for number, edge in edges {
    if at < keys.size and keys[at] < edge {
      while at + 64 < keys.size and keys[at + 64] < edge { at += 64 }
      at += keys[at..].first_items(64).partition_point(key => key < edge)
    }

    cuts[number] = u16(at)
  }
}

// Returns the place in the whole order where each band starts, and then the number of keys.
simd fn Blocks.band_bounds(self) -> List<Int> {
  var bounds = List.filled(@edge_count, 0)
  for row in @cuts.chunks(@edge_count) {
    for number, cut in row { bounds[number] += cut }
  }

  bounds
}

// A band's keys, block after block, and where they started. `reversed` counts their pairs with keys
// that are in both an earlier block and a higher band.
data Band { keys: List<u32>, positions: List<u32>, reversed: Int }

simd fn Blocks.band(self, number: Size, count: Size, edge: u32) -> Band {
  var keys = List.filled(network.padded_size(count), u32(0)), positions = List.filled(count, u32(0))
  var filled: Size = 0, higher = 0, reversed = 0
  for block in 0..@keys.size.ceil_div(@size) {
    row = block * @edge_count + number
    (first, start, end) = (block * @size, Int(@cuts[row]), Int(@cuts[row + 1]))
    if start < end {
      until = filled + end - start
      copy_keys(@keys[first + start..first + end], edge, edit keys[filled..until])
      copy_positions(
        @positions[first + start..first + end],
        u32(first),
        edit positions[filled..until],
      )
      reversed += (end - start) * higher
      filled = until
    }

    higher += @size - end
  }

  keys.truncate(count)
  Band { keys, positions, reversed }
}

inline fn copy_keys(from: [u32], edge: u32, edit to: [u32]) {
  require to.size == from.size

  for at, key in from { to[at] = key - edge }
}

// A block starts at a multiple of its size, which is a power of two.
inline fn copy_positions(from: [u16], first: u32, edit to: [u32]) {
  require to.size == from.size

  for at, position in from { to[at] = first | position }
}

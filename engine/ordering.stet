// A stable merge sort for any number of keys, which counts the pairs that it reverses.
//
// A short list goes straight to the vector sort. A long one is sorted in blocks, which are then all
// merged at once, one *band* of keys at a time. Each block and each band fits in a core's cache,
// and is allocated by the core that fills it.

import parallel
import sorted/numbers
import ./network

// One after another, the bands have the items' positions from the lowest key to the highest.
pub type Ordering {
  pub readonly bands: List<List<u32>>,
  // The place in the whole order where each band starts.
  starts: List<Int> = [0],
  pub readonly reversed: Int,
}

// Replaces `out` with up to `count` positions, from place `start` in the order.
pub fn Ordering.read(self, start: Size, count: Size, edit out: List<u32>) {
  out.clear()
  var band = @starts.partition_point(place => place <= start) - 1
  while out.size < count and band < @bands.size {
    out.extend(@bands[band][start + out.size - @starts[band]..].first_items(count - out.size))
    band += 1
  }
}

pub fn Ordering.order(take self) -> List<u32> {
  if @bands.size == 1 { @bands.remove(0) } else { @bands.flatten() }
}

pub type KeyBits = Int where 0 <= it <= 32
pub type BlockSize = Int where network.tile_size <= it <= 4096 and it.is_power_of_two()

// Returns the most bits that `count` keys can have at no extra cost. Few of such keys need be tied.
pub fn best_key_bits(count: Size) -> KeyBits {
  claim result >= 16

  if count <= 8192 { 32 - network.position_bits(count) } else { min(count.bit_width() + 9, 32) }
}

// Sorts keys that are below 2^bits. Only tests need to choose the size of a block.
pub fn sort(take keys: List<u32>, bits: KeyBits, block_size: BlockSize = 4096) -> Ordering {
  if is_short(keys.size, bits, block_size) { return sort_short(take keys) }

  // allow(may-not-terminate): a band's keys have at least one bit less.
  sort_by(keys, bits, part => part.list(), block_size)
}

// Sorts items by keys that are below 2^bits. `keys_of` is asked for a few thousand at a time.
pub fn sort_by<T: Plain>(
  items: [T],
  bits: KeyBits,
  keys_of: pure fn([T]) -> List<u32>,
  block_size: BlockSize = 4096,
) -> Ordering {
  require items.size <= 1 << 32

  if is_short(items.size, bits, block_size) { return sort_short(keys_of(items)) }
  if bits == 0 or items.size <= 1 {
    return Ordering { bands: [List.filled_by(items.size, at => u32(at))], reversed: 0 }
  }

  // A block's words may have no room for the lowest bits of a key, so only its band sorts by those.
  dropped = max(bits + network.position_bits(block_size) - 32, 0)

  // Each block records where each band starts, so the limit keeps that to a part of its size.
  sample_size = samples_per_band * min(items.size.ceil_div(block_size / 2), block_size / 8)
  stride = items.size / sample_size
  edges =
    choose_edges(keys_of(List.filled_by(sample_size, at => items[at * stride])), bits, dropped)

  blocks = parallel.filled_by(items.size.ceil_div(block_size), number => {
    Block.sort(keys_of(items[number * block_size..].first_items(block_size)), dropped, edges)
  })

  var bands =
    parallel.filled_by(edges.size - 1, number => merge_band(blocks, edges, number, block_size))
  reversed = blocks.sum(block => block.reversed) + bands.sum(band => band.reversed)
  var orders = List<List<u32>>(), starts = List<Int>(), placed = 0
  for band in take bands {
    starts.push(placed)
    placed += band.positions.size
    orders.push(take band.positions)
  }

  Ordering { bands: orders, starts, reversed }
}

fn is_short(count: Size, bits: KeyBits, block_size: BlockSize) -> Bool {
  count <= 4 * block_size and bits + network.position_bits(count) <= 32
}

fn sort_short(take keys: List<u32>) -> Ordering {
  reversed = sort_words(edit keys, 0)
  Ordering { bands: [keys], reversed }
}

// Sorts by all but the lowest `dropped` bits, and replaces the keys with their positions in order.
simd fn sort_words(edit keys: List<u32>, dropped: Int) -> Int {
  require keys.size <= network.max_size, 0 <= dropped < 32

  count = keys.size
  shift = network.position_bits(count)
  keys.grow_to(network.padded_size(count), 0)
  label(edit keys, dropped, shift)
  network.pad(edit keys, count, shift)
  reversed = network.sort(edit keys)
  unlabel(edit keys, shift)
  keys.truncate(count)
  reversed
}

// Turns keys into words, by shifting them up to make room for their positions.
inline fn label(edit keys: [u32], dropped: Int, shift: Int) {
  require keys.size <= network.max_size, 0 <= dropped < 32, 0 <= shift < 32

  var at = 0
  while at + 16 <= keys.size {
    for k in 0..16 {
      keys[at + k] = (keys[at + k] >> dropped <<% shift) | (u32(at) + u32(k))
    }

    at += 16
  }
}

inline fn unlabel(edit words: [u32], shift: Int) {
  require 0 <= shift < 32

  var at = 0
  while at + 16 <= words.size {
    for k in 0..16 { words[at + k] &= (u32(1) << shift) - 1 }
    at += 16
  }
}

// Replaces each place with what the table has there. Four at a time saves a third of the steps.
inline fn look_up(edit places: [u32], table: [u32]) {
  var at = 0
  while at + 4 <= places.size {
    for k in 0..4 { places[at + k] = table[places[at + k]] }
    at += 4
  }

  for edit place in places[at..] { place = table[place] }
}

// The keys' range is always cut into this many equal parts, so that each band is narrower than it.
const even_cuts = 32
const samples_per_band = 8

// Returns the key that starts each band, and then 2^bits. None has any of the `dropped` bits.
fn choose_edges(take sample: List<u32>, bits: KeyBits, dropped: Int) -> List<Int> {
  for edit key in sample { key >>= dropped }
  numbers.sort_u32s(edit sample)

  step = max((1 << bits) / even_cuts, 1)
  var edges = List.filled_by((1 << bits) / step + 1, at => at * step)
  for at in samples_per_band..sample.size by samples_per_band {
    key = Int(sample[at])
    edges.push(key << dropped)

    // A key that's this common gets a band to itself.
    if key == sample[at - samples_per_band] { edges.push((key + 1) << dropped) }
  }

  numbers.sort_ints(edit edges)
  edges.dedup()
  edges
}

// Keys that are sorted, apart from their dropped bits, and where each of them started. Both lists
// end in a row of padding.
type Block {
  keys: List<u32>,
  positions: List<u16>,
  // The number of keys that are below each edge.
  cuts: List<u16>,
  reversed: Int,
}

simd fn Block.sort(given: [u32], dropped: Int, edges: [Int]) -> Block {
  var keys = List<u32>()
  keys.reserve_exact(network.padded_size(given.size) + 16)
  keys.extend(given)
  reversed = sort_words(edit keys, dropped)

  var positions = List.filled(given.size + 16, u16(0))
  narrow(keys, edit positions[..keys.size])
  look_up(edit keys, given)
  cuts = find_cuts(keys, edges)
  keys.grow_by(16, u32.max_value())
  Block { keys, positions, cuts, reversed }
}

inline fn narrow(positions: [u32], edit narrowed: [u16]) {
  require narrowed.size == positions.size

  for at, position in positions { narrowed[at] = u16(position) }
}

inline fn find_cuts(keys: [u32], edges: [Int]) -> List<u16> {
  var at = 0
  edges.map(edge => {
    if at < keys.size and keys[at] < edge {
      while at + 64 < keys.size and keys[at + 64] < edge { at += 64 }
      highest = u32(edge - 1)
      at += keys[at..].first_items(64).count(key => key <= highest)
    }

    u16(at)
  })
}

// `reversed` counts the pairs that start in two blocks or have one key in a block's word, and whose
// lower key is in this band.
data Band { positions: List<u32>, reversed: Int }

fn merge_band(blocks: [Block], edges: [Int], number: Int, block_size: BlockSize) -> Band {
  (pieces, count, passed) = find_pieces(blocks, number, block_size)
  if count == 0 { return Band { positions: [], reversed: 0 } }

  (keys, positions) = join(blocks, pieces, count, u32(edges[number]), block_size)
  merged = sort(take keys, (edges[number + 1] - edges[number] - 1).bit_width(), block_size)
  reversed = passed + merged.reversed
  var order = merged.order()
  look_up(edit order, positions)
  Band { positions: order, reversed }
}

// The keys in `start..end` of a block.
data Piece { block: u32, start: u16, end: u16 }

// Returns a band's pieces, the number of keys in them, and the number of their pairs with keys that
// are in both an earlier block and a higher band.
fn find_pieces(blocks: [Block], number: Size, block_size: BlockSize) -> (List<Piece>, Int, Int) {
  var pieces = List<Piece>(), count = 0, higher = 0, passed = 0
  pieces.reserve(blocks.size)
  for at, block in blocks {
    (start, end) = (block.cuts[number], block.cuts[number + 1])
    if start < end {
      pieces.push(Piece { block: u32(at), start, end })
      count += end - start
      passed += (end - start) * higher
    }

    higher += block_size - end
  }

  (pieces, count, passed)
}

// Returns the pieces' keys, measured from `edge`, and their positions among all the blocks.
simd fn join(
  blocks: [Block],
  pieces: [Piece],
  count: Size,
  edge: u32,
  block_size: BlockSize,
) -> (List<u32>, List<u32>) {
  // Whole rows are copied, so each piece overwrites what the last one copied too much.
  room = network.padded_size(count) + 16
  var keys = List.filled(room, u32(0)), positions = List.filled(room, u32(0)), filled: Size = 0
  for piece in pieces {
    (block, size) = (blocks[piece.block], Int(piece.end - piece.start))
    (from, rounded) = (Int(piece.start), (size + 15) / 16 * 16)
    copy_rows(
      block.keys[from..from + rounded],
      block.positions[from..from + rounded],
      edge,
      piece.block * u32(block_size),
      edit keys[filled..filled + rounded],
      edit positions[filled..filled + rounded],
    )

    filled += size
  }

  keys.truncate(count)
  (keys, positions)
}

// `first` is a multiple of the size of a block, which is a power of two.
inline fn copy_rows(
  keys: [u32],
  positions: [u16],
  edge: u32,
  first: u32,
  edit to_keys: [u32],
  edit to_positions: [u32],
) {
  require positions.size == keys.size, to_keys.size == keys.size, to_positions.size == keys.size

  var at = 0
  while at + 16 <= keys.size {
    for k in 0..16 { to_keys[at + k] = keys[at + k] - edge }
    for k in 0..16 { to_positions[at + k] = first | positions[at + k] }
    at += 16
  }
}

// A stable merge sort for any number of keys, which counts the pairs that it reverses.
//
// A short list goes straight to the vector sort. A long one is sorted in blocks, which are then all
// merged at once, one *band* of keys at a time. Each block and each band fits in a core's cache,
// and is allocated by the core that fills it.

import parallel
import sorted/numbers
import ./network

// One after another, the bands have the items' positions from the lowest key to the highest.
pub type Ordering {
  pub readonly bands: List<List<u32>>,
  // The place in the whole order where each band starts.
  starts: List<Int> = [0],
  pub readonly reversed: Int,
}

// Replaces `out` with up to `count` positions, from place `start` in the order.
pub fn Ordering.read(self, start: Size, count: Size, edit out: List<u32>) {
  out.clear()
  var band = @starts.partition_point(place => place <= start) - 1
  while out.size < count and band < @bands.size {
    out.extend(@bands[band][start + out.size - @starts[band]..].first_items(count - out.size))
    band += 1
  }

  // The next call is likely to go on from here.
  if @bands.get(band) is some(next) {
    for row in 0..min(next.size, count) by 16 { next.prefetch(row) }
  }
}

pub fn Ordering.order(take self) -> List<u32> {
  if @bands.size == 1 { @bands.remove(0) } else { @bands.flatten() }
}

pub type KeyBits = Int where 0 <= it <= 32
pub type BlockSize = Int where network.tile_size <= it <= 4096 and it.is_power_of_two()

// Returns the most bits that `count` keys can have at no extra cost. Few of such keys need be tied.
pub fn best_key_bits(count: Size) -> KeyBits {
  claim result >= 19

  if count <= 8192 { 32 - network.position_bits(count) } else { min(count.bit_width() + 9, 32) }
}

// Sorts keys that are below 2^bits. Only tests need to choose the size of a block.
pub fn sort(take keys: List<u32>, bits: KeyBits, block_size: BlockSize = 4096) -> Ordering {
  decreases (bits, 1)

  if is_short(keys.size, bits, block_size) { return sort_short(take keys) }

  sort_by(keys, bits, part => part.list(), block_size)
}

// Sorts items by keys that are below 2^bits. `keys_of` is asked for a few thousand at a time.
pub fn sort_by<T: Plain>(
  items: [T],
  bits: KeyBits,
  keys_of: pure fn([T]) -> List<u32>,
  block_size: BlockSize = 4096,
) -> Ordering {
  require items.size <= 1 << 32
  decreases (bits, 0)

  if is_short(items.size, bits, block_size) { return sort_short(keys_of(items)) }
  if bits == 0 or items.size <= 1 {
    return Ordering { bands: [List.filled_by(items.size, at => u32(at))], reversed: 0 }
  }

  // A block's words may have no room for the lowest bits of a key, so only its band sorts by those.
  shift = network.position_bits(block_size)
  dropped = max(bits + shift - 32, 0)

  // Each block records where each band starts, so the limit keeps that to a part of its size.
  sample_size = samples_per_band * min(items.size.ceil_div(block_size * 3 / 4), block_size / 8)
  stride = items.size / sample_size
  edges =
    choose_edges(keys_of(List.filled_by(sample_size, at => items[at * stride])), bits, dropped)

  blocks = parallel.filled_by(items.size.ceil_div(block_size), number => {
    Block.sort(keys_of(items[number * block_size..].first_items(block_size)), shift, dropped, edges)
  })

  var bands = parallel.filled_by(edges.size - 1, number => {
    edge = u32(edges[number])
    band_bits = bits_of_band(edges[number + 1] - edge, bits)
    var band = Band.join(blocks, number, edge, shift)
    if band_bits + shift > 32 {
      band.keys = keys_of(band.positions.map(at => items[at]))
      for edit key in band.keys { key -= edge }
    }

    // allow(deep-input): a band's keys have at least one bit less.
    band.sort(band_bits, block_size)
    band
  })

  reversed = blocks.sum(block => block.reversed) + bands.sum(band => band.reversed)
  var orders = List<List<u32>>(), starts = List<Int>(), placed = 0
  for band in take bands {
    starts.push(placed)
    placed += band.positions.size
    orders.push(take band.positions)
  }

  Ordering { bands: orders, starts, reversed }
}

// The sort ends because a band's keys have fewer bits than the whole list's, so that's checked.
fn bits_of_band(width: Int, whole_bits: KeyBits) -> KeyBits {
  require 0 < width <= (1 << whole_bits) / 2
  claim result < whole_bits

  (width - 1).bit_width()
}

fn is_short(count: Size, bits: KeyBits, block_size: BlockSize) -> Bool {
  count <= 4 * block_size and bits + network.position_bits(count) <= 32
}

simd fn sort_short(take keys: List<u32>) -> Ordering {
  require keys.size <= network.max_size

  count = keys.size
  shift = network.position_bits(count)
  reversed = sort_words(edit keys, 0, shift)
  unlabel(edit keys, shift)
  keys.truncate(count)
  Ordering { bands: [keys], reversed }
}

// Turns keys into padded words, and sorts them by all but the lowest `dropped` bits.
inline fn sort_words(edit keys: List<u32>, dropped: Int, shift: Int) -> Int {
  require keys.size <= network.max_size, 0 <= dropped < 32, 0 <= shift <= 16

  count = keys.size
  keys.grow_to(network.padded_size(count), 0)
  label(edit keys, dropped, shift)
  network.pad(edit keys, count, shift)
  network.sort(edit keys)
}

// Shifts keys up by `shift` bits to make room for their positions, and loses any that don't fit.
inline fn label(edit keys: [u32], dropped: Int, shift: Int) {
  require keys.size <= network.max_size, 0 <= dropped < 32, 0 <= shift < 32

  var at = 0
  while at + 16 <= keys.size {
    for k in 0..16 {
      keys[at + k] = (keys[at + k] >> dropped <<% shift) | (u32(at) + u32(k))
    }

    at += 16
  }
}

inline fn unlabel(edit words: [u32], shift: Int) {
  require 0 <= shift < 32

  var at = 0
  while at + 16 <= words.size {
    for k in 0..16 { words[at + k] &= (u32(1) << shift) - 1 }
    at += 16
  }
}

// Replaces each word with what the table has at its position. It's faster to do four in a step.
inline fn look_up(edit words: [u32], position_mask: u32, table: [u32]) {
  var at = 0
  while at + 4 <= words.size {
    for k in 0..4 { words[at + k] = table[words[at + k] & position_mask] }
    at += 4
  }

  for edit word in words[at..] { word = table[word & position_mask] }
}

// The keys' range is always cut into this many equal parts, so that each band is narrower than it.
const even_cuts = 32
const samples_per_band = 8

// Returns the key that starts each band, and then 2^bits. None has any of the `dropped` bits.
fn choose_edges(take sample: List<u32>, bits: KeyBits, dropped: Int) -> List<Int> {
  for edit key in sample { key >>= dropped }
  numbers.sort_u32s(edit sample)

  step = max((1 << bits) / even_cuts, 1)
  var edges = List.filled_by((1 << bits) / step + 1, at => at * step)
  for at in samples_per_band..sample.size by samples_per_band {
    key = Int(sample[at])
    edges.push(key << dropped)

    // A key that's this common gets a band to itself.
    if key == sample[at - samples_per_band] { edges.push((key + 1) << dropped) }
  }

  numbers.sort_ints(edit edges)
  edges.dedup()
  edges
}

// Words that are sorted by their keys, apart from the dropped bits. Each has as many of its key's
// *low* bits as fit, since its band says what the others are. They end in a row of padding.
type Block {
  words: List<u32>,
  // The number of keys that are below each edge.
  cuts: List<u16>,
  reversed: Int,
}

simd fn Block.sort(take keys: List<u32>, shift: Int, dropped: Int, edges: [Int]) -> Block {
  require keys.size <= 4096, 0 <= shift <= 16, 0 <= dropped <= 16

  count = keys.size
  var words = List<u32>()
  words.reserve_exact(network.padded_size(count) + 16)
  words.extend(keys)
  reversed = sort_words(edit words, dropped, shift)
  cuts = find_cuts(words[..count], edges, dropped, shift)
  if dropped > 0 {
    keys.grow_to(words.size, 0)
    label(edit keys, 0, shift)
    look_up(edit words, (u32(1) << shift) - 1, keys)
  }

  words.grow_by(16, 0)
  Block { words, cuts, reversed }
}

inline fn find_cuts(words: [u32], edges: [Int], dropped: Int, shift: Int) -> List<u16> {
  require 0 <= shift <= 16, 0 <= dropped <= 16

  var at = 0
  edges.map(edge => {
    limit = edge >> dropped << shift
    if at < words.size and words[at] < limit {
      while at + 64 < words.size and words[at + 64] < limit { at += 64 }
      highest = u32(limit - 1)
      at += words[at..].first_items(64).count(word => word <= highest)
    }

    u16(at)
  })
}

// The keys between two edges, measured from the first, and their positions among all the blocks.
// `reversed` counts the pairs that weren't reversed in a block, and whose lower key is here.
data Band { keys: List<u32>, positions: List<u32>, reversed: Int }

// Takes a band's keys from each block in turn. They're wrong if they don't fit in a block's word.
simd fn Band.join(blocks: [Block], number: Size, edge: u32, shift: Int) -> Band {
  require 0 <= shift <= 16

  // `higher` counts the keys that are in both an earlier block and a higher band.
  var pieces = List<Piece>(), count = 0, higher = 0, reversed = 0
  pieces.reserve(blocks.size)
  for at, block in blocks {
    (start, end) = (block.cuts[number], block.cuts[number + 1])
    if start < end {
      pieces.push(Piece { block: u32(at), start, end })
      for row in Int(start)..Int(end) by 16 { block.words.prefetch(row) }
      count += end - start
      reversed += (end - start) * higher
    }

    higher += (1 << shift) - end
  }

  // Whole rows are copied, so each piece overwrites what the last one copied too much.
  room = network.padded_size(count) + 16
  var keys = List.filled(room, u32(0)), positions = List.filled(room, u32(0)), filled: Size = 0
  for piece in pieces {
    (from, size) = (Int(piece.start), Int(piece.end - piece.start))
    rounded = (size + 15) / 16 * 16
    split_words(
      blocks[piece.block].words[from..from + rounded],
      shift,
      edge,
      piece.block << shift,
      edit keys[filled..filled + rounded],
      edit positions[filled..filled + rounded],
    )

    filled += size
  }

  keys.truncate(count)
  positions.truncate(count)
  Band { keys, positions, reversed }
}

// The words in `start..end` of a block.
data Piece { block: u32, start: u16, end: u16 }

inline fn split_words(
  words: [u32],
  shift: Int,
  edge: u32,
  block_start: u32,
  edit keys: [u32],
  edit positions: [u32],
) {
  require keys.size == words.size, positions.size == words.size, 0 <= shift <= 16

  var at = 0
  while at + 16 <= words.size {
    // A word lacks its key's high bits, so the subtraction is meant to wrap.
    for k in 0..16 { keys[at + k] = (words[at + k] -% (edge <<% shift)) >> shift }
    for k in 0..16 {
      positions[at + k] = block_start | (words[at + k] & ((u32(1) << shift) - 1))
    }

    at += 16
  }
}

// Puts the positions in order, and uses up the keys.
fn Band.sort(edit self, bits: KeyBits, block_size: BlockSize) {
  decreases (bits, 2)

  if @keys.is_empty() { return }

  sorted = sort(@keys.take(), bits, block_size)
  @reversed += sorted.reversed
  var order = sorted.order()
  look_up(edit order, u32.max_value(), @positions)
  @positions = order
}

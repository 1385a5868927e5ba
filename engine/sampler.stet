// Counts pairs as they go by in batches, and picks some of them without visiting the rest.

import random

// Picks one pair at random from each `gap` in a row, so a gap of 1 picks them all. It stops when it
// has no room left, and goes on counting.
pub unique type Sampler {
  pub readonly seen: Int = 0,
  pub readonly room: Size,
  gap: Gap,
  rng: random.Rng,
  next_pick: Int = 0,
  next_stretch: Int = 0,
}

pub type Gap = Int where it >= 1

pub fn Sampler.new(gap: Gap, room: Size, seed: u64) -> Sampler {
  var sampler = Sampler { room, gap, rng: random.new(seed) }
  sampler.choose_next()
  sampler
}

pub fn Sampler.counting_only() -> Sampler { Sampler.new(gap: 1, room: 0, seed: 0) }

// Says whether any of the next `count` pairs would be picked.
pub fn Sampler.wants_any(self, count: Int) -> Bool { @next_pick - @seen < count }

// Counts pairs of which none is wanted.
pub fn Sampler.skip(edit self, count: Int) {
  require not @wants_any(count)

  @seen += count
}

// Counts a batch of pairs, and calls `pick` with the place in the batch of each one that's picked.
pub inline fn Sampler.offer(edit self, count: Int, pick: fn(Int)) {
  while @wants_any(count) {
    pick(@next_pick - @seen)
    @room -= 1
    @choose_next()
  }

  @seen += count
}

fn Sampler.choose_next(edit self) {
  if @room == 0 {
    @next_pick = Int.max_value()
  } else {
    @next_pick = @next_stretch + if @gap == 1 { 0 } else { @rng.below(@gap) }
    @next_stretch += @gap
  }
}

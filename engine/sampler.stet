// Counts pairs as they go by in batches, and picks some of them without visiting the rest.

import random

// Picks one pair at random from each `gap` in a row, so a gap of 1 picks them all. It stops when it
// has no room left, and goes on counting.
pub unique type Sampler {
  pub readonly seen: Int = 0,
  pub readonly room: Size,
  pub readonly next_pick: Int = 0,
  gap: Gap,
  rng: random.Rng,
  next_stretch: Int = 0,
}
  claim 0 <= @seen <= @next_pick
  claim if @room == 0 { @next_pick == Int.max_value() }
  claim @next_pick < @next_stretch or @next_pick == Int.max_value()

pub type Gap = Int where it >= 1

// It's the sampler `before`, after counting `count` more pairs and picking `picks` of them.
pub spec fn Sampler.follows(self, before: Sampler, count: Int, picks: Int) -> Bool {
  @seen == before.seen + count
    and @room == before.room - picks
    and picks >= 0
    and (picks > 0 or @next_pick == before.next_pick)
}

// Counting this many more pairs wouldn't overflow.
pub spec fn Sampler.can_count(self, count: Int) -> Bool { @seen + count <= Int.max_value() }

pub fn Sampler.new(gap: Gap, room: Size, seed: u64) -> Sampler {
  claim result.seen == 0 and result.room == room and (room == 0 or result.next_pick < gap)

  var rng = random.new(seed)
  next_pick = choose(0, gap, room, edit rng)
  Sampler { room, next_pick, gap, rng, next_stretch: gap }
}

pub fn Sampler.counting_only() -> Sampler { Sampler.new(gap: 1, room: 0, seed: 0) }

// Says whether any of the next `count` pairs would be picked.
pub fn Sampler.wants_any(self, count: Int) -> Bool { @next_pick - @seen < count }

// Picks the pair that it wants next, and returns its place among those that it hasn't counted.
internal fn Sampler.pick(edit self) -> Int {
  proved require @next_pick < Int.max_value()
  claim result == old @next_pick - @seen
  claim @follows(old self, 0, 1) and @next_pick > old @next_pick

  place = @next_pick - @seen
  @room -= 1
  @next_pick = choose(@next_stretch, @gap, @room, edit @rng)
  @next_stretch = @next_stretch.saturating_add(@gap)
  place
}

// Counts pairs of which no more are wanted.
pub fn Sampler.skip(edit self, count: Int) {
  require count >= 0, not @wants_any(count)
  claim @follows(old self, count, 0)

  @seen += count
}

// Returns a pair of the stretch that begins at `start`. If there's no room, or the stretch is past
// any that can be counted, it's `Int.max_value()`, which never comes.
inline fn choose(start: Int, gap: Gap, room: Size, edit rng: random.Rng) -> Int {
  if room == 0 {
    Int.max_value()
  } else if gap == 1 {
    start
  } else {
    start.saturating_add(rng.below(gap))
  }
}

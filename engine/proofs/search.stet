// The terms and lemmas of the proof that the thorough search ends, with the right slope.

part of search

// Only the order of its sample has changed.
spec fn Search.is_reordered(self, before: Search) -> Bool {
  @slopes() == before.slopes()
    and @low == before.low
    and @high == before.high
    and @sweep.at == before.sweep.at
    and @room == before.room
    and @sample.size == before.sample.size
}

// The two ends are in order and have their ranks, and the high one is a slope unless it's the top.
spec fn is_range(slopes: [Slope], low: Trial, high: Trial) -> Bool {
  are_finite(slopes)
    and low.is_ranked(slopes)
    and high.is_ranked(slopes)
    and low.slope.lies_below(high.slope)
    and 0 <= low.ranks.start <= low.ranks.end <= high.ranks.start <= high.ranks.end <= slopes.size
    and (high.ranks.start < high.ranks.end or high.ranks.end == slopes.size)
}

spec fn is_in_range(slope: Slope, slopes: [Slope], low: Slope, high: Slope) -> Bool {
  slope.run > 0 and slopes.count_of(slope) > 0 and low.lies_below(slope) and slope.lies_below(high)
}

spec fn is_sample(sample: [Slope], slopes: [Slope], low: Slope, high: Slope) -> Bool {
  is_drawn_from(sample, slopes) and every slope in sample { is_in_range(slope, slopes, low, high) }
}

proof fn starts_with_all(slopes: [Slope], sample: [Slope], low: Trial, high: Trial) {
  require are_finite(slopes),
    low.is_ranked(slopes),
    low.slope == straight_down,
    high.slope == straight_up
  require high.ranks.start == slopes.size, high.ranks.end == slopes.size
  require every slope: Slope { sample.count_of(slope) <= slopes.count_of(slope) }
  claim is_range(slopes, low, high)
    and is_sample(sample, slopes, low.slope, high.slope)
    and low.ranks.start == 0

  ranks.ranks_of_verticals(slopes)
}

proof fn ends_have_their_ranks(slopes: [Slope], low: Trial, high: Trial) {
  require is_range(slopes, low, high)
  claim low.ranks.start == low.ranks.end or low.slope.run > 0
  claim high.ranks.start == high.ranks.end or high.slope.run > 0

  ranks.ranks_of_verticals(slopes)
}

// A sample that's as large as the range is all of it.
proof fn whole_range_is_listed(
  sample: [Slope],
  slopes: [Slope],
  low: Trial,
  high: Trial,
  found: Slope,
) {
  require is_range(slopes, low, high), is_sample(sample, slopes, low.slope, high.slope)
  require sample.size == high.ranks.start - low.ranks.end,
    is_in_range(found, slopes, low.slope, high.slope)
  claim count_below(slopes, found) == low.ranks.end + count_below(sample, found)
  claim count_up_to(slopes, found) == low.ranks.end + count_up_to(sample, found)

  ranks.ranks_between(slopes, low.slope, found)
  ranks.ranks_between(slopes, found, high.slope)
  ranks.ranks_of_equals(slopes, found)
  sample_has_three_parts(sample, slopes, low.slope, high.slope, found)
  counting.drawn_count(sample, slopes, slope => is_between(slope, low.slope, found))
  counting.drawn_count(sample, slopes, slope => is_between(slope, found, high.slope))
  counting.drawn_count(
    sample,
    slopes,
    slope => not slope.lies_below(found) and not found.lies_below(slope),
  )
}

proof fn sample_has_three_parts(
  sample: [Slope],
  slopes: [Slope],
  low: Slope,
  high: Slope,
  found: Slope,
) {
  require is_sample(sample, slopes, low, high)
  claim count_between(sample, low, found) == count_below(sample, found)
  claim count_between(sample, found, high) == sample.size - count_up_to(sample, found)

  prove every slope in sample { not slope.lies_below(low) and not high.lies_below(slope) }
}

// A move from one end of the range to this trial stays within the range.
spec fn is_in_reach(trial: Slope, slopes: [Slope], low: Slope, high: Slope, from: Slope) -> Bool {
  (from == low and (trial == high or is_in_range(trial, slopes, low, high)))
    or (from == high and (trial == low or is_in_range(trial, slopes, low, high)))
}

proof fn trial_is_in_reach(slopes: [Slope], low: Trial, high: Trial, from: Slope, trial: Slope) {
  require is_range(slopes, low, high), is_in_reach(trial, slopes, low.slope, high.slope, from)
  claim if trial == low.slope or trial == high.slope {
    count_between(slopes, from, trial) == high.ranks.start - low.ranks.end
      and not is_in_range(trial, slopes, low.slope, high.slope)
  }

  ranks.ranks_between(slopes, low.slope, high.slope)
}

proof fn crossed_slopes_are_in_range(
  sample: [Slope],
  was: [Slope],
  slopes: [Slope],
  low: Slope,
  high: Slope,
  from: Slope,
  trial: Slope,
) {
  require are_finite(slopes),
    low.is_trial(),
    high.is_trial(),
    low.lies_below(high),
    is_sample(was, slopes, low, high)
  require is_in_reach(trial, slopes, low, high, from), was.is_empty() or identical(sample, was)
  require every slope: Slope {
    sample.count_of(slope) <= was.count_of(slope) + copies_between(slopes, slope, from, trial)
  }

  claim is_sample(sample, slopes, low, high)

  if was.is_empty() {
    prove every slope in sample {
      sample.count_of(slope) <= slopes.count_of(slope) and is_in_range(slope, slopes, low, high)
    } by {
      prove sample.count_of(slope) > 0
      prove slope.run > 0 and is_between(slope, from, trial)
    }
  }
}

proof fn range_narrows(slopes: [Slope], low: Trial, high: Trial, at: Trial) {
  require is_range(slopes, low, high), at.is_ranked(slopes)
  claim if is_in_range(at.slope, slopes, low.slope, high.slope) {
    low.ranks.end <= at.ranks.start < at.ranks.end <= high.ranks.start
  }

  if is_in_range(at.slope, slopes, low.slope, high.slope) {
    trial = at.slope
    ranks.ranks_between(slopes, low.slope, trial)
    ranks.ranks_between(slopes, trial, high.slope)
    ranks.ranks_of_equals(slopes, trial)
  }
}

proof fn lower_part_is_kept(
  kept: [Slope],
  sample: [Slope],
  slopes: [Slope],
  low: Slope,
  high: Slope,
  trial: Slope,
) {
  require is_sample(sample, slopes, low, high),
    trial.is_trial(),
    identical(kept, sample.filter(slope => slope.is_below(trial)))
  claim is_sample(kept, slopes, low, trial) and (trial != high or kept.size == sample.size)
}

proof fn upper_part_is_kept(
  kept: [Slope],
  sample: [Slope],
  slopes: [Slope],
  low: Slope,
  high: Slope,
  trial: Slope,
) {
  require is_sample(sample, slopes, low, high),
    trial.is_trial(),
    identical(kept, sample.filter(slope => trial.is_below(slope)))
  claim is_sample(kept, slopes, trial, high) and (trial != low or kept.size == sample.size)
}

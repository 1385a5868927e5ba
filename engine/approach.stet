// Closes in on two ranks, from a guess at their steepness.
//
// A sort under the guess says how many pairs it's off by. If that's few enough, a window of slopes
// is listed where the ranks should be. Each sort or window that misses improves the guess.

import ./aim { Aim }
import ./budget { Budget, cost_of_sort, likely_cost_of_window }
import ./neighbors { Window }
import ./ordering { Ordering }
import ./series { Series }
import ./slope { Slope }
import ./span { Span }
import ./tilt { Side, Tilt, count_noise, reversed_without_slope }
import ./window { Shortlist, window_around }

// The first sort or the second nearly always does it.
const max_sorts = 10
const max_windows_per_sort = 3

type Approach {
  series: read Series,
  side: Side,
  ranks: Span,
  aim: Aim,
  // The number of steeper pairs that the last sort or window had too few of.
  shortfall: F64 = 0.0,
  // Each window that misses makes the next ones wider, by doubling this.
  caution: F64 = 1.0,
}

type Outcome = found(Slope, Slope) | sort_again | give_up

// Returns the slopes at the two ends of `ranks`, which count from the steepest.
pub fn close_in(
  series: Series,
  side: Side,
  ranks: Span,
  guess: Aim,
  edit budget: Budget,
) -> (Slope, Slope)? {
  var approach = Approach { series, side, ranks, aim: guess }
  for _ in 0..max_sorts {
    if budget.is_spent() { break }

    (tilt, sorted) = approach.sort(edit budget)
    match approach.try_windows(tilt, sorted, edit budget) {
      :found(steeper, other) => return (steeper, other)
      :sort_again => {}
      :give_up => break
    }
  }

  none
}

// Sorts the points under the guess, and learns from the count.
fn Approach.sort(edit self, edit budget: Budget) -> (Tilt, Ordering) {
  budget.pay(cost_of_sort(@series.points.size))
  tilt = Tilt.new(@series, @side, @aim.steepness)
  sorted = tilt.sort(@series.points)
  @learn(F64(@ranks.start - (sorted.reversed - reversed_without_slope(@series, @side))))
  (tilt, sorted)
}

// Lists windows from one sort, until one has the ranks.
fn Approach.try_windows(edit self, tilt: Tilt, sorted: Ordering, edit budget: Budget) -> Outcome {
  for attempt in 0..max_windows_per_sort {
    if budget.is_spent() { return :give_up }
    if @is_worth_sorting() { break }

    // If even a sort's first window is too crowded, a better aim is unlikely to help.
    is_first = attempt == 0
    shortlist = Shortlist.new(@series, tilt, sorted, @next_window(), edit budget)
      else return if is_first { :give_up } else { :sort_again }

    if shortlist.find(@series, @ranks.start, @ranks.end - 1) is some((steeper, other)) {
      return :found(steeper, other)
    }

    @learn_from_miss(shortlist, is_first)
  }

  :sort_again
}

// Says whether another sort would cost less than the way to a window and the pairs in it.
fn Approach.is_worth_sorting(self) -> Bool {
  likely_cost_of_window(@shortfall.abs(), @margin()) > cost_of_sort(@series.points.size)
}

fn Approach.next_window(self) -> Window {
  window_around(@aim.steepness, @caution * @margin() / @aim.density)
}

// Returns the number of pairs to list on each side of the guess. That allows for a wrong density,
// for chance in the pairs on the way, for noise in the count, and for a few more.
fn Approach.margin(self) -> F64 {
  distance = @shortfall.abs()
  1.5 * @aim.doubt * distance + 3.0 * distance.sqrt() + count_noise(@series) + 8.0
}

fn Approach.learn_from_miss(edit self, shortlist: Shortlist, is_first: Bool) {
  miss = F64(@ranks.start - shortlist.steeper - shortlist.size() / 2)

  // A sort's count is rough where many keys are tied. A first window that misses by more than the
  // sort did shows that, and says nothing about the density.
  if is_first and miss.abs() > @shortfall.abs() { @aim.forget_trials() }
  @learn(miss)
  @caution *= 2.0
}

fn Approach.learn(edit self, shortfall: F64) {
  @shortfall = shortfall
  @aim.correct(shortfall, count_noise(@series))
}

// What the quick search's work costs, and how much of it one call may do.
//
// Every cost was measured, and is in about nanoseconds of one core. They only decide what to try
// next, so a wrong one can slow a call but can't change its answer.

// What's left of the time that the thorough search would take. The quick search starts nothing new
// once that's spent, so a call in which it keeps missing isn't much slower than that search alone.
pub type Budget { pub readonly left: F64 }

pub fn Budget.new(points: Size) -> Budget { Budget { left: cost_of_thorough_search(points) } }

pub fn Budget.pay(edit self, cost: F64) { @left -= cost }

pub fn Budget.is_spent(self) -> Bool { @left <= 0.0 }

fn cost_of_thorough_search(points: Size) -> F64 { 300.0 * F64(points) + 10_000.0 }

// A short list costs less for each point.
pub fn cost_of_sort(points: Size) -> F64 {
  (if points <= 8192 { 4.0 } else { 10.0 }) * F64(points) + 1000.0
}

// To fetch a point, and measure its height at each end of a window.
const cost_per_point = 3.0

// To compare a row of 16 points with another row.
const cost_per_comparison = 2.0

// To list a pair that the floats left in doubt, and judge it by its exact times and prices.
const cost_per_close_pair = 25.0

// Returns what a window did cost, from the work that it took.
pub fn cost_of_window(points: Int, comparisons: Int, close_pairs: Int) -> F64 {
  cost_per_point * F64(points)
    + cost_per_comparison * F64(comparisons)
    + cost_per_close_pair * F64(close_pairs)
}

// To count a pair that changes places on the way from a sort to a window.
const cost_per_crossed_pair = 2.5

// For each pair of a window's margin, of which it has one on each side.
const cost_per_margin_pair = 30.0

// Returns what a window is likely to cost, if it's `crossed` pairs from the sort and has `margin`
// pairs on each side of its middle. That leaves out its points, which cost the same for any window.
pub fn likely_cost_of_window(crossed: F64, margin: F64) -> F64 {
  cost_per_crossed_pair * crossed + cost_per_margin_pair * margin
}

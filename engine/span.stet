// A range of ranks, or of positions in a list.

// The numbers in `start..end`.
pub data Span { start: Int, end: Int }

pub fn Span.has(self, number: Int) -> Bool { @start <= number < @end }

// The plain version, written from SPEC.md: list every pairwise slope, and sort them. It shares no
// code with the package, and gives its fractions as text.

import big { Integer }

data Ratio { rise: Integer, run: Integer }

pub type Pairs { pub sorted: List<Ratio>, pub same_time: Int }

// Each quote is a time and a price.
pub fn all_pairs(quotes: [(Int, Int)]) -> Pairs {
  var slopes = List<Ratio>(), same_time = 0
  for at, a in quotes {
    for b in quotes[..at] {
      if a.0 == b.0 {
        same_time += 1
      } else {
        (early, late) = if a.0 < b.0 { (a, b) } else { (b, a) }
        slopes.push(Ratio {
          rise: Integer.from_int(late.1).sub_int(early.1),
          run: Integer.from_int(late.0).sub_int(early.0),
        })
      }
    }
  }

  slopes.sort_with((a, b) => a.rise.mul(b.run).compare(b.rise.mul(a.run)) < 0)
  Pairs { sorted: slopes, same_time }
}

pub fn Pairs.at_rank(self, rank: Int) -> Text { reduced(@sorted[rank]) }

pub fn Pairs.median(self) -> Text? {
  if @sorted.is_empty() { return none }

  (a, b) = (@sorted[(@sorted.size - 1) / 2], @sorted[@sorted.size / 2])
  reduced(Ratio { rise: a.rise.mul(b.run).add(b.rise.mul(a.run)), run: a.run.mul(b.run).shl(1) })
}

fn reduced(ratio: Ratio) -> Text {
  common = ratio.rise.magnitude.gcd(ratio.run.magnitude).to_integer()
  rise = ratio.rise.div_rem_floor(common) else panic("the run isn't zero")
  run = ratio.run.div_rem_floor(common) else panic("the run isn't zero")
  "{rise.quotient}/{run.quotient}".trim_suffix("/1")
}

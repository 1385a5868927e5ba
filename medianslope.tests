import random
import ./checks/inputs/spiked { Spiked }
import ./markets { QuickMarket }
import ./plain

fn observed(quotes: [(Int, Int)]) -> List<Observation> {
  quotes.map(((time, price)) => Observation { time, price })
}

fn counts(quotes: [(Int, Int)]) -> (Int, Int) {
  slopes = Slopes.new(observed(quotes))
  (slopes.count(), slopes.same_time_pairs())
}

test counts {
  []                                       => (0, 0)
  [(1, 5)]                                 => (0, 0)
  [(1, 5), (2, 5)]                         => (1, 0)
  [(1, 5), (1, 6), (1, 5)]                 => (0, 3)
  [(2, 5), (1, 6), (2, 7), (1, 6), (3, 0)] => (8, 2)
}

fn median_text(quotes: [(Int, Int)]) -> Text? {
  Slopes.new(observed(quotes)).median().map(median => "{median}")
}

test median_text {
  []                       => none
  [(1, 5)]                 => none
  [(1, 5), (1, 6)]         => none
  [(4, 1), (0, 7)]         => "-3/2"
  [(0, 0), (1, 1), (3, 2)] => "2/3"
  [(0, 0), (2, 1), (2, 2)] => "3/4"
  [(0, 10), (1, 12), (2, 9999), (3, 16), (4, 18)] => "2"
}

test "the steepest and shallowest slopes of Ints are exact" {
  (least, most) = (Int.min_value(), Int.max_value())
  expect median_text([(0, most), (1, least)]) == "-18446744073709551615"
  expect median_text([(least, 0), (most, 1)]) == "1/18446744073709551615"
}

test "there's no slope outside the ranks" {
  slopes = Slopes.new(observed([(0, 0), (1, 1), (3, 2)]))
  expect slopes.at_rank(each(Int.min_value(), -1, 3, Int.max_value())) is none
}

// Compares the counts, the median and a spread of ranks with those of the plain version.
fn expect_plain_answers(quotes: [(Int, Int)], seed: Int) {
  expected = plain.all_pairs(quotes)
  slopes = Slopes.new(observed(quotes))
  expect slopes.count() == expected.sorted.size
  expect slopes.same_time_pairs() == expected.same_time
  expect slopes.median(seed).map(median => "{median}") == expected.median()
  if expected.sorted.is_empty() { return }

  for eighth in 0..=8 {
    rank = (expected.sorted.size - 1) * eighth / 8
    expect slopes.at_rank(rank, seed).map(found => "{found}") == expected.at_rank(rank)
  }
}

test "it agrees with sorting every slope" (quotes: List<(Int, Int)>, seed: Int) {
  expect_plain_answers(quotes, seed)
}

// Small markets to compare with the plain version, most with heavy ties or extreme Ints.
type AwkwardMarket =
  | scattered
  | wild
  | few_prices
  | few_times
  | straight
  | nearly_straight
  | huge
  | ends

fn quote(market: AwkwardMarket, at: Int, edit rng: random.Rng) -> (Int, Int) {
  ends = [Int.min_value(), Int.min_value() + 1, -1, 0, Int.max_value() - 1, Int.max_value()]
  match market {
    :scattered => (rng.below(1000), rng.below(1000))
    :wild => (at, if rng.below(8) == 0 { ends[rng.below(6)] } else { 3 * at + rng.below(20) })
    :few_prices => (at, rng.below(2))
    :few_times => (rng.below(3), rng.below(30))
    :straight => (3 * at, -7 * at)
    :nearly_straight => ((at << 56) + rng.below(3), (at << 55) + rng.below(3))
    :huge => (Int.wrap(rng.next()), Int.wrap(rng.next()))
    :ends => (ends[rng.below(6)], ends[rng.below(6)])
  }
}

test "it agrees in each kind of market, with too many slopes to list at once" (seed: Int) {
  set_time_limit(120s)
  market = each(AwkwardMarket.all)
  var rng = random.new(seed)
  size = 30 + rng.below(50)
  expect_plain_answers(List.filled_by(size, at => quote(market, at, edit rng)), seed)
}

fn quotes_of(market: QuickMarket, count: Size, seed: Int) -> List<(Int, Int)> {
  var rng = random.new(seed)
  market.observations(count, edit rng).map(point => (point.time, point.price))
}

test "it agrees in the markets that the quick search is for" (seed: Int) {
  set_time_limit(120s)
  expect_plain_answers(quotes_of(each(QuickMarket.all), 16 + seed.floor_mod(50), seed), seed)
}

test "it agrees for a quiet instrument, which has enough quotes to be sketched" {
  set_time_limit(120s)
  expect_plain_answers(quotes_of(each(QuickMarket.ticks, QuickMarket.bursts), 420, 1), 0)
}

test "the middle two slopes can each be in a large tie" (seed: Int) {
  // Half of the slopes are 0, and the other half are 1.
  quotes = List.filled(30, (0, 0)) + List.filled(20, (1, 0)) + List.filled(20, (1, 1))
  expect Slopes.new(observed(quotes)).median(seed).map(median => "{median}") == "1/2"
}

test "neither the seed nor the order of the quotes changes an answer" (
  market: AwkwardMarket,
  seed: Int,
) {
  var rng = random.new(seed)
  var quotes = List.filled_by(120, at => quote(market, at, edit rng))
  slopes = Slopes.new(observed(quotes))
  rng.shuffle(edit quotes)
  shuffled = Slopes.new(observed(quotes))
  rank = rng.below(slopes.count())
  expect shuffled.median(seed) == slopes.median()
  expect shuffled.at_rank(rank, seed) == slopes.at_rank(rank)
  expect shuffled.trend_line(seed) == slopes.trend_line()
}

test "a slope of 0 isn't mistaken for one that's nearly 0" {
  set_time_limit(120s)
  var rng = random.new(each(0..40))
  points = Spiked { spike_bits: (24, 31), last_time_bits: (44, 50) }.observations(edit rng)
  falling = points.sum(a => points.count(b => a.time < b.time and a.price > b.price))
  expect Slopes.new(points).at_rank(falling).map(found => "{found}") == "0"
}

fn decimal_text(rise: Int, run: Int, places: Int) -> Text? {
  slope = Slopes.new(observed([(0, 0), (run, rise)])).median() else panic("the times differ")
  slope.to_decimal(places)
}

test decimal_text {
  1, 8, 2               => "0.12"
  3, 8, 2               => "0.38"
  -3, 8, 2              => "-0.38"
  -1, 1000, 2           => "0.00"
  -1, 200, 2            => "0.00"
  -1, 199, 2            => "-0.01"
  9999, 1000, 2         => "10.00"
  -5, 2, 0              => "-2"
  -7, 2, 0              => "-4"
  -1, 2, 0              => "0"
  0, 1, 3               => "0.000"
  1, 3, 20              => "0.33333333333333333333"
  1, 3, -1              => none
  1, 3, 101             => none
  1, 3, Int.min_value() => none
  1, 3, Int.max_value() => none
}

expect decimal_text(-2, 3, 100) == "-0.{"6".repeat(99)}7"

fn fitted(quotes: [(Int, Int)], seed: Int = 0) -> TrendLine? {
  Slopes.new(observed(quotes)).trend_line(seed)
}

fn summary(line: TrendLine) -> Text { "{line.slope}, {line.intercept}, {line.scatter}" }

fn line_text(quotes: [(Int, Int)]) -> Text? { fitted(quotes).map(summary) }

const one_wild = [(0, 10000), (2, 10003), (2, 10004), (5, 100080), (7, 10010), (9, 10014)]
const mirrored = [(0, 100), (0, -100), (1, 230), (1, -230), (2, 100), (2, -100)]

const pegged = [
  (0, 100),
  (1, 100),
  (2, 101),
  (3, 100),
  (4, 93),
  (5, 100),
  (6, 107),
  (7, 100),
  (8, 100),
]

test line_text {
  one_wild                 => "55/36, 80001/8, 1/2"
  pegged                   => "0, 100, 0"
  mirrored                 => "0, 0, 100"
  []                       => none
  [(3, 5)]                 => none
  [(3, 5), (3, 9), (3, 7)] => none
}

test "a line gives exact prices, changes and residuals" {
  line = fitted(one_wild) else panic("the times differ")
  expect observed(one_wild).map(point => "{line.residual(point)}").join(" ")
    == "-1/8 -13/72 59/72 6485201/72 -59/72 1/8"
  expect "{line.price_at(10)}" == "721109/72"
  expect line.price_at(10).to_decimal(2) == "10015.40"
  expect "{line.change_over(60)}" == "275/3"
  expect "{line.change_over(-36)}" == "-55"
}

test "the steepest line is exact at the farthest time" {
  (least, most) = (Int.min_value(), Int.max_value())
  line = fitted([(most - 1, least), (most, most)]) else panic("the times differ")
  expect summary(line) == "18446744073709551615, -170141183460469231694793815568465002498, 0"

  price = line.price_at(least)
  expect "{price}" == "-340282366920938463417257747247494332418"
  expect price.to_decimal(1) == "-340282366920938463417257747247494332418.0"
  expect price.to_float() == -(2.0.powi(128))
}

// Compares the line of `quotes` with the plain version's, at those quotes and at `others`.
fn expect_plain_line(quotes: [(Int, Int)], others: [(Int, Int)], seed: Int) {
  found = fitted(quotes, seed)
  expected = plain.trend_line(quotes) else {
    expect found is none
    return
  }

  line = found else panic("the plain version has a line")
  expect summary(line) == expected.summary()
  for (time, price) in quotes + others {
    expect "{line.price_at(time)}" == expected.price_at(time)
    expect "{line.change_over(time)}" == expected.change_over(time)
    expect "{line.residual(Observation { time, price })}" == expected.residual((time, price))
  }
}

test "the line agrees with the plain version's" (
  quotes: List<(Int, Int)>,
  other: (Int, Int),
  seed: Int,
) {
  expect_plain_line(quotes, [other], seed)
}

test "the line agrees in each kind of market" (seed: Int) {
  set_time_limit(120s)
  market = each(AwkwardMarket.all)
  var rng = random.new(seed)
  size = 2 + rng.below(24)
  quotes = List.filled_by(size + 4, at => quote(market, at, edit rng))
  expect_plain_line(quotes[..size], quotes[size..], seed)
}

type Multiple = Decimal(2)
type FineMultiple = Decimal(18)

// Screens `quotes` against the line of `history`, and lists each wild one as "position: residual".
fn screened<M: Decimal>(
  history: [(Int, Int)],
  quotes: [(Int, Int)],
  multiple: M,
  floor: Int,
) -> Text? {
  line = fitted(history) else panic("the times differ")
  points = observed(quotes)
  wild = try line.wild_quotes(points, multiple, floor)
  expect wild.all(found => found.observation == points[found.position])
  wild.map(found => "{found.position}: {found.residual}").join(", ")
}

fn wild_text(history: [(Int, Int)], quotes: [(Int, Int)], multiple: Multiple, floor: Int) -> Text? {
  screened(history, quotes, multiple, floor)
}

const later = [(12, 10018), (11, 0), (10, 10019), (11, 0)]

test wild_text {
  one_wild, one_wild, 4.5, 0            => "3: 6485201/72"
  one_wild, one_wild.reversed(), 4.5, 0 => "2: 6485201/72"
  one_wild, one_wild, 1, 0              => "3: 6485201/72, 2: 59/72, 4: -59/72"
  one_wild, later, 4.5, 0               => "1: -721219/72, 3: -721219/72, 2: 259/72"
  one_wild, [], 4.5, 0                  => ""
  one_wild, later, -0.5, 0              => none
  one_wild, later, 4.5, -1              => none
  one_wild, [], -0.5, 0                 => none
  one_wild, [], 4.5, -1                 => none
  pegged, pegged, 5, 0                  => "4: -7, 6: 7, 2: 1"
  pegged, pegged, 5, 1                  => "4: -7, 6: 7"
  pegged, pegged, 5, 7                  => ""
  pegged, pegged, -0.01, 0              => none
  mirrored, mirrored, 2.3, 0            => ""
  mirrored, mirrored, 2.29, 0           => "2: 230, 3: -230"
}

test "the floor is 0 unless it's given" {
  line = fitted(one_wild) else panic("the times differ")
  expect line.wild_quotes(observed(one_wild), Multiple(0))?.size == 6
}

test "the last place of a multiple counts" {
  expect screened(mirrored, mirrored, FineMultiple(2.3), 0) == ""
  expect screened(mirrored, mirrored, FineMultiple(2.299999999999999999), 0) == "2: 230, 3: -230"
}

test "a quote can pass the highest floor by less than 1 in 2^63" {
  (least, most) = (Int.min_value(), Int.max_value())
  quotes = [(least, most), (least + 1, most), (least, -most), (least + 1, -most)]
  expect wild_text([(least, 0), (most, 1)], quotes, Multiple.units(most), most)
    == "3: -170141183460469231704017187605319778306/18446744073709551615"
}

test "the wild quotes agree with the plain version's" (
  history: List<(Int, Int)>,
  others: List<(Int, Int)>,
  multiple: Multiple,
  floor: Int,
) {
  expected = plain.trend_line(history) else return
  quotes = history + others
  expect wild_text(history, quotes, multiple, floor)
    == expected.wild_quotes(quotes, multiple.units, floor)
}

test "the wild quotes agree in each kind of market" (seed: Int) {
  set_time_limit(120s)
  market = each(AwkwardMarket.all)
  var rng = random.new(seed)
  size = 2 + rng.below(16)
  quotes = List.filled_by(size + 8, at => quote(market, at, edit rng))
  expected = plain.trend_line(quotes[..size]) else return

  // With a multiple of 1 and an odd size, some quote is right on the limit.
  for (hundredths, floor) in [(100, 0), (0, rng.below(3)), (rng.below(300), rng.below(12))] {
    expect wild_text(quotes[..size], quotes, Multiple.units(hundredths), floor)
      == expected.wild_quotes(quotes, hundredths, floor)
  }
}

// Lists the pairs of a rank, and checks their count.
fn listed_pairs(quotes: [(Int, Int)], rank: Int, seed: Int) -> List<((Int, Int), (Int, Int))>? {
  pairs = try Slopes.new(observed(quotes)).pairs_at_rank(rank, seed)
  listed = pairs.iter().map(pair => {
    ((pair.earlier.time, pair.earlier.price), (pair.later.time, pair.later.price))
  })

  expect pairs.count() == listed.size
  listed
}

fn pairs_text(quotes: [(Int, Int)], rank: Int) -> Text? {
  listed = try listed_pairs(quotes, rank, 0)
  listed.map(((first, second)) => "{first} to {second}").join(", ")
}

test pairs_text {
  one_wild, 13                          => "(2, 10003) to (5, 100080)"
  one_wild, 0                           => "(5, 100080) to (7, 10010)"
  one_wild, 4                           => "(0, 10000) to (7, 10010), (2, 10004) to (9, 10014)"
  one_wild, 5                           => "(0, 10000) to (7, 10010), (2, 10004) to (9, 10014)"
  [(0, 10), (0, 7), (2, 11), (2, 8)], 1 => "(0, 7) to (2, 8), (0, 10) to (2, 11)"
  one_wild, -1                          => none
  one_wild, 14                          => none
  one_wild, Int.min_value()             => none
  one_wild, Int.max_value()             => none
  [], 0                                 => none
  [(3, 5), (3, 9), (3, 7)], 0           => none
}

test "ranks that have one slope give the same pairs, from every line of that slope" {
  expect pairs_text([(4, 3), (0, 0), (2, 4), (3, 1), (1, 2)], each(6..10))
    == "(0, 0) to (1, 2), (0, 0) to (2, 4), (1, 2) to (2, 4), (3, 1) to (4, 3)"
}

test "a repeated observation makes its pairs once for each copy" {
  expect pairs_text([(0, 5), (1, 6), (0, 5), (3, 8), (4, 0)], 4)
    == "(0, 5) to (1, 6), (0, 5) to (1, 6), (0, 5) to (3, 8), (0, 5) to (3, 8), (1, 6) to (3, 8)"
}

test "the pairs can be gone through again, and an iterator stays at its end" {
  pairs = Slopes.new(observed(one_wild)).pairs_at_rank(4) else panic("there are 14 slopes")
  var iter = pairs.iter()
  expect iter.next()?.later.time == 7 and iter.next()?.later.time == 9
  expect iter.next() is none and iter.next() is none
  expect pairs.count() == 2 and pairs.iter().count() == 2
}

type Small = Int where -2 <= it <= 2

test "the pairs agree with the plain version's" (quotes: List<(Int, Int)>, rank: Int, seed: Int) {
  near = rank.floor_mod(Slopes.new(observed(quotes)).count() + 2) - 1
  expect listed_pairs(quotes, near, seed) == plain.pairs_at_rank(quotes, near)
}

test "the pairs agree on a grid that's full of repeats" (grid: List<(Small, Small)>, rank: Int) {
  quotes = grid.map(((time, price)) => (Int(time), Int(price)))
  near = rank.floor_mod(Slopes.new(observed(quotes)).count() + 1)
  expect listed_pairs(quotes, near, 0) == plain.pairs_at_rank(quotes, near)
}

fn expect_plain_pairs(quotes: [(Int, Int)], seed: Int) {
  count = Slopes.new(observed(quotes)).count()
  for rank in [0, seed.floor_mod(count + 1), count - 1] {
    expect listed_pairs(quotes, rank, seed) == plain.pairs_at_rank(quotes, rank)
  }
}

test "the pairs agree in each kind of market" (seed: Int) {
  set_time_limit(120s)
  market = each(AwkwardMarket.all)
  var rng = random.new(seed)
  size = 2 + rng.below(30)
  expect_plain_pairs(List.filled_by(size, at => quote(market, at, edit rng)), seed)
}

test "the pairs agree in the markets that the quick search is for" (seed: Int) {
  set_time_limit(120s)
  expect_plain_pairs(quotes_of(each(QuickMarket.all), 16 + seed.floor_mod(20), seed), seed)
}

fn rank_text(quotes: [(Int, Int)], rank: Int, seed: Int = 0) -> Text? {
  Slopes.new(observed(quotes)).at_rank(rank, seed).map(found => "{found}")
}

const below_zero = [(-6, 11), (-4, 4), (-3, -37), (-1, -3), (0, -8), (2, -13)]

test "times and prices can be negative" {
  expect counts(below_zero) == (15, 0)
  expect rank_text(below_zero, 0) == "-41" and rank_text(below_zero, 14) == "17"

  line = fitted(below_zero) else panic("the times differ")
  expect summary(line) == "-3, -15/2, 1/2"
  expect "{line.change_over(0)}" == "0"
  expect wild_text(below_zero, below_zero, 4.5, 0) == "2: -77/2"
}

test "a feed that's loaded twice has the same line, and four copies of each pair" {
  twice = below_zero.list() + below_zero.list()
  expect counts(twice) == (60, 6)
  expect fitted(twice) == fitted(below_zero)
  expect wild_text(twice, twice, 4.5, 0) == "2: -77/2, 8: -77/2"
  expect listed_pairs(twice, 30, 0)
    == List.filled(4, ((-6, 11), (2, -13))) + List.filled(4, ((-4, 4), (0, -8)))
}

test "the median can be a slope that no pair has" {
  quotes = [(0, 0), (1, 1), (2, 5), (4, 6)]
  expect median_text(quotes) == "19/12"
  expect rank_text(quotes, 2) == "3/2" and pairs_text(quotes, 2) == "(0, 0) to (4, 6)"
  expect rank_text(quotes, 3) == "5/3" and pairs_text(quotes, 3) == "(1, 1) to (4, 6)"
  expect line_text(quotes) == "19/12, -1/6, 7/24"
}

test "two quotes have a line, which can screen others" {
  (history, others) = ([(0, 100), (4, 102)], [(1, 100), (2, 101), (3, 103)])
  expect line_text(history) == "1/2, 100, 0"
  expect wild_text(history, history, 0, 0) == ""
  expect wild_text(history, others, 1000, 0) == "2: 3/2, 0: -1/2"
  expect wild_text(history, others, 1000, 1) == "2: 3/2"
}

test "the answers are exact on each side of a price span of 2^32, with any seed" {
  (last_price, steepest) = each((4_294_967_295, "4294967099"), (4_294_967_296, "4294967100"))
  seed = each(0, Int.min_value(), Int.max_value())
  quotes = List.filled_by(15, time => (time, time * time)) + [(15, last_price)]
  expect Slopes.new(observed(quotes)).median(seed).map(median => "{median}") == "15"
  expect fitted(quotes, seed).map(summary) == "15, -40, 14"
  expect rank_text(quotes, 119, seed) == steepest

  pairs = listed_pairs(quotes, 60, seed) else panic("there are 120 slopes")
  expect pairs.size == 7 and pairs[0] == ((1, 1), (14, 196))
}

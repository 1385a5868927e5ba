// Greatest common divisors. The library's own are only tested, so they can't show that a fraction
// is in lowest terms.

import big { Nat }

// Nothing above 1 divides both numbers.
pub spec fn is_coprime(a: Int, b: Int) -> Bool {
  every factor in 2..b + 1 { a % factor != 0 or b % factor != 0 }
}

// Divides two numbers by all that they have in common.
internal fn reduce(a: Nat, b: Nat) -> (Nat, Nat) {
  proved require b.value() > 0
  claim result.0.value() * b.value() == a.value() * result.1.value()
  claim result.1.value() > 0 and is_coprime(result.0.value(), result.1.value())

  common = gcd(a, b)
  proof quotients_are_coprime(a.value(), b.value())
  (quotient(a, common), quotient(b, common))
}

fn quotient(multiple: Nat, factor: Nat) -> Nat {
  proved require factor.value() > 0
  claim result.value() == multiple.value() / factor.value()

  division = multiple.div_rem(factor) else panic("the factor isn't zero")
  division.quotient
}

// Uses words as soon as both numbers fit them, as those of a single slope do from the start.
fn gcd(first: Nat, second: Nat) -> Nat {
  claim result.value() == euclid(first.value(), second.value())

  var a = copy first, b = copy second
  loop {
    invariant euclid(a.value(), b.value()) == euclid(first.value(), second.value())
    decreases b.value()

    if a.to_u64() is some(x) and b.to_u64() is some(y) { return Nat.from_u64(gcd_of_words(x, y)) }
    division = a.div_rem(b) else return a
    (a, b) = (b, division.remainder)
  }
}

fn gcd_of_words(first: u64, second: u64) -> u64 {
  claim result == euclid(first, second)

  var a = first, b = second
  while b != 0 {
    decreases b

    (a, b) = (b, a % b)
  }

  a
}

spec fn euclid(a: Int, b: Int) -> Int {
  require a >= 0, b >= 0
  decreases b
  claim result >= 0 and (result > 0) == (a > 0 or b > 0)

  if b == 0 { a } else { euclid(b, a % b) }
}

proof fn euclid_scales(a: Int, b: Int, factor: Int) {
  require a >= 0, b >= 0, factor > 0
  decreases b
  claim euclid(a * factor, b * factor) == euclid(a, b) * factor

  if b > 0 { euclid_scales(b, a % b, factor) }
}

proof fn euclid_divides(a: Int, b: Int) {
  require a >= 0, b >= 0, a > 0 or b > 0
  decreases b
  claim a == a / euclid(a, b) * euclid(a, b) and b == b / euclid(a, b) * euclid(a, b)

  if b > 0 { euclid_divides(b, a % b) }
}

proof fn quotients_are_coprime(a: Int, b: Int) {
  require a >= 0, b > 0

  spec common = euclid(a, b)
  claim a / common * b == a * (b / common)
  claim b / common > 0 and is_coprime(a / common, b / common)

  (x, y) = (a / common, b / common)
  euclid_divides(a, b)
  euclid_scales(x, y, common)
  prove euclid(x, y) == 1
  prove every factor in 2..y + 1 { x % factor != 0 or y % factor != 0 } by {
    euclid_scales(x / factor, y / factor, factor)
  }
}

// A value has only one form in lowest terms.
pub proof fn lowest_terms_are_unique(a: Int, b: Int, c: Int, d: Int) {
  require a >= 0, b > 0, c >= 0, d > 0, is_coprime(a, b), is_coprime(c, d), a * d == c * b
  claim a == c and b == d

  coprime_has_no_factor(c, d)
  euclid_scales(a, b, d)
  euclid_scales(c, d, b)
}

proof fn coprime_has_no_factor(a: Int, b: Int) {
  require a >= 0, b > 0, is_coprime(a, b)
  claim euclid(a, b) == 1
}

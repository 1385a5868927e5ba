test "it agrees with the library's, on numbers of one to three words" (a: u64, b: u64, c: u64) {
  (x, y, z) = (Nat.from_u64(a), Nat.from_u64(b), Nat.from_u64(c))
  numbers = [x, y, x.mul(z), y.mul(z), x.mul(y).add(z), x.mul(y).mul(z)]
  for first in numbers {
    for second in numbers { expect gcd(first, second) == first.gcd(second) }
  }
}

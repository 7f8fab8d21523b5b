// The greatest common divisor of two numbers of any size. `big` has one too, but it isn't proved,
// and `==` on fractions is only right if they're in lowest terms.

import big { Nat }
import ../model/divisors

pub fn gcd(first: Nat, second: Nat) -> Nat {
  claim result.value() == divisors.gcd(first.value(), second.value())
  claim terminates

  if (first.to_u64(), second.to_u64()) is (some(a), some(b)) { return Nat.from_u64(word_gcd(a, b)) }

  var a = copy first, b = copy second
  while a.div_rem(b) is some(division) {
    invariant divisors.gcd(a.value(), b.value()) == divisors.gcd(first.value(), second.value())
    decreases b.value()

    a = b
    b = division.remainder
  }

  a
}

fn word_gcd(first: u64, second: u64) -> u64 {
  claim result == divisors.gcd(first, second)

  var a = first, b = second
  while b != 0 {
    invariant divisors.gcd(a, b) == divisors.gcd(first, second)

    (a, b) = (b, a % b)
  }

  a
}

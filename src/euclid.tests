test "the gcd of small numbers is the largest that divides both" {
  for a in 0..=30 {
    for b in 1..=30 {
      var largest = 1
      for divisor in 1..=b {
        if a % divisor == 0 and b % divisor == 0 { largest = divisor }
      }

      expect gcd(Nat.from_u64(u64(a)), Nat.from_u64(u64(b))) == Nat.from_u64(u64(largest))
    }
  }
}

test "it agrees with big's gcd" (a: Nat, b: Nat, common: Nat) {
  expect gcd(a, b) == a.gcd(b)
  expect gcd(a.mul(common), b.mul(common)) == a.gcd(b).mul(common)
}

test "it agrees with big's gcd around zero and the limits of a word" {
  numbers = [0, 62, 63, 64, 126, 127, 128, 192, 1000].flat_map(
    bits => [-1, 0, 1].map(offset => Nat.from_u64(1).shl(bits).to_integer().add_int(offset))
  )
  for a in numbers {
    for b in numbers {
      expect gcd(a.magnitude, b.magnitude) == a.magnitude.gcd(b.magnitude)
    }
  }
}

// Works Euclid's algorithm backward, to the two numbers that have these quotients and this gcd.
fn with_quotients(quotients: [Nat], common: Nat) -> (Nat, Nat) {
  var a = copy common, b = Nat.zero()
  for quotient in quotients { (a, b) = (a.mul(quotient).add(b), a) }
  (a, b)
}

test "quotients of any mix of sizes are found" (sizes: [u8], common: Nat) {
  (a, b) = with_quotients(sizes.map(bits => Nat.from_u64(1).shl(bits)), common)
  expect gcd(a, b) == common and gcd(b, a) == common
}

test "a long run of equal quotients is found, from Fibonacci's 1s to those that outgrow a word" {
  quotient = Nat.from_u64(1).shl(each(0, 1, 31, 32, 61, 62, 63, 64, 65))
  common = Nat.from_u64(3).pow(each(0, 1, 200))
  (a, b) = with_quotients(List.filled(500, quotient), common)
  expect gcd(a, b) == common and gcd(b, a) == common
}

// The proofs allow any guess, so only this would notice a bad one that made large numbers slow.
test "skipping ahead takes most of a word off at once" {
  skipped = skip_ahead(Integer.from_int(3).pow(1000), Integer.from_int(7).pow(564))
  (_, smaller) = skipped else panic("no steps were found")
  expect smaller.magnitude.bit_length() <= 1585 - 60
}

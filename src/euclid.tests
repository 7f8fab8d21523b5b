test "the gcd of small numbers is the largest that divides both" {
  for a in 0..=30 {
    for b in 1..=30 {
      var largest = 1
      for divisor in 1..=b {
        if a % divisor == 0 and b % divisor == 0 { largest = divisor }
      }

      expect gcd(Nat.from_u64(u64(a)), Nat.from_u64(u64(b))) == Nat.from_u64(u64(largest))
    }
  }
}

test "it agrees with big's gcd" (a: Nat, b: Nat, common: Nat) {
  expect gcd(a, b) == a.gcd(b)
  expect gcd(a.mul(common), b.mul(common)) == a.gcd(b).mul(common)
}

test "it agrees with big's gcd around zero and the limits of a word" {
  numbers = [0, 62, 63, 64, 126, 127, 128, 192, 1000].flat_map(
    bits => [-1, 0, 1].map(offset => Nat.from_u64(1).shl(bits).to_integer().add_int(offset))
  )
  for a in numbers {
    for b in numbers {
      expect gcd(a.magnitude, b.magnitude) == a.magnitude.gcd(b.magnitude)
    }
  }
}

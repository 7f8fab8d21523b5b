// Enough number theory to show that each fraction has just one form in lowest terms.

// Euclid's greatest common divisor.
pub spec fn gcd(a: Int, b: Int) -> Int {
  require b >= 0
  decreases b
  claim result >= 0 and (result == 0) == (a == 0 and b == 0)

  if b == 0 { max(a, -a) } else { gcd(b, a.floor_mod(b)) }
}

pub spec data Pair { x: Int, y: Int }

// Bézout's identity: the gcd is a sum of multiples of the two numbers.
spec fn bezout(a: Int, b: Int) -> Pair {
  require b >= 0
  decreases b
  claim result.x * a + result.y * b == gcd(a, b)

  if b == 0 {
    return Pair { x: if a < 0 { -1 } else { 1 }, y: 0 }
  }

  next = bezout(b, a.floor_mod(b))
  Pair { x: next.y, y: next.x - a.floor_div(b) * next.y }
}

// What's left of each number once the gcd is divided out.
pub spec fn cofactors(a: Int, b: Int) -> Pair {
  require b >= 0
  decreases b
  claim result.x * gcd(a, b) == a and result.y * gcd(a, b) == b

  if b == 0 {
    return Pair { x: if a < 0 { -1 } else { 1 }, y: 0 }
  }

  next = cofactors(b, a.floor_mod(b))
  Pair { x: a.floor_div(b) * next.x + next.y, y: next.x }
}

proof fn coprime_by_bezout(a: Int, b: Int, x: Int, y: Int) {
  require b >= 0, x * a + y * b == 1
  claim gcd(a, b) == 1

  rest = cofactors(a, b)
  prove (x * rest.x + y * rest.y) * gcd(a, b) == 1
}

pub proof fn cofactors_are_coprime(a: Int, b: Int) {
  require b > 0

  spec rest = cofactors(a, b)
  claim rest.y > 0 and gcd(rest.x, rest.y) == 1

  weights = bezout(a, b)
  coprime_by_bezout(rest.x, rest.y, weights.x, weights.y)
}

pub proof fn canceling_leaves_coprime(a: Int, b: Int) {
  require b > 0

  spec common = gcd(a, b)
  claim a.floor_mod(common) == 0 and b.floor_mod(common) == 0
  claim gcd(a.floor_div(common), b.floor_div(common)) == 1

  rest = cofactors(a, b)
  prove a.floor_div(common) == rest.x and b.floor_div(common) == rest.y
  cofactors_are_coprime(a, b)
}

pub proof fn negation_stays_coprime(a: Int, b: Int) {
  require b > 0, gcd(a, b) == 1
  claim gcd(-a, b) == 1

  weights = bezout(a, b)
  coprime_by_bezout(-a, b, -weights.x, weights.y)
}

pub proof fn swapping_stays_coprime(a: Int, b: Int) {
  require b > 0, gcd(a, b) == 1
  claim if a < 0 { gcd(-b, -a) == 1 } else { gcd(b, a) == 1 }

  weights = bezout(a, b)
  if a < 0 {
    coprime_by_bezout(-b, -a, -weights.y, -weights.x)
  } else {
    coprime_by_bezout(b, a, weights.y, weights.x)  // The same weights serve, swapped.
  }
}

// If a/b is in lowest terms and equals c/d, then d is a multiple of b.
proof fn lowest_denominator_is_least(a: Int, b: Int, c: Int, d: Int) {
  require b > 0, d > 0, gcd(a, b) == 1, a * d == c * b
  claim b <= d

  weights = bezout(a, b)
  prove d == b * (weights.x * c + weights.y * d)
}

pub proof fn lowest_terms_are_unique(a: Int, b: Int, c: Int, d: Int) {
  require b > 0, d > 0, gcd(a, b) == 1, gcd(c, d) == 1, a * d == c * b
  claim a == c and b == d

  lowest_denominator_is_least(a, b, c, d)
  lowest_denominator_is_least(c, d, a, b)
}

// The gcd of a and b divides any two sums of their multiples, so it divides the gcd of those too.
proof fn mixing_never_lowers_gcd(a: Int, b: Int, for_x: Pair, for_y: Pair, x: Int, y: Int) {
  require b >= 0, y >= 0, x == for_x.x * a + for_x.y * b, y == for_y.x * a + for_y.y * b
  claim gcd(x, y) == 0 or 0 < gcd(a, b) <= gcd(x, y)

  (rest, weights) = (cofactors(a, b), bezout(x, y))
  x_rest = for_x.x * rest.x + for_x.y * rest.y
  y_rest = for_y.x * rest.x + for_y.y * rest.y
  prove gcd(x, y) == (weights.x * x_rest + weights.y * y_rest) * gcd(a, b)
}

pub proof fn gcd_ignores_sign(a: Int, b: Int) {
  require b >= 0
  claim gcd(-a, b) == gcd(a, b)

  mixing_never_lowers_gcd(a, b, Pair { x: -1, y: 0 }, Pair { x: 0, y: 1 }, -a, b)
  mixing_never_lowers_gcd(-a, b, Pair { x: -1, y: 0 }, Pair { x: 0, y: 1 }, a, b)
}

// A matrix whose determinant is 1 or -1 has an inverse in whole numbers, so each pair is a mix of
// the other.
pub proof fn reversible_steps_keep_gcd(a: Int, b: Int, p: Int, q: Int, r: Int, s: Int) {
  require b >= 0, p * s - q * r == 1 or p * s - q * r == -1

  spec x = a * s - b * q
  spec y = b * p - a * r
  claim gcd(max(x, -x), max(y, -y)) == gcd(a, b)

  (i, j) = (if x < 0 { -1 } else { 1 }, if y < 0 { -1 } else { 1 })
  d = p * s - q * r
  (u, v) = (max(x, -x), max(y, -y))
  prove u == i * x and v == j * y and x == i * u and y == j * v

  // This is the inverse matrix, since d × d is 1.
  prove d * a == p * x + q * y and d * b == r * x + s * y
  mixing_never_lowers_gcd(a, b, Pair { x: i * s, y: -i * q }, Pair { x: -j * r, y: j * p }, u, v)
  mixing_never_lowers_gcd(
    u,
    v,
    Pair { x: d * i * p, y: d * j * q },
    Pair { x: d * i * r, y: d * j * s },
    a,
    b,
  )
}

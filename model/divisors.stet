// Enough number theory to show that each fraction has just one form in lowest terms.

// Euclid's greatest common divisor.
pub spec fn gcd(a: Int, b: Int) -> Int {
  require b >= 0
  decreases b
  claim result >= 0 and (result == 0) == (a == 0 and b == 0)

  if b == 0 { max(a, -a) } else { gcd(b, a.floor_mod(b)) }
}

pub spec data Pair { x: Int, y: Int }

// Bézout's identity: the gcd is a sum of multiples of the two numbers.
spec fn bezout(a: Int, b: Int) -> Pair {
  require b >= 0
  decreases b
  claim result.x * a + result.y * b == gcd(a, b)

  if b == 0 {
    return Pair { x: if a < 0 { -1 } else { 1 }, y: 0 }
  }

  next = bezout(b, a.floor_mod(b))
  Pair { x: next.y, y: next.x - a.floor_div(b) * next.y }
}

// What's left of each number once the gcd is divided out.
pub spec fn cofactors(a: Int, b: Int) -> Pair {
  require b >= 0
  decreases b
  claim result.x * gcd(a, b) == a and result.y * gcd(a, b) == b

  if b == 0 {
    return Pair { x: if a < 0 { -1 } else { 1 }, y: 0 }
  }

  next = cofactors(b, a.floor_mod(b))
  Pair { x: a.floor_div(b) * next.x + next.y, y: next.x }
}

proof fn coprime_by_bezout(a: Int, b: Int, x: Int, y: Int) {
  require b >= 0, x * a + y * b == 1
  claim gcd(a, b) == 1

  rest = cofactors(a, b)
  prove (x * rest.x + y * rest.y) * gcd(a, b) == 1
}

pub proof fn cofactors_are_coprime(a: Int, b: Int) {
  require b > 0

  spec rest = cofactors(a, b)
  claim rest.y > 0 and gcd(rest.x, rest.y) == 1

  weights = bezout(a, b)
  coprime_by_bezout(rest.x, rest.y, weights.x, weights.y)
}

pub proof fn canceling_leaves_coprime(a: Int, b: Int) {
  require b > 0

  spec common = gcd(a, b)
  claim a.floor_mod(common) == 0 and b.floor_mod(common) == 0
  claim gcd(a.floor_div(common), b.floor_div(common)) == 1

  rest = cofactors(a, b)
  prove a.floor_div(common) == rest.x and b.floor_div(common) == rest.y
  cofactors_are_coprime(a, b)
}

pub proof fn negation_stays_coprime(a: Int, b: Int) {
  require b > 0, gcd(a, b) == 1
  claim gcd(-a, b) == 1

  weights = bezout(a, b)
  coprime_by_bezout(-a, b, -weights.x, weights.y)
}

pub proof fn swapping_stays_coprime(a: Int, b: Int) {
  require b > 0, gcd(a, b) == 1
  claim if a < 0 { gcd(-b, -a) == 1 } else { gcd(b, a) == 1 }

  weights = bezout(a, b)
  if a < 0 {
    coprime_by_bezout(-b, -a, -weights.y, -weights.x)
  } else {
    coprime_by_bezout(b, a, weights.y, weights.x)  // The same weights serve, swapped.
  }
}

proof fn factors_stay_coprime(a: Int, i: Int, b: Int, j: Int) {
  require b > 0, j > 0, gcd(a * i, b * j) == 1
  claim gcd(a, b) == 1

  weights = bezout(a * i, b * j)
  coprime_by_bezout(a, b, weights.x * i, weights.y * j)
}

proof fn tops_multiply(a: Int, b: Int, bottom: Int) {
  require bottom > 0, gcd(a, bottom) == 1, gcd(b, bottom) == 1
  claim gcd(a * b, bottom) == 1

  (u, v) = (bezout(a, bottom), bezout(b, bottom))
  coprime_by_bezout(a * b, bottom, u.x * v.x, u.y + u.x * a * v.y)
}

proof fn bottoms_multiply(top: Int, a: Int, b: Int) {
  require a > 0, b > 0, gcd(top, a) == 1, gcd(top, b) == 1
  claim gcd(top, a * b) == 1

  (u, v) = (bezout(top, a), bezout(top, b))
  coprime_by_bezout(top, a * b, u.x + u.y * a * v.x, u.y * v.y)
}

// The product of ag/bh and ch/dg is in lowest terms once g and h are canceled.
pub proof fn canceled_product_is_coprime(a: Int, b: Int, c: Int, d: Int, g: Int, h: Int) {
  require b > 0, d > 0, g > 0, h > 0, gcd(a * g, b * h) == 1, gcd(c * h, d * g) == 1
  require gcd(a, d) == 1, gcd(c, b) == 1
  claim gcd(a * c, d * b) == 1

  factors_stay_coprime(a, g, b, h)
  factors_stay_coprime(c, h, d, g)
  tops_multiply(a, c, d)
  tops_multiply(a, c, b)  // So ac is coprime to each factor of the denominator.
  bottoms_multiply(a * c, d, b)
}

// No factor of ad + cb shares anything with b, unless a or d does.
proof fn sum_stays_coprime(a: Int, b: Int, c: Int, d: Int, top: Int, h: Int) {
  require b > 0, gcd(a, b) == 1, gcd(d, b) == 1, top * h == a * d + c * b
  claim gcd(top, b) == 1

  tops_multiply(a, d, b)
  weights = bezout(a * d, b)
  coprime_by_bezout(top, b, weights.x * h, weights.y - weights.x * c)
}

// The sum of a/bg and c/dg is in lowest terms once h, which ad + cb shares with g, is canceled.
pub proof fn canceled_sum_is_coprime(a: Int, b: Int, c: Int, d: Int, top: Int, rest: Int, h: Int) {
  spec g = rest * h

  require b > 0, d > 0, rest > 0, h > 0, gcd(a, b * g) == 1, gcd(c, d * g) == 1
  require gcd(b, d) == 1, top * h == a * d + c * b, gcd(top, rest) == 1

  claim gcd(top, b * (d * rest)) == 1

  factors_stay_coprime(a, 1, b, g)
  factors_stay_coprime(c, 1, d, g)
  swapping_stays_coprime(b, d)
  sum_stays_coprime(a, b, c, d, top, h)
  sum_stays_coprime(c, d, a, b, top, h)
  bottoms_multiply(top, d, rest)
  bottoms_multiply(top, b, d * rest)  // The top is coprime to all three, and so to their product.
}

// If a/b is in lowest terms and equals c/d, then d is a multiple of b.
proof fn lowest_denominator_is_least(a: Int, b: Int, c: Int, d: Int) {
  require b > 0, d > 0, gcd(a, b) == 1, a * d == c * b
  claim b <= d

  weights = bezout(a, b)
  prove d == b * (weights.x * c + weights.y * d)
}

pub proof fn lowest_terms_are_unique(a: Int, b: Int, c: Int, d: Int) {
  require b > 0, d > 0, gcd(a, b) == 1, gcd(c, d) == 1, a * d == c * b
  claim a == c and b == d

  lowest_denominator_is_least(a, b, c, d)
  lowest_denominator_is_least(c, d, a, b)
}

// The gcd of a and b divides any two sums of their multiples, so it divides the gcd of those too.
proof fn mixing_never_lowers_gcd(a: Int, b: Int, for_x: Pair, for_y: Pair, x: Int, y: Int) {
  require b >= 0, y >= 0, x == for_x.x * a + for_x.y * b, y == for_y.x * a + for_y.y * b
  claim gcd(x, y) == 0 or 0 < gcd(a, b) <= gcd(x, y)

  (rest, weights) = (cofactors(a, b), bezout(x, y))
  x_rest = for_x.x * rest.x + for_x.y * rest.y
  y_rest = for_y.x * rest.x + for_y.y * rest.y
  prove gcd(x, y) == (weights.x * x_rest + weights.y * y_rest) * gcd(a, b)
}

pub proof fn gcd_ignores_sign(a: Int, b: Int) {
  require b >= 0
  claim gcd(-a, b) == gcd(a, b)

  mixing_never_lowers_gcd(a, b, Pair { x: -1, y: 0 }, Pair { x: 0, y: 1 }, -a, b)
  mixing_never_lowers_gcd(-a, b, Pair { x: -1, y: 0 }, Pair { x: 0, y: 1 }, a, b)
}

// A matrix whose determinant is 1 or -1 has an inverse in whole numbers, so each pair is a mix of
// the other.
pub proof fn reversible_steps_keep_gcd(a: Int, b: Int, p: Int, q: Int, r: Int, s: Int) {
  require b >= 0, p * s - q * r == 1 or p * s - q * r == -1

  spec x = a * s - b * q
  spec y = b * p - a * r
  claim gcd(max(x, -x), max(y, -y)) == gcd(a, b)

  (i, j) = (if x < 0 { -1 } else { 1 }, if y < 0 { -1 } else { 1 })
  d = p * s - q * r
  (u, v) = (max(x, -x), max(y, -y))
  prove u == i * x and v == j * y and x == i * u and y == j * v

  // This is the inverse matrix, since d × d is 1.
  prove d * a == p * x + q * y and d * b == r * x + s * y
  mixing_never_lowers_gcd(a, b, Pair { x: i * s, y: -i * q }, Pair { x: -j * r, y: j * p }, u, v)
  mixing_never_lowers_gcd(
    u,
    v,
    Pair { x: d * i * p, y: d * j * q },
    Pair { x: d * i * r, y: d * j * s },
    a,
    b,
  )
}

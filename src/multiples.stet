// Lemmas about common multiples, which show that a period is the shortest one. Nothing here runs.
import ./forms { Count, Divisor }

// The proof follows Euclid's algorithm down to the gcd.
proof fn divides_scaled_gcd(divisor: Divisor, a: Count, b: Count, scale: Count) {
  require (a * scale) % divisor == 0, (b * scale) % divisor == 0
  claim (a.gcd(b) * scale) % divisor == 0
  decreases b

  if b > 0 { divides_scaled_gcd(divisor, b, a % b, scale) }
}

pub proof fn lcm_divides_common_multiple(a: Divisor, b: Divisor, multiple: Divisor) {
  require multiple % a == 0, multiple % b == 0
  claim multiple % (a * (b / a.gcd(b))) == 0

  scale = multiple / a
  divides_scaled_gcd(b, a, b, scale)
}

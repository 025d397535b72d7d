// Lemmas about common multiples, which show that a period is the shortest one. Nothing here runs.
import ./forms { Count, Divisor }

// Euclid's step keeps the common divisors.
proof fn gcd_of_remainder(a: Count, b: Divisor) {
  claim a.gcd(b) == b.gcd(a % b)

  prove (a % b) % a.gcd(b) == 0
  prove a % b.gcd(a % b) == 0
  prove a.gcd(b) % b.gcd(a % b) == 0 and b.gcd(a % b) % a.gcd(b) == 0
}

// The proof follows Euclid's algorithm down to the gcd.
proof fn divides_scaled_gcd(divisor: Divisor, a: Count, b: Count, scale: Count) {
  require (a * scale) % divisor == 0, (b * scale) % divisor == 0
  claim (a.gcd(b) * scale) % divisor == 0
  decreases b

  if b > 0 {
    prove (a % b) * scale == a * scale - (a / b) * (b * scale)
    prove ((a % b) * scale) % divisor == 0
    divides_scaled_gcd(divisor, b, a % b, scale)
    gcd_of_remainder(a, b)
  } else {
    prove a.gcd(b) == a
  }
}

pub proof fn lcm_divides_common_multiple(a: Divisor, b: Divisor, multiple: Divisor) {
  require multiple % a == 0, multiple % b == 0
  claim multiple % (a * (b / a.gcd(b))) == 0

  scale = multiple / a
  divides_scaled_gcd(b, a, b, scale)
  times = a.gcd(b) * scale / b
  prove b == a.gcd(b) * (b / a.gcd(b))
  prove scale == times * (b / a.gcd(b))
  prove multiple == times * (a * (b / a.gcd(b)))
}

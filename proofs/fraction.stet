// The number theory behind reducing a fraction.

part of fraction

spec data Multiples { of_a: Int, of_b: Int }

// Bézout's identity: a gcd is a sum of multiples of its two numbers.
spec fn bezout(a: Int, b: Int) -> Multiples {
  decreases max(b, 0)
  claim if a >= 0 and b >= 0 { result.of_a * a + result.of_b * b == gcd(a, b) }

  if b <= 0 { return Multiples { of_a: 1, of_b: 0 } }
  inner = bezout(b, a % b)
  Multiples { of_a: inner.of_b, of_b: inner.of_a - a / b * inner.of_b }
}

// What's left of two numbers when their gcd is divided out.
spec fn cofactors(a: Int, b: Int) -> Multiples {
  decreases max(b, 0)
  claim if a >= 0 and b >= 0 {
    result.of_a * gcd(a, b) == a and result.of_b * gcd(a, b) == b
  }

  claim if a >= 0 and b >= 0 { result.of_a >= 0 and result.of_b >= 0 and gcd(a, b) >= 0 }

  if b <= 0 { return Multiples { of_a: 1, of_b: 0 } }
  inner = cofactors(b, a % b)
  Multiples { of_a: a / b * inner.of_a + inner.of_b, of_b: inner.of_a }
}

// A gcd divides both of its numbers.
proof fn gcd_divides(a: Int, b: Int) {
  require a >= 0, b > 0
  claim gcd(a, b) > 0
  claim a / gcd(a, b) * gcd(a, b) == a and b / gcd(a, b) * gcd(a, b) == b
}

// If multiples of two numbers add up to 1, they have no common factor.
proof fn coprime(a: Int, b: Int, x: Int, y: Int) {
  require a >= 0, b > 0, x * a + y * b == 1
  claim gcd(a, b) == 1

  parts = cofactors(a, b)
  prove (x * parts.of_a + y * parts.of_b) * gcd(a, b) == 1
}

// Any other way to write a fraction that's in lowest terms has parts at least as large.
proof fn lowest_terms_are_least(top: Int, bottom: Int, other_top: Int, other_bottom: Int) {
  require top >= 0, bottom > 0, other_bottom > 0, gcd(top, bottom) == 1
  require other_top * bottom == top * other_bottom
  claim top <= other_top and bottom <= other_bottom

  x = bezout(top, bottom).of_a
  y = bezout(top, bottom).of_b
  scale = x * other_top + y * other_bottom

  // The other parts are a whole multiple of these.
  prove other_bottom == scale * bottom and other_top == scale * top
}

// Dividing by the gcd keeps a fraction's value, and leaves it in lowest terms.
proof fn reduces(a: Int, b: Int, top: Int, bottom: Int) {
  require a >= 0, b > 0, top * gcd(a, b) == a, bottom * gcd(a, b) == b, gcd(a, b) > 0
  claim top * b == a * bottom and bottom > 0 and top >= 0 and (top == 0) == (a == 0)
  claim gcd(top, bottom) == 1
  claim every other: Fraction {
    if other.numerator.value() * b == a * other.denominator.value() {
      top <= other.numerator.value() and bottom <= other.denominator.value()
    }
  }

  x = bezout(a, b).of_a
  y = bezout(a, b).of_b
  coprime(top, bottom, x, y)

  prove every other: Fraction {
    if other.numerator.value() * b == a * other.denominator.value() {
      top <= other.numerator.value() and bottom <= other.denominator.value()
    }
  } by {
    // So if the reduced parts don't fit in 128 bits, no others do.
    lowest_terms_are_least(top, bottom, other.numerator.value(), other.denominator.value())
  }
}

// If the gcd is this small, the larger part has over 128 bits even in lowest terms.
proof fn small_gcd_overflows(top: Int, bottom: Int) {
  spec (a, b) = (top.abs(), bottom.abs())

  require bottom != 0, gcd(a, b) <= max(a, b) / (1 << 128)

  claim ratio_of(top, bottom).overflows()

  gcd_divides(a, b)
  reduces(a, b, a / gcd(a, b), b / gcd(a, b))
  prove a / gcd(a, b) >= 1 << 128 or b / gcd(a, b) >= 1 << 128
}

// A value has only one form in lowest terms.
pub proof fn equal_values_are_equal(a: Fraction, b: Fraction) {
  require a.value().equals(b.value())
  claim a == b

  (a_top, a_bottom) = (a.numerator.value(), a.denominator.value())
  (b_top, b_bottom) = (b.numerator.value(), b.denominator.value())
  lowest_terms_are_least(a_top, a_bottom, b_top, b_bottom)
  lowest_terms_are_least(b_top, b_bottom, a_top, a_bottom)
}

// Exact fractions whose numerator and denominator each have 128 bits.
//
// Each operation is worked out in integers of any size and then reduced, so it fails only if the
// answer itself doesn't fit, and never because of a product on the way there.

pub module

part proofs/fraction

import big { Integer, Nat }
import u128 { U128 }

// A fraction is always in lowest terms, so `==` compares values.
pub type Fraction {
  pub readonly is_negative: Bool,
  pub readonly numerator: U128,
  pub readonly denominator: U128,
} where denominator != u128.zero, not (is_negative and numerator == u128.zero)
  claim gcd(@numerator.value(), @denominator.value()) == 1

Fraction is Equal

Fraction is Shown {
  fn text(self) -> Text {
    sign = if @is_negative { "-" } else { "" }
    if @is_whole() { return "{sign}{@numerator}" }
    "{sign}{@numerator}/{@denominator}"
  }
}

// The exact answer, in lowest terms, has a numerator or a denominator of more than 128 bits.
pub data Overflow {}

Overflow is Shown {
  fn text(self) -> Text {
    "a fraction's numerator or denominator needs more than 128 bits"
  }
}

pub fn Fraction.new(numerator: Int, denominator: Int = 1) -> Fraction {
  require denominator != 0
  claim result.value().equals(ratio_of(numerator, denominator))

  Fraction.from_big(Integer.from_int(numerator), Integer.from_int(denominator)) catch _ {
    panic("a ratio of two Ints fits in 128 bits")
  }
}

pub fn Fraction.is_zero(self) -> Bool {
  claim result == (@value().top == 0)

  @numerator == u128.zero
}

pub fn Fraction.is_positive(self) -> Bool {
  claim result == (@value().top > 0)

  not @is_negative and @numerator != u128.zero
}

internal fn Fraction.is_whole(self) -> Bool { @denominator == U128 { low: 1 } }

pub fn Fraction.is_less_than(self, other: Fraction) -> Bool {
  claim result == @value().is_less_than(other.value())

  @top().mul(other.bottom()).compare(other.top().mul(@bottom())) < 0
}

pub fn Fraction.plus(self, other: Fraction) -> Fraction fails Overflow {
  spec exact = @value().plus(other.value())
  claim if succeeds { result.value().equals(exact) } else { exact.overflows() }

  top = @top().mul(other.bottom()).add(other.top().mul(@bottom()))
  Fraction.from_big(top, @bottom().mul(other.bottom()))
}

pub fn Fraction.minus(self, other: Fraction) -> Fraction fails Overflow {
  spec exact = @value().minus(other.value())
  claim if succeeds { result.value().equals(exact) } else { exact.overflows() }

  top = @top().mul(other.bottom()).sub(other.top().mul(@bottom()))
  Fraction.from_big(top, @bottom().mul(other.bottom()))
}

pub fn Fraction.times(self, other: Fraction) -> Fraction fails Overflow {
  spec exact = @value().times(other.value())
  claim if succeeds { result.value().equals(exact) } else { exact.overflows() }

  Fraction.from_big(@top().mul(other.top()), @bottom().mul(other.bottom()))
}

pub fn Fraction.over(self, divisor: Fraction) -> Fraction fails Overflow {
  require not divisor.is_zero()
  spec exact = @value().over(divisor.value())
  claim if succeeds { result.value().equals(exact) } else { exact.overflows() }

  Fraction.from_big(@top().mul(divisor.bottom()), @bottom().mul(divisor.top()))
}

// Adds up any number of terms. It fails only if the whole sum doesn't fit, whatever a part of it
// would need.
internal fn Fraction.sum(terms: [Fraction]) -> Fraction fails Overflow {
  claim if succeeds { result.value().equals(total(terms)) } else { total(terms).overflows() }

  var sum = BigFraction { top: Integer.from_int(0), bottom: Integer.from_int(1) }
  for at, term in terms {
    invariant sum.value() == total(terms[..at])

    sum = sum.plus(term.big())
  }

  Fraction.from_big(sum.top, sum.bottom)
}

// Reduces top / bottom to lowest terms.
internal fn Fraction.from_big(top: Integer, bottom: Integer) -> Fraction fails Overflow {
  require not bottom.is_zero()
  spec exact = ratio_of(top.value(), bottom.value())
  claim if succeeds { result.value().equals(exact) } else { exact.overflows() }

  proof gcd_divides(top.magnitude.value(), bottom.magnitude.value())

  // A divisor that's no more than this would leave one of the parts with over 128 bits.
  too_small = larger(top.magnitude, bottom.magnitude).shr(128)
  divisor = common_divisor(top.magnitude, bottom.magnitude, too_small) else {
    proof small_gcd_overflows(top.value(), bottom.value())
    fail Overflow {}
  }

  numerator = quotient(top.magnitude, divisor)
  denominator = quotient(bottom.magnitude, divisor)
  proof reduces(
    top.magnitude.value(),
    bottom.magnitude.value(),
    numerator.value(),
    denominator.value(),
  )
  proof top.magnitude.equals_by_value(Nat { limbs: [] })
  Fraction {
    is_negative: top.negative != bottom.negative and not top.is_zero(),
    numerator: narrow(numerator) else fail Overflow {},
    denominator: narrow(denominator) else fail Overflow {},
  }
}

// The numerator with its sign, for arithmetic that may outgrow 128 bits.
internal fn Fraction.top(self) -> Integer {
  claim result.value() == @value().top

  Integer.from_sign_and_magnitude(@is_negative, widen(@numerator))
}

// The denominator, for the same use.
internal fn Fraction.bottom(self) -> Integer {
  claim result.value() == @value().bottom

  widen(@denominator).to_integer()
}

// A fraction of any size and in any terms, for a comparison that mustn't overflow. It's never
// reduced, so it only suits a few steps of arithmetic.
internal type BigFraction { top: Integer, bottom: Integer }
  claim @bottom.value() > 0

internal fn Fraction.big(self) -> BigFraction {
  claim result.value() == @value()

  BigFraction { top: @top(), bottom: @bottom() }
}

internal fn BigFraction.is_less_than(self, other: BigFraction) -> Bool {
  claim result == @value().is_less_than(other.value())

  @top.mul(other.bottom).compare(other.top.mul(@bottom)) < 0
}

internal fn BigFraction.plus(self, other: BigFraction) -> BigFraction {
  claim result.value() == @value().plus(other.value())

  top = @top.mul(other.bottom).add(other.top.mul(@bottom))
  BigFraction { top, bottom: @bottom.mul(other.bottom) }
}

internal fn BigFraction.minus(self, other: BigFraction) -> BigFraction {
  claim result.value() == @value().minus(other.value())

  top = @top.mul(other.bottom).sub(other.top.mul(@bottom))
  BigFraction { top, bottom: @bottom.mul(other.bottom) }
}

internal fn BigFraction.squared(self) -> BigFraction {
  claim result.value() == @value().squared()

  BigFraction { top: @top.mul(@top), bottom: @bottom.mul(@bottom) }
}

internal fn BigFraction.times_int(self, factor: Int) -> BigFraction {
  claim result.value() == @value().times(Rational { top: factor, bottom: 1 })

  BigFraction { top: @top.mul_int(factor), bottom: @bottom }
}

internal fn BigFraction.abs(self) -> BigFraction {
  claim result.value() == @value().abs()

  BigFraction { top: @top.abs(), bottom: @bottom }
}

fn larger(a: Nat, b: Nat) -> read Nat {
  if a.compare(b) < 0 { b } else { a }
}

// Euclid's algorithm. It gives up once the gcd can't be more than `too_small`, since on long
// numbers the rest of the steps could take minutes. big has a gcd too, but proofs can't rely on it.
fn common_divisor(first: Nat, second: Nat, too_small: Nat) -> Nat? {
  spec exact = gcd(first.value(), second.value())
  claim if result is some(divisor) { divisor.value() == exact } else { exact <= too_small.value() }
  claim terminates

  var a = copy first, b = copy second
  loop {
    // Taking a remainder keeps the gcd, and the gcd of a and 0 is a.
    invariant gcd(a.value(), b.value()) == exact
    decreases b.value()

    if not b.is_zero() and b.compare(too_small) <= 0 {
      proof gcd_divides(a.value(), b.value())
      return none
    }

    division = a.div_rem(b) else return a
    (a, b) = (b, division.remainder)
  }
}

fn quotient(number: Nat, divisor: Nat) -> Nat {
  proved require divisor.value() > 0
  claim result.value() == number.value() / divisor.value()

  (number.div_rem(divisor) else panic("the divisor isn't 0")).quotient
}

fn widen(number: U128) -> Nat {
  claim result.value() == number.value()

  Nat.from_limbs([number.low, number.high])
}

fn narrow(number: Nat) -> U128? {
  claim if result is some(narrowed) { narrowed.value() == number.value() }
  claim (result is none) == (number.value() >= 1 << 128)

  match number.limbs {
    [] => u128.zero
    [low] => U128 { low }
    [low, high] => U128 { high, low }
    else => {
      proof big.value_split_at_limb(number.limbs, number.limbs.size - 1)
      none
    }
  }
}

// The rest is for claims, and is never compiled.

// A rational number of any size, in any terms.
pub spec data Rational { top: Int, bottom: Int } where bottom > 0

pub spec fn ratio_of(top: Int, bottom: Int) -> Rational {
  require bottom != 0

  if bottom > 0 { Rational { top, bottom } } else { Rational { top: -top, bottom: -bottom } }
}

pub spec fn Fraction.value(self) -> Rational {
  top = if @is_negative { -@numerator.value() } else { @numerator.value() }
  Rational { top, bottom: @denominator.value() }
}

internal spec fn BigFraction.value(self) -> Rational {
  Rational { top: @top.value(), bottom: @bottom.value() }
}

pub spec fn Rational.equals(self, other: Rational) -> Bool {
  @top * other.bottom == other.top * @bottom
}

pub spec fn Rational.is_less_than(self, other: Rational) -> Bool {
  @top * other.bottom < other.top * @bottom
}

pub spec fn Rational.plus(self, other: Rational) -> Rational {
  Rational { top: @top * other.bottom + other.top * @bottom, bottom: @bottom * other.bottom }
}

pub spec fn Rational.minus(self, other: Rational) -> Rational {
  Rational { top: @top * other.bottom - other.top * @bottom, bottom: @bottom * other.bottom }
}

pub spec fn Rational.times(self, other: Rational) -> Rational {
  Rational { top: @top * other.top, bottom: @bottom * other.bottom }
}

pub spec fn Rational.over(self, divisor: Rational) -> Rational {
  require divisor.top != 0

  ratio_of(@top * divisor.bottom, @bottom * divisor.top)
}

pub spec fn Rational.squared(self) -> Rational { @times(self) }

pub spec fn Rational.abs(self) -> Rational { Rational { top: max(@top, -@top), bottom: @bottom } }

pub spec fn total(terms: [Fraction]) -> Rational {
  last = terms.last() else return Rational { top: 0, bottom: 1 }
  total(terms[..terms.size - 1]).plus(last.value())
}

// No Fraction has this value.
pub spec fn Rational.overflows(self) -> Bool {
  every fraction: Fraction { not fraction.value().equals(self) }
}

pub spec fn gcd(a: Int, b: Int) -> Int {
  decreases max(b, 0)

  if b <= 0 { a } else { gcd(b, a % b) }
}

// Numbers on their way to or from text, which may be too large for a Fraction.

import big { Nat }
import ./fraction { Fraction }

// A number that isn't negative, of any size and in any terms.
pub data Amount { top: Nat, bottom: Nat }

pub fn magnitude(number: Fraction) -> Amount {
  Amount { top: number.top().magnitude, bottom: number.bottom().magnitude }
}

pub fn Amount.plus(self, other: Amount) -> Amount {
  Amount {
    top: @top.mul(other.bottom).add(other.top.mul(@bottom)),
    bottom: @bottom.mul(other.bottom),
  }
}

pub fn Amount.scaled(self, times: u64, over: u64) -> Amount {
  Amount { top: @top.mul(Nat.from_u64(times)), bottom: @bottom.mul(Nat.from_u64(over)) }
}

// Writes a whole number, a fraction or both, as in "4012 1/2".
pub fn Amount.mixed(self) -> Text {
  (whole, rest) = divide(@top, @bottom)
  if rest.is_zero() { return "{whole}" }
  common = rest.gcd(@bottom)
  part = "{divide(rest, common).0}/{divide(@bottom, common).0}"
  if whole.is_zero() { part } else { "{whole} {part}" }
}

// Returns the quotient and the remainder.
pub fn divide(number: Nat, divisor: Nat) -> (Nat, Nat) {
  division = number.div_rem(divisor) else panic("a denominator isn't 0")
  (division.quotient, division.remainder)
}

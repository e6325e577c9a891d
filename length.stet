// Lengths as surveyors write them, in chains and links, or in feet.

pub module

import big { Integer, Nat }
import ./fraction { Fraction, Overflow, Rational }
import ./name { is_one_clean_line, printable }

const links_per_chain = 100
const feet_per_chain = 66

// Returns the number of links in so many chains and links, so `chains(40, 12)` is 4012. If the
// chains are negative, the links count away from zero whichever sign they have.
pub fn chains(chains: Int, links: Int = 0) -> Fraction {
  spec exact = if chains < 0 { -(-chains * 100 + max(links, -links)) } else { chains * 100 + links }
  claim result.value().equals(Rational { top: exact, bottom: 1 })

  (whole, rest) = (Integer.from_int(chains).mul_int(links_per_chain), Integer.from_int(links))
  total = if chains < 0 { whole.sub(rest.abs()) } else { whole.add(rest) }
  Fraction.from_big(total, Integer.from_int(1)) catch _ { panic("the total has at most 71 bits") }
}

pub data NotALength { text: Text }

NotALength is Shown {
  fn text(self) -> Text {
    claim is_one_clean_line(result)

    printable("\"{@text}\" isn't a length such as 40.12 ch or 40 ch 12 1/2 lk")
  }
}

// A number that isn't negative, of any size and in any terms.
data Amount { top: Nat, bottom: Nat }

// Reads chains, links or both, as in "79.96 ch", "12 1/2 lk" or "40 ch 12.5 lk", and returns links.
// It also reads feet alone, as in "16.5 ft". A minus sign at the start applies to the whole length.
pub fn parse_length(text: Str) -> Fraction fails NotALength | Overflow {
  // Feet are as exact as links, and take the same numbers.
  spec words = text.trim().trim_prefix("-").words().list()
  claim if words.last() is some("ft" | "foot" | "feet") {
    if read_number(words[..words.size - 1]) is some(feet) {
      exact = links_in(feet, text.trim().starts_with("-"))
      if succeeds { result.value().equals(exact) } else { fails Overflow(_) and exact.overflows() }
    } else {
      fails NotALength(_)
    }
  }

  trimmed = text.trim()
  unsigned = trimmed.trim_prefix("-")
  Amount { top, bottom } = read_links(unsigned.words().list()) else fail NotALength { text }
  signed = Integer.from_sign_and_magnitude(trimmed.starts_with("-"), top)
  Fraction.from_big(signed, bottom.to_integer())
}

fn read_links(words: [Str]) -> Amount? {
  if (try words.last()) is "ft" | "foot" | "feet" {
    feet = try read_number(words[..words.size - 1])
    return feet.scaled(links_per_chain, feet_per_chain)
  }

  unit_at = words.find_where(word => word is "ch" | "chs" | "chain" | "chains")
    else return read_with_link_unit(words)

  chains = try read_number(words[..unit_at])
  links = Amount { ..chains, top: chains.top.mul(Nat.from_u64(links_per_chain)) }
  rest = words[unit_at + 1..]
  if rest.is_empty() { links } else { add(links, try read_with_link_unit(rest)) }
}

fn read_with_link_unit(words: [Str]) -> Amount? {
  if (try words.last()) is not "lk" | "lks" | "link" | "links" { return none }
  read_number(words[..words.size - 1])
}

fn read_number(words: [Str]) -> Amount? {
  match words {
    [word] => read_decimal(word) else read_ratio(word)
    [whole, part] =>
      add(Amount { top: try read_digits(whole), bottom: Nat.from_u64(1) }, try read_ratio(part))
    else => none
  }
}

fn read_decimal(word: Str) -> Amount? {
  (whole, after_point) = word.cut('.')
  places = after_point else ""
  Amount { top: try read_digits("{whole}{places}"), bottom: Nat.from_u64(10).pow(places.size) }
}

fn read_ratio(word: Str) -> Amount? {
  (top, bottom) = word.cut('/')
  amount = Amount { top: try read_digits(top), bottom: try read_digits(try bottom) }
  if amount.bottom.is_zero() { none } else { amount }
}

fn read_digits(digits: Str) -> Nat? { Nat.parse_decimal(digits, digits.size) }

fn add(a: Amount, b: Amount) -> Amount {
  Amount { top: a.top.mul(b.bottom).add(b.top.mul(a.bottom)), bottom: a.bottom.mul(b.bottom) }
}

fn Amount.scaled(self, times: u64, over: u64) -> Amount {
  Amount { top: @top.mul(Nat.from_u64(times)), bottom: @bottom.mul(Nat.from_u64(over)) }
}

// Writes a number of links exactly, as in "40 ch 12 1/2 lk". `parse_length` reads it back.
pub fn format_length(links: Fraction) -> Text { "{sign(links)}{magnitude(links).in_chains()}" }

// Writes a mixed number, as in "4012 1/2".
pub fn format_number(number: Fraction) -> Text { "{sign(number)}{magnitude(number).mixed()}" }

// Writes a number of links in feet, to the nearest hundredth, as in "2648.25 ft". A half goes away
// from zero.
pub fn format_feet(links: Fraction) -> Text {
  spec hundredths = hundredths_of_feet(links).value()
  claim is_nearest_hundredth(hundredths, links.value())
  claim result.bytes == spelled(hundredths) + " ft".bytes

  "{with_two_decimals(hundredths_of_feet(links))} ft"
}

fn hundredths_of_feet(links: Fraction) -> Integer {
  top = links.top().mul_int(100 * feet_per_chain)
  top.div_rounded(links.bottom().mul_int(links_per_chain), :half_up)
    else panic("a denominator isn't 0")
}

fn with_two_decimals(hundredths: Integer) -> Text {
  claim result.bytes == spelled(hundredths.value())

  (whole, rest) = divide(hundredths.magnitude, Nat.from_u64(100))
  minus = if hundredths.negative { "-" } else { "" }
  "{minus}{whole.decimal()}.{rest.decimal().pad_start(2, '0')}"
}

fn sign(number: Fraction) -> Str {
  if number.is_negative { "-" } else { "" }
}

fn magnitude(number: Fraction) -> Amount {
  Amount { top: number.top().magnitude, bottom: number.bottom().magnitude }
}

fn Amount.in_chains(self) -> Text {
  (chains, rest) = divide(@top, @bottom.mul(Nat.from_u64(links_per_chain)))
  links = Amount { top: rest, bottom: @bottom }.mixed()
  if chains.is_zero() { return "{links} lk" }
  if rest.is_zero() { "{chains} ch" } else { "{chains} ch {links} lk" }
}

fn Amount.mixed(self) -> Text {
  (whole, rest) = divide(@top, @bottom)
  if rest.is_zero() { return "{whole}" }
  common = rest.gcd(@bottom)
  part = "{divide(rest, common).0}/{divide(@bottom, common).0}"
  if whole.is_zero() { part } else { "{whole} {part}" }
}

fn divide(number: Nat, divisor: Nat) -> (Nat, Nat) {
  division = number.div_rem(divisor) else panic("a denominator isn't 0")
  (division.quotient, division.remainder)
}

// What a report's figures are counted in.
internal type Unit = links | feet

// Writes a number of links exactly, as a number of the unit. Feet have two decimals if that's
// exact, and are otherwise a mixed number.
internal fn format_exactly(links: Fraction, unit: Unit) -> Text {
  match unit {
    :links => format_number(links)
    :feet => "{sign(links)}{magnitude(links).in_feet()}"
  }
}

// The same, but a mixed number of feet is followed by its two decimals, as in "2666 2/3 ≈ 2666.67".
internal fn format_figure(links: Fraction, unit: Unit) -> Text {
  match unit {
    :links => format_number(links)
    :feet => with_rounding(format_exactly(links, unit), hundredths_of_feet(links))
  }
}

fn Amount.in_feet(self) -> Text {
  feet = @scaled(feet_per_chain, links_per_chain)
  (hundredths, rest) = divide(feet.top.mul(Nat.from_u64(100)), feet.bottom)
  if rest.is_zero() { with_two_decimals(hundredths.to_integer()) } else { feet.mixed() }
}

fn with_rounding(exact: Str, hundredths: Integer) -> Text {
  if exact.has('/') { "{exact} ≈ {with_two_decimals(hundredths)}" } else { exact }
}

// Writes the length of a line, given its latitude and departure. Most such lengths are irrational,
// and those are given to the nearest hundredth of the unit, after the word "about".
internal fn format_diagonal(latitude: Fraction, departure: Fraction, unit: Unit = :links) -> Text {
  (a, b) = (magnitude(latitude), magnitude(departure))
  (rise, run, bottom) = (a.top.mul(b.bottom), b.top.mul(a.bottom), a.bottom.mul(b.bottom))
  square = rise.pow(2).add(run.pow(2))
  root = square.sqrt()
  is_rational = root.pow(2) == square
  match unit {
    :links => {
      if is_rational { return Amount { top: root, bottom }.in_chains() }
      (links, hundredths) = divide(hundredths_of_root(square, bottom), Nat.from_u64(100))
      (chains, rest) = divide(links, Nat.from_u64(links_per_chain))
      "about {chains} ch {rest}.{hundredths.decimal().pad_start(2, '0')} lk"
    }
    :feet => {
      hundredths = hundredths_of_root(
        square.mul(Nat.from_u64(feet_per_chain * feet_per_chain)),
        bottom.mul(Nat.from_u64(links_per_chain)),
      ).to_integer()

      if is_rational {
        return with_rounding(Amount { top: root, bottom }.in_feet(), hundredths)
      }

      "about {with_two_decimals(hundredths)}"
    }
  }
}

// Returns √square / bottom, to the nearest hundredth.
fn hundredths_of_root(square: Nat, bottom: Nat) -> Nat {
  // Counting two-hundredths, adding one and halving rounds to the nearest hundredth.
  halves = divide(square.mul(Nat.from_u64(200 * 200)).sqrt(), bottom).0
  halves.add(Nat.from_u64(1)).shr(1)
}

// The rest is for claims, and is never compiled.

// So many feet, in links. A chain is 66 of one and 100 of the other.
spec fn links_in(feet: Amount, is_negative: Bool) -> Rational {
  top = if is_negative { -feet.top.value() } else { feet.top.value() }
  Rational { top: top * 100, bottom: feet.bottom.value() * 66 }
}

// So many hundredths of a foot are within half a hundredth of this many links, and at just a half
// they're the farther from zero.
pub spec fn is_nearest_hundredth(hundredths: Int, links: Rational) -> Bool {
  written = Rational { top: hundredths, bottom: 100 }
  feet = links.times(Rational { top: 66, bottom: 100 })
  (error, half) = (written.minus(feet).abs(), Rational { top: 1, bottom: 200 })
  error.is_less_than(half) or (error.equals(half) and feet.abs().is_less_than(written.abs()))
}

// So many hundredths, with two decimals and no separators. Only less than 0 has a sign.
pub spec fn spelled(hundredths: Int) -> [u8] {
  digits = decimal(hundredths.abs() / 100) + ['.'] + zero_padded(hundredths.abs() % 100, 2)
  if hundredths < 0 { ['-'] + digits } else { digits }
}

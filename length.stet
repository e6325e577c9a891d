// Lengths as surveyors write them, in chains and links, or in feet.

pub module

import big { Integer, Nat }
import ./amount { Amount, divide, magnitude }
import ./fraction { Fraction, Overflow, Rational }
import ./name { is_one_clean_line, printable }

internal const links_per_chain = 100
internal const feet_per_chain = 66

// Returns the number of links in so many chains and links, so `chains(40, 12)` is 4012. If the
// chains are negative, the links count away from zero whichever sign they have.
pub fn chains(chains: Int, links: Int = 0) -> Fraction {
  spec exact = if chains < 0 { -(-chains * 100 + max(links, -links)) } else { chains * 100 + links }
  claim result.value().equals(Rational { top: exact, bottom: 1 })

  (whole, rest) = (Integer.from_int(chains).mul_int(links_per_chain), Integer.from_int(links))
  total = if chains < 0 { whole.sub(rest.abs()) } else { whole.add(rest) }
  Fraction.from_big(total, Integer.from_int(1)) catch _ { panic("the total has at most 71 bits") }
}

pub data NotALength { text: Text }

NotALength is Shown {
  fn text(self) -> Text {
    claim is_one_clean_line(result)

    printable("\"{@text}\" isn't a length such as 40.12 ch or 40 ch 12 1/2 lk")
  }
}

// Reads chains, links or both, as in "79.96 ch", "12 1/2 lk" or "40 ch 12.5 lk", and returns links.
// It also reads feet alone, as in "16.5 ft". A minus sign at the start applies to the whole length.
pub fn parse_length(text: Str) -> Fraction fails NotALength | Overflow {
  // Feet are as exact as links, and take the same numbers.
  spec words = text.trim().trim_prefix("-").words().list()
  claim if words.last() is some("ft" | "foot" | "feet") {
    if read_number(words[..words.size - 1]) is some(feet) {
      exact = links_in(feet, text.trim().starts_with("-"))
      if succeeds { result.value().equals(exact) } else { fails Overflow(_) and exact.overflows() }
    } else {
      fails NotALength(_)
    }
  }

  trimmed = text.trim()
  unsigned = trimmed.trim_prefix("-")
  Amount { top, bottom } = read_length(unsigned.words().list()) else fail NotALength { text }
  signed = Integer.from_sign_and_magnitude(trimmed.starts_with("-"), top)
  Fraction.from_big(signed, bottom.to_integer())
}

// This and the next three return links, whichever unit they read.
fn read_length(words: [Str]) -> Amount? {
  is_in_feet = (try words.last()) is "ft" | "foot" | "feet"
  if is_in_feet { read_feet(words[..words.size - 1]) } else { read_chains_and_links(words) }
}

fn read_feet(number: [Str]) -> Amount? {
  (try read_number(number)).scaled(links_per_chain, feet_per_chain)
}

fn read_chains_and_links(words: [Str]) -> Amount? {
  unit_at = words.find_where(word => word is "ch" | "chs" | "chain" | "chains")
    else return read_links(words)

  chains = try read_number(words[..unit_at])
  links = Amount { ..chains, top: chains.top.mul(Nat.from_u64(links_per_chain)) }
  rest = words[unit_at + 1..]
  if rest.is_empty() { links } else { links.plus(try read_links(rest)) }
}

fn read_links(words: [Str]) -> Amount? {
  if (try words.last()) is not "lk" | "lks" | "link" | "links" { return none }
  read_number(words[..words.size - 1])
}

fn read_number(words: [Str]) -> Amount? {
  match words {
    [word] => read_decimal(word) else read_ratio(word)
    [whole, part] =>
      Amount { top: try read_digits(whole), bottom: Nat.from_u64(1) }.plus(try read_ratio(part))
    else => none
  }
}

fn read_decimal(word: Str) -> Amount? {
  (whole, after_point) = word.cut('.')
  places = after_point else ""
  Amount { top: try read_digits("{whole}{places}"), bottom: Nat.from_u64(10).pow(places.size) }
}

fn read_ratio(word: Str) -> Amount? {
  (top, bottom) = word.cut('/')
  amount = Amount { top: try read_digits(top), bottom: try read_digits(try bottom) }
  if amount.bottom.is_zero() { none } else { amount }
}

fn read_digits(digits: Str) -> Nat? { Nat.parse_decimal(digits, digits.size) }

// Writes a number of links exactly, as in "40 ch 12 1/2 lk". `parse_length` reads it back.
pub fn format_length(links: Fraction) -> Text { "{sign(links)}{in_chains(magnitude(links))}" }

// Writes a mixed number, as in "4012 1/2".
pub fn format_number(number: Fraction) -> Text { "{sign(number)}{magnitude(number).mixed()}" }

// Writes a number of links in feet, to the nearest hundredth, as in "2648.25 ft". A half goes away
// from zero.
pub fn format_feet(links: Fraction) -> Text {
  spec hundredths = hundredths_of_feet(links).value()
  claim is_nearest_hundredth(hundredths, links.value())
  claim result.bytes == spelled(hundredths) + " ft".bytes

  "{with_two_decimals(hundredths_of_feet(links))} ft"
}

internal fn hundredths_of_feet(links: Fraction) -> Integer {
  top = links.top().mul_int(100 * feet_per_chain)
  top.div_rounded(links.bottom().mul_int(links_per_chain), :half_up)
    else panic("a denominator isn't 0")
}

internal fn with_two_decimals(hundredths: Integer) -> Text {
  claim result.bytes == spelled(hundredths.value())

  (whole, rest) = divide(hundredths.magnitude, Nat.from_u64(100))
  minus = if hundredths.negative { "-" } else { "" }
  "{minus}{whole.decimal()}.{rest.decimal().pad_start(2, '0')}"
}

internal fn sign(number: Fraction) -> Str {
  if number.is_negative { "-" } else { "" }
}

internal fn in_chains(length: Amount) -> Text {
  (chains, rest) = divide(length.top, length.bottom.mul(Nat.from_u64(links_per_chain)))
  links = Amount { top: rest, bottom: length.bottom }.mixed()
  if chains.is_zero() { return "{links} lk" }
  if rest.is_zero() { "{chains} ch" } else { "{chains} ch {links} lk" }
}

// The rest is for claims, and is never compiled.

// So many feet, in links. A chain is 66 of one and 100 of the other.
spec fn links_in(feet: Amount, is_negative: Bool) -> Rational {
  top = if is_negative { -feet.top.value() } else { feet.top.value() }
  Rational { top: top * 100, bottom: feet.bottom.value() * 66 }
}

// So many hundredths of a foot are within half a hundredth of this many links, and at just a half
// they're the farther from zero.
pub spec fn is_nearest_hundredth(hundredths: Int, links: Rational) -> Bool {
  written = Rational { top: hundredths, bottom: 100 }
  feet = links.times(Rational { top: 66, bottom: 100 })
  (error, half) = (written.minus(feet).abs(), Rational { top: 1, bottom: 200 })
  error.is_less_than(half) or (error.equals(half) and feet.abs().is_less_than(written.abs()))
}

// So many hundredths, with two decimals and no separators. Only less than 0 has a sign.
pub spec fn spelled(hundredths: Int) -> [u8] {
  digits = decimal(hundredths.abs() / 100) + ['.'] + zero_padded(hundredths.abs() % 100, 2)
  if hundredths < 0 { ['-'] + digits } else { digits }
}

// How the report writes a length, in links or in feet. Each function is given links.

import big { Integer, Nat }
import ./amount { Amount, divide, magnitude }
import ./fraction { Fraction }
import ./length {
  feet_per_chain, format_length, format_number, hundredths_of_feet, in_chains, links_per_chain,
  sign, with_two_decimals,
}

// What a report's figures are counted in.
pub table Unit | per_chain: u64 {
  links        | links_per_chain
  feet         | feet_per_chain
}

// Writes a coordinate or an answer. A mixed number of feet is followed by its two decimals, as in
// "2666 2/3 ≈ 2666.67".
pub fn format_figure(links: Fraction, unit: Unit) -> Text {
  Exact { text, has_fraction } = exactly(links, unit)
  if unit is :feet and has_fraction { with_rounding(text, hundredths_of_feet(links)) } else { text }
}

// The same, but a length of a chain or more is given in chains too, as in "8000 (80 ch)".
pub fn format_with_chains(links: Fraction, unit: Unit) -> Text {
  figure = format_figure(links, unit)
  if is_under_a_chain(magnitude(links)) { figure } else { "{figure} ({format_length(links)})" }
}

// An operand is never rounded, or an examiner who redid the sum could get another answer. A sign or
// a fraction goes in parentheses, so that the sum can only be read one way.
pub fn format_operand(links: Fraction, unit: Unit) -> Text {
  Exact { text, has_fraction } = exactly(links, unit)
  if links.is_negative or has_fraction { "({text})" } else { text }
}

// Writes the length of a line, given its latitude and departure. Most such lengths are irrational,
// and those are given to the nearest hundredth of the unit, after the word "about".
pub fn format_diagonal(latitude: Fraction, departure: Fraction, unit: Unit) -> Text {
  diagonal = Diagonal(magnitude(latitude), magnitude(departure))
  length = diagonal.if_rational() else return "about {rounded(diagonal.hundredths(unit), unit)}"
  if unit is :links { return in_chains(length) }
  Exact { text, has_fraction } = exactly_in_feet("", length)
  if has_fraction { with_rounding(text, diagonal.hundredths(unit).to_integer()) } else { text }
}

// A number that's written exactly, and whether that took a fraction such as 2/3.
data Exact { text: Text, has_fraction: Bool }

fn exactly(links: Fraction, unit: Unit) -> Exact {
  match unit {
    :links => Exact { text: format_number(links), has_fraction: not links.is_whole() }
    :feet => exactly_in_feet(sign(links), magnitude(links))
  }
}

// Feet have two decimals if that's exact, and are otherwise a mixed number.
fn exactly_in_feet(minus: Str, links: Amount) -> Exact {
  feet = links.scaled(feet_per_chain, links_per_chain)
  (hundredths, rest) = divide(feet.top.mul(Nat.from_u64(100)), feet.bottom)
  has_fraction = not rest.is_zero()
  digits = if has_fraction { feet.mixed() } else { with_two_decimals(hundredths.to_integer()) }
  Exact { text: "{minus}{digits}", has_fraction }
}

fn with_rounding(exact: Str, hundredths: Integer) -> Text {
  "{exact} ≈ {with_two_decimals(hundredths)}"
}

fn is_under_a_chain(links: Amount) -> Bool {
  links.top.compare(links.bottom.mul(Nat.from_u64(links_per_chain))) < 0
}

// Writes so many hundredths of the unit, as in "80 ch 0.06 lk" or "5280.04".
fn rounded(hundredths: Nat, unit: Unit) -> Text {
  match unit {
    :links => {
      (chains, rest) = divide(hundredths, Nat.from_u64(100 * links_per_chain))
      "{chains} ch {with_two_decimals(rest.to_integer())} lk"
    }
    :feet => with_two_decimals(hundredths.to_integer())
  }
}

// A length of √square / bottom links.
data Diagonal { square: Nat, bottom: Nat }

fn Diagonal.new(latitude: Amount, departure: Amount) -> Diagonal {
  (rise, run) = (latitude.top.mul(departure.bottom), departure.top.mul(latitude.bottom))
  Diagonal { square: rise.pow(2).add(run.pow(2)), bottom: latitude.bottom.mul(departure.bottom) }
}

fn Diagonal.if_rational(self) -> Amount? {
  root = @square.sqrt()
  if root.pow(2) == @square { Amount { top: root, bottom: @bottom } } else { none }
}

// Returns the nearest number of hundredths of the unit.
fn Diagonal.hundredths(self, unit: Unit) -> Nat {
  halves_per_link = 200 * unit.per_chain / links_per_chain

  // Counting halves of a hundredth, adding one and halving rounds to the nearest hundredth.
  halves = divide(@square.mul(Nat.from_u64(halves_per_link * halves_per_link)).sqrt(), @bottom).0
  halves.add(Nat.from_u64(1)).shr(1)
}

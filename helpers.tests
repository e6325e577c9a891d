// Short ways to write a test's positions, controls and record lines, and the rule on labels.

import ./fraction { Fraction }
import ./length { parse_length }
import ./lines { Direction, Leg, Line, LineClass }
import ./method { Control, Position }

pub fn at(northing: Int, easting: Int) -> Position {
  Position { northing: Fraction(northing), easting: Fraction(easting) }
}

pub fn tie(corner: Str, links: Int) -> Control { Control { corner, record: Fraction(links) } }

// Reads a northing and an easting in chains, which may have decimals.
pub fn at_chains(northing: Str, easting: Str) -> Position {
  Position { northing: parse_length("{northing} ch"), easting: parse_length("{easting} ch") }
}

pub fn at_feet(northing: Str, easting: Str) -> Position {
  Position { northing: parse_length("{northing} ft"), easting: parse_length("{easting} ft") }
}

// Reads a line such as "A 40 P 40 S", whose legs are in chains.
pub fn line(class: LineClass, direction: Direction, text: Str) -> Line {
  words = text.words().list()
  legs = List.filled_by(words.size / 2, leg => {
    Leg { record: parse_length("{words[2 * leg + 1]} ch"), corner: words[2 * leg + 2] }
  })

  Line { direction, class, first: words[0], legs }
}

// The 24 orders of four controls, as indexes for north, south, east and west. The first is 0 to 3.
pub fn labelings() -> List<[Int; 4]> {
  all = List.filled_by(256, code => [code / 64, code / 16 % 4, code / 4 % 4, code % 4])
  all.filter(order => Set.of(order).size == 4)
}

// Tries every other labeling of the (northing, easting) of a north, south, east and west control.
pub fn is_mislabeled(controls: [(Int, Int)]) -> Bool {
  sums = labelings().map(([n, s, e, w]) => {
    (controls[n].0 - controls[s].0) + (controls[e].1 - controls[w].1)
  })

  sums[1..].any(sum => sum >= sums[0])
}

// Short ways to write a test's positions and controls, in whole links.

import ./fraction { Fraction }
import ./method { Control, Position }

pub fn at(northing: Int, easting: Int) -> Position {
  Position { northing: Fraction(northing), easting: Fraction(easting) }
}

pub fn tie(corner: Str, links: Int) -> Control { Control { corner, record: Fraction(links) } }

// Judges whether a double proportion's controls have the right labels. The right ones make the
// measured latitude plus the measured departure larger than any others would.

part proofs/labels

import ./fraction { BigFraction, Rational }
import ./method { Position }

pub fn labels_fit(north: Position, south: Position, east: Position, west: Position) -> Bool {
  proved require south.northing.value().is_less_than(north.northing.value())
  proved require west.easting.value().is_less_than(east.easting.value())
  claim result == fit_best(north, south, east, west)

  proof five_pairings_decide(north, south, east, west)

  // There are six ways to choose which pair is north and south, and only each one's best matters.
  as_labeled = best_sum(north, south, east, west)
  best_sum(east, west, north, south).is_less_than(as_labeled)
    and best_sum(north, east, south, west).is_less_than(as_labeled)
    and best_sum(north, west, south, east).is_less_than(as_labeled)
    and best_sum(south, east, north, west).is_less_than(as_labeled)
    and best_sum(south, west, north, east).is_less_than(as_labeled)
}

// The latitude between a and b plus the departure between c and d, with each the right way round.
fn best_sum(a: Position, b: Position, c: Position, d: Position) -> BigFraction {
  claim result.value() == largest_sum(a, b, c, d)

  latitude = a.northing.big().minus(b.northing.big())
  departure = c.easting.big().minus(d.easting.big())
  latitude.abs().plus(departure.abs())
}

// The rest is for claims, and is never compiled.

// The rule itself: each of the 23 other ways to label these controls makes a smaller sum.
pub spec fn fit_best(north: Position, south: Position, east: Position, west: Position) -> Bool {
  opaque

  controls = [north, south, east, west]
  as_labeled = measured_sum(north, south, east, west)
  every n in 0..4 {
    every s in 0..4 {
      every e in 0..4 {
        every w in 0..4 {
          if are_different(n, s, e, w) and (n, s, e, w) != (0, 1, 2, 3) {
            sum_is_below(controls[n], controls[s], controls[e], controls[w], as_labeled)
          }
        }
      }
    }
  }
}

spec fn are_different(a: Int, b: Int, c: Int, d: Int) -> Bool {
  a != b and a != c and a != d and b != c and b != d and c != d
}

spec fn sum_is_below(n: Position, s: Position, e: Position, w: Position, limit: Rational) -> Bool {
  opaque

  measured_sum(n, s, e, w).is_less_than(limit)
}

spec fn measured_sum(north: Position, south: Position, east: Position, west: Position) -> Rational {
  latitude = north.northing.value().minus(south.northing.value())
  departure = east.easting.value().minus(west.easting.value())
  latitude.plus(departure)
}

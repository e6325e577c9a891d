// A corner whose measurements are far from the record is restored, and flagged.

import arrays
import corners { Cross, Fraction, Plat, Position, Survey }
import ../helpers { at, tie }

// Q is on the line from A, at the origin, to B.
fn line(b: Position, from_a: Int, from_b: Int) -> Survey {
  var survey = Survey()
  survey.add_found("A", at(0, 0))
  survey.add_found("B", b)
  survey.add_lost("Q", :single(tie("A", from_a), tie("B", from_b)))
  survey
}

// X has controls due north, south, east and west of the origin, at these distances.
fn cross(measured: [Int; 4], records: [Int; 4]) -> Survey {
  var survey = Survey()
  survey.add_found("N", at(measured[0], 0))
  survey.add_found("S", at(-measured[1], 0))
  survey.add_found("E", at(0, measured[2]))
  survey.add_found("W", at(0, -measured[3]))
  survey.add_lost("X", :double(Cross {
    north: tie("N", records[0]),
    south: tie("S", records[1]),
    east: tie("E", records[2]),
    west: tie("W", records[3]),
  }))

  survey
}

fn check_line(figure: Str) -> Text {
  "   Check: the measured {figure} differs from the record by more than 5%.\n"
}

test "40 links given for 40 chains is proportioned, with a warning" {
  plat = line(at(8000, 0), 40, 4000).restore()
  expect plat.positions["Q"] == Position { northing: Fraction(8000, 101), easting: Fraction(0) }
  expect plat.report().ends_with("0 + 0 = 0\n{check_line("length")}")
}

// The harm is a monument that's set, with no warning, far from where the record puts it. So these
// look at where the corner landed, and not at its working.

fn squared(length: Fraction) -> Fraction { length.times(length) }

fn is_near_record(corner: Position, control: Position, record: Int) -> Bool {
  square = squared(corner.northing.minus(control.northing))
    .plus(squared(corner.easting.minus(control.easting)))
  not square.is_less_than(squared(Fraction(19 * record, 20)))
    and not squared(Fraction(21 * record, 20)).is_less_than(square)
}

fn has_warning(plat: Plat) -> Bool { plat.report().contains("Check:") }

// Lengths this close together are within 5% of each other about half of the time.
type Links = Int where 3600 <= it <= 4400

test "a single proportion is near its record distances, or else has a warning" (
  north: Links,
  east: Links,
  is_south: Bool,
  from_a: Links,
) {
  b = at(if is_south { -north } else { north }, east)
  plat = line(b, from_a, 1650).restore()
  corner = plat.positions["Q"]
  expect is_near_record(corner, at(0, 0), from_a) == not has_warning(plat)
  expect is_near_record(corner, b, 1650) == not has_warning(plat)
}

test "a double proportion is near its record distances, or else has a warning" (
  measured: [Links; 4],
  records: [Links; 4],
) {
  plat = cross(arrays.map(measured, links => Int(links)), arrays.map(records, links => Int(links)))
    .restore()
  corner = plat.positions["X"]
  (on_meridian, on_parallel) =
    (Position { ..corner, easting: Fraction(0) }, Position { ..corner, northing: Fraction(0) })
  is_near = is_near_record(on_meridian, plat.positions["N"], records[0])
    and is_near_record(on_meridian, plat.positions["S"], records[1])
    and is_near_record(on_parallel, plat.positions["E"], records[2])
    and is_near_record(on_parallel, plat.positions["W"], records[3])
  expect is_near == not has_warning(plat)
}

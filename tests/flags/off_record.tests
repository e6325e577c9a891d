// A corner whose measurements are far from the record is restored, and flagged.

import corners { Fraction, Plat, Position, Survey }
import corners/length { parse_length }
import ../../helpers { at }
import ../support/surveys { among, between, cross_of }

// X has controls due north, south, east and west of the origin, at these distances.
fn on_cardinals(measured: [Int], records: [Int]) -> Survey {
  positions = [at(measured[0], 0), at(-measured[1], 0), at(0, measured[2]), at(0, -measured[3])]
  among(positions, cross_of(records[0], records[1], records[2], records[3]))
}

fn warning(figure: Str) -> Text {
  "   Check: the measured {figure} differs from the record by more than 5%.\n"
}

fn has_warning(plat: Plat) -> Bool { plat.report().contains("Check:") }

test "40 links given for 40 chains is proportioned, with a warning" {
  plat = between(at(0, 0), at(8000, 0), 40, 4000).restore()
  expect plat.positions["M"] == Position { northing: Fraction(8000, 101), easting: Fraction(0) }
  expect plat.report().ends_with("0 + 0 = 0\n{warning("length")}")
  expect plat.flagged() == ["M"]
}

test "a length that's exactly 5% from the record isn't flagged" {
  b = each(at(8400, 0), at(7600, 0), at(5040, 6720), at(-4560, -6080))
  plat = between(at(0, 0), b, 4000, 4000).restore()
  expect plat.flagged().is_empty() and not has_warning(plat)
}

test "a length that's any further from the record is flagged" {
  b = each(at(8401, 0), at(7599, 0), at(8400, 1), at(0, -7599))
  plat = between(at(0, 0), b, 4000, 4000).restore()
  expect plat.flagged() == ["M"] and plat.report().ends_with(warning("length"))
}

test "the true length is judged, and not the rounded one" {
  plat = between(at(0, 0), at(8400, 1), 4000, 4000).restore()
  expect plat.report().contains("= about 84 ch 0.00 lk\n") and plat.flagged() == ["M"]
}

const forty_chains = [4000, 4000, 4000, 4000]

test "a double proportion that's at most 5% from the record isn't flagged" {
  measured = each(forty_chains, [4400, 4000, 4000, 3600], [4000, 3600, 4400, 4000])
  plat = on_cardinals(measured, forty_chains).restore()
  expect plat.flagged().is_empty() and not has_warning(plat)
}

test "a near control isn't flagged" {
  positions = [at(100, 0), at(-4000, 0), at(200, 4200), at(200, -3800)]
  survey = among(positions, cross_of(100, 4000, 4000, 4000))
  expect survey.restore().flagged().is_empty()
}

test "a double proportion's latitude and departure are judged separately" {
  plat = on_cardinals([4000, 4000, 4500, 4000], forty_chains).restore()
  expect plat.positions["X"] == at(0, 250) and plat.flagged() == ["X"]
  expect plat.report().ends_with("= 250\n{warning("departure")}")
  expect not plat.report().contains(warning("latitude"))

  report = on_cardinals([3599, 4000, 4000, 4000], forty_chains).restore().report()
  expect report.ends_with("= 0\n{warning("latitude")}")
}

test "a corner with two figures out is named once, and its latitude comes first" {
  plat = on_cardinals([3000, 4000, 4500, 4000], forty_chains).restore()
  expect plat.flagged() == ["X"]
  expect plat.report().ends_with("= 250\n{warning("latitude")}{warning("departure")}")
}

test "a flag is exact, though its squares need more than 128 bits" {
  tiny = parse_length("1/1{"0".repeat(37)} lk")
  (easting, is_flagged) = each((tiny, true), (Fraction(0), false))
  plat = between(at(0, 0), Position { northing: Fraction(8400), easting }, 4000, 4000).restore()
  expect plat.flagged().has("M") == is_flagged and has_warning(plat) == is_flagged
}

// The harm is a monument that's set, with no warning, far from where the record puts it. So these
// look at where the corner landed, and not at its working.

fn square_of(length: Fraction) -> Fraction { length.times(length) }

fn is_near_record(corner: Position, control: Position, record: Int) -> Bool {
  square = square_of(corner.northing.minus(control.northing))
    .plus(square_of(corner.easting.minus(control.easting)))
  not square.is_less_than(square_of(Fraction(19 * record, 20)))
    and not square_of(Fraction(21 * record, 20)).is_less_than(square)
}

// Lengths this close together are within 5% of each other about half of the time.
type Links = Int where 3600 <= it <= 4400

test "a single proportion is near its record distances, or else has a warning" (
  north: Links,
  east: Links,
  is_south: Bool,
  from_a: Links,
) {
  b = at(if is_south { -north } else { north }, east)
  plat = between(at(0, 0), b, from_a, 1650).restore()
  corner = plat.positions["M"]
  expect is_near_record(corner, at(0, 0), from_a) == not has_warning(plat)
  expect is_near_record(corner, b, 1650) == not has_warning(plat)
}

test "a double proportion is near its record distances, or else has a warning" (
  measured: [Links; 4],
  records: [Links; 4],
) {
  plat = on_cardinals(measured.map(links => Int(links)), records.map(links => Int(links))).restore()
  corner = plat.positions["X"]
  (on_meridian, on_parallel) =
    (Position { ..corner, easting: Fraction(0) }, Position { ..corner, northing: Fraction(0) })
  is_near = is_near_record(on_meridian, plat.positions["N"], records[0])
    and is_near_record(on_meridian, plat.positions["S"], records[1])
    and is_near_record(on_parallel, plat.positions["E"], records[2])
    and is_near_record(on_parallel, plat.positions["W"], records[3])
  expect is_near == not has_warning(plat)
}

test "the blunders that README.md says pass unnoticed do" {
  (to_b, from_a, from_b) = each((8400, 4000, 4000), (4100, 1, 4000), (-8000, 6000, 2000))
  expect between(at(0, 0), at(to_b, 0), from_a, from_b).restore().flagged().is_empty()
}

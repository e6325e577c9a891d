// A corner whose controls don't lie along their line is restored, and flagged.

import corners { Line, Plat, Position }
import corners/length { parse_length }
import ../../helpers { at, at_feet, line, tie }
import ../support/flag_model { check_lines }
import ../support/surveys { among, cross_of, survey_in }

const off_length = "the measured length differs from the record by more than 5%."
const not_north = "the line from A to B doesn't run north."

fn quarter_corner(record: Line, b: Str) -> Plat {
  survey_in(:feet, [record], ["A 0 0", "B {b}", "Q quarter"]).restore()
}

fn northward() -> Line { line(:interior, :north, "A 40 Q 40 B") }

test "a chosen single proportion that runs the wrong way is flagged, from either end of its line" {
  record = each(northward(), line(:interior, :south, "B 40 Q 40 A"))
  (b, q) = each(("10 5280", at_feet("5", "2640")), ("-5280 0", at_feet("-2640", "0")))
  plat = quarter_corner(record, b)
  expect plat.positions["Q"] == q and plat.flagged() == ["Q"]
  expect check_lines(plat)["Q"] == [not_north]
}

test "a single proportion of your own isn't judged by its direction" {
  var survey = survey_in(:feet, [northward()], ["A 0 0", "B 10 5280"])
  survey.add_lost("Q", :single(tie("A", 4000), tie("B", 4000)))
  expect survey.restore().flagged().is_empty()
}

test "a line may stray to either side by a tenth of its gain, and no more" {
  (record, way) = each((northward(), "north"), (line(:interior, :east, "A 40 Q 40 B"), "east"))
  (sign, (aside, is_flagged)) = (each("", "-"), each(("528", false), ("528.01", true)))
  b = if way == "north" { "5280 {sign}{aside}" } else { "{sign}{aside} 5280" }
  plat = quarter_corner(record, b)
  expect plat.flagged().has("Q") == is_flagged
  expect check_lines(plat)["Q"]
    == if is_flagged { ["the line from A to B doesn't run {way}."] } else { [] }
}

test "a line's length comes before its direction" {
  expect check_lines(quarter_corner(northward(), "6000 700"))["Q"] == [off_length, not_north]
}

test "a section corner is judged along its boundary, and not the line that crosses it" {
  lines = [line(:boundary, :east, "A 40 S 40 B"), line(:interior, :north, "A 40 S 40 B")]
  plat = survey_in(:feet, lines, ["A 0 0", "B 5280 0", "S section"]).restore()
  expect check_lines(plat)["S"] == ["the line from A to B doesn't run east."]
}

test "a direction is judged exactly, though ten times the change needs more than 128 bits" {
  gain = "3{"0".repeat(38)}"
  (aside, is_flagged) =
    each(("3{"0".repeat(37)}", false), ("3{"0".repeat(36)}2", true), (gain, true))
  var survey = survey_in(:feet, [northward()], ["A 0 0", "Q quarter"])
  survey.add_found("B", Position {
    northing: parse_length("{gain} lk"),
    easting: parse_length("{aside} lk"),
  })

  expect check_lines(survey.restore())["Q"].has(not_north) == is_flagged
}

// X is 80 chains from each of its controls in the record, and S and W are just where that has them.
fn double(north: Position, east: Position) -> Plat {
  among([north, at(-8000, 0), east, at(0, -8000)], cross_of(8000, 8000, 8000, 8000)).restore()
}

const off_latitude = "the measured latitude differs from the record by more than 5%."
const cross_not_north = "the line from S to N doesn't run north."
const cross_not_east = "the line from W to E doesn't run east."

test "a double proportion whose north control is a mile off its line is flagged" {
  expect double(at_feet("5280", "0"), at_feet("0", "5280")).flagged().is_empty()
  plat = double(at_feet("5320", "5280"), at_feet("0", "5280"))
  expect plat.positions["X"] == at_feet("20", "0") and plat.flagged() == ["X"]
  expect check_lines(plat)["X"] == [cross_not_north]
}

test "a double proportion's west and east controls may stray by a tenth, and no more" {
  expect double(at_feet("5280", "0"), at_feet("1056", "5280")).flagged().is_empty()
  expect check_lines(double(at_feet("5280", "0"), at_feet("1057", "5280")))["X"] == [cross_not_east]
}

test "a double proportion's figures come first, then south to north, and then west to east" {
  plat = double(at_feet("6000", "2000"), at_feet("-2000", "5280"))
  expect plat.positions["X"] == at_feet("360", "0") and plat.flagged() == ["X"]
  expect check_lines(plat)["X"] == [off_latitude, cross_not_north, cross_not_east]
}

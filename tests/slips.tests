// Slips that the survey itself shows. Each corner is restored as usual, and flagged.

import corners { Cross, Fraction, Leg, Line, Method, Plat, Position, Survey }
import corners/length { parse_length }
import ../helpers { at, at_feet, line, tie }
import ./support/flag_model { check_lines }
import ./support/surveys { among, cross_of, survey_in }

const off_length = "the measured length differs from the record by more than 5%."
const not_north = "the line from A to B doesn't run north."

fn quarter_corner(record: Line, b: Str) -> Plat {
  survey_in(:feet, [record], ["A 0 0", "B {b}", "Q quarter"]).restore()
}

fn northward() -> Line { line(:interior, :north, "A 40 Q 40 B") }

test "a chosen single proportion that runs the wrong way is flagged, from either end of its line" {
  record = each(northward(), line(:interior, :south, "B 40 Q 40 A"))
  (b, q) = each(("10 5280", at_feet("5", "2640")), ("-5280 0", at_feet("-2640", "0")))
  plat = quarter_corner(record, b)
  expect plat.positions["Q"] == q and plat.flagged() == ["Q"]
  expect check_lines(plat)["Q"] == [not_north]
}

test "a single proportion of your own isn't judged by its direction" {
  var survey = survey_in(:feet, [northward()], ["A 0 0", "B 10 5280"])
  survey.add_lost("Q", :single(tie("A", 4000), tie("B", 4000)))
  expect survey.restore().flagged().is_empty()
}

test "a line may stray to either side by a tenth of its gain, and no more" {
  (record, way) = each((northward(), "north"), (line(:interior, :east, "A 40 Q 40 B"), "east"))
  (sign, (aside, is_flagged)) = (each("", "-"), each(("528", false), ("528.01", true)))
  b = if way == "north" { "5280 {sign}{aside}" } else { "{sign}{aside} 5280" }
  plat = quarter_corner(record, b)
  expect plat.flagged().has("Q") == is_flagged
  expect check_lines(plat)["Q"]
    == if is_flagged { ["the line from A to B doesn't run {way}."] } else { [] }
}

test "a line's length comes before its direction" {
  expect check_lines(quarter_corner(northward(), "6000 700"))["Q"] == [off_length, not_north]
}

test "a section corner is judged along its boundary, and not the line that crosses it" {
  lines = [line(:boundary, :east, "A 40 S 40 B"), line(:interior, :north, "A 40 S 40 B")]
  plat = survey_in(:feet, lines, ["A 0 0", "B 5280 0", "S section"]).restore()
  expect check_lines(plat)["S"] == ["the line from A to B doesn't run east."]
}

test "a direction is judged exactly, though ten times the change needs more than 128 bits" {
  gain = "3{"0".repeat(38)}"
  (aside, is_flagged) =
    each(("3{"0".repeat(37)}", false), ("3{"0".repeat(36)}2", true), (gain, true))
  var survey = survey_in(:feet, [northward()], ["A 0 0", "Q quarter"])
  survey.add_found("B", Position {
    northing: parse_length("{gain} lk"),
    easting: parse_length("{aside} lk"),
  })

  expect check_lines(survey.restore())["Q"].has(not_north) == is_flagged
}

// X is 80 chains from each of its controls in the record, and S and W are just where that has them.
fn double(north: Position, east: Position) -> Plat {
  among([north, at(-8000, 0), east, at(0, -8000)], cross_of(8000, 8000, 8000, 8000)).restore()
}

const off_latitude = "the measured latitude differs from the record by more than 5%."
const cross_not_north = "the line from S to N doesn't run north."
const cross_not_east = "the line from W to E doesn't run east."

test "a double proportion whose north control is a mile off its line is flagged" {
  expect double(at_feet("5280", "0"), at_feet("0", "5280")).flagged().is_empty()
  plat = double(at_feet("5320", "5280"), at_feet("0", "5280"))
  expect plat.positions["X"] == at_feet("20", "0") and plat.flagged() == ["X"]
  expect check_lines(plat)["X"] == [cross_not_north]
}

test "a double proportion's west and east controls may stray by a tenth, and no more" {
  expect double(at_feet("5280", "0"), at_feet("1056", "5280")).flagged().is_empty()
  expect check_lines(double(at_feet("5280", "0"), at_feet("1057", "5280")))["X"] == [cross_not_east]
}

test "a double proportion's figures come first, then south to north, and then west to east" {
  plat = double(at_feet("6000", "2000"), at_feet("-2000", "5280"))
  expect plat.positions["X"] == at_feet("360", "0") and plat.flagged() == ["X"]
  expect check_lines(plat)["X"] == [off_latitude, cross_not_north, cross_not_east]
}

fn with_north_control(b: Str) -> Plat {
  survey_in(
    :feet,
    [line(:interior, :north, "A 80 S 80 B"), line(:interior, :east, "W 20 H 20 Q 40 S 80 E")],
    ["A 0 0", "B {b}", "W 5280 -5280", "E 5280 5280", "H sixteenth", "Q quarter", "S section"],
  ).restore()
}

test "a flag is passed on to each corner that the blunder moves" {
  plat = with_north_control("11560 0")
  checks = check_lines(plat)
  expect plat.flagged() == ["S", "Q", "H"]
  expect plat.positions["S"] == at_feet("5780", "0") and checks["S"] == [off_latitude]
  expect plat.positions["Q"] == at_feet("5530", "-2640")
  expect checks["Q"] == ["its control S is flagged."]
  expect plat.positions["H"] == at_feet("5405", "-3960")
  expect checks["H"] == ["its control Q is flagged."]
  expect with_north_control("10560 0").flagged().is_empty()
}

test "a chosen double proportion that's off course flags the corners on both of its lines" {
  survey = survey_in(
    :feet,
    [line(:interior, :north, "S 40 P 40 X 80 N"), line(:interior, :west, "E 39.5 R 40 X 80 W")],
    ["S -5280 0", "N 5280 1100", "W 0 -5280", "E 0 5247", "P quarter", "R quarter", "X section"],
  )

  plat = survey.restore()
  checks = check_lines(plat)
  expect survey.order_of_work() == ["X", "P", "R"] and plat.flagged() == ["X", "P", "R"]
  expect plat.positions["X"] == at(0, 0) and checks["X"] == [cross_not_north]
  expect plat.positions["P"] == at_feet("-2640", "0")
    and plat.positions["R"] == at_feet("0", "2640")
  expect checks["P"] == ["its control X is flagged."] and checks["R"] == checks["P"]
  expect plat.report_in_feet().contains("""


       Record to S                    2640.00 + 2640.00 = 5280.00 (80 ch)
       Record to E                    2640.00 + 2607.00 = 5247.00 (79 ch 50 lk)
       Record length, south to north
    """)
}

test "flagged controls are in the order of the table of controls" {
  var survey = survey_in(:feet, [], ["N 5280 0", "S -5280 0", "E 0 5280", "W 0 -5280", "O 0 0"])
  for name in ["N", "S", "E", "W"] {
    survey.add_lost("half {name}", :single(tie("O", 1), tie(name, 1)))
  }

  [n, s, e, w] = ["N", "S", "E", "W"].map(name => tie("half {name}", 4000)) else panic("four")
  survey.add_lost("X", :double(Cross { north: n, south: s, east: e, west: w }))
  expect check_lines(survey.restore())["X"]
    == ["S", "N", "W", "E"].map(name => "its control half {name} is flagged.")
}

fn past(control: Str, found: Str) -> Text {
  "the proportion to {control} reaches past the found corner {found}."
}

fn own_method_at_s(method: Method, corners: [Str]) -> Plat {
  var survey = survey_in(:feet, [line(:boundary, :north, "A 40 Q 40 S 40 R 40 B")], corners)
  survey.add_lost("S", method)
  survey.restore()
}

fn to_the_ends() -> Method { :single(tie("A", 8000), tie("B", 8000)) }

test "a method of your own that reaches past a found corner is flagged" {
  plat = own_method_at_s(to_the_ends(), ["A 0 0", "Q 2700 30", "B 10560 0", "R quarter"])
  checks = check_lines(plat)
  expect plat.flagged() == ["S", "R"]
  expect plat.positions["S"] == at_feet("5280", "0") and checks["S"] == [past("A", "Q")]
  expect plat.positions["R"] == at_feet("7920", "0")
  expect checks["R"] == ["its control S is flagged."]
}

test "a method of your own may end at a found corner, or reach past a lost one" {
  to_q = Method.single(tie("Q", 4000), tie("B", 8000))
  plat = own_method_at_s(to_q, ["A 0 0", "Q 2700 30", "B 10560 0", "R quarter"])
  expect plat.positions["S"] == at_feet("5320", "20") and plat.flagged().is_empty()
  expect plat.positions["R"] == at_feet("7940", "10")

  both_lost = own_method_at_s(to_the_ends(), ["A 0 0", "B 10560 0", "Q quarter", "R quarter"])
  expect both_lost.flagged().is_empty()
}

test "the first found corner toward each control is named, in the order of the table" {
  record = each(
    line(:boundary, :north, "A 20 H 20 Q 40 S 40 R 40 B"),
    line(:boundary, :south, "B 40 R 40 S 40 Q 20 H 20 A"),
  )

  found = ["A 0 0", "H 1320 0", "Q 2700 30", "R 7900 0", "B 10560 0"]
  var survey = survey_in(:feet, [record], found)
  survey.add_lost("S", :single(tie("B", 8000), tie("A", 8000)))
  plat = survey.restore()
  expect plat.positions["S"] == at_feet("5280", "0") and plat.flagged() == ["S"]
  expect check_lines(plat)["S"] == [past("B", "R"), past("A", "Q")]
}

test "a line that's added later flags the next plat, and leaves the earlier one as it was" {
  var survey = survey_in(:feet, [], ["A 0 0", "Q 2700 30", "B 10560 0"])
  survey.add_lost("S", to_the_ends())
  first = survey.restore()
  report = first.report()
  expect first.positions["S"] == at_feet("5280", "0") and first.flagged().is_empty()

  survey.add_line(line(:boundary, :north, "A 40 Q 40 S 80 B"))
  second = survey.restore()
  expect second.positions == first.positions and second.flagged() == ["S"]
  expect check_lines(second)["S"] == [past("A", "Q")]
  expect first.flagged().is_empty() and first.report() == report
}

test "a control on another line, or on none, is never reached past" {
  // T's line runs the same way as S's, and T is as far from its end as A is.
  var survey = survey_in(
    :feet,
    [line(:boundary, :north, "A 40 Q 40 S 40 R 40 B"), line(:interior, :north, "T 40 U")],
    ["Q 2640 0", "R 7920 0", "T 0 0", "V 10560 0"],
  )

  survey.add_lost("S", :single(tie("T", 8000), tie("V", 8000)))
  expect survey.restore().flagged().is_empty()
}

test "a control that's on both of a corner's lines is named once, north-south line first" {
  (between, named) = each(("P", "P"), ("unknown", "Q"))
  var survey = survey_in(
    :feet,
    [line(:interior, :east, "A 40 Q 40 S"), line(:interior, :south, "S 40 {between} 40 A")],
    ["A 0 0", "P 2640 0", "Q 2640 9", "B 10560 0"],
  )

  survey.add_lost("S", to_the_ends())
  expect check_lines(survey.restore())["S"] == [past("A", named)]
}

test "a corner with every sort of Check line has them in order, with its names as elsewhere" {
  (south, passed) = ("S\r", "")
  var survey = survey_in(:feet, [], ["N 6000 2000", "E 0 5280", "W 0 -5280", "F -10560 0"])
  survey.add_found(passed, at_feet("-2640", "0"))
  legs = [passed, south].map(corner => Leg { record: Fraction(4000), corner })
  survey.add_line(Line { direction: :south, class: :interior, first: "X", legs })
  survey.add_lost(south, :single(tie("F", 2), tie(passed, 1)))
  [n, s, e, w] = ["N", south, "E", "W"].map(name => tie(name, 8000)) else panic("four")
  survey.add_lost("X", :double(Cross { north: n, south: s, east: e, west: w }))

  shown = "\"S\u{fffd}\""
  expect check_lines(survey.restore())["X"] == [
    off_latitude,
    "the line from {shown} to N doesn't run north.",
    past(shown, `""`),
    "its control {shown} is flagged.",
  ]
}

test "a long run of corners with methods of their own is judged without a walk for each" {
  (count, found) = (20_000, 15_000)
  var survey = survey_in(:feet, [], ["0 0 0"])
  legs = List.filled_by(count, leg => Leg { record: Fraction(1), corner: "{leg + 1}" })
  survey.add_line(Line { direction: :north, class: :interior, first: "0", legs })
  for n in 1..=count {
    if n == found or n == count {
      survey.add_found("{n}", at(n, 0))
    } else {
      survey.add_lost("{n}", :single(tie("0", n), tie("{count}", count - n)))
    }
  }

  expect survey.restore().flagged().size == count - 2
}

// Lost corners that have kinds, whose controls are chosen from the record lines.

import corners { Fraction, Kind, Leg, Line, Method, Overflow, Position, Problem, Survey }
import ../helpers { at, at_chains, line, tie }
import ./support/surveys { add_corners, along, range_line, refusal, survey_in, with_own_method }

fn method_of(survey: Survey, corner: Str) -> Method {
  (survey.restore().restorations.first_where(each => each.corner == corner) else panic("?")).method
}

// Ordering the work and restoring, in any order, all fail in these words.
fn expect_unsettled(survey: Survey, words: Str) {
  expect refusal(survey) == words
  expect survey.order_of_work() fails problem and "{problem}" == words
  expect survey.restore_in_order(["nobody"]) fails problem and "{problem}" == words
}

test "a section corner on a boundary passes the lost quarter corners, and then controls them" {
  survey = along(each(range_line(), line(:boundary, :south, "B 38 Q 40 S 40 P 40 A")))
  expect survey.order_of_work() == ["S", "P", "Q"]
  expect method_of(survey, "S") == :single(tie("A", 8000), tie("B", 7800))
  expect method_of(survey, "P") == :single(tie("A", 4000), tie("S", 4000))
  expect method_of(survey, "Q") == :single(tie("S", 4000), tie("B", 3800))

  positions = survey.restore().positions
  expect positions["S"] == at_chains("80.8", "0.8")
  expect positions["P"] == at_chains("40.4", "0.4")
  expect positions["Q"] == at_chains("121.2", "1.2")
}

test "a found corner is never passed, and a sixteenth corner waits for a quarter corner" {
  survey = survey_in(
    :chains,
    [line(:boundary, :north, "A 20 H 20 P 40 S 40 Q 38 B")],
    ["A 0 0", "B 159.58 1.58", "Q 120 3", "P quarter", "S section", "H sixteenth"],
  )
  expect method_of(survey, "S") == :single(tie("A", 8000), tie("Q", 4000))
  expect method_of(survey, "P") == :single(tie("A", 4000), tie("S", 4000))
  expect method_of(survey, "H") == :single(tie("A", 2000), tie("P", 2000))

  positions = survey.restore().positions
  expect positions["S"] == at(8000, 200) and positions["P"] == at(4000, 100)
  expect positions["H"] == at(2000, 50)
}

test "a section corner on a boundary controls one inside the township" {
  var survey = along(range_line())
  survey.add_line(line(:interior, :east, "S 40 R 40 X 40 E"))
  survey.add_line(line(:interior, :north, "C 80 X 40 N"))
  add_corners(edit survey, :chains, ["E 80 122", "C 0 80", "N 121.5 81", "X section", "R quarter"])
  expect method_of(survey, "X") is :double(cross) and cross.west == tie("S", 8000)

  positions = survey.restore().positions
  expect positions["S"] == at_chains("80.8", "0.8") and positions["X"] == at_chains("81", "81.6")
  expect positions["R"] == at_chains("80.9", "41.2")
  expect survey.restore_in_order(["X", "S", "P", "Q", "R"]) fails problem
    and "{problem}" == "corner X: its control S doesn't come before it in the order of work"
}

test "corners of one rank pass each other, and so form no cycle" {
  survey = survey_in(
    :chains,
    [
      line(:interior, :east, "W 80 X 80 Y 80 E"),
      line(:interior, :north, "A 80 X 80 B"),
      line(:interior, :north, "C 80 Y 80 D"),
    ],
    ["X section", "Y section", "W 0 0", "E 0 243", "A -80 80", "B 82 80", "C -81 162", "D 80 162"],
  )
  expect method_of(survey, "X").controls() == ["B", "A", "E", "W"]
  expect method_of(survey, "Y").controls() == ["D", "C", "E", "W"]

  positions = survey.restore().positions
  expect positions["X"] == at(100, 8100) and positions["Y"] == at(-50, 16_200)
}

fn crossing(second_line: Str, t: Str) -> Survey {
  survey_in(
    :chains,
    [line(:boundary, :north, "A 80 T 80 S 80 B"), line(:boundary, :east, second_line)],
    ["A -80 0", "B 163 3", "C 0 -80", "D 0 82", t, "S section"],
  )
}

test "a township corner goes by double proportion, and never falls back on a single one" {
  survey = crossing("C 80 T 80 D", "T township")
  expect method_of(survey, "T") is :double(cross) and cross.north == tie("B", 16_000)
  positions = survey.restore().positions
  expect positions["T"] == at(100, 100) and positions["S"] == at(8200, 200)

  expect_unsettled(
    crossing("C 80 T", "T township"),
    "corner T: the record has no control east of it",
  )
  expect_unsettled(
    crossing("C 80 T 80 D", each("T section", "T quarter", "T sixteenth")),
    "corner T: the record gives it two lines to follow",
  )
}

test "a corner keeps a method of its own, and isn't passed" {
  positions = with_own_method(:single(tie("A", 7900), tie("B", 7900))).restore().positions
  expect positions["S"] == at_chains("79.79", "0.79")
  expect positions["P"] == at_chains("39.895", "0.395")
  expect with_own_method(:single(tie("P", 7900), tie("B", 7900))).restore() fails Problem {
    corner: "P",
    reason: :cycle(["P", "S"]),
  }
}

test "a name that was never added isn't passed, and a corner needs a line" {
  var survey =
    survey_in(:chains, [range_line()], ["A 0 0", "B 159.58 1.58", "P quarter", "S section"])
  expect refusal(survey) == "corner S: its control Q is neither found nor lost"
  survey.add_lost_by_kind("Q", :quarter)
  survey.add_lost_by_kind("Z", each(Kind.all))
  expect_unsettled(survey, "corner Z: it's on no record line")
}

test "a blunder in a leg flags the corners that it moves" {
  plat = along(line(:boundary, :north, "A 40 P 40 S 40 Q 0.38 B")).restore()
  expect plat.flagged() == ["S", "P", "Q"]
}

test "lines that are refused leave the survey's answers as they were" {
  var survey = along(range_line())
  expect survey.add_line(line(:interior, :south, "K 40 S")) fails Problem { corner: "S", .. }
  for text in ["K 40 L 40 K", "K 40 L 0 M", "K"] {
    expect survey.add_line(line(:interior, :east, text)) fails Problem { .. }
  }

  expect survey == along(range_line())
  survey.add_line(line(:interior, :east, "K 40 L"))
  expect survey.restore() == along(range_line()).restore()
}

test "the missing control that's named is the first of north, south, east and west" {
  (north_south, east_west, kind, missing) = each(
    ("", "W 1 X 1 E", "section", "north"),
    ("S 1 X", "X 1 E", "township", "north"),
    ("X 1 N", "W 1 X", "section", "south"),
    ("S 1 X 1 N", "", "township", "east"),
    ("S 1 X 1 N", "X 1 E", "section", "west"),
    ("H 1 X 1 J", "", "quarter", "north"),
    ("", "H 1 X 1 J", "sixteenth", "east"),
    ("", "H 1 X 1 E", "quarter", "west"),
  )

  var survey = survey_in(:chains, [], ["X {kind}", "H sixteenth", "J sixteenth"])
  if north_south != "" { survey.add_line(line(:interior, :north, north_south)) }
  if east_west != "" { survey.add_line(line(:interior, :east, east_west)) }
  expect_unsettled(survey, "corner X: the record has no control {missing} of it")
}

test "lost corners of both sorts share their names, and count in the order that they were added" {
  var survey =
    survey_in(:chains, [line(:interior, :west, "A 1 m 1 a 1 B")], ["A 0 3", "B 0 0", "m quarter"])
  survey.add_lost("z", :single(tie("A", 1), tie("B", 1)))
  survey.add_lost_by_kind("a", :quarter)
  expect survey.order_of_work() == ["m", "z", "a"] and survey.has("a")
  expect survey.restore_in_order([]) fails Problem { corner: "m", reason: :left_out }

  corner = each("A", "m", "z")
  expect survey.add_lost_by_kind(corner, :section) fails Problem { reason: :duplicate, .. }
  expect survey.add_lost(corner, survey.lost["z"]) fails Problem { reason: :duplicate, .. }
  expect survey.add_found(corner, at(0, 0)) fails Problem { reason: :duplicate, .. }
}

// These have no common factor, and 1/odd + 1/even needs about 129 bits.
fn odd() -> Fraction { Fraction(3.pow(20)).times(Fraction(3.pow(21))) }

fn even() -> Fraction { Fraction(1 << 32).times(Fraction(1 << 32)) }

fn on_meridian(northing: Fraction) -> Position { Position { northing, easting: Fraction(0) } }

// A boundary runs from `first` through X, Q and H to B, which is 1/odd + 1/even + `last` from X.
fn with_fine_legs(first: Str, last: Fraction) -> Survey {
  one = Fraction(1)
  var survey = survey_in(:chains, [], ["X section", "Q quarter", "H sixteenth"])
  survey.add_found("A", on_meridian(Fraction(-1).minus(odd())))
  survey.add_found("B", on_meridian(odd()))
  survey.add_line(Line {
    direction: :north,
    class: :boundary,
    first,
    legs: [
      Leg { record: one, corner: "X" },
      Leg { record: one.over(odd()), corner: "Q" },
      Leg { record: one.over(even()), corner: "H" },
      Leg { record: last, corner: "B" },
    ],
  })

  survey
}

test "a record distance overflows only if the whole sum doesn't fit" {
  one = Fraction(1)
  expect one.over(odd()).plus(one.over(even())) fails Overflow {}

  survey = with_fine_legs("A", one.minus(one.over(even())))
  expect method_of(survey, "X") is :single(_, to) and to.record == one.plus(one.over(odd()))
  expect survey.restore().positions["H"] == on_meridian(odd().over(even()))
  expect with_fine_legs("A", one).restore() fails Problem { corner: "X", reason: :overflow }
}

test "a missing control is reported ahead of a sum that overflows" {
  var survey = with_fine_legs("J", Fraction(1))
  survey.add_lost_by_kind("J", :sixteenth)
  expect_unsettled(survey, "corner X: the record has no control south of it")
}

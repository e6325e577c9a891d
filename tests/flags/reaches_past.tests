// A method of the caller's own that reaches past a found corner is restored, and flagged.

import corners { Fraction, Leg, Line, Method, Plat }
import ../../helpers { at, at_feet, line, tie }
import ../support/flag_model { check_lines }
import ../support/surveys { survey_in }

fn past(control: Str, found: Str) -> Text {
  "the proportion to {control} reaches past the found corner {found}."
}

fn own_method_at_s(method: Method, corners: [Str]) -> Plat {
  var survey = survey_in(:feet, [line(:boundary, :north, "A 40 Q 40 S 40 R 40 B")], corners)
  survey.add_lost("S", method)
  survey.restore()
}

fn to_the_ends() -> Method { :single(tie("A", 8000), tie("B", 8000)) }

test "a method of your own that reaches past a found corner is flagged" {
  plat = own_method_at_s(to_the_ends(), ["A 0 0", "Q 2700 30", "B 10560 0", "R quarter"])
  checks = check_lines(plat)
  expect plat.flagged() == ["S", "R"]
  expect plat.positions["S"] == at_feet("5280", "0") and checks["S"] == [past("A", "Q")]
  expect plat.positions["R"] == at_feet("7920", "0")
  expect checks["R"] == ["its control S is flagged."]
}

test "a method of your own may end at a found corner, or reach past a lost one" {
  to_q = Method.single(tie("Q", 4000), tie("B", 8000))
  plat = own_method_at_s(to_q, ["A 0 0", "Q 2700 30", "B 10560 0", "R quarter"])
  expect plat.positions["S"] == at_feet("5320", "20") and plat.flagged().is_empty()
  expect plat.positions["R"] == at_feet("7940", "10")

  both_lost = own_method_at_s(to_the_ends(), ["A 0 0", "B 10560 0", "Q quarter", "R quarter"])
  expect both_lost.flagged().is_empty()
}

test "the first found corner toward each control is named, in the order of the table" {
  record = each(
    line(:boundary, :north, "A 20 H 20 Q 40 S 40 R 40 B"),
    line(:boundary, :south, "B 40 R 40 S 40 Q 20 H 20 A"),
  )

  found = ["A 0 0", "H 1320 0", "Q 2700 30", "R 7900 0", "B 10560 0"]
  var survey = survey_in(:feet, [record], found)
  survey.add_lost("S", :single(tie("B", 8000), tie("A", 8000)))
  plat = survey.restore()
  expect plat.positions["S"] == at_feet("5280", "0") and plat.flagged() == ["S"]
  expect check_lines(plat)["S"] == [past("B", "R"), past("A", "Q")]
}

test "a line that's added later flags the next plat, and leaves the earlier one as it was" {
  var survey = survey_in(:feet, [], ["A 0 0", "Q 2700 30", "B 10560 0"])
  survey.add_lost("S", to_the_ends())
  first = survey.restore()
  report = first.report()
  expect first.positions["S"] == at_feet("5280", "0") and first.flagged().is_empty()

  survey.add_line(line(:boundary, :north, "A 40 Q 40 S 80 B"))
  second = survey.restore()
  expect second.positions == first.positions and second.flagged() == ["S"]
  expect check_lines(second)["S"] == [past("A", "Q")]
  expect first.flagged().is_empty() and first.report() == report
}

test "a control on another line, or on none, is never reached past" {
  // T's line runs the same way as S's, and T is as far from its end as A is.
  var survey = survey_in(
    :feet,
    [line(:boundary, :north, "A 40 Q 40 S 40 R 40 B"), line(:interior, :north, "T 40 U")],
    ["Q 2640 0", "R 7920 0", "T 0 0", "V 10560 0"],
  )

  survey.add_lost("S", :single(tie("T", 8000), tie("V", 8000)))
  expect survey.restore().flagged().is_empty()
}

test "a control that's on both of a corner's lines is named once, north-south line first" {
  (between, named) = each(("P", "P"), ("unknown", "Q"))
  var survey = survey_in(
    :feet,
    [line(:interior, :east, "A 40 Q 40 S"), line(:interior, :south, "S 40 {between} 40 A")],
    ["A 0 0", "P 2640 0", "Q 2640 9", "B 10560 0"],
  )

  survey.add_lost("S", to_the_ends())
  expect check_lines(survey.restore())["S"] == [past("A", named)]
}

test "a long run of corners with methods of their own is judged without a walk for each" {
  (count, found) = (20_000, 15_000)
  var survey = survey_in(:feet, [], ["0 0 0"])
  legs = List.filled_by(count, leg => Leg { record: Fraction(1), corner: "{leg + 1}" })
  survey.add_line(Line { direction: :north, class: :interior, first: "0", legs })
  for n in 1..=count {
    if n == found or n == count {
      survey.add_found("{n}", at(n, 0))
    } else {
      survey.add_lost("{n}", :single(tie("0", n), tie("{count}", count - n)))
    }
  }

  expect survey.restore().flagged().size == count - 2
}

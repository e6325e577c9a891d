// A corner that has a flagged control is restored, and flagged too.

import corners { Cross, Plat }
import ../../helpers { at, at_feet, line, tie }
import ../support/flag_model { check_lines }
import ../support/surveys { survey_in }

fn with_north_control(b: Str) -> Plat {
  survey_in(
    :feet,
    [line(:interior, :north, "A 80 S 80 B"), line(:interior, :east, "W 20 H 20 Q 40 S 80 E")],
    ["A 0 0", "B {b}", "W 5280 -5280", "E 5280 5280", "H sixteenth", "Q quarter", "S section"],
  ).restore()
}

test "a flag is passed on to each corner that the blunder moves" {
  plat = with_north_control("11560 0")
  checks = check_lines(plat)
  expect plat.flagged() == ["S", "Q", "H"]
  expect plat.positions["S"] == at_feet("5780", "0")
  expect checks["S"] == ["the measured latitude differs from the record by more than 5%."]
  expect plat.positions["Q"] == at_feet("5530", "-2640")
  expect checks["Q"] == ["its control S is flagged."]
  expect plat.positions["H"] == at_feet("5405", "-3960")
  expect checks["H"] == ["its control Q is flagged."]
  expect with_north_control("10560 0").flagged().is_empty()
}

test "a chosen double proportion that's off course flags the corners on both of its lines" {
  survey = survey_in(
    :feet,
    [line(:interior, :north, "S 40 P 40 X 80 N"), line(:interior, :west, "E 39.5 R 40 X 80 W")],
    ["S -5280 0", "N 5280 1100", "W 0 -5280", "E 0 5247", "P quarter", "R quarter", "X section"],
  )

  plat = survey.restore()
  checks = check_lines(plat)
  expect survey.order_of_work() == ["X", "P", "R"] and plat.flagged() == ["X", "P", "R"]
  expect plat.positions["X"] == at(0, 0)
  expect checks["X"] == ["the line from S to N doesn't run north."]
  expect plat.positions["P"] == at_feet("-2640", "0")
    and plat.positions["R"] == at_feet("0", "2640")
  expect checks["P"] == ["its control X is flagged."] and checks["R"] == checks["P"]
  expect plat.report_in_feet().contains("""


       Record to S                    2640.00 + 2640.00 = 5280.00 (80 ch)
       Record to E                    2640.00 + 2607.00 = 5247.00 (79 ch 50 lk)
       Record length, south to north
    """)
}

test "flagged controls are in the order of the table of controls" {
  var survey = survey_in(:feet, [], ["N 5280 0", "S -5280 0", "E 0 5280", "W 0 -5280", "O 0 0"])
  for name in ["N", "S", "E", "W"] {
    survey.add_lost("half {name}", :single(tie("O", 1), tie(name, 1)))
  }

  [n, s, e, w] = ["N", "S", "E", "W"].map(name => tie("half {name}", 4000)) else panic("four")
  survey.add_lost("X", :double(Cross { north: n, south: s, east: e, west: w }))
  expect check_lines(survey.restore())["X"]
    == ["S", "N", "W", "E"].map(name => "its control half {name} is flagged.")
}

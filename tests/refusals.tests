// Which problem is reported, when a corner or a survey has several.

import corners { Cross, Survey }
import ../helpers { at, tie }
import ./support/surveys { among, refusal }

// U and V are never added.

test "a single proportion's faults come in order: a repeat, a missing control, then one position" {
  (from, to, words) = each(
    (tie("U", 4000), tie("V", 4000), "its control U is neither found nor lost"),
    (tie("U", 4000), tie("U", 4000), "it has U as a control twice"),
    (tie("A", 0), tie("V", 4000), "its control V is neither found nor lost"),
    (tie("A", 0), tie("B", 4000), "its two controls are at the same position"),
  )

  var survey = Survey()
  survey.add_found("A", at(0, 0))
  survey.add_found("B", at(0, 0))
  survey.add_lost("X", :single(from, to))
  expect refusal(survey) == "corner X: {words}"
}

test "a double proportion names its south control before its east one, and its west record too" {
  (south, east, along, across, words) = each(
    ("V", "U", 8000, 8000, "its control V is neither found nor lost"),
    ("S", "E", 0, 0, "its record distance to S isn't more than 0"),
    ("S", "E", 8000, 0, "its record distance to W isn't more than 0"),
  )

  cross = Cross {
    north: tie("N", along),
    south: tie(south, along),
    east: tie(east, across),
    west: tie("W", across),
  }

  survey = among([at(8000, 0), at(-8000, 0), at(0, 8000), at(0, -8000)], cross)
  expect refusal(survey) == "corner X: {words}"
}

test "an unsettled corner is reported ahead of a cycle, and a cycle ahead of a missing control" {
  var survey = Survey()
  survey.add_found("A", at(0, 0))
  survey.add_lost("Y", :single(tie("A", 4000), tie("U", 4000)))
  expect survey.order_of_work() == ["Y"]
  expect refusal(survey) == "corner Y: its control U is neither found nor lost"

  survey.add_lost("X", :single(tie("A", 4000), tie("X", 4000)))
  expect refusal(survey) == "corner X: its controls form a cycle: X needs X"

  survey.add_lost_by_kind("Z", :quarter)
  expect refusal(survey) == "corner Z: it's on no record line"
}

// All four rules on flags at once: the order of the Check lines and of the flagged corners, and a
// comparison with the model on random surveys that have slips in them.

import corners { Cross, Fraction, Kind, Leg, Line, Method, Plat, Survey }
import random
import ../../helpers { at, at_feet, tie }
import ../support/flag_model { check_lines, expect_checks }
import ../support/grids { GridLine, all_spots, is_on_a_line, is_on_the_edge, name, size }
import ../support/surveys { between, survey_in }

test "a corner with every sort of Check line has them in order, with its names as elsewhere" {
  (south, passed) = ("S\r", "")
  var survey = survey_in(:feet, [], ["N 6000 2000", "E 0 5280", "W 0 -5280", "F -10560 0"])
  survey.add_found(passed, at_feet("-2640", "0"))
  legs = [passed, south].map(corner => Leg { record: Fraction(4000), corner })
  survey.add_line(Line { direction: :south, class: :interior, first: "X", legs })
  survey.add_lost(south, :single(tie("F", 2), tie(passed, 1)))
  [n, s, e, w] = ["N", south, "E", "W"].map(corner => tie(corner, 8000)) else panic("four")
  survey.add_lost("X", :double(Cross { north: n, south: s, east: e, west: w }))

  shown = "\"S\u{fffd}\""
  expect check_lines(survey.restore())["X"] == [
    "the measured latitude differs from the record by more than 5%.",
    "the line from {shown} to N doesn't run north.",
    "the proportion to {shown} reaches past the found corner \"\".",
    "its control {shown} is flagged.",
  ]
}

test "flagged corners are in the order of work" {
  var survey = between(at(0, 0), at(8000, 0), 4000, 4000)
  survey.add_lost("waits", :single(tie("Z", 1), tie("B", 1)))
  survey.add_lost("Z", :single(tie("A", 1), tie("B", 1)))
  survey.add_lost("H", :single(tie("A", 1), tie("M", 1)))
  expect survey.restore().flagged() == ["Z", "waits", "H"]
  expect survey.restore_in_order(["M", "H", "Z", "waits"]).flagged() == ["H", "Z", "waits"]
}

// The random surveys' corners are 20 chains apart.
fn random_line(edit rng: random.Rng, index: Int, is_north_south: Bool) -> Line {
  legs = List.filled(size - 1, 4 * 2000)
  whole = GridLine { is_boundary: index == 3, first: 0, last: size - 1, legs }
  whole.for_package(index, is_north_south, rng.below(2) == 0)
}

// Ties a corner to others along its row or its column, or both, which may be lost or found.
fn random_method(edit rng: random.Rng, row: Int, column: Int) -> Method {
  // A tie to the edge is the likeliest, since it can't make a cycle.
  [south, north, west, east] = [row, size - 1 - row, column, size - 1 - column].map(
    room => if rng.below(4) == 0 { 1 + rng.below(room) } else { room }
  ) else panic("four")
  cross = Cross {
    north: tie(name((row + north, column)), 2000 * north),
    south: tie(name((row - south, column)), 2000 * south),
    east: tie(name((row, column + east)), 2000 * east),
    west: tie(name((row, column - west)), 2000 * west),
  }

  if row % 3 == 0 and column % 3 == 0 and rng.below(2) == 0 { return :double(cross) }
  (a, b) = if row % 3 == 0 { (cross.west, cross.east) } else { (cross.south, cross.north) }
  if rng.below(2) == 0 { :single(a, b) } else { :single(b, a) }
}

// A slip in a position is often just a tenth of a line's length, or just a link more.
fn random_slip(edit rng: random.Rng) -> Int {
  if rng.below(25) > 0 { return 0 }
  (200 * (1 + rng.below(9)) + rng.below(2)) * [1, -1, 1, -1, 4, -4][rng.below(6)]
}

fn random_survey(edit rng: random.Rng) -> (Survey, List<Line>) {
  var survey = Survey(), lines = List<Line>()
  for index in 0..size by 3 {
    for is_north_south in [true, false] { lines.push(random_line(edit rng, index, is_north_south)) }
  }

  rng.shuffle(edit lines)
  for line in lines { survey.add_line(line) }

  var spots = all_spots()
  rng.shuffle(edit spots)
  for (row, column) in spots.filter(is_on_a_line) {
    corner = name((row, column))
    if is_on_the_edge((row, column)) or rng.below(4) == 0 {
      northing = 2000 * row + random_slip(edit rng)
      survey.add_found(corner, at(northing, 2000 * column + random_slip(edit rng)))
    } else if rng.below(8) == 0 {
      survey.add_lost(corner, random_method(edit rng, row, column))
    } else if row % 3 == 0 and column % 3 == 0 {
      survey.add_lost_by_kind(corner, if row == 3 and column == 3 { :township } else { :section })
    } else {
      survey.add_lost_by_kind(corner, [Kind.quarter, :sixteenth][rng.below(2)])
    }
  }

  (survey, lines)
}

// Takes any corner whose lost controls are done, until there are none left.
fn random_order(edit rng: random.Rng, plat: Plat) -> List<Text> {
  var waiting = Map.of(plat.restorations, work => (work.corner, work.method.controls()))
  var order = List<Text>()
  while not waiting.is_empty() {
    ready = waiting.keys().filter(corner => not waiting[corner].any(name => waiting.has(name)))
    order.push(ready[rng.below(ready.size)])
    _ = waiting.swap_remove(order[order.size - 1])
  }

  order
}

test "a random survey with slips has just the model's Check lines, in any order of work" {
  var checks = List<Text>(), restored = 0
  for seed in 0..300 {
    var rng = random.new(u64(seed))
    (survey, lines) = random_survey(edit rng)
    plat = survey.restore() catch problem {
      expect problem.reason is :cycle(_) | :north_is_not_north | :east_is_not_east | :mislabeled
      continue
    }

    checks.extend(expect_checks(survey, lines, plat))
    reordered = survey.restore_in_order(random_order(edit rng, plat))
    _ = expect_checks(survey, lines, reordered)
    expect check_lines(reordered) == check_lines(plat) and reordered.positions == plat.positions
    restored += 1
  }

  expect restored >= 200
  for words in ["measured", "run north", "run east", "reaches past", "is flagged"] {
    expect checks.count(check => check.contains(words)) >= 20
  }
}

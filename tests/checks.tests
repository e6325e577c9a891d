// Compares every Check line of random surveys that have slips in them with a plain model, which
// reads the lines as they were given and uses none of the package's code for lines or flags.

import corners { Cross, Fraction, Kind, Leg, Line, Method, Plat, Restoration, Survey }
import random
import ../helpers { at, tie }
import ./model { strays }
import ./slips { check_lines }

fn corners_on(line: Line) -> List<Text> { [line.first] + line.legs.map(leg => leg.corner) }

fn in_table_order(method: Method) -> List<Text> {
  match method {
    :single(from, to) => [from.corner, to.corner]
    :double(cross) => [cross.south.corner, cross.north.corner, cross.west.corner, cross.east.corner]
  }
}

fn direction_checks(survey: Survey, lines: [Line], plat: Plat, work: Restoration) -> List<Text> {
  pairs = match work.method {
    :single(from, to) if survey.kinds.has(work.corner) => {
      // A corner that's on two lines follows the boundary.
      followed = lines
          .filter(line => corners_on(line).has(work.corner))
          .max_by(line => line.class is :boundary)
        else panic("a chosen corner is on a line")
      [(from.corner, to.corner, followed.direction is :north | :south)]
    }
    :single(_, _) => List<(Text, Text, Bool)>()
    :double(Cross { north, south, east, west }) => [
      (south.corner, north.corner, true),
      (west.corner, east.corner, false),
    ]
  }

  pairs
    .filter(((from, to, north)) => strays(plat.positions[from], plat.positions[to], north))
    .map(((from, to, north)) => {
      "the line from {from} to {to} doesn't run {if north { "north" } else { "east" }}."
    })
}

fn reach_check(survey: Survey, lines: [Line], corner: Text, control: Text) -> Text? {
  if not survey.lost.has(corner) { return none }
  for names in lines.map(corners_on) {
    (some(from), some(to)) = (names.find(corner), names.find(control)) else continue
    between = if from < to { copy names[from + 1..to] } else { names[to + 1..from].reversed() }
    if between.first_where(name => survey.found.has(name)) is some(found) {
      return "the proportion to {control} reaches past the found corner {found}."
    }
  }

  none
}

// Checks which corners are flagged, and why, and returns all of their Check lines. The lines on
// measured figures are taken as they come, since examiner.tests works those out.
pub fn expect_checks(survey: Survey, lines: [Line], plat: Plat) -> List<Text> {
  printed = check_lines(plat)
  var flagged = List<Text>(), all = List<Text>()
  for work in plat.restorations {
    controls = in_table_order(work.method)
    expected = printed[work.corner].filter(check => check.starts_with("the measured"))
      + direction_checks(survey, lines, plat, work)
      + controls.filter_map(control => reach_check(survey, lines, work.corner, control))
      + controls.filter(name => flagged.has(name)).map(name => "its control {name} is flagged.")
    expect printed[work.corner] == expected
    if not expected.is_empty() { flagged.push(work.corner) }
    all.extend(expected)
  }

  expect plat.flagged() == flagged
  all
}

// Corners are 20 chains apart, and every third row and column of them is a line.
const size = 10

fn name(row: Int, column: Int) -> Text { "{row}-{column}" }

fn random_line(edit rng: random.Rng, index: Int, runs_north: Bool) -> Line {
  var names = List.filled_by(size, at => if runs_north { name(at, index) } else { name(index, at) })
  is_reversed = rng.below(2) == 0
  if is_reversed { names.reverse() }
  Line {
    direction: match (runs_north, is_reversed) {
      (true, false) => :north
      (true, true) => :south
      (false, false) => :east
      (false, true) => :west
    },
    class: if index == 3 { :boundary } else { :interior },
    first: names[0],
    legs: names[1..].map(corner => Leg { record: Fraction(2000), corner }),
  }
}

// Ties a corner to others along its row or its column, or both, which may be lost or found.
fn random_method(edit rng: random.Rng, row: Int, column: Int) -> Method {
  // A tie to the edge is the likeliest, since it can't make a cycle.
  [south, north, west, east] = [row, size - 1 - row, column, size - 1 - column].map(
    room => if rng.below(4) == 0 { 1 + rng.below(room) } else { room }
  ) else panic("four")
  cross = Cross {
    north: tie(name(row + north, column), 2000 * north),
    south: tie(name(row - south, column), 2000 * south),
    east: tie(name(row, column + east), 2000 * east),
    west: tie(name(row, column - west), 2000 * west),
  }

  if row % 3 == 0 and column % 3 == 0 and rng.below(2) == 0 { return :double(cross) }
  (a, b) = if row % 3 == 0 { (cross.west, cross.east) } else { (cross.south, cross.north) }
  if rng.below(2) == 0 { :single(a, b) } else { :single(b, a) }
}

// A slip in a position is often just a tenth of a line's length, or just a link more.
fn random_slip(edit rng: random.Rng) -> Int {
  if rng.below(25) > 0 { return 0 }
  (200 * (1 + rng.below(9)) + rng.below(2)) * [1, -1, 1, -1, 4, -4][rng.below(6)]
}

fn random_survey(edit rng: random.Rng) -> (Survey, List<Line>) {
  var survey = Survey(), lines = List<Line>()
  for index in 0..size by 3 {
    for runs_north in [true, false] { lines.push(random_line(edit rng, index, runs_north)) }
  }

  rng.shuffle(edit lines)
  for line in lines { survey.add_line(line) }

  var spots = List.filled_by(size * size, index => (index / size, index % size))
  rng.shuffle(edit spots)
  for (row, column) in spots.filter(((row, column)) => row % 3 == 0 or column % 3 == 0) {
    corner = name(row, column)
    if [row, column].any(index => index == 0 or index == size - 1) or rng.below(4) == 0 {
      northing = 2000 * row + random_slip(edit rng)
      survey.add_found(corner, at(northing, 2000 * column + random_slip(edit rng)))
    } else if rng.below(8) == 0 {
      survey.add_lost(corner, random_method(edit rng, row, column))
    } else if row % 3 == 0 and column % 3 == 0 {
      survey.add_lost_by_kind(corner, if row == 3 and column == 3 { :township } else { :section })
    } else {
      survey.add_lost_by_kind(corner, [Kind.quarter, :sixteenth][rng.below(2)])
    }
  }

  (survey, lines)
}

// Takes any corner whose lost controls are done, until there are none left.
fn random_order(edit rng: random.Rng, plat: Plat) -> List<Text> {
  var waiting = Map.of(plat.restorations, work => (work.corner, work.method.controls()))
  var order = List<Text>()
  while not waiting.is_empty() {
    ready = waiting.keys().filter(corner => not waiting[corner].any(name => waiting.has(name)))
    order.push(ready[rng.below(ready.size)])
    _ = waiting.swap_remove(order[order.size - 1])
  }

  order
}

test "a random survey with slips has just the model's Check lines, in any order of work" {
  var checks = List<Text>(), restored = 0
  for seed in 0..300 {
    var rng = random.new(u64(seed))
    (survey, lines) = random_survey(edit rng)
    plat = survey.restore() catch problem {
      expect problem.reason is :cycle(_) | :north_is_not_north | :east_is_not_east | :mislabeled
      continue
    }

    checks.extend(expect_checks(survey, lines, plat))
    reordered = survey.restore_in_order(random_order(edit rng, plat))
    _ = expect_checks(survey, lines, reordered)
    expect check_lines(reordered) == check_lines(plat) and reordered.positions == plat.positions
    restored += 1
  }

  expect restored >= 200
  for words in ["measured", "run north", "run east", "reaches past", "is flagged"] {
    expect checks.count(check => check.contains(words)) >= 20
  }
}

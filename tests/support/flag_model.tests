// Reads a plat's Check lines, and compares them with a plain model. That reads the record lines as
// they were given, and uses none of the package's code for lines or flags.

import corners { Cross, Line, Method, Plat, Restoration, Survey }
import ./plain_model { is_off_course }

// Returns each restored corner's Check lines, which have to end its part of both reports.
pub fn check_lines(plat: Plat) -> Map<Text, List<Text>> {
  var checks = Map<Text, List<Text>>()
  for report in [plat.report(), plat.report_in_feet()] {
    // The heading is followed by each corner's controls and then its working.
    parts = report.split_text("\n\n").list()
    for at, restored in plat.restorations {
      rows = parts[2 + 2 * at].lines()
      count = rows.count(row => row.contains("Check:"))
      lines: List<Text> = rows.last_items(count).map(row => "{row.trim_prefix("   Check: ")}")
      expect checks.get_or_insert(restored.corner, lines) == lines
    }
  }

  checks
}

fn corners_on(line: Line) -> List<Text> { [line.first] + line.legs.map(leg => leg.corner) }

fn in_table_order(method: Method) -> List<Text> {
  match method {
    :single(from, to) => [from.corner, to.corner]
    :double(cross) => [cross.south.corner, cross.north.corner, cross.west.corner, cross.east.corner]
  }
}

fn off_course_checks(survey: Survey, lines: [Line], plat: Plat, work: Restoration) -> List<Text> {
  pairs = match work.method {
    :single(from, to) if survey.kinds.has(work.corner) => {
      // A corner that's on two lines follows the boundary.
      followed = lines
          .filter(line => corners_on(line).has(work.corner))
          .max_by(line => line.class is :boundary)
        else panic("a chosen corner is on a line")
      [(from.corner, to.corner, followed.direction is :north | :south)]
    }
    :single(_, _) => List<(Text, Text, Bool)>()
    :double(Cross { north, south, east, west }) => [
      (south.corner, north.corner, true),
      (west.corner, east.corner, false),
    ]
  }

  pairs
    .filter(((from, to, north)) => is_off_course(plat.positions[from], plat.positions[to], north))
    .map(((from, to, north)) => {
      "the line from {from} to {to} doesn't run {if north { "north" } else { "east" }}."
    })
}

fn reaches_past_check(survey: Survey, lines: [Line], corner: Text, control: Text) -> Text? {
  if not survey.lost.has(corner) { return none }
  for names in lines.map(corners_on) {
    (some(from), some(to)) = (names.find(corner), names.find(control)) else continue
    between = if from < to { copy names[from + 1..to] } else { names[to + 1..from].reversed() }
    if between.first_where(name => survey.found.has(name)) is some(found) {
      return "the proportion to {control} reaches past the found corner {found}."
    }
  }

  none
}

// Checks which corners are flagged, and why, and returns all of their Check lines. The lines on
// measured figures are taken as they come, since examiner.tests works those out.
pub fn expect_checks(survey: Survey, lines: [Line], plat: Plat) -> List<Text> {
  printed = check_lines(plat)
  var flagged = List<Text>(), all = List<Text>()
  for work in plat.restorations {
    controls = in_table_order(work.method)
    expected = printed[work.corner].filter(check => check.starts_with("the measured"))
      + off_course_checks(survey, lines, plat, work)
      + controls.filter_map(control => reaches_past_check(survey, lines, work.corner, control))
      + controls.filter(name => flagged.has(name)).map(name => "its control {name} is flagged.")
    expect printed[work.corner] == expected
    if not expected.is_empty() { flagged.push(work.corner) }
    all.extend(expected)
  }

  expect plat.flagged() == flagged
  all
}

// Sets out the working of each restored corner, so that an examiner can check it by hand.

import unicode
import ./flags { flagged_figures }
import ./fraction { Fraction }
import ./length { format_diagonal, format_length, format_number }
import ./lines { Stretch }
import ./method { Control, Position, Restoration }
import ./name { format_name }
import ./proportion { Proportion }

const preamble = """
  Corners restored by proportionate measurement, in the order of work.
  Figures are in links, at 100 to a chain. Each is exact unless it says "about".

  """

// `positions` has to have every control of these restorations. `reaches` has the legs to the
// controls of each corner whose controls were chosen.
pub fn write_report(
  restorations: [Restoration],
  positions: Map<Text, Position>,
  reaches: Map<Text, List<Stretch>>,
) -> Text {
  lost = Set.of(restorations.map(restored => restored.corner))
  var report: Text = preamble
  for at, restored in restorations {
    // Names only go in tables, which replace any character that could forge a line of the report.
    title = "{at + 1}. {format_name(restored.corner)}, by {method_name(restored)} proportion"
    report.add("\n{unicode.format_table([[title]], [])}")
    report.add(indented_table(control_rows(restored, positions, lost)))
    report.add("\n{indented_table(leg_rows(restored, reaches) + working_rows(restored))}")
    report.add(indented_table(check_rows(restored)))
  }

  report
}

fn method_name(restored: Restoration) -> Str {
  match restored.method {
    :single(_, _) => "single"
    :double(_) => "double"
  }
}

fn indented_table(rows: [List<Text>]) -> Text {
  unicode.format_table(rows, []).lines().map(line => "   {line}\n").join("")
}

// Returns each control with its role, in the order of the table of controls.
fn listed_controls(restored: Restoration) -> List<(Text, Control)> {
  match restored.method {
    :single(from, to) => [("From", from), ("To", to)]
    :double(cross) => [
      ("South", cross.south),
      ("North", cross.north),
      ("West", cross.west),
      ("East", cross.east),
    ]
  }
}

fn control_rows(
  restored: Restoration,
  positions: Map<Text, Position>,
  lost: Set<Text>,
) -> List<List<Text>> {
  var rows: List<List<Text>> = [
    ["Control", "Corner", "Status", "Northing", "Easting", "Record distance"],
  ]
  for (role, Control { corner, record }) in listed_controls(restored) {
    Position { northing, easting } = positions.get(corner) else panic("a plat has every control")
    status = if lost.has(corner) { "restored" } else { "found" }
    rows.push([
      role,
      format_name(corner),
      status,
      format_number(northing),
      format_number(easting),
      format_length(record),
    ])
  }

  rows
}

// Adds up the legs to each chosen control that's more than one leg away.
fn leg_rows(restored: Restoration, reaches: Map<Text, List<Stretch>>) -> List<List<Text>> {
  stretches = reaches.get(restored.corner) else return []
  var rows = List<List<Text>>()
  for (_, Control { corner, record }) in listed_controls(restored) {
    stretch = stretches.first_where(each => each.legs().last()?.corner == corner)
      else panic("a chosen control is at the end of a stretch")
    if stretch.legs().size > 1 {
      sum = stretch.legs().map(leg => operand(leg.record)).join(" + ")
      rows.push(["Record to {format_name(corner)}", "{sum} = {in_both_units(record)}"])
    }
  }

  rows
}

fn working_rows(restored: Restoration) -> List<List<Text>> {
  Restoration { latitude, departure, .. } = restored
  match restored.method {
    :single(from, to) => [
      record_row("Record length", latitude, from, to),
      ratio_row("Ratio", latitude, from),
      measured_row("Measured latitude", latitude),
      measured_row("Measured departure", departure),
      diagonal_row(latitude.measured, departure.measured),
      offset_row("Latitude to corner", latitude),
      offset_row("Departure to corner", departure),
      restored_row("Restored northing", latitude),
      restored_row("Restored easting", departure),
    ]
    :double(cross) => [
      record_row("Record length, south to north", latitude, cross.south, cross.north),
      ratio_row("Ratio, from south", latitude, cross.south),
      measured_row("Measured latitude", latitude),
      offset_row("Latitude to corner", latitude),
      restored_row("Restored northing", latitude),
      record_row("Record length, west to east", departure, cross.west, cross.east),
      ratio_row("Ratio, from west", departure, cross.west),
      measured_row("Measured departure", departure),
      offset_row("Departure to corner", departure),
      restored_row("Restored easting", departure),
    ]
  }
}

// These are a table of their own, or they'd widen the working's first column.
fn check_rows(restored: Restoration) -> List<List<Text>> {
  flagged_figures(restored).map(figure => {
    ["Check: the measured {figure.name} differs from the record by more than 5%."]
  })
}

fn record_row(label: Str, working: Proportion, from: Control, to: Control) -> List<Text> {
  [label, "{operand(from.record)} + {operand(to.record)} = {in_both_units(working.record)}"]
}

fn ratio_row(label: Str, working: Proportion, from: Control) -> List<Text> {
  [label, "{operand(from.record)} ÷ {operand(working.record)} = {working.ratio}"]
}

fn measured_row(label: Str, working: Proportion) -> List<Text> {
  [label, "{operand(working.end)} - {operand(working.start)} = {in_both_units(working.measured)}"]
}

// The length isn't used to place the corner, but it's what an examiner compares with the record.
fn diagonal_row(latitude: Fraction, departure: Fraction) -> List<Text> {
  formula = "√({operand(latitude)}² + {operand(departure)}²)"
  ["Measured length", "{formula} = {format_diagonal(latitude, departure)}"]
}

fn offset_row(label: Str, working: Proportion) -> List<Text> {
  [
    label,
    "{operand(working.measured)} × {operand(working.ratio)} = {format_number(working.offset)}",
  ]
}

fn restored_row(label: Str, working: Proportion) -> List<Text> {
  [
    label,
    "{operand(working.start)} + {operand(working.offset)} = {format_number(working.restored)}",
  ]
}

fn in_both_units(links: Fraction) -> Text {
  (number, length) = (format_number(links), format_length(links))
  if length.contains("ch") { "{number} ({length})" } else { number }
}

// A sign or a fraction goes in parentheses, so that a sum can only be read one way.
fn operand(number: Fraction) -> Text {
  text = format_number(number)
  if number.is_negative or text.has('/') { "({text})" } else { text }
}

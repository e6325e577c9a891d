// Sets out the working of each restored corner, so that an examiner can check it by hand.

import unicode
import ./clues { Clues }
import ./figures { Unit, format_diagonal, format_figure, format_operand, format_with_chains }
import ./flags { Check, checks_in }
import ./flags/off_course { Span }
import ./fraction { Fraction }
import ./kinds { Route }
import ./length { format_length }
import ./method { Control, Position, Restoration, controls_in_table_order }
import ./name { format_name }
import ./proportion { Proportion }

fn preamble(unit: Unit) -> Text {
  scale = "{unit.name}, at {unit.per_chain}"
  """
    Corners restored by proportionate measurement, in the order of work.
    Figures are in {scale} to a chain. Each is exact unless it says "about".

    """
}

// `positions` has to have every control of these restorations.
pub fn write_report(
  restorations: [Restoration],
  positions: Map<Text, Position>,
  clues: Clues,
  unit: Unit,
) -> Text {
  proved require every restored in restorations { restored.has_exact_working(positions) }

  lost = Set.of(restorations.map(restored => restored.corner))
  checks = checks_in(restorations, positions, clues)
  var report = preamble(unit)
  for at, restored in restorations {
    // Names only go in tables, which replace any character that could forge a line of the report.
    title = "{at + 1}. {format_name(restored.corner)}, by {method_name(restored)} proportion"
    report.add("\n{unicode.format_table([[title]], [])}")
    report.add(indented_table(control_rows(restored, positions, lost, unit)))
    working = leg_rows(restored.corner, clues, unit) + working_rows(restored, unit)
    report.add("\n{indented_table(working)}")
    report.add(indented_table(check_rows(checks[at])))
  }

  report
}

fn method_name(restored: Restoration) -> Str {
  match restored.method {
    :single(_, _) => "single"
    :double(_) => "double"
  }
}

fn indented_table(rows: [List<Text>]) -> Text {
  unicode.format_table(rows, []).lines().map(line => "   {line}\n").join("")
}

fn control_rows(
  restored: Restoration,
  positions: Map<Text, Position>,
  lost: Set<Text>,
  unit: Unit,
) -> List<List<Text>> {
  var rows: List<List<Text>> = [
    ["Control", "Corner", "Status", "Northing", "Easting", "Record distance"],
  ]
  for (role, Control { corner, record }) in controls_in_table_order(restored.method) {
    Position { northing, easting } = positions.get(corner) else panic("a plat has every control")
    status = if lost.has(corner) { "restored" } else { "found" }
    rows.push([
      role,
      format_name(corner),
      status,
      format_figure(northing, unit),
      format_figure(easting, unit),
      format_length(record),
    ])
  }

  rows
}

// Adds up the legs to each chosen control that's more than one leg away.
fn leg_rows(corner: Str, clues: Clues, unit: Unit) -> List<List<Text>> {
  choice = clues.choices.get(corner) else return []
  var rows = List<List<Text>>()
  for Route { control, stretch } in choice.routes_in_table_order() {
    if stretch.legs().size > 1 {
      sum = stretch.legs().map(leg => format_operand(leg.record, unit)).join(" + ")
      label = "Record to {format_name(control.corner)}"
      rows.push([label, "{sum} = {format_with_chains(control.record, unit)}"])
    }
  }

  rows
}

fn working_rows(restored: Restoration, unit: Unit) -> List<List<Text>> {
  Restoration { latitude, departure, .. } = restored
  match restored.method {
    :single(from, to) => [
      record_row("Record length", latitude, from, to, unit),
      ratio_row("Ratio", latitude, from, unit),
      measured_row("Measured latitude", latitude, unit),
      measured_row("Measured departure", departure, unit),
      diagonal_row(latitude.measured, departure.measured, unit),
      offset_row("Latitude to corner", latitude, unit),
      offset_row("Departure to corner", departure, unit),
      restored_row("Restored northing", latitude, unit),
      restored_row("Restored easting", departure, unit),
    ]
    :double(cross) => [
      record_row("Record length, south to north", latitude, cross.south, cross.north, unit),
      ratio_row("Ratio, from south", latitude, cross.south, unit),
      measured_row("Measured latitude", latitude, unit),
      offset_row("Latitude to corner", latitude, unit),
      restored_row("Restored northing", latitude, unit),
      record_row("Record length, west to east", departure, cross.west, cross.east, unit),
      ratio_row("Ratio, from west", departure, cross.west, unit),
      measured_row("Measured departure", departure, unit),
      offset_row("Departure to corner", departure, unit),
      restored_row("Restored easting", departure, unit),
    ]
  }
}

// These are a table of their own, or they'd widen the working's first column.
fn check_rows(checks: [Check]) -> List<List<Text>> {
  checks.map(check => ["Check: {describe(check)}."])
}

fn describe(check: Check) -> Text {
  match check {
    :off_record(figure) => "the measured {figure.name} differs from the record by more than 5%"
    :off_course(Span { from, to, axis }) =>
      "the line from {format_name(from)} to {format_name(to)} doesn't run {axis.forward.name}"
    :reaches_past(control, found) =>
      "the proportion to {format_name(control)} reaches past the found corner {format_name(found)}"
    :flagged_control(control) => "its control {format_name(control)} is flagged"
  }
}

fn record_row(
  label: Str,
  working: Proportion,
  from: Control,
  to: Control,
  unit: Unit,
) -> List<Text> {
  sum = "{format_operand(from.record, unit)} + {format_operand(to.record, unit)}"
  [label, "{sum} = {format_with_chains(working.record, unit)}"]
}

fn ratio_row(label: Str, working: Proportion, from: Control, unit: Unit) -> List<Text> {
  quotient = "{format_operand(from.record, unit)} ÷ {format_operand(working.record, unit)}"
  [label, "{quotient} = {working.ratio}"]
}

fn measured_row(label: Str, working: Proportion, unit: Unit) -> List<Text> {
  difference = "{format_operand(working.end, unit)} - {format_operand(working.start, unit)}"
  [label, "{difference} = {format_with_chains(working.measured, unit)}"]
}

// The length isn't used to place the corner, but it's what an examiner compares with the record.
fn diagonal_row(latitude: Fraction, departure: Fraction, unit: Unit) -> List<Text> {
  formula = "√({format_operand(latitude, unit)}² + {format_operand(departure, unit)}²)"
  ["Measured length", "{formula} = {format_diagonal(latitude, departure, unit)}"]
}

fn offset_row(label: Str, working: Proportion, unit: Unit) -> List<Text> {
  // A ratio has no unit, so it's always written as links are.
  product = "{format_operand(working.measured, unit)} × {format_operand(working.ratio, :links)}"
  [label, "{product} = {format_figure(working.offset, unit)}"]
}

fn restored_row(label: Str, working: Proportion, unit: Unit) -> List<Text> {
  sum = "{format_operand(working.start, unit)} + {format_operand(working.offset, unit)}"
  [label, "{sum} = {format_figure(working.restored, unit)}"]
}

// Gathers the reasons to flag each corner, which are its Check lines in the report. This only reads
// finished restorations, so it can't move or refuse a corner.

import ./flags { Figure, flagged_figures }
import ./lines { Axis }
import ./method { Method, Position, Restoration, listed_controls }

pub type Check =
  | off_record(Figure)
  | off_course(Span)
  // A control, and the first found corner on the way to it.
  | reaches_past(Text, Text)
  | flagged_control(Text)

// Two controls that should lie along an axis, from the south or west one to the other.
pub data Span { from: Text, to: Text, axis: Axis }

// What the record lines say of the lost corners' methods.
pub data Clues {
  // The way that each chosen single proportion runs.
  axes: Map<Text, Axis>,
  // For a corner with a method of its own and one of its controls, the first found corner between.
  passed: Map<(Text, Text), Text>,
}

// Returns each restoration's checks, in the report's order. A corner that has any is flagged.
// A corner's lost controls come before it, so one pass takes a flag as far as it goes.
pub fn checks_in(
  restorations: [Restoration],
  positions: Map<Text, Position>,
  clues: Clues,
) -> List<List<Check>> {
  var all = List<List<Check>>(), flagged = Set<Text>()
  for restored in restorations {
    checks = checks_of(restored, positions, clues, flagged)
    if not checks.is_empty() { flagged.add(restored.corner) }
    all.push(checks)
  }

  all
}

fn checks_of(
  restored: Restoration,
  positions: Map<Text, Position>,
  clues: Clues,
  flagged: Set<Text>,
) -> List<Check> {
  var checks = flagged_figures(restored).map(figure => Check.off_record(figure))
  for span in spans_of(restored.method, clues.axes.get(restored.corner)) {
    if span.strays(positions) { checks.push(:off_course(span)) }
  }

  controls = listed_controls(restored.method)
  for (_, control) in controls {
    if clues.passed.get((restored.corner, control.corner)) is some(found) {
      checks.push(:reaches_past(control.corner, found))
    }
  }

  for (_, control) in controls {
    if flagged.has(control.corner) { checks.push(:flagged_control(control.corner)) }
  }

  checks
}

// A single proportion of the caller's own has no axis, and may run any way.
fn spans_of(method: Method, chosen_axis: Axis?) -> List<Span> {
  match method {
    :single(from, to) => {
      axis = chosen_axis else return []
      [Span { from: from.corner, to: to.corner, axis }]
    }
    :double(cross) => [
      Span { from: cross.south.corner, to: cross.north.corner, axis: :north_south },
      Span { from: cross.west.corner, to: cross.east.corner, axis: :east_west },
    ]
  }
}

// Whether the change to either side is more than a tenth of the gain, as it always is for a loss.
fn Span.strays(self, positions: Map<Text, Position>) -> Bool {
  start = positions.get(@from) else panic("a plat has every control")
  end = positions.get(@to) else panic("a plat has every control")
  latitude = end.northing.big().minus(start.northing.big())
  departure = end.easting.big().minus(start.easting.big())
  match @axis {
    :north_south => latitude.is_less_than(departure.abs().times_int(10))
    :east_west => departure.is_less_than(latitude.abs().times_int(10))
  }
}

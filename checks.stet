// Gathers the reasons to flag each corner, which are its Check lines in the report. This only reads
// finished restorations, so it can't move or refuse a corner.

part proofs/checks

import ./flags { Figure, flagged_figures, is_off_record, less_alike, parts_are_shares, scaled_less }
import ./fraction { Rational }
import ./lines { Axis }
import ./method { Control, Method, Position, Restoration, listed_controls, obeys }

pub type Check =
  | off_record(Figure)
  | off_course(Span)
  // A control, and the first found corner on the way to it.
  | reaches_past(Text, Text)
  | flagged_control(Text)

// Two controls that should lie along an axis, from the south or west one to the other.
pub data Span { from: Text, to: Text, axis: Axis }

// What the record lines say of the lost corners' methods.
pub data Clues {
  // The way that each chosen single proportion runs.
  axes: Map<Text, Axis>,
  // For a corner with a method of its own and one of its controls, the first found corner between.
  passed: Map<(Text, Text), Text>,
}

// Returns each restoration's checks, in the report's order. A corner that has any is flagged.
// A corner's lost controls come before it, so one pass takes a flag as far as it goes.
pub fn checks_in(
  restorations: [Restoration],
  positions: Map<Text, Position>,
  clues: Clues,
) -> List<List<Check>> {
  proved require every restored in restorations { restored.has_exact_working(positions) }
  claim result.size == restorations.size and every at, checks in result {
    checks.is_empty() == not is_flagged_at(at, restorations, positions, clues)
  }

  var all = List<List<Check>>(), flagged = Set<Text>()
  for at, restored in restorations {
    invariant every name: Text {
      flagged.has(name) == flagged_among(restorations[..at], positions, clues).has(name)
    }

    invariant all.size == at and every i, each in all {
      each.is_empty() == not is_flagged_at(i, restorations, positions, clues)
    }

    checks = checks_of(restored, positions, clues, flagged)
    if not checks.is_empty() { flagged.add(restored.corner) }
    all.push(checks)
  }

  all
}

fn checks_of(
  restored: Restoration,
  positions: Map<Text, Position>,
  clues: Clues,
  flagged: Set<Text>,
) -> List<Check> {
  proved require restored.has_exact_working(positions)
  claim result.is_empty()
    == not (shows_a_slip(restored.corner, restored.method, positions, clues)
      or any tie in restored.method.ties() { flagged.has(tie.corner) })

  var checks = flagged_figures(restored).map(figure => Check.off_record(figure))
  for span in spans_of(restored.method, clues.axes.get(restored.corner)) {
    if span.strays(positions) { checks.push(:off_course(span)) }
  }

  controls = listed_controls(restored.method)
  for (_, control) in controls {
    if clues.passed.get((restored.corner, control.corner)) is some(found) {
      checks.push(:reaches_past(control.corner, found))
    }
  }

  for (_, control) in controls {
    if flagged.has(control.corner) { checks.push(:flagged_control(control.corner)) }
  }

  checks
}

// A single proportion of the caller's own has no axis, and may run any way.
fn spans_of(method: Method, chosen_axis: Axis?) -> List<Span> {
  match method {
    :single(from, to) => {
      axis = chosen_axis else return []
      [Span { from: from.corner, to: to.corner, axis }]
    }
    :double(cross) => [
      Span { from: cross.south.corner, to: cross.north.corner, axis: :north_south },
      Span { from: cross.west.corner, to: cross.east.corner, axis: :east_west },
    ]
  }
}

// Whether the change to either side is more than a tenth of the gain, as it always is for a loss.
fn Span.strays(self, positions: Map<Text, Position>) -> Bool {
  claim result == runs_off(@from, @to, @axis, positions)

  start = positions.get(@from) else panic("a plat has every control")
  end = positions.get(@to) else panic("a plat has every control")
  latitude = end.northing.big().minus(start.northing.big())
  departure = end.easting.big().minus(start.easting.big())
  match @axis {
    :north_south => latitude.is_less_than(departure.abs().times_int(10))
    :east_west => departure.is_less_than(latitude.abs().times_int(10))
  }
}

// The rest is for claims, and is never compiled.

// The rule itself, for the line from a south or west control to a north or east one.
pub spec fn runs_off(from: Text, to: Text, axis: Axis, known: Map<Text, Position>) -> Bool {
  opaque

  (some(start), some(end)) = (known.get(from), known.get(to)) else return false
  north = end.northing.value().minus(start.northing.value())
  east = end.easting.value().minus(start.easting.value())
  if axis is :north_south { is_over_a_tenth(east, north) } else { is_over_a_tenth(north, east) }
}

spec fn is_over_a_tenth(change: Rational, gain: Rational) -> Bool {
  opaque

  gain.times(Rational { top: 1, bottom: 10 }).is_less_than(change.abs())
}

pub spec fn is_off_course(method: Method, chosen: Axis?, known: Map<Text, Position>) -> Bool {
  match method {
    :single(from, to) => chosen is some(axis) and runs_off(from.corner, to.corner, axis, known)
    :double(cross) => runs_off(cross.south.corner, cross.north.corner, :north_south, known)
      or runs_off(cross.west.corner, cross.east.corner, :east_west, known)
  }
}

// The corner is flagged whether or not its controls are.
pub spec fn shows_a_slip(
  corner: Text,
  method: Method,
  known: Map<Text, Position>,
  clues: Clues,
) -> Bool {
  opaque

  is_off_record(method, known)
    or is_off_course(method, clues.axes.get(corner), known)
    or any tie in method.ties() { clues.passed.has((corner, tie.corner)) }
}

pub spec fn flagged_among(
  restorations: [Restoration],
  known: Map<Text, Position>,
  clues: Clues,
) -> [Text] {
  last = restorations.last() else return []
  earlier = flagged_among(restorations[..restorations.size - 1], known, clues)
  if is_flagged_after(earlier, last, known, clues) { earlier + [last.corner] } else { earlier }
}

pub spec fn is_flagged_after(
  flagged: [Text],
  restored: Restoration,
  known: Map<Text, Position>,
  clues: Clues,
) -> Bool {
  shows_a_slip(restored.corner, restored.method, known, clues)
    or any tie in restored.method.ties() { flagged.has(tie.corner) }
}

pub spec fn is_flagged_at(
  at: Int,
  restorations: [Restoration],
  known: Map<Text, Position>,
  clues: Clues,
) -> Bool {
  0 <= at < restorations.size
    and is_flagged_after(
      flagged_among(restorations[..at], known, clues),
      restorations[at],
      known,
      clues,
    )
}

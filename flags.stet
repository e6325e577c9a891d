// Gathers the reasons to flag each corner, which are its Check lines in the report. There are four
// rules, one for each case of Check. The first three each have a file of that name in flags/, and
// the last is here. They only read finished restorations, so they can't move or refuse a corner.

import ./clues { Clues }
import ./flags/off_course { Span, is_off_course, spans_of }
import ./flags/off_record { Figure, figures_off_record, is_off_record }
import ./method { Method, Position, Restoration, controls_in_table_order }

pub type Check =
  | off_record(Figure)
  | off_course(Span)
  // A control, and the first found corner on the way to it.
  | reaches_past(Text, Text)
  | flagged_control(Text)

// Returns each restoration's checks, in the report's order. A corner that has any is flagged.
// A corner's lost controls come before it, so one pass takes a flag as far as it goes.
pub fn checks_in(
  restorations: [Restoration],
  positions: Map<Text, Position>,
  clues: Clues,
) -> List<List<Check>> {
  proved require every restored in restorations { restored.has_exact_working(positions) }
  claim result.size == restorations.size and every at, checks in result {
    checks.is_empty() == not is_flagged_at(at, restorations, positions, clues)
  }

  var all = List<List<Check>>(), flagged = Set<Text>()
  for at, restored in restorations {
    invariant every name: Text {
      flagged.has(name) == flagged_among(restorations[..at], positions, clues).has(name)
    }

    invariant all.size == at and every i, each in all {
      each.is_empty() == not is_flagged_at(i, restorations, positions, clues)
    }

    checks = checks_of(restored, positions, clues, flagged)
    if not checks.is_empty() { flagged.add(restored.corner) }
    all.push(checks)
  }

  all
}

fn checks_of(
  restored: Restoration,
  positions: Map<Text, Position>,
  clues: Clues,
  flagged: Set<Text>,
) -> List<Check> {
  proved require restored.has_exact_working(positions)
  claim result.is_empty()
    == not (shows_a_slip(restored.corner, restored.method, positions, clues)
      or any tie in restored.method.ties() { flagged.has(tie.corner) })

  var checks = figures_off_record(restored).map(figure => Check.off_record(figure))
  for span in spans_of(restored.method, clues.axis_of(restored.corner)) {
    if span.is_off_course(positions) { checks.push(:off_course(span)) }
  }

  controls = controls_in_table_order(restored.method)
  for (_, control) in controls {
    if clues.reached_past.get((restored.corner, control.corner)) is some(found) {
      checks.push(:reaches_past(control.corner, found))
    }
  }

  for (_, control) in controls {
    if flagged.has(control.corner) { checks.push(:flagged_control(control.corner)) }
  }

  checks
}

// The rest is for claims, and is never compiled.

// The corner is flagged whether or not its controls are.
pub spec fn shows_a_slip(
  corner: Text,
  method: Method,
  known: Map<Text, Position>,
  clues: Clues,
) -> Bool {
  opaque

  is_off_record(method, known)
    or is_off_course(method, clues.axis_of(corner), known)
    or any tie in method.ties() { clues.reached_past.has((corner, tie.corner)) }
}

pub spec fn flagged_among(
  restorations: [Restoration],
  known: Map<Text, Position>,
  clues: Clues,
) -> [Text] {
  last = restorations.last() else return []
  earlier = flagged_among(restorations[..restorations.size - 1], known, clues)
  if is_flagged_after(earlier, last, known, clues) { earlier + [last.corner] } else { earlier }
}

pub spec fn is_flagged_after(
  flagged: [Text],
  restored: Restoration,
  known: Map<Text, Position>,
  clues: Clues,
) -> Bool {
  shows_a_slip(restored.corner, restored.method, known, clues)
    or any tie in restored.method.ties() { flagged.has(tie.corner) }
}

pub spec fn is_flagged_at(
  at: Int,
  restorations: [Restoration],
  known: Map<Text, Position>,
  clues: Clues,
) -> Bool {
  0 <= at < restorations.size
    and is_flagged_after(
      flagged_among(restorations[..at], known, clues),
      restorations[at],
      known,
      clues,
    )
}

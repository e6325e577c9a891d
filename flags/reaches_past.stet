// The third rule on flags. A method of the caller's own reaches past a found corner if that's
// between the lost corner and a control, on one record line.

part proofs/reaches_past

import ../lines { Direction, Leg, Record }
import ../method { Method, Position }

// The first found corner each way from some corners, or none where the line ends first.
type FirstFound = Map<(Text, Direction), Text?>

// Returns the first found corner on the way from each corner to each control, where there is one.
pub fn corners_reached_past(
  own_methods: Map<Text, Method>,
  found: Map<Text, Position>,
  record: Record,
) -> Map<(Text, Text), Text> {
  claim every corner: Text {
    every control: Text {
      result.has((corner, control)) == reaches_past(corner, control, own_methods, found, record)
    }
  }

  var passed = Map<(Text, Text), Text>(), known = FirstFound()
  for corner, method in own_methods {
    invariant remembers_first_found(known, found, record)
    invariant every name: Text {
      every control: Text {
        passed.has((name, control))
          == (not _rest.has(name) and reaches_past(name, control, own_methods, found, record))
      }
    }

    spec earlier = passed
    controls = method.controls()
    for at, control in controls {
      invariant every name: Text {
        every other: Text {
          passed.has((name, other))
            == (earlier.has((name, other))
              or (name == corner
                and controls[..at].has(other)
                and has_found_between(corner, other, found, record)))
        }
      }

      if first_passed(corner, control, found, record, edit known) is some(name) {
        passed[(corner, control)] = name
      }
    }
  }

  passed
}

fn first_passed(
  corner: Str,
  control: Str,
  found: Map<Text, Position>,
  record: Record,
  edit known: FirstFound,
) -> Text? {
  proved require remembers_first_found(known, found, record)
  claim remembers_first_found(known, found, record)
  claim (result is not none) == has_found_between(corner, control, found, record)

  for direction in Direction.all {
    first = first_found(corner, direction, found, record, edit known) else continue
    if record.leads_to(first, direction, control) { return first }
  }

  none
}

// Every corner that a walk goes by is given its answer, or the work would grow with the square of a
// run of lost corners.
fn first_found(
  corner: Str,
  direction: Direction,
  found: Map<Text, Position>,
  record: Record,
  edit known: FirstFound,
) -> Text? {
  proved require remembers_first_found(known, found, record)
  claim remembers_first_found(known, found, record)
  claim result == first_among(record.legs_from(corner, direction), found)

  outward = try record.outward(corner, direction)
  legs = outward.legs()
  stop = legs.find_where(leg => found.has(leg.corner) or known.has((leg.corner, direction)))
  var first: Text? = none
  if stop is some(at) {
    reached = legs[at].corner
    first = if found.has(reached) { reached } else { known[(reached, direction)] }
  }

  for at, leg in legs[..stop else legs.size] {
    invariant remembers_first_found(known, found, record)

    proof record.goes_on_from(corner, direction, at)
    proof same_first(legs, at + 1, found)
    known[(leg.corner, direction)] = first
  }

  first
}

// The rest is for claims, and is never compiled.

// The rule itself.
pub spec fn reaches_past(
  corner: Text,
  control: Text,
  own_methods: Map<Text, Method>,
  found: Map<Text, Position>,
  record: Record,
) -> Bool {
  own_methods.get(corner) is some(method)
    and method.has_control(control)
    and has_found_between(corner, control, found, record)
}

// Following the record from the corner comes to a found one, and later to the control.
spec fn has_found_between(
  corner: Text,
  control: Text,
  found: Map<Text, Position>,
  record: Record,
) -> Bool {
  opaque

  any direction: Direction { passes(record.legs_from(corner, direction), control, found) }
}

spec fn passes(legs: [Leg], control: Text, found: Map<Text, Position>) -> Bool {
  any last in 0..legs.size {
    legs[last].corner == control and any at in 0..last { found.has(legs[at].corner) }
  }
}

spec fn first_among(legs: [Leg], found: Map<Text, Position>) -> Text? {
  at = try legs.find_where(leg => found.has(leg.corner))
  legs[at].corner
}

// Each corner that `known` remembers really is the first found one that way.
spec fn remembers_first_found(
  known: FirstFound,
  found: Map<Text, Position>,
  record: Record,
) -> Bool {
  every key, first in known { first == first_among(record.legs_from(key.0, key.1), found) }
}

// Finds the found corners that the caller's own methods reach past, along the record lines.

import ./lines { Direction, Record }
import ./method { Method, Position }

// The first found corner each way from some corners, or none where the line ends first.
type FirstFound = Map<(Text, Direction), Text?>

// Returns the first found corner on the way from each corner to each control, where there is one.
pub fn passed_corners(
  lost: Map<Text, Method>,
  found: Map<Text, Position>,
  record: Record,
) -> Map<(Text, Text), Text> {
  var passed = Map<(Text, Text), Text>(), known = FirstFound()
  for corner, method in lost {
    for control in method.controls() {
      if first_passed(corner, control, found, record, edit known) is some(name) {
        passed[(corner, control)] = name
      }
    }
  }

  passed
}

fn first_passed(
  corner: Str,
  control: Str,
  found: Map<Text, Position>,
  record: Record,
  edit known: FirstFound,
) -> Text? {
  for direction in Direction.all {
    first = first_found(corner, direction, found, record, edit known) else continue
    if record.leads_to(first, direction, control) { return first }
  }

  none
}

// Every corner that a walk goes by is given its answer, or the work would grow with the square of a
// run of lost corners.
fn first_found(
  corner: Str,
  direction: Direction,
  found: Map<Text, Position>,
  record: Record,
  edit known: FirstFound,
) -> Text? {
  outward = try record.outward(corner, direction)
  legs = outward.legs()
  stop = legs.find_where(leg => found.has(leg.corner) or known.has((leg.corner, direction)))
  var first: Text? = none
  if stop is some(at) {
    reached = legs[at].corner
    first = if found.has(reached) { reached } else { known[(reached, direction)] }
  }

  for leg in legs[..stop else legs.size] { known[(leg.corner, direction)] = first }
  first
}

// The second rule on flags. The line from a south or west control to the opposite one is off course
// if its change to either side is more than a tenth of its gain.

part proofs/off_course

import ../fraction { Rational }
import ../lines { Axis }
import ../method { Control, Method, Position, obeys }
import ../proofs/rationals { less_alike, scaled_less }
import ../proportion { parts_are_shares }

// Two controls that should lie along an axis, from the south or west one to the other.
pub data Span { from: Text, to: Text, axis: Axis }

// Returns the spans that a method is judged by, with south to north before west to east.
// A single proportion of the caller's own has no axis, and may run any way.
pub fn spans_of(method: Method, chosen_axis: Axis?) -> List<Span> {
  match method {
    :single(from, to) => {
      axis = chosen_axis else return []
      [Span { from: from.corner, to: to.corner, axis }]
    }
    :double(cross) => [
      Span { from: cross.south.corner, to: cross.north.corner, axis: :north_south },
      Span { from: cross.west.corner, to: cross.east.corner, axis: :east_west },
    ]
  }
}

// A span that loses ground is always off course.
pub fn Span.is_off_course(self, positions: Map<Text, Position>) -> Bool {
  claim result == is_span_off_course(@from, @to, @axis, positions)

  start = positions.get(@from) else panic("a plat has every control")
  end = positions.get(@to) else panic("a plat has every control")
  latitude = end.northing.big().minus(start.northing.big())
  departure = end.easting.big().minus(start.easting.big())
  match @axis {
    :north_south => latitude.is_less_than(departure.abs().times_int(10))
    :east_west => departure.is_less_than(latitude.abs().times_int(10))
  }
}

// The rest is for claims, and is never compiled.

// The rule itself, for the line from a south or west control to a north or east one.
pub spec fn is_span_off_course(
  from: Text,
  to: Text,
  axis: Axis,
  known: Map<Text, Position>,
) -> Bool {
  opaque

  (some(start), some(end)) = (known.get(from), known.get(to)) else return false
  north = end.northing.value().minus(start.northing.value())
  east = end.easting.value().minus(start.easting.value())
  if axis is :north_south { is_over_a_tenth(east, north) } else { is_over_a_tenth(north, east) }
}

spec fn is_over_a_tenth(change: Rational, gain: Rational) -> Bool {
  opaque

  gain.times(Rational { top: 1, bottom: 10 }).is_less_than(change.abs())
}

pub spec fn is_off_course(method: Method, chosen: Axis?, known: Map<Text, Position>) -> Bool {
  match method {
    :single(from, to) =>
      chosen is some(axis) and is_span_off_course(from.corner, to.corner, axis, known)
    :double(cross) => is_span_off_course(
      cross.south.corner, cross.north.corner, :north_south, known,
    ) or is_span_off_course(cross.west.corner, cross.east.corner, :east_west, known)
  }
}

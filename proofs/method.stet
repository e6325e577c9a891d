// What still holds of a corner once more corners have been placed.

part of method

// A method and its controls leave no choice of where the corner goes.
pub proof fn only_one_position_obeys(
  a: Position,
  b: Position,
  method: Method,
  known: Map<Text, Position>,
  later: Map<Text, Position>,
) {
  require obeys(a, method, known), obeys(b, method, later), extends(later, known)
  claim a == b

  if method is :single(from, to) {
    (start, end) = (known[from.corner], known[to.corner])
    only_one_point_divides(
      a.northing, b.northing, start.northing, end.northing, from.record, to.record,
    )
    only_one_point_divides(a.easting, b.easting, start.easting, end.easting, from.record, to.record)
  }

  if method is :double(Cross { north, south, east, west }) {
    (n, s) = (known[north.corner].northing, known[south.corner].northing)
    (e, w) = (known[east.corner].easting, known[west.corner].easting)
    only_one_point_divides(a.northing, b.northing, s, n, south.record, north.record)
    only_one_point_divides(a.easting, b.easting, w, e, west.record, east.record)
  }
}

// Placing more corners doesn't make a sound method unsound.
pub proof fn stays_sound(method: Method, known: Map<Text, Position>, later: Map<Text, Position>) {
  require method.is_sound(known), extends(later, known)
  claim method.is_sound(later)
}

// Placing more corners doesn't mend a fault, unless one of them is a control that was missing.
pub proof fn stays_faulty(
  method: Method,
  reason: Reason,
  known: Map<Text, Position>,
  later: Map<Text, Position>,
) {
  require method.has_fault(reason, known), extends(later, known)
  require every tie in method.ties() { known.has(tie.corner) == later.has(tie.corner) }
  claim not method.is_sound(later)
}

// Two sound ways to label the same controls are the same way.
pub proof fn only_one_labeling_is_sound(
  a: Cross,
  a_known: Map<Text, Position>,
  b: Cross,
  b_known: Map<Text, Position>,
) {
  require Method.double(a).is_sound(a_known), Method.double(b).is_sound(b_known)
  require share_controls(a, a_known, b, b_known)
  claim share_labels(a, b)

  only_one_order_fits(
    [
      a_known[a.north.corner],
      a_known[a.south.corner],
      a_known[a.east.corner],
      a_known[a.west.corner],
    ],
    a.index_of(b.north),
    a.index_of(b.south),
    a.index_of(b.east),
    a.index_of(b.west),
  )
}

spec fn Cross.index_of(self, control: Control) -> Int {
  if control.corner == @north.corner { return 0 }
  if control.corner == @south.corner { return 1 }
  if control.corner == @east.corner { 2 } else { 3 }
}

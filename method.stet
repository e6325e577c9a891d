// Restores one corner, by single or double proportion, from controls whose positions are known.

part proofs/method

import ./fraction { Fraction, Overflow }
import ./labels { fit_best, labels_fit, only_one_order_fits }
import ./problem { Problem, Reason }
import ./proportion {
  Proportion, RecordDistance, divides, is_between, only_one_point_divides, outgrows, proportion,
}

// Links north and east of any origin, on a plane.
pub data Position { northing: Fraction, easting: Fraction }

// A controlling corner, and the record distance in links between it and the lost corner.
pub data Control { corner: Text, record: Fraction }

// The controls of a double proportion, by where each lies from the lost corner.
pub data Cross { north: Control, south: Control, east: Control, west: Control }

pub type Method = single(Control, Control) | double(Cross)

// A restored corner and its working. A single proportion runs from its first control to its second,
// and a double one from south to north and from west to east.
pub data Restoration { corner: Text, method: Method, latitude: Proportion, departure: Proportion }

pub fn Restoration.position(self) -> Position {
  Position { northing: @latitude.restored, easting: @departure.restored }
}

// The names of the controlling corners. Their order decides the order of work, since a corner's
// lost controls are restored in this order, and also which control some refusals name.
pub fn Method.controls(self) -> List<Text> {
  claim result.size == @ties().size and every at, tie in @ties() { result[at] == tie.corner }

  match self {
    :single(from, to) => [from.corner, to.corner]
    :double(cross) => [cross.north.corner, cross.south.corner, cross.east.corner, cross.west.corner]
  }
}

// Returns each control with its role, in the order of the report's table of controls and of its
// Check lines. That's the way each proportion runs, and has no bearing on the order of work.
pub fn controls_in_table_order(method: Method) -> List<(Text, Control)> {
  match method {
    :single(from, to) => [("From", from), ("To", to)]
    :double(cross) => [
      ("South", cross.south),
      ("North", cross.north),
      ("West", cross.west),
      ("East", cross.east),
    ]
  }
}

pub fn restore_corner(corner: Str, method: Method, known: Map<Text, Position>) -> Restoration
    fails Problem {
  claim if fails problem {
    problem.corner == corner and method.has_fault(problem.reason, known)
  }

  claim succeeds == method.is_sound(known)
  claim if succeeds { result.corner == corner and result.method == method }
  claim if succeeds { obeys(result.position(), method, known) }
  claim if succeeds { is_within_controls(result.position(), method, known) }
  claim if succeeds { result.has_exact_working(known) }

  // A refusal that's true shows that the method is unsound. This saves the prover a long search.
  prove every fault: Reason {
    if method.has_fault(fault, known) { not method.is_sound(known) }
  } by {
    stays_faulty(method, fault, known, known)  // Here no more corners have been placed.
  }

  (latitude, departure) = {
    refuse_repeats(method.controls())
    match method {
      :single(from, to) => single(from, to, known)
      :double(cross) => double(cross, known)
    }
  } catch reason {
    fail Problem { corner, reason }
  }

  Restoration { corner, method, latitude, departure }
}

// A repeat is a slip in the input, and a double proportion would turn it into a wrong position.
fn refuse_repeats(controls: [Text]) fails Reason {
  for at, control in controls {
    if controls[..at].has(control) { fail :repeated_control(control) }
  }
}

fn single(from: Control, to: Control, known: Map<Text, Position>) -> (Proportion, Proportion)
    fails Reason {
  (start, end) = (locate(from, known), locate(to, known))
  if start == end { fail :controls_coincide }
  (share(start.northing, end.northing, from, to), share(start.easting, end.easting, from, to))
}

fn double(cross: Cross, known: Map<Text, Position>) -> (Proportion, Proportion) fails Reason {
  (north, south) = (locate(cross.north, known), locate(cross.south, known))
  (east, west) = (locate(cross.east, known), locate(cross.west, known))

  // Controls that aren't where their labels say have been mixed up, or their coordinates have.
  if not south.northing.is_less_than(north.northing) { fail :north_is_not_north }
  if not west.easting.is_less_than(east.easting) { fail :east_is_not_east }
  latitude = share(south.northing, north.northing, cross.south, cross.north)
  departure = share(west.easting, east.easting, cross.west, cross.east)

  // This comes last, so that a corner with any other fault is refused for that.
  if not labels_fit(north, south, east, west) { fail :mislabeled }
  (latitude, departure)
}

fn locate(control: Control, known: Map<Text, Position>) -> Position fails Reason {
  known.get(control.corner) else fail :unknown_control(control.corner)
}

fn share(start: Fraction, end: Fraction, from: Control, to: Control) -> Proportion fails Reason {
  proportion(start, end, record_of(from), record_of(to)) catch Overflow(_) { fail :overflow }
}

fn record_of(control: Control) -> RecordDistance fails Reason {
  RecordDistance.of(control.record) else fail :record_not_positive(control.corner)
}

// The rest is for claims, and is never compiled.

// The two methods, as the law states them.
pub spec fn obeys(point: Position, method: Method, known: Map<Text, Position>) -> Bool {
  match method {
    :single(from, to) => known.get(from.corner) is some(start)
      and known.get(to.corner) is some(end)
      and from.record.is_positive()
      and to.record.is_positive()
      and divides(point.northing, start.northing, end.northing, from.record, to.record)
      and divides(point.easting, start.easting, end.easting, from.record, to.record)
    :double(Cross { north, south, east, west }) => known.get(north.corner) is some(n)
      and known.get(south.corner) is some(s)
      and known.get(east.corner) is some(e)
      and known.get(west.corner) is some(w)
      and north.record.is_positive()
      and south.record.is_positive()
      and east.record.is_positive()
      and west.record.is_positive()
      and divides(point.northing, s.northing, n.northing, south.record, north.record)
      and divides(point.easting, w.easting, e.easting, west.record, east.record)
  }
}

// Whatever the record says, a corner never lands on one of its controls or beyond it.
pub spec fn is_within_controls(
  point: Position,
  method: Method,
  known: Map<Text, Position>,
) -> Bool {
  match method {
    :single(from, to) => known.get(from.corner) is some(start)
      and known.get(to.corner) is some(end)
      and is_between(point.northing, start.northing, end.northing)
      and is_between(point.easting, start.easting, end.easting)
      and start != end
    :double(Cross { north, south, east, west }) => known.get(north.corner) is some(n)
      and known.get(south.corner) is some(s)
      and known.get(east.corner) is some(e)
      and known.get(west.corner) is some(w)
      and is_between(point.northing, s.northing, n.northing)
      and is_between(point.easting, w.easting, e.easting)
      and s.northing.value().is_less_than(n.northing.value())
      and w.easting.value().is_less_than(e.easting.value())
  }
}

// A method's controls, written out again so that a slip in `controls` can't change the claims.
pub spec fn Method.ties(self) -> [Control] {
  match self {
    :single(from, to) => [from, to]
    :double(Cross { north, south, east, west }) => [north, south, east, west]
  }
}

pub spec fn Method.has_control(self, name: Str) -> Bool {
  any tie in @ties() { tie.corner == name }
}

// All that a corner needs in order to be restored.
pub spec fn Method.is_sound(self, known: Map<Text, Position>) -> Bool {
  opaque

  @is_sound_but_for_labels(known) and if self is :double(cross) { cross.has_fitting_labels(known) }
}

pub spec fn Method.is_sound_but_for_labels(self, known: Map<Text, Position>) -> Bool {
  (every tie in @ties() { known.has(tie.corner) and tie.record.is_positive() })
    and (every i in 0..@ties().size {
      every j in 0..i { @ties()[i].corner != @ties()[j].corner }
    })
    and (match self {
      :single(from, to) => known.get(from.corner) != known.get(to.corner)
      :double(cross) => cross.north_is_north(known) and cross.east_is_east(known)
    })
    and not @overflows(known)
}

// The reason is true of this method and these controls.
pub spec fn Method.has_fault(self, reason: Reason, known: Map<Text, Position>) -> Bool {
  opaque

  are_known = every tie in @ties() { known.has(tie.corner) }
  match reason {
    :unknown_control(name) => @has_control(name) and not known.has(name)
    :repeated_control(name) => any i in 0..@ties().size {
      any j in 0..i { @ties()[i].corner == name and @ties()[j].corner == name }
    }
    :record_not_positive(name) => any tie in @ties() {
      tie.corner == name and not tie.record.is_positive()
    }
    :controls_coincide =>
      are_known and self is :single(from, to) and known.get(from.corner) == known.get(to.corner)
    :north_is_not_north => are_known and self is :double(cross) and not cross.north_is_north(known)
    :east_is_not_east => are_known and self is :double(cross) and not cross.east_is_east(known)
    :mislabeled => @is_sound_but_for_labels(known)
      and self is :double(cross)
      and not cross.has_fitting_labels(known)
    :overflow => @overflows(known)
    else => false
  }
}

// These two only ask that opposite controls are the right way round, however far off course.

pub spec fn Cross.north_is_north(self, known: Map<Text, Position>) -> Bool {
  known.get(@south.corner) is some(s)
    and known.get(@north.corner) is some(n)
    and s.northing.value().is_less_than(n.northing.value())
}

pub spec fn Cross.east_is_east(self, known: Map<Text, Position>) -> Bool {
  known.get(@west.corner) is some(w)
    and known.get(@east.corner) is some(e)
    and w.easting.value().is_less_than(e.easting.value())
}

// Their older names, which stay only because an importer's claims may use them.

pub spec fn Cross.runs_north(self, known: Map<Text, Position>) -> Bool { @north_is_north(known) }

pub spec fn Cross.runs_east(self, known: Map<Text, Position>) -> Bool { @east_is_east(known) }

pub spec fn Cross.has_fitting_labels(self, known: Map<Text, Position>) -> Bool {
  known.get(@north.corner) is some(n)
    and known.get(@south.corner) is some(s)
    and known.get(@east.corner) is some(e)
    and known.get(@west.corner) is some(w)
    and fit_best(n, s, e, w)
}

// Each of b's controls is one of a's, and is in the same position.
pub spec fn share_controls(
  a: Cross,
  a_known: Map<Text, Position>,
  b: Cross,
  b_known: Map<Text, Position>,
) -> Bool {
  every tie in Method.double(b).ties() {
    Method.double(a).has_control(tie.corner) and a_known.get(tie.corner) == b_known.get(tie.corner)
  }
}

pub spec fn share_labels(a: Cross, b: Cross) -> Bool {
  a.north.corner == b.north.corner
    and a.south.corner == b.south.corner
    and a.east.corner == b.east.corner
    and a.west.corner == b.west.corner
}

// Some figure of the working, for either coordinate, doesn't fit in a Fraction.
pub spec fn Method.overflows(self, known: Map<Text, Position>) -> Bool {
  (south, north, west, east) = match self {
    :single(from, to) => (from, to, from, to)
    :double(cross) => (cross.south, cross.north, cross.west, cross.east)
  }

  known.get(south.corner) is some(s)
    and known.get(north.corner) is some(n)
    and known.get(west.corner) is some(w)
    and known.get(east.corner) is some(e)
    and (outgrows(s.northing, n.northing, south.record, north.record)
      or outgrows(w.easting, e.easting, west.record, east.record))
}

// Each figure of the working is what an examiner would get from the controls and the record.
pub spec fn Restoration.has_exact_working(self, known: Map<Text, Position>) -> Bool {
  (south, north, west, east) = match @method {
    :single(from, to) => (from, to, from, to)
    :double(cross) => (cross.south, cross.north, cross.west, cross.east)
  }

  known.get(south.corner)?.northing == @latitude.start
    and known.get(north.corner)?.northing == @latitude.end
    and known.get(west.corner)?.easting == @departure.start
    and known.get(east.corner)?.easting == @departure.end
    and @latitude.is_exact(south.record, north.record)
    and @departure.is_exact(west.record, east.record)
}

pub spec fn Restoration.explains(self, known: Map<Text, Position>) -> Bool {
  @has_exact_working(known) and known.get(@corner) == @position()
}

// `later` has all that `known` has, in the same positions.
pub spec fn extends(later: Map<Text, Position>, known: Map<Text, Position>) -> Bool {
  every corner, position in known { later.get(corner) == position }
}

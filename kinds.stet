// Chooses the method and the controls of a lost corner that has a kind, from the record lines.

part proofs/kinds

import ./fraction { Fraction, Overflow, Rational, equal_values_are_equal, total }
import ./lines { Axis, Direction, Leg, Record, Stretch }
import ./method { Control, Cross, Method, controls_in_table_order }
import ./problem { Reason }

pub type Kind = township | section | quarter | sixteenth

// These go from the highest to the lowest.
type Rank = township | boundary_section | other_section | quarter | sixteenth

type Course = along(Axis) | both_lines

// A chosen control, and the legs that lead to it from the lost corner.
pub data Route { control: Control, stretch: Stretch }

pub data CrossRoutes { north: Route, south: Route, east: Route, west: Route }

// All that choosing learns of a corner. A single proportion runs from its south or west control.
pub type Choice = single(Axis, Route, Route) | double(CrossRoutes)

pub fn Choice.method(self) -> Method {
  match self {
    :single(_, from, to) => :single(from.control, to.control)
    :double(CrossRoutes { north, south, east, west }) => :double(Cross {
      north: north.control,
      south: south.control,
      east: east.control,
      west: west.control,
    })
  }
}

// The way that a single proportion runs.
pub fn Choice.axis(self) -> Axis? {
  match self {
    :single(axis, _, _) => axis
    :double(_) => none
  }
}

pub fn Choice.routes_in_table_order(self) -> List<Route> {
  spec table = controls_in_table_order(@method())
  claim result.size == table.size and every at, route in result { route.control == table[at].1 }

  match self {
    :single(_, from, to) => [from, to]
    :double(cross) => [cross.south, cross.north, cross.west, cross.east]
  }
}

// `kinds` has every lost corner that has no method of its own, including this one.
pub fn choose_method(corner: Str, kind: Kind, kinds: Map<Text, Kind>, record: Record) -> Choice
    fails Reason {
  proved require kinds.get(corner) == kind
  claim if succeeds { is_chosen(result.method(), corner, kinds, record) }
  claim if succeeds { result.axis() == chosen_axis(corner, kinds, record) }
  claim if fails reason { is_refused_for(reason, corner, kinds, record) }

  rank = rank_of(corner, kind, record)

  // Every control is found before any legs are added, so that an overflow can't hide a missing one.
  match course_of(corner, rank, record) {
    :along(axis) => {
      to = stretch_to_control(corner, axis.forward, rank, kinds, record)
      from = stretch_to_control(corner, axis.backward, rank, kinds, record)
      :single(axis, route_along(from), route_along(to))
    }
    :both_lines => {
      north = stretch_to_control(corner, :north, rank, kinds, record)
      south = stretch_to_control(corner, :south, rank, kinds, record)
      east = stretch_to_control(corner, :east, rank, kinds, record)
      west = stretch_to_control(corner, :west, rank, kinds, record)
      :double(CrossRoutes {
        north: route_along(north),
        south: route_along(south),
        east: route_along(east),
        west: route_along(west),
      })
    }
  }
}

fn rank_of(corner: Str, kind: Kind, record: Record) -> Rank {
  match kind {
    :township => :township
    :section => {
      is_on_boundary = record.class_of(corner, :north_south) == :boundary
        or record.class_of(corner, :east_west) == :boundary
      if is_on_boundary { :boundary_section } else { :other_section }
    }
    :quarter => :quarter
    :sixteenth => :sixteenth
  }
}

fn course_of(corner: Str, rank: Rank, record: Record) -> Course fails Reason {
  north_south = record.class_of(corner, :north_south)
  east_west = record.class_of(corner, :east_west)
  if north_south is none and east_west is none { fail :on_no_line }

  (may_go_north, may_go_east) = match rank {
    :township | :other_section => return :both_lines
    :boundary_section => (north_south == :boundary, east_west == :boundary)
    :quarter | :sixteenth => (north_south is not none, east_west is not none)
  }

  if may_go_north and may_go_east { fail :two_lines }
  :along(if may_go_north { :north_south } else { :east_west })
}

fn stretch_to_control(
  corner: Str,
  direction: Direction,
  rank: Rank,
  kinds: Map<Text, Kind>,
  record: Record,
) -> Stretch fails Reason {
  proved require Int(rank) + 1 == rank_number(corner, kinds, record)
  claim succeeds == (nearest(corner, direction, kinds, record) is not none)
  claim if fails reason { reason == :no_control(direction) }
  claim if succeeds {
    result.legs() == legs_to_control(corner, direction, kinds, record)
  }

  outward = record.outward(corner, direction) else fail :no_control(direction)
  last = outward.legs().find_where(leg => not is_passed(leg.corner, rank, kinds, record))
  outward.first_legs((last else fail :no_control(direction)) + 1)
}

fn is_passed(corner: Str, by_rank: Rank, kinds: Map<Text, Kind>, record: Record) -> Bool {
  claim result == (rank_number(corner, kinds, record) >= Int(by_rank) + 1)

  kinds.get(corner) is some(kind) and Int(rank_of(corner, kind, record)) >= Int(by_rank)
}

fn route_along(stretch: Stretch) -> Route fails Reason {
  claim if succeeds {
    is_at_end(result.control, stretch.legs()) and result.stretch == stretch
  }

  claim if fails reason {
    reason is :overflow and length_of(stretch.legs()).overflows()
  }

  legs = stretch.legs()
  last = legs.last() else panic("a control is at least one leg away")
  record = Fraction.sum(legs.map(leg => leg.record)) catch Overflow(_) { fail :overflow }
  Route { control: Control { corner: last.corner, record }, stretch }
}

// The rest is for claims, and is never compiled.

// The ranks are 1 to 5, from the highest. Any corner that has no kind is above them all.
pub spec fn rank_number(corner: Text, kinds: Map<Text, Kind>, record: Record) -> Int {
  match kinds.get(corner) {
    none => 0
    some(:township) => 1
    some(:section) => if record.class_toward(corner, :north) == :boundary
        or record.class_toward(corner, :east) == :boundary {
      2
    } else {
      3
    }
    some(:quarter) => 4
    some(:sixteenth) => 5
  }
}

// Which of the legs that lead outward ends at the first corner of a higher rank.
pub spec fn nearest(
  corner: Text,
  direction: Direction,
  kinds: Map<Text, Kind>,
  record: Record,
) -> Int? {
  rank = rank_number(corner, kinds, record)
  record.legs_from(corner, direction)
    .find_where(leg => rank_number(leg.corner, kinds, record) < rank)
}

pub spec fn legs_to_control(
  corner: Text,
  direction: Direction,
  kinds: Map<Text, Kind>,
  record: Record,
) -> [Leg] {
  opaque

  last = nearest(corner, direction, kinds, record) else return []
  record.legs_from(corner, direction)[..last + 1]
}

pub spec fn length_of(legs: [Leg]) -> Rational {
  opaque

  total(legs.map(leg => leg.record))
}

// The control is where these legs end, at exactly their sum.
pub spec fn is_at_end(control: Control, legs: [Leg]) -> Bool {
  opaque

  legs.last()?.corner == control.corner and control.record.value().equals(length_of(legs))
}

// Whether the corner's rank calls for a control in this direction.
pub spec fn needs(
  corner: Text,
  direction: Direction,
  kinds: Map<Text, Kind>,
  record: Record,
) -> Bool {
  match rank_number(corner, kinds, record) {
    1 | 3 => true
    2 => record.class_toward(corner, direction) == :boundary
    else => record.class_toward(corner, direction) is not none
  }
}

// The way that the corner's single proportion runs, if its rank calls for one.
pub spec fn chosen_axis(corner: Text, kinds: Map<Text, Kind>, record: Record) -> Axis? {
  if rank_number(corner, kinds, record) is not 2 | 4 | 5 { return none }
  if needs(corner, :north, kinds, record) { :north_south } else { :east_west }
}

pub spec fn lacks(
  corner: Text,
  direction: Direction,
  kinds: Map<Text, Kind>,
  record: Record,
) -> Bool {
  needs(corner, direction, kinds, record) and nearest(corner, direction, kinds, record) is none
}

// The first reason, if there is one, why the record doesn't settle the corner.
pub spec fn why_unsettled(corner: Text, kinds: Map<Text, Kind>, record: Record) -> Reason? {
  if record.class_toward(corner, :north) is none and record.class_toward(corner, :east) is none {
    return :on_no_line
  }

  if rank_number(corner, kinds, record) is 2 | 4 | 5
      and needs(corner, :north, kinds, record)
      and needs(corner, :east, kinds, record) {
    return :two_lines
  }

  if lacks(corner, :north, kinds, record) { return :no_control(:north) }
  if lacks(corner, :south, kinds, record) { return :no_control(:south) }
  if lacks(corner, :east, kinds, record) { return :no_control(:east) }
  if lacks(corner, :west, kinds, record) { return :no_control(:west) }
  none
}

pub spec fn is_control(
  control: Control,
  corner: Text,
  direction: Direction,
  kinds: Map<Text, Kind>,
  record: Record,
) -> Bool {
  needs(corner, direction, kinds, record)
    and is_at_end(control, legs_to_control(corner, direction, kinds, record))
}

// This is the method that the corner's rank and the record call for.
pub spec fn is_chosen(
  method: Method,
  corner: Text,
  kinds: Map<Text, Kind>,
  record: Record,
) -> Bool {
  opaque

  why_unsettled(corner, kinds, record) is none and match method {
    :single(from, to) => rank_number(corner, kinds, record) is 2 | 4 | 5
      and ((is_control(from, corner, :south, kinds, record)
          and is_control(to, corner, :north, kinds, record))
        or (is_control(from, corner, :west, kinds, record)
          and is_control(to, corner, :east, kinds, record)))
    :double(cross) => rank_number(corner, kinds, record) is 1 | 3
      and is_control(cross.north, corner, :north, kinds, record)
      and is_control(cross.south, corner, :south, kinds, record)
      and is_control(cross.east, corner, :east, kinds, record)
      and is_control(cross.west, corner, :west, kinds, record)
  }
}

// The record doesn't settle the corner, for this reason, or else the legs to a control have a sum
// that no Fraction has.
pub spec fn is_refused_for(
  reason: Reason,
  corner: Text,
  kinds: Map<Text, Kind>,
  record: Record,
) -> Bool {
  opaque

  if why_unsettled(corner, kinds, record) is some(first) { return reason == first }
  reason is :overflow and any direction: Direction {
    needs(corner, direction, kinds, record)
      and length_of(legs_to_control(corner, direction, kinds, record)).overflows()
  }
}

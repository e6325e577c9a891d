// Chooses the method and the controls of a lost corner that has a kind, from the record lines.

import ./fraction { Fraction, Overflow }
import ./lines { Axis, Direction, Record, Stretch }
import ./method { Control, Cross, Method }
import ./problem { Reason }

pub type Kind = township | section | quarter | sixteenth

// These go from the highest to the lowest.
type Rank = township | boundary_section | other_section | quarter | sixteenth

type Course = along(Axis) | both_lines

// A method, and the legs from the lost corner to each of its controls.
pub data Choice { method: Method, reaches: List<Stretch> }

// `kinds` has every lost corner that has no method of its own, including this one.
pub fn choose_method(corner: Str, kind: Kind, kinds: Map<Text, Kind>, record: Record) -> Choice
    fails Reason {
  rank = rank_of(corner, kind, record)

  // Every control is found before any legs are added, so that an overflow can't hide a missing one.
  match course_of(corner, rank, record) {
    :along(axis) => {
      to = reach(corner, axis.forward, rank, kinds, record)
      from = reach(corner, axis.backward, rank, kinds, record)
      Choice { method: :single(control_at_end(from), control_at_end(to)), reaches: [from, to] }
    }
    :both_lines => {
      north = reach(corner, :north, rank, kinds, record)
      south = reach(corner, :south, rank, kinds, record)
      east = reach(corner, :east, rank, kinds, record)
      west = reach(corner, :west, rank, kinds, record)
      cross = Cross {
        north: control_at_end(north),
        south: control_at_end(south),
        east: control_at_end(east),
        west: control_at_end(west),
      }

      Choice { method: :double(cross), reaches: [north, south, east, west] }
    }
  }
}

fn rank_of(corner: Str, kind: Kind, record: Record) -> Rank {
  match kind {
    :township => :township
    :section => {
      is_on_boundary = record.class_of(corner, :north_south) == :boundary
        or record.class_of(corner, :east_west) == :boundary
      if is_on_boundary { :boundary_section } else { :other_section }
    }
    :quarter => :quarter
    :sixteenth => :sixteenth
  }
}

fn course_of(corner: Str, rank: Rank, record: Record) -> Course fails Reason {
  north_south = record.class_of(corner, :north_south)
  east_west = record.class_of(corner, :east_west)
  if north_south is none and east_west is none { fail :on_no_line }

  (may_go_north, may_go_east) = match rank {
    :township | :other_section => return :both_lines
    :boundary_section => (north_south == :boundary, east_west == :boundary)
    :quarter | :sixteenth => (north_south is not none, east_west is not none)
  }

  if may_go_north and may_go_east { fail :two_lines }
  :along(if may_go_north { :north_south } else { :east_west })
}

// Returns the legs from a lost corner to its control.
fn reach(
  corner: Str,
  direction: Direction,
  rank: Rank,
  kinds: Map<Text, Kind>,
  record: Record,
) -> Stretch fails Reason {
  outward = record.outward(corner, direction) else fail :no_control(direction)
  last = outward.legs().find_where(leg => not is_passed(leg.corner, rank, kinds, record))
  outward.first_legs((last else fail :no_control(direction)) + 1)
}

fn is_passed(corner: Str, by_rank: Rank, kinds: Map<Text, Kind>, record: Record) -> Bool {
  kinds.get(corner) is some(kind) and Int(rank_of(corner, kind, record)) >= Int(by_rank)
}

fn control_at_end(stretch: Stretch) -> Control fails Reason {
  legs = stretch.legs()
  last = legs.last() else panic("a control is at least one leg away")
  record = Fraction.sum(legs.map(leg => leg.record)) catch Overflow(_) { fail :overflow }
  Control { corner: last.corner, record }
}

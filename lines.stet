// The lines of the original record, kept so that they can be followed outward from any corner.

part proofs/lines

import ./fraction { Fraction }
import ./problem { Problem }

pub table Axis | forward: Direction | backward: Direction {
  north_south  | :north             | :south
  east_west    | :east              | :west
}

pub table Direction | axis: Axis   | is_forward: Bool {
  north             | :north_south | true
  south             | :north_south | false
  east              | :east_west   | true
  west              | :east_west   | false
}

// A township boundary, or a line inside a township.
pub type LineClass = boundary | interior

// A record distance in links, and the corner that it leads to.
pub data Leg { record: Fraction, corner: Text }

// A record line, which runs in `direction` from its first corner.
pub data Line { direction: Direction, class: LineClass, first: Text, legs: List<Leg> }

// Some consecutive legs of a line. They're shared, since each corner has its own stretch of them.
pub type Stretch { all: Frozen<List<Leg>>, start: Size, end: Size } where start <= end <= all.size

Stretch is Equal

pub fn Stretch.legs(self) -> [Leg] { @all[@start..@end] }

pub fn Stretch.first_legs(self, count: Size) -> Stretch {
  require count <= @end - @start

  Stretch { all: @all, start: @start, end: @start + count }
}

// What a corner's line has to the north or east of it, and to the south or west. That's the same
// whichever end the line was given from.
data Place { class: LineClass, forward: Stretch, backward: Stretch }

pub type Record { places: Map<(Text, Axis), Place> }
  claim are_joined(@places)

Record is Equal

pub fn Record.new() -> Record {
  claim result.is_made_of([])

  Record { places: Map() }
}

pub fn Record.add(edit self, line: Line) fails Problem {
  claim succeeds == (old self).has_room_for(line)
  claim if fails problem { (old self).is_fault_of(line, problem) }
  claim if succeeds { @is_with(line, old self) } else { identical(self, old self) }

  if line.legs.is_empty() { fail Problem { corner: line.first, reason: :no_leg } }
  for leg in line.legs {
    if not leg.record.is_positive() {
      fail Problem { corner: leg.corner, reason: :leg_not_positive }
    }
  }

  (corners, axis) = (line.corners(), line.direction.axis)
  var seen = Set<Text>()
  for at, corner in corners {
    invariant every name: Text { seen.has(name) == corners[..at].has(name) }

    // No corner so far is on another line of this axis, or on this one twice.
    invariant every i in 0..at { not @places.has((corners[i], axis)) }
    invariant every i in 0..at {
      every j in 0..i { corners[i] != corners[j] }
    }

    if seen.has(corner) { fail Problem { corner, reason: :twice_on_line } }
    if @places.has((corner, axis)) { fail Problem { corner, reason: :already_on_line(axis) } }
    seen.add(corner)
  }

  count = line.legs.size
  onward = Frozen.of(line.legs)
  back = Frozen.of(List.filled_by(count, step => {
    Leg { record: line.legs[count - 1 - step].record, corner: corners[count - 1 - step] }
  }))

  for at, corner in corners {
    invariant every i in 0..at {
      @places.get((corners[i], axis)) is some(place) and place.is_at(line, i)
    }

    // Every other place is as it was, which is why the earlier lines are kept.
    invariant every name: Text {
      every other: Axis {
        (other == axis and corners[..at].has(name))
          or @places.get((name, other)) == (old @places).get((name, other))
      }
    }

    ahead = Stretch { all: onward, start: at, end: count }
    behind = Stretch { all: back, start: count - at, end: count }
    (forward, backward) = if line.direction.is_forward { (ahead, behind) } else { (behind, ahead) }
    @places[(corner, axis)] = Place { class: line.class, forward, backward }
  }

  proof stays_joined(old @places, @places, line)
}

// Returns none if the corner has no line along this axis.
pub fn Record.class_of(self, corner: Str, axis: Axis) -> LineClass? {
  @places.get((corner, axis))?.class
}

// Returns the legs from a corner to the end of its line, or none if it has no line that way.
pub fn Record.outward(self, corner: Str, direction: Direction) -> Stretch? {
  place = try @places.get((corner, direction.axis))
  if direction.is_forward { place.forward } else { place.backward }
}

// Whether following the record this way from a corner comes to the target.
pub fn Record.leads_to(self, corner: Str, direction: Direction, target: Str) -> Bool {
  claim result == any leg in @legs_from(corner, direction) { leg.corner == target }

  ahead = @outward(corner, direction) else return false
  beyond = @outward(target, direction) else return false

  // If they're on one line, the legs that the target has left say where on it to look.
  ahead.legs().get(ahead.legs().size - beyond.legs().size - 1)?.corner == target
}

fn Line.corners(self) -> List<Text> {
  claim result.size == @legs.size + 1 and every at, corner in result { corner == @corner_at(at) }

  List.filled_by(@legs.size + 1, at => if at == 0 { @first } else { @legs[at - 1].corner })
}

// The rest is for claims, and is never compiled.

pub spec fn Line.corner_at(self, at: Int) -> Text {
  if 1 <= at <= @legs.size { @legs[at - 1].corner } else { @first }
}

pub spec fn Line.covers(self, corner: Text, axis: Axis) -> Bool {
  @direction.axis == axis and any at in 0..=@legs.size { @corner_at(at) == corner }
}

// These are the legs from the line's corner number `at` back to its first.
pub spec fn Line.leads_back(self, at: Int, legs: [Leg]) -> Bool {
  0 <= at <= @legs.size and legs.size == at and every step, leg in legs {
    leg.record == @legs[at - 1 - step].record and leg.corner == @corner_at(at - 1 - step)
  }
}

pub spec fn opposite(direction: Direction) -> Direction {
  match direction {
    :north => :south
    :south => :north
    :east => :west
    :west => :east
  }
}

pub spec fn Record.legs_from(self, corner: Text, direction: Direction) -> [Leg] {
  place = @places.get((corner, direction.axis)) else return []
  place.legs_toward(direction)
}

pub spec fn Record.class_toward(self, corner: Text, direction: Direction) -> LineClass? {
  @places.get((corner, direction.axis))?.class
}

spec fn Place.legs_toward(self, direction: Direction) -> [Leg] {
  if direction is :north | :east { @forward.legs() } else { @backward.legs() }
}

spec fn are_joined(places: Map<(Text, Axis), Place>) -> Bool {
  opaque

  every corner: Text {
    every direction: Direction { is_joined(places, corner, direction) }
  }
}

// Each corner that's ahead of this one has the rest of this one's legs ahead of it.
spec fn is_joined(places: Map<(Text, Axis), Place>, corner: Text, direction: Direction) -> Bool {
  place = places.get((corner, direction.axis)) else return true
  legs = place.legs_toward(direction)
  every at, leg in legs {
    places.get((leg.corner, direction.axis)) is some(next)
      and next.legs_toward(direction) == legs[at + 1..]
  }
}

// This is the place of the line's corner number `at`.
spec fn Place.is_at(self, line: Line, at: Int) -> Bool {
  @class == line.class
    and line.leads_back(at, @legs_toward(opposite(line.direction)))
    and @legs_toward(line.direction) == line.legs[at..]
}

// Following the record either way from any of the line's corners gives the rest of its legs.
pub spec fn Record.has_line(self, line: Line) -> Bool {
  every at in 0..=line.legs.size {
    @places.get((line.corner_at(at), line.direction.axis)) is some(place) and place.is_at(line, at)
  }
}

// The record has this line, and is otherwise the same as `earlier`.
pub spec fn Record.is_with(self, line: Line, earlier: Record) -> Bool {
  @has_line(line) and every corner: Text {
    every axis: Axis {
      line.covers(corner, axis) or @places.get((corner, axis)) == earlier.places.get((corner, axis))
    }
  }
}

// The record has these lines, and no others.
pub spec fn Record.is_made_of(self, lines: [Line]) -> Bool {
  opaque

  (every line in lines { @has_line(line) }) and every corner: Text {
    every axis: Axis {
      if @places.has((corner, axis)) {
        any line in lines { line.covers(corner, axis) }
      }
    }
  }
}

// Following the two records gives the same legs, from any corner and in any direction.
pub spec fn Record.matches(self, other: Record) -> Bool {
  every corner: Text {
    every direction: Direction {
      @class_toward(corner, direction) == other.class_toward(corner, direction)
        and @legs_from(corner, direction) == other.legs_from(corner, direction)
    }
  }
}

// This is the other line, given from its far end.
pub spec fn Line.reverses(self, other: Line) -> Bool {
  @direction == opposite(other.direction)
    and @class == other.class
    and @first == other.corner_at(other.legs.size)
    and other.leads_back(other.legs.size, @legs)
}

// Each of these lines is one of the others, given from either end.
pub spec fn are_among(lines: [Line], others: [Line]) -> Bool {
  every line in lines {
    any other in others { line == other or line.reverses(other) }
  }
}

pub spec fn Record.has_room_for(self, line: Line) -> Bool {
  line.legs.size > 0
    and (every leg in line.legs { leg.record.is_positive() })
    and every at in 0..=line.legs.size {
      @class_toward(line.corner_at(at), line.direction) is none
        and every earlier in 0..at { line.corner_at(earlier) != line.corner_at(at) }
    }
}

// The problem is true of this line, and of the corner that it names.
pub spec fn Record.is_fault_of(self, line: Line, problem: Problem) -> Bool {
  corner = problem.corner
  match problem.reason {
    :no_leg => line.legs.size == 0 and line.first == corner
    :leg_not_positive => any leg in line.legs {
      leg.corner == corner and not leg.record.is_positive()
    }
    :twice_on_line => any at in 0..=line.legs.size {
      any earlier in 0..at {
        line.corner_at(at) == corner and line.corner_at(earlier) == corner
      }
    }
    :already_on_line(axis) =>
      line.covers(corner, axis) and @class_toward(corner, line.direction) is not none
    else => false
  }
}

// The lines of the original record, kept so that they can be followed outward from any corner.

import ./fraction { Fraction }
import ./problem { Problem }

pub table Axis | forward: Direction | backward: Direction {
  north_south  | :north             | :south
  east_west    | :east              | :west
}

pub table Direction | axis: Axis   | is_forward: Bool {
  north             | :north_south | true
  south             | :north_south | false
  east              | :east_west   | true
  west              | :east_west   | false
}

// A township boundary, or a line inside a township.
pub type LineClass = boundary | interior

// A record distance in links, and the corner that it leads to.
pub data Leg { record: Fraction, corner: Text }

// A record line, which runs in `direction` from its first corner.
pub data Line { direction: Direction, class: LineClass, first: Text, legs: List<Leg> }

// Some consecutive legs of a line. They're shared, since each corner has its own stretch of them.
pub type Stretch { all: Frozen<List<Leg>>, start: Size, end: Size } where start <= end <= all.size

Stretch is Equal

pub fn Stretch.legs(self) -> [Leg] { @all[@start..@end] }

pub fn Stretch.first_legs(self, count: Size) -> Stretch {
  require count <= @end - @start

  Stretch { all: @all, start: @start, end: @start + count }
}

// What a corner's line has to the north or east of it, and to the south or west. That's the same
// whichever end the line was given from.
data Place { class: LineClass, forward: Stretch, backward: Stretch }

pub type Record { places: Map<(Text, Axis), Place> }

Record is Equal

pub fn Record.new() -> Record { Record { places: Map() } }

pub fn Record.add(edit self, line: Line) fails Problem {
  if line.legs.is_empty() { fail Problem { corner: line.first, reason: :no_leg } }
  for leg in line.legs {
    if not leg.record.is_positive() {
      fail Problem { corner: leg.corner, reason: :leg_not_positive }
    }
  }

  (corners, axis) = (line.corners(), line.direction.axis)
  var seen = Set<Text>()
  for corner in corners {
    if seen.has(corner) { fail Problem { corner, reason: :twice_on_line } }
    if @places.has((corner, axis)) { fail Problem { corner, reason: :already_on_line(axis) } }
    seen.add(corner)
  }

  count = line.legs.size
  onward = Frozen.of(line.legs)
  back = Frozen.of(List.filled_by(count, step => {
    Leg { record: line.legs[count - 1 - step].record, corner: corners[count - 1 - step] }
  }))

  for at, corner in corners {
    ahead = Stretch { all: onward, start: at, end: count }
    behind = Stretch { all: back, start: count - at, end: count }
    (forward, backward) = if line.direction.is_forward { (ahead, behind) } else { (behind, ahead) }
    @places[(corner, axis)] = Place { class: line.class, forward, backward }
  }
}

// Returns none if the corner has no line along this axis.
pub fn Record.class_of(self, corner: Str, axis: Axis) -> LineClass? {
  @places.get((corner, axis))?.class
}

// Returns the legs from a corner to the end of its line, or none if it has no line that way.
pub fn Record.outward(self, corner: Str, direction: Direction) -> Stretch? {
  place = try @places.get((corner, direction.axis))
  if direction.is_forward { place.forward } else { place.backward }
}

fn Line.corners(self) -> List<Text> {
  List.filled_by(@legs.size + 1, at => if at == 0 { @first } else { @legs[at - 1].corner })
}

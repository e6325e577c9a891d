// Why a record depends only on which lines it has.

part of lines

// A new line leaves the earlier ones as they were.
pub proof fn keeps_its_lines(earlier: Record, later: Record, lines: [Line], line: Line) {
  require earlier.is_made_of(lines), earlier.has_room_for(line), later.is_with(line, earlier)
  claim later.is_made_of(lines + [line])
}

pub proof fn same_lines_match(a: Record, b: Record, a_lines: [Line], b_lines: [Line]) {
  require a.is_made_of(a_lines), b.is_made_of(b_lines)
  require are_among(a_lines, b_lines), are_among(b_lines, a_lines)
  claim every corner: Text {
    every direction: Direction {
      a.class_toward(corner, direction) == b.class_toward(corner, direction)
        and a.legs_from(corner, direction) == b.legs_from(corner, direction)
    }
  } by {
    // Each line that a has is in b too.
    if a.places.has((corner, direction.axis)) {
      is_in_both(a, b, a_lines, b_lines, corner, direction)
    }

    // The same argument the other way shows that b has no line that a lacks.
    if b.places.has((corner, direction.axis)) {
      is_in_both(b, a, b_lines, a_lines, corner, direction)
    }
  }

  claim a.matches(b)
}

proof fn is_in_both(
  a: Record,
  b: Record,
  a_lines: [Line],
  b_lines: [Line],
  corner: Text,
  direction: Direction,
) {
  require a.is_made_of(a_lines), b.is_made_of(b_lines), are_among(a_lines, b_lines)
  require a.places.has((corner, direction.axis))
  claim a.class_toward(corner, direction) == b.class_toward(corner, direction)
  claim a.legs_from(corner, direction) == b.legs_from(corner, direction)

  if a_lines.first_where(each => each.covers(corner, direction.axis)) is some(line) {
    if b_lines.first_where(each => line == each or line.reverses(each)) is some(other) {
      if line.reverses(other) { has_the_reverse(b, line, other) }
      one_line_one_place(a, b, line, corner, direction)
    }
  }
}

proof fn has_the_reverse(record: Record, line: Line, other: Line) {
  require record.has_line(other), line.reverses(other)
  claim record.has_line(line)

  count = line.legs.size
  prove every at in 0..=count { line.corner_at(at) == other.corner_at(count - at) }
}

proof fn one_line_one_place(a: Record, b: Record, line: Line, corner: Text, direction: Direction) {
  require a.has_line(line), b.has_line(line), line.covers(corner, direction.axis)
  claim a.class_toward(corner, direction) == b.class_toward(corner, direction)
  claim a.legs_from(corner, direction) == b.legs_from(corner, direction)
}

pub proof fn Record.goes_on_from(self, corner: Text, direction: Direction, at: Int) {
  spec legs = @legs_from(corner, direction)

  require 0 <= at < legs.size

  claim @legs_from(legs[at].corner, direction) == legs[at + 1..]
}

proof fn stays_joined(
  earlier: Map<(Text, Axis), Place>,
  later: Map<(Text, Axis), Place>,
  line: Line,
) {
  require are_joined(earlier)
  require every at in 0..=line.legs.size {
    key = (line.corner_at(at), line.direction.axis)
    not earlier.has(key) and later.get(key) is some(place) and place.is_at(line, at)
  }

  require every corner: Text {
    every axis: Axis {
      line.covers(corner, axis) or later.get((corner, axis)) == earlier.get((corner, axis))
    }
  }

  claim are_joined(later)

  prove every at in 0..=line.legs.size {
    every direction: Direction {
      if direction.axis == line.direction.axis { is_joined(later, line.corner_at(at), direction) }
    }
  } by {
    if direction.axis == line.direction.axis { line_is_joined(later, line, at, direction) }
  }
}

proof fn line_is_joined(
  places: Map<(Text, Axis), Place>,
  line: Line,
  start: Int,
  direction: Direction,
) {
  require 0 <= start <= line.legs.size, direction.axis == line.direction.axis
  require every at in 0..=line.legs.size {
    places.get((line.corner_at(at), line.direction.axis)) is some(place) and place.is_at(line, at)
  }

  claim is_joined(places, line.corner_at(start), direction)

  legs = places[(line.corner_at(start), direction.axis)].legs_toward(direction)
  prove every at, leg in legs {
    next = if direction == line.direction { start + at + 1 } else { start - at - 1 }
    0 <= next <= line.legs.size
      and leg.corner == line.corner_at(next)
      and places[(line.corner_at(next), direction.axis)].legs_toward(direction) == legs[at + 1..]
  }
}

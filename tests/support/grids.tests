// The square grid that random surveys with record lines are laid out on.

import corners { Fraction, Leg, Line }

// A row and a column. Every third row and column has a line, and corners are only on those.
pub type Spot = (Int, Int)

pub const size = 10

pub fn name(spot: Spot) -> Text { "{spot.0}-{spot.1}" }

pub fn all_spots() -> List<Spot> {
  List.filled_by(size * size, index => (index / size, index % size))
}

pub fn is_on_a_line(spot: Spot) -> Bool { spot.0 % 3 == 0 or spot.1 % 3 == 0 }

pub fn is_on_the_edge(spot: Spot) -> Bool {
  [spot.0, spot.1].any(index => index == 0 or index == size - 1)
}

// A line's legs are in quarter links. Leg n joins spots n and n + 1.
pub data GridLine { is_boundary: Bool, first: Int, last: Int, legs: List<Int> }

// Turns the row or the column at `index` into a record line, which may start from either end.
pub fn GridLine.for_package(self, index: Int, is_north_south: Bool, is_reversed: Bool) -> Line {
  var along = List.filled_by(@last - @first + 1, step => @first + step)
  if is_reversed { along.reverse() }
  names = along.map(each => name(if is_north_south { (each, index) } else { (index, each) }))
  Line {
    direction: match (is_north_south, is_reversed) {
      (true, false) => :north
      (true, true) => :south
      (false, false) => :east
      (false, true) => :west
    },
    class: if @is_boundary { :boundary } else { :interior },
    first: names[0],
    legs: List.filled_by(along.size - 1, leg => {
      Leg { record: Fraction(@legs[min(along[leg], along[leg + 1])], 4), corner: names[leg + 1] }
    }),
  }
}

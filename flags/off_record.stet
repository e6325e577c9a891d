// The first rule on flags. A measured figure is off the record if it differs from its record length
// by more than a twentieth of that length.

part proofs/off_record

import ../fraction { Fraction, Rational }
import ../method { Cross, Method, Position, Restoration, obeys }
import ../proofs/rationals { less_alike, scaled_less, scaled_sum, squares_alike, sums_alike }
import ../proportion { Proportion, RecordDistance, divides, parts_are_shares }

// A single proportion is judged by its length, and a double one by the other two.
pub type Figure = length | latitude | departure

// Latitude comes before departure.
pub fn figures_off_record(restored: Restoration) -> List<Figure> {
  claim every known: Map<Text, Position> {
    if restored.has_exact_working(known) {
      result.is_empty() == not is_off_record(restored.method, known) and every figure: Figure {
        result.has(figure) == is_figure_off_record(figure, restored.method, known)
      }
    }
  } by {
    working_is_judged_alike(restored, known)
  }

  Restoration { latitude, departure, .. } = restored
  var figures = List<Figure>()
  match restored.method {
    :single(_, _) => if is_length_off(latitude, departure) { figures.push(:length) }
    :double(_) => {
      if is_off(latitude) { figures.push(:latitude) }
      if is_off(departure) { figures.push(:departure) }
    }
  }

  figures
}

fn is_off(working: Proportion) -> Bool {
  claim result == differs(working.measured.value(), working.record.value())

  // Twenty times the measured figure has to be from 19 to 21 times the record.
  (measured, record) = (working.measured.big().times_int(20), working.record.big())
  measured.is_less_than(record.times_int(19)) or record.times_int(21).is_less_than(measured)
}

// The true length is usually irrational, so this makes the same comparison of squares.
fn is_length_off(latitude: Proportion, departure: Proportion) -> Bool {
  claim result == length_differs(
    latitude.measured.value(),
    departure.measured.value(),
    latitude.record.value(),
  )

  (north, east) = (latitude.measured.big(), departure.measured.big())
  length = north.squared().plus(east.squared()).times_int(20 * 20)
  record = latitude.record.big().squared()
  length.is_less_than(record.times_int(19 * 19)) or record.times_int(21 * 21).is_less_than(length)
}

// The rest is for claims, and is never compiled.

pub spec fn is_off_record(method: Method, known: Map<Text, Position>) -> Bool {
  is_figure_off_record(:length, method, known)
    or is_figure_off_record(:latitude, method, known)
    or is_figure_off_record(:departure, method, known)
}

// The rule itself, from the controls and the record and not from the working.
pub spec fn is_figure_off_record(
  figure: Figure,
  method: Method,
  known: Map<Text, Position>,
) -> Bool {
  opaque

  match method {
    :single(from, to) => figure is :length
      and known.get(from.corner) is some(start)
      and known.get(to.corner) is some(end)
      and length_differs(
        end.northing.value().minus(start.northing.value()),
        end.easting.value().minus(start.easting.value()),
        from.record.value().plus(to.record.value()),
      )
    :double(cross) => match figure {
      :length => false
      :latitude => known.get(cross.south.corner) is some(s)
        and known.get(cross.north.corner) is some(n)
        and differs(
          n.northing.value().minus(s.northing.value()),
          cross.south.record.value().plus(cross.north.record.value()),
        )
      :departure => known.get(cross.west.corner) is some(w)
        and known.get(cross.east.corner) is some(e)
        and differs(
          e.easting.value().minus(w.easting.value()),
          cross.west.record.value().plus(cross.east.record.value()),
        )
    }
  }
}

// What a missing flag has to mean to whoever sets the monument: it's within a twentieth of its
// record distance from each control. A double proportion's distances run along their own axes.
pub spec fn is_near_record(point: Position, method: Method, known: Map<Text, Position>) -> Bool {
  opaque

  match method {
    :single(from, to) => known.get(from.corner) is some(start)
      and known.get(to.corner) is some(end)
      and is_near_line(start, point, from.record)
      and is_near_line(point, end, to.record)
    :double(Cross { north, south, east, west }) => known.get(north.corner) is some(n)
      and known.get(south.corner) is some(s)
      and known.get(east.corner) is some(e)
      and known.get(west.corner) is some(w)
      and is_near(s.northing, point.northing, south.record)
      and is_near(point.northing, n.northing, north.record)
      and is_near(w.easting, point.easting, west.record)
      and is_near(point.easting, e.easting, east.record)
  }
}

spec fn is_near(start: Fraction, end: Fraction, record: Fraction) -> Bool {
  not differs(end.value().minus(start.value()), record.value())
}

spec fn is_near_line(start: Position, end: Position, record: Fraction) -> Bool {
  latitude = end.northing.value().minus(start.northing.value())
  not length_differs(latitude, end.easting.value().minus(start.easting.value()), record.value())
}

spec fn twentieths(count: Int, record: Rational) -> Rational {
  record.times(Rational { top: count, bottom: 20 })
}

spec fn differs(measured: Rational, record: Rational) -> Bool {
  opaque

  measured.is_less_than(twentieths(19, record)) or twentieths(21, record).is_less_than(measured)
}

// The same, of the line with this latitude and departure. Squaring keeps lengths in order.
spec fn length_differs(latitude: Rational, departure: Rational, record: Rational) -> Bool {
  opaque

  square = latitude.squared().plus(departure.squared())
  square.is_less_than(twentieths(19, record).squared())
    or twentieths(21, record).squared().is_less_than(square)
}

// Why the working's figures, which are in lowest terms, are judged as the rule's own are, and why
// judging a whole line judges both of its parts.

part of off_record

proof fn working_is_judged_alike(restored: Restoration, known: Map<Text, Position>) {
  require restored.has_exact_working(known)

  spec (latitude, departure) = (restored.latitude, restored.departure)
  claim is_figure_off_record(:length, restored.method, known)
    == (restored.method is :single(_, _)
      and length_differs(
        latitude.measured.value(),
        departure.measured.value(),
        latitude.record.value(),
      ))
  claim is_figure_off_record(:latitude, restored.method, known)
    == (restored.method is :double(_)
      and differs(latitude.measured.value(), latitude.record.value()))
  claim is_figure_off_record(:departure, restored.method, known)
    == (restored.method is :double(_)
      and differs(departure.measured.value(), departure.record.value()))

  north = latitude.end.value().minus(latitude.start.value())
  east = departure.end.value().minus(departure.start.value())
  if restored.method is :single(from, to) {
    record = from.record.value().plus(to.record.value())
    length_differs_alike(
      latitude.measured.value(),
      north,
      departure.measured.value(),
      east,
      latitude.record.value(),
      record,
    )
  }

  if restored.method is :double(cross) {
    south_to_north = cross.south.record.value().plus(cross.north.record.value())
    west_to_east = cross.west.record.value().plus(cross.east.record.value())
    differs_alike(latitude.measured.value(), north, latitude.record.value(), south_to_north)
    differs_alike(departure.measured.value(), east, departure.record.value(), west_to_east)
  }
}

proof fn differs_alike(a: Rational, same_a: Rational, record: Rational, same_record: Rational) {
  require a.equals(same_a), record.equals(same_record)
  claim differs(a, record) == differs(same_a, same_record)

  less_alike(a, same_a, twentieths(19, record), twentieths(19, same_record))
  less_alike(twentieths(21, record), twentieths(21, same_record), a, same_a)
}

proof fn length_differs_alike(
  a: Rational,
  same_a: Rational,
  b: Rational,
  same_b: Rational,
  record: Rational,
  same_record: Rational,
) {
  require a.equals(same_a), b.equals(same_b), record.equals(same_record)
  claim length_differs(a, b, record) == length_differs(same_a, same_b, same_record)

  (shortest, same_shortest) = (twentieths(19, record), twentieths(19, same_record))
  (longest, same_longest) = (twentieths(21, record), twentieths(21, same_record))
  squares_alike(shortest, same_shortest)
  squares_alike(longest, same_longest)
  sums_alike(a.squared(), same_a.squared(), b.squared(), same_b.squared())
}

pub proof fn is_near_unless_off_record(
  point: Position,
  method: Method,
  known: Map<Text, Position>,
) {
  require obeys(point, method, known), not is_off_record(method, known)
  claim is_near_record(point, method, known)

  if method is :single(from, to) {
    line_parts_are_near(point, known[from.corner], known[to.corner], from.record, to.record)
  }

  if method is :double(Cross { north, south, east, west }) {
    (n, s) = (known[north.corner].northing, known[south.corner].northing)
    (e, w) = (known[east.corner].easting, known[west.corner].easting)
    parts_are_near(point.northing, s, n, south.record, north.record)

    // The other axis goes the same way.
    parts_are_near(point.easting, w, e, west.record, east.record)
  }
}

proof fn parts_are_near(
  point: Fraction,
  start: Fraction,
  end: Fraction,
  first: RecordDistance,
  second: RecordDistance,
) {
  spec (measured, record) = (end.value().minus(start.value()), first.value().plus(second.value()))

  require divides(point, start, end, first, second), not differs(measured, record)

  claim is_near(start, point, first) and is_near(point, end, second)

  parts_are_shares(point.value(), start.value(), end.value(), first.value(), second.value())
  share_differs(point.value().minus(start.value()), measured, first.value(), record)
  share_differs(end.value().minus(point.value()), measured, second.value(), record)
}

proof fn line_parts_are_near(
  point: Position,
  start: Position,
  end: Position,
  first: RecordDistance,
  second: RecordDistance,
) {
  spec (n, n0, n1) = (point.northing.value(), start.northing.value(), end.northing.value())
  spec (e, e0, e1) = (point.easting.value(), start.easting.value(), end.easting.value())
  spec record = first.value().plus(second.value())

  require divides(point.northing, start.northing, end.northing, first, second)
  require divides(point.easting, start.easting, end.easting, first, second)
  require not length_differs(n1.minus(n0), e1.minus(e0), record)

  claim is_near_line(start, point, first) and is_near_line(point, end, second)

  parts_are_shares(n, n0, n1, first.value(), second.value())
  parts_are_shares(e, e0, e1, first.value(), second.value())
  share_length_differs(n.minus(n0), n1.minus(n0), e.minus(e0), e1.minus(e0), first.value(), record)
  share_length_differs(n1.minus(n), n1.minus(n0), e1.minus(e), e1.minus(e0), second.value(), record)
}

proof fn share_differs(part: Rational, whole: Rational, part_record: Rational, record: Rational) {
  require part_record.top > 0, record.top > 0

  spec share = part_record.over(record)

  require part.equals(whole.times(share))

  claim differs(part, part_record) == differs(whole, record)

  differs_alike(part, whole.times(share), part_record, record.times(share))
  scaled_less(whole, twentieths(19, record), share)
  scaled_less(twentieths(21, record), whole, share)
}

proof fn share_length_differs(
  a: Rational,
  whole_a: Rational,
  b: Rational,
  whole_b: Rational,
  part_record: Rational,
  record: Rational,
) {
  require part_record.top > 0, record.top > 0

  spec share = part_record.over(record)

  require a.equals(whole_a.times(share)), b.equals(whole_b.times(share))

  claim length_differs(a, b, part_record) == length_differs(whole_a, whole_b, record)

  length_differs_alike(
    a,
    whole_a.times(share),
    b,
    whole_b.times(share),
    part_record,
    record.times(share),
  )
  scaled_length_differs(whole_a, whole_b, record, share)
}

proof fn scaled_length_differs(a: Rational, b: Rational, record: Rational, scale: Rational) {
  require scale.top > 0
  claim length_differs(a.times(scale), b.times(scale), record.times(scale))
    == length_differs(a, b, record)

  square = a.squared().plus(b.squared())
  scaled = a.times(scale).squared().plus(b.times(scale).squared())
  (shortest, longest) = (twentieths(19, record).squared(), twentieths(21, record).squared())
  area = scale.squared()
  prove a.times(scale).squared() == a.squared().times(area)
  prove b.times(scale).squared() == b.squared().times(area)
  scaled_sum(a.squared(), b.squared(), area)
  less_alike(
    scaled,
    square.times(area),
    twentieths(19, record.times(scale)).squared(),
    shortest.times(area),
  )
  less_alike(
    twentieths(21, record.times(scale)).squared(),
    longest.times(area),
    scaled,
    square.times(area),
  )
  scaled_less(square, shortest, area)
  scaled_less(longest, square, area)  // Scaling keeps the upper limit as it does the lower.
}

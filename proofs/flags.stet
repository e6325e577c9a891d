// Why the working's figures, which are in lowest terms, are judged as the rule's own are.

part of flags

proof fn working_is_judged_alike(restored: Restoration, known: Map<Text, Position>) {
  require restored.has_exact_working(known)

  spec (latitude, departure) = (restored.latitude, restored.departure)
  claim is_flagged_for(:length, restored.method, known)
    == (restored.method is :single(_, _)
      and length_differs(
        latitude.measured.value(),
        departure.measured.value(),
        latitude.record.value(),
      ))
  claim is_flagged_for(:latitude, restored.method, known)
    == (restored.method is :double(_)
      and differs(latitude.measured.value(), latitude.record.value()))
  claim is_flagged_for(:departure, restored.method, known)
    == (restored.method is :double(_)
      and differs(departure.measured.value(), departure.record.value()))

  north = latitude.end.value().minus(latitude.start.value())
  east = departure.end.value().minus(departure.start.value())
  if restored.method is :single(from, to) {
    record = from.record.value().plus(to.record.value())
    length_differs_alike(
      latitude.measured.value(),
      north,
      departure.measured.value(),
      east,
      latitude.record.value(),
      record,
    )
  }

  if restored.method is :double(cross) {
    south_to_north = cross.south.record.value().plus(cross.north.record.value())
    west_to_east = cross.west.record.value().plus(cross.east.record.value())
    differs_alike(latitude.measured.value(), north, latitude.record.value(), south_to_north)
    differs_alike(departure.measured.value(), east, departure.record.value(), west_to_east)
  }
}

proof fn differs_alike(a: Rational, same_a: Rational, record: Rational, same_record: Rational) {
  require a.equals(same_a), record.equals(same_record)
  claim differs(a, record) == differs(same_a, same_record)

  less_alike(a, same_a, twentieths(19, record), twentieths(19, same_record))
  less_alike(twentieths(21, record), twentieths(21, same_record), a, same_a)
}

proof fn length_differs_alike(
  a: Rational,
  same_a: Rational,
  b: Rational,
  same_b: Rational,
  record: Rational,
  same_record: Rational,
) {
  require a.equals(same_a), b.equals(same_b), record.equals(same_record)
  claim length_differs(a, b, record) == length_differs(same_a, same_b, same_record)

  (square, same_square) = (a.squared().plus(b.squared()), same_a.squared().plus(same_b.squared()))
  (shortest, same_shortest) = (twentieths(19, record), twentieths(19, same_record))
  (longest, same_longest) = (twentieths(21, record), twentieths(21, same_record))
  squares_alike(a, same_a)
  squares_alike(b, same_b)
  squares_alike(shortest, same_shortest)
  squares_alike(longest, same_longest)
  sums_alike(a.squared(), same_a.squared(), b.squared(), same_b.squared())
  less_alike(square, same_square, shortest.squared(), same_shortest.squared())
  less_alike(longest.squared(), same_longest.squared(), square, same_square)
}

proof fn squares_alike(a: Rational, same_a: Rational) {
  require a.equals(same_a)
  claim a.squared().equals(same_a.squared())
}

proof fn sums_alike(a: Rational, same_a: Rational, b: Rational, same_b: Rational) {
  require a.equals(same_a), b.equals(same_b)
  claim a.plus(b).equals(same_a.plus(same_b))
}

proof fn less_alike(a: Rational, same_a: Rational, b: Rational, same_b: Rational) {
  require a.equals(same_a), b.equals(same_b)
  claim a.is_less_than(b) == same_a.is_less_than(same_b)

  prove a.top * b.bottom * (same_a.bottom * same_b.bottom)
    == same_a.top * same_b.bottom * (a.bottom * b.bottom)
  prove b.top * a.bottom * (same_a.bottom * same_b.bottom)
    == same_b.top * same_a.bottom * (a.bottom * b.bottom)

  scaling_keeps_order(a.top * b.bottom, b.top * a.bottom, same_a.bottom * same_b.bottom)
  scaling_keeps_order(same_a.top * same_b.bottom, same_b.top * same_a.bottom, a.bottom * b.bottom)
}

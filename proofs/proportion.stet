// The algebra behind a proportion.

part of proportion

// (start * second + end * first) / (first + second), with nothing in it that cancels.
pub spec fn weighted_mean(
  start: Rational,
  end: Rational,
  first: Rational,
  second: Rational,
) -> Rational {
  require first.top > 0, second.top > 0

  (of_end, of_start) = (first.top * second.bottom, second.top * first.bottom)
  Rational {
    top: start.top * end.bottom * of_start + end.top * start.bottom * of_end,
    bottom: start.bottom * end.bottom * (of_start + of_end),
  }
}

proof fn only_the_mean_divides(
  point: Fraction,
  start: Fraction,
  end: Fraction,
  first: RecordDistance,
  second: RecordDistance,
) {
  spec mean = weighted_mean(start.value(), end.value(), first.value(), second.value())
  claim divides(point, start, end, first, second) == point.value().equals(mean)

  mean_divides(point.value(), start.value(), end.value(), first.value(), second.value())
}

proof fn mean_divides(
  point: Rational,
  start: Rational,
  end: Rational,
  first: Rational,
  second: Rational,
) {
  require first.top > 0, second.top > 0

  spec mean = weighted_mean(start, end, first, second)
  claim point.minus(start).times(second).equals(end.minus(point).times(first)) == point.equals(mean)

  scaling_keeps_order(point.top * mean.bottom, mean.top * point.bottom, point.bottom)
}

// Each part of a line has the same share of the measured figure as it has of the record.
pub proof fn parts_are_shares(
  point: Rational,
  start: Rational,
  end: Rational,
  first: Rational,
  second: Rational,
) {
  require first.top > 0, second.top > 0
  require point.minus(start).times(second).equals(end.minus(point).times(first))

  spec (measured, record) = (end.minus(start), first.plus(second))
  claim point.minus(start).equals(measured.times(first.over(record)))
  claim end.minus(point).equals(measured.times(second.over(record)))

  mean_divides(point, start, end, first, second)
}

proof fn figures_give_the_mean(start: Rational, end: Rational, first: Rational, second: Rational) {
  require first.top > 0, second.top > 0

  spec restored = exact_figures(start, end, first, second).restored
  spec mean = weighted_mean(start, end, first, second)
  claim restored.equals(mean)

  factor = start.bottom * first.bottom
  prove restored.top == mean.top * factor
  prove restored.bottom == mean.bottom * factor
}

proof fn figures_divide(
  point: Fraction,
  start: Fraction,
  end: Fraction,
  first: RecordDistance,
  second: RecordDistance,
) {
  spec exact = exact_figures(start.value(), end.value(), first.value(), second.value())

  require point.value().equals(exact.restored)

  claim divides(point, start, end, first, second)

  mean = weighted_mean(start.value(), end.value(), first.value(), second.value())
  figures_give_the_mean(start.value(), end.value(), first.value(), second.value())
  transitive(point.value(), exact.restored, mean)
  only_the_mean_divides(point, start, end, first, second)
}

proof fn dividing_is_between(
  point: Fraction,
  start: Fraction,
  end: Fraction,
  first: RecordDistance,
  second: RecordDistance,
) {
  require divides(point, start, end, first, second)
  claim is_between(point, start, end)

  near = point.value().minus(start.value())
  far = end.value().minus(point.value())
  scaled_alike(near, far, first.value(), second.value())
}

pub proof fn only_one_point_divides(
  a: Fraction,
  b: Fraction,
  start: Fraction,
  end: Fraction,
  first: RecordDistance,
  second: RecordDistance,
) {
  require divides(a, start, end, first, second), divides(b, start, end, first, second)
  claim a == b

  only_the_mean_divides(a, start, end, first, second)
  only_the_mean_divides(b, start, end, first, second)
  mean = weighted_mean(start.value(), end.value(), first.value(), second.value())
  transitive(a.value(), mean, b.value())
  equal_values_are_equal(a, b)
}

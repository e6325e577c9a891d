// The algebra behind a proportion.

part of proportion

proof fn same_sign(a: Rational, b: Rational) {
  require a.equals(b)
  claim (a.top > 0) == (b.top > 0)
}

proof fn transitive(a: Rational, b: Rational, c: Rational) {
  require a.equals(b), b.equals(c)
  claim a.equals(c)
}

// An operation gives the same value, in whatever terms its operands are written.

proof fn plus_equals(a: Rational, b: Rational, same_b: Rational) {
  require b.equals(same_b)
  claim a.plus(b).equals(a.plus(same_b))
  claim if a.plus(b).overflows() { a.plus(same_b).overflows() }
}

proof fn times_equals(a: Rational, same_a: Rational, b: Rational, same_b: Rational) {
  require a.equals(same_a), b.equals(same_b)
  claim a.times(b).equals(same_a.times(same_b))
  claim if a.times(b).overflows() { same_a.times(same_b).overflows() }
}

proof fn over_equals(a: Rational, b: Rational, same_b: Rational) {
  require b.equals(same_b), b.top > 0, same_b.top > 0
  claim a.over(b).equals(a.over(same_b))
  claim if a.over(b).overflows() { a.over(same_b).overflows() }
}

// (start * second + end * first) / (first + second), with nothing in it that cancels.
pub spec fn weighted_mean(
  start: Rational,
  end: Rational,
  first: Rational,
  second: Rational,
) -> Rational {
  require first.top > 0, second.top > 0

  (of_end, of_start) = (first.top * second.bottom, second.top * first.bottom)
  Rational {
    top: start.top * end.bottom * of_start + end.top * start.bottom * of_end,
    bottom: start.bottom * end.bottom * (of_start + of_end),
  }
}

proof fn only_the_mean_divides(
  point: Fraction,
  start: Fraction,
  end: Fraction,
  first: RecordDistance,
  second: RecordDistance,
) {
  spec mean = weighted_mean(start.value(), end.value(), first.value(), second.value())
  claim divides(point, start, end, first, second) == point.value().equals(mean)

  mean_divides(point.value(), start.value(), end.value(), first.value(), second.value())
}

pub proof fn mean_divides(
  point: Rational,
  start: Rational,
  end: Rational,
  first: Rational,
  second: Rational,
) {
  require first.top > 0, second.top > 0

  spec mean = weighted_mean(start, end, first, second)
  claim point.minus(start).times(second).equals(end.minus(point).times(first)) == point.equals(mean)

  scaling_keeps_order(point.top * mean.bottom, mean.top * point.bottom, point.bottom)
}

proof fn figures_give_the_mean(start: Rational, end: Rational, first: Rational, second: Rational) {
  require first.top > 0, second.top > 0

  spec restored = exact_figures(start, end, first, second).restored
  spec mean = weighted_mean(start, end, first, second)
  claim restored.equals(mean)

  factor = start.bottom * first.bottom
  prove restored.top == mean.top * factor
  prove restored.bottom == mean.bottom * factor
}

proof fn figures_divide(
  point: Fraction,
  start: Fraction,
  end: Fraction,
  first: RecordDistance,
  second: RecordDistance,
) {
  spec exact = exact_figures(start.value(), end.value(), first.value(), second.value())

  require point.value().equals(exact.restored)

  claim divides(point, start, end, first, second)

  mean = weighted_mean(start.value(), end.value(), first.value(), second.value())
  figures_give_the_mean(start.value(), end.value(), first.value(), second.value())
  transitive(point.value(), exact.restored, mean)
  only_the_mean_divides(point, start, end, first, second)
}

proof fn dividing_is_between(
  point: Fraction,
  start: Fraction,
  end: Fraction,
  first: RecordDistance,
  second: RecordDistance,
) {
  require divides(point, start, end, first, second)
  claim is_between(point, start, end)

  near = point.value().minus(start.value())
  far = end.value().minus(point.value())
  scaled_alike(near, far, first.value(), second.value())
}

// Two numbers in a positive ratio have the same sign.
proof fn scaled_alike(a: Rational, b: Rational, first: Rational, second: Rational) {
  require first.top > 0, second.top > 0, a.times(second).equals(b.times(first))
  claim (a.top > 0) == (b.top > 0) and (a.top < 0) == (b.top < 0)
}

pub proof fn only_one_point_divides(
  a: Fraction,
  b: Fraction,
  start: Fraction,
  end: Fraction,
  first: RecordDistance,
  second: RecordDistance,
) {
  require divides(a, start, end, first, second), divides(b, start, end, first, second)
  claim a == b

  only_the_mean_divides(a, start, end, first, second)
  only_the_mean_divides(b, start, end, first, second)
  mean = weighted_mean(start.value(), end.value(), first.value(), second.value())
  transitive(a.value(), mean, b.value())
  equal_values_are_equal(a, b)
}

// The algebra behind a proportion.

part of proportion

proof fn same_sign(a: Rational, b: Rational) {
  require a.equals(b)
  claim (a.top > 0) == (b.top > 0)

  scaling_keeps_order(a.top, 0, b.bottom)
  scaling_keeps_order(b.top, 0, a.bottom)
}

proof fn transitive(a: Rational, b: Rational, c: Rational) {
  require a.equals(b), b.equals(c)
  claim a.equals(c)

  multiply_both_sides(a.top * b.bottom, b.top * a.bottom, c.bottom)
  multiply_both_sides(b.top * c.bottom, c.top * b.bottom, a.bottom)
  scaling_keeps_order(a.top * c.bottom, c.top * a.bottom, b.bottom)
}

proof fn overflows_alike(a: Rational, b: Rational) {
  require a.equals(b)
  claim if a.overflows() { b.overflows() }

  prove every fraction: Fraction {
    if fraction.value().equals(b) { fraction.value().equals(a) }
  } by {
    transitive(fraction.value(), b, a)
  }
}

// An operation gives the same value, in whatever terms its operands are written.

proof fn plus_equals(a: Rational, b: Rational, same_b: Rational) {
  require b.equals(same_b)
  claim a.plus(b).equals(a.plus(same_b))
  claim if a.plus(b).overflows() { a.plus(same_b).overflows() }

  multiply_both_sides(b.top * same_b.bottom, same_b.top * b.bottom, a.bottom * a.bottom)
  overflows_alike(a.plus(b), a.plus(same_b))
}

proof fn times_equals(a: Rational, same_a: Rational, b: Rational, same_b: Rational) {
  require a.equals(same_a), b.equals(same_b)
  claim a.times(b).equals(same_a.times(same_b))
  claim if a.times(b).overflows() { same_a.times(same_b).overflows() }

  multiply_both_sides(a.top * same_a.bottom, same_a.top * a.bottom, b.top * same_b.bottom)
  multiply_both_sides(b.top * same_b.bottom, same_b.top * b.bottom, same_a.top * a.bottom)
  overflows_alike(a.times(b), same_a.times(same_b))
}

proof fn over_equals(a: Rational, b: Rational, same_b: Rational) {
  require b.equals(same_b), b.top > 0, same_b.top > 0
  claim a.over(b).equals(a.over(same_b))
  claim if a.over(b).overflows() { a.over(same_b).overflows() }

  multiply_both_sides(b.top * same_b.bottom, same_b.top * b.bottom, a.top * a.bottom)
  overflows_alike(a.over(b), a.over(same_b))
}

// (start * second + end * first) / (first + second), with nothing in it that cancels.
spec fn weighted_mean(
  start: Rational,
  end: Rational,
  first: Rational,
  second: Rational,
) -> Rational {
  require first.top > 0, second.top > 0

  (of_end, of_start) = (first.top * second.bottom, second.top * first.bottom)
  Rational {
    top: start.top * end.bottom * of_start + end.top * start.bottom * of_end,
    bottom: start.bottom * end.bottom * (of_start + of_end),
  }
}

proof fn only_the_mean_divides(
  point: Fraction,
  start: Fraction,
  end: Fraction,
  first: RecordDistance,
  second: RecordDistance,
) {
  spec mean = weighted_mean(start.value(), end.value(), first.value(), second.value())
  claim divides(point, start, end, first, second) == point.value().equals(mean)

  unfold divides(point, start, end, first, second)
  mean_divides(point.value(), start.value(), end.value(), first.value(), second.value())
}

proof fn mean_divides(
  point: Rational,
  start: Rational,
  end: Rational,
  first: Rational,
  second: Rational,
) {
  require first.top > 0, second.top > 0

  spec mean = weighted_mean(start, end, first, second)
  claim point.minus(start).times(second).equals(end.minus(point).times(first)) == point.equals(mean)

  scaling_keeps_order(point.top * mean.bottom, mean.top * point.bottom, point.bottom)
}

proof fn figures_give_the_mean(start: Rational, end: Rational, first: Rational, second: Rational) {
  require first.top > 0, second.top > 0

  spec restored = exact_figures(start, end, first, second).restored
  spec mean = weighted_mean(start, end, first, second)
  claim restored.equals(mean)

  factor = start.bottom * first.bottom
  prove restored.top == mean.top * factor
  prove restored.bottom == mean.bottom * factor
  factor_cancels(restored, mean, factor)
}

proof fn factor_cancels(a: Rational, b: Rational, factor: Int) {
  require a.top == b.top * factor, a.bottom == b.bottom * factor
  claim a.equals(b)
}

proof fn figures_divide(
  point: Fraction,
  start: Fraction,
  end: Fraction,
  first: RecordDistance,
  second: RecordDistance,
) {
  spec exact = exact_figures(start.value(), end.value(), first.value(), second.value())

  require point.value().equals(exact.restored)

  claim divides(point, start, end, first, second)

  mean = weighted_mean(start.value(), end.value(), first.value(), second.value())
  figures_give_the_mean(start.value(), end.value(), first.value(), second.value())
  transitive(point.value(), exact.restored, mean)
  only_the_mean_divides(point, start, end, first, second)
}

proof fn dividing_is_between(
  point: Fraction,
  start: Fraction,
  end: Fraction,
  first: RecordDistance,
  second: RecordDistance,
) {
  require divides(point, start, end, first, second)
  claim is_between(point, start, end)

  unfold divides(point, start, end, first, second)
  unfold is_between(point, start, end)
  near = point.value().minus(start.value())
  far = end.value().minus(point.value())
  scaled_alike(near, far, first.value(), second.value())
}

// Two numbers in a positive ratio have the same sign.
proof fn scaled_alike(a: Rational, b: Rational, first: Rational, second: Rational) {
  require first.top > 0, second.top > 0, a.times(second).equals(b.times(first))
  claim (a.top > 0) == (b.top > 0) and (a.top < 0) == (b.top < 0)

  scaling_keeps_order(a.top, 0, second.top)
  scaling_keeps_order(b.top, 0, first.top)
  scaling_keeps_order(a.times(second).top, 0, b.times(first).bottom)
  scaling_keeps_order(b.times(first).top, 0, a.times(second).bottom)
}

pub proof fn only_one_point_divides(
  a: Fraction,
  b: Fraction,
  start: Fraction,
  end: Fraction,
  first: RecordDistance,
  second: RecordDistance,
) {
  require divides(a, start, end, first, second), divides(b, start, end, first, second)
  claim a == b

  only_the_mean_divides(a, start, end, first, second)
  only_the_mean_divides(b, start, end, first, second)
  mean = weighted_mean(start.value(), end.value(), first.value(), second.value())
  transitive(a.value(), mean, b.value())
  equal_values_are_equal(a, b)
}

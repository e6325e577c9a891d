// Facts about plain rationals, which know nothing of surveys.

import ../fraction { Rational }

pub proof fn same_sign(a: Rational, b: Rational) {
  require a.equals(b)
  claim (a.top > 0) == (b.top > 0)
}

pub proof fn transitive(a: Rational, b: Rational, c: Rational) {
  require a.equals(b), b.equals(c)
  claim a.equals(c)
}

// An operation gives the same value, in whatever terms its operands are written.

pub proof fn plus_equals(a: Rational, b: Rational, same_b: Rational) {
  require b.equals(same_b)
  claim a.plus(b).equals(a.plus(same_b))
  claim if a.plus(b).overflows() { a.plus(same_b).overflows() }
}

pub proof fn times_equals(a: Rational, same_a: Rational, b: Rational, same_b: Rational) {
  require a.equals(same_a), b.equals(same_b)
  claim a.times(b).equals(same_a.times(same_b))
  claim if a.times(b).overflows() { same_a.times(same_b).overflows() }
}

pub proof fn over_equals(a: Rational, b: Rational, same_b: Rational) {
  require b.equals(same_b), b.top > 0, same_b.top > 0
  claim a.over(b).equals(a.over(same_b))
  claim if a.over(b).overflows() { a.over(same_b).overflows() }
}

pub proof fn squares_alike(a: Rational, same_a: Rational) {
  require a.equals(same_a)
  claim a.squared().equals(same_a.squared())
}

pub proof fn sums_alike(a: Rational, same_a: Rational, b: Rational, same_b: Rational) {
  require a.equals(same_a), b.equals(same_b)
  claim a.plus(b).equals(same_a.plus(same_b))
}

pub proof fn less_alike(a: Rational, same_a: Rational, b: Rational, same_b: Rational) {
  require a.equals(same_a), b.equals(same_b)
  claim a.is_less_than(b) == same_a.is_less_than(same_b)
}

// Scaling by the same number keeps sums, and by a positive one keeps order and signs.

pub proof fn scaled_sum(a: Rational, b: Rational, scale: Rational) {
  claim a.times(scale).plus(b.times(scale)).equals(a.plus(b).times(scale))
}

pub proof fn scaled_less(a: Rational, b: Rational, scale: Rational) {
  require scale.top > 0
  claim a.times(scale).is_less_than(b.times(scale)) == a.is_less_than(b)
}

// Two numbers in a positive ratio have the same sign.
pub proof fn scaled_alike(a: Rational, b: Rational, first: Rational, second: Rational) {
  require first.top > 0, second.top > 0, a.times(second).equals(b.times(first))
  claim (a.top > 0) == (b.top > 0) and (a.top < 0) == (b.top < 0)
}

// Proportionate measurement along one axis. Both methods apply it once to northings and once to
// eastings, and differ only in which corners they take those from.

part proofs/proportion

import ./fraction { Fraction, Overflow, Rational, equal_values_are_equal }
import ./proofs/rationals {
  over_equals, plus_equals, same_sign, scaled_alike, times_equals, transitive,
}

// A distance from the original record, in links.
pub type RecordDistance = Fraction where it.is_positive()

// The working for one coordinate of a restored corner. All but the ratio are in links.
pub data Proportion {
  start: Fraction,     // The first control's coordinate.
  end: Fraction,       // The second control's.
  record: Fraction,    // The record distance from one control to the other.
  ratio: Fraction,     // The share of that which lies between the first control and the corner.
  measured: Fraction,  // end - start
  offset: Fraction,    // measured * ratio
  restored: Fraction,  // start + offset
}

// Finds the point between start and end that the record puts `first` from start and `second` from
// end.
pub fn proportion(
  start: Fraction,
  end: Fraction,
  first: RecordDistance,
  second: RecordDistance,
) -> Proportion fails Overflow {
  spec exact = exact_figures(start.value(), end.value(), first.value(), second.value())
  claim if succeeds {
    result.start == start and result.end == end and result.is_exact(first, second)
  }

  claim fails == outgrows(start, end, first, second)
  claim if succeeds { divides(result.restored, start, end, first, second) }
  claim if succeeds { is_between(result.restored, start, end) }

  record = first.plus(second)
  proof same_sign(record.value(), exact.record)
  proof over_equals(first.value(), record.value(), exact.record)
  ratio = first.over(record)
  measured = end.minus(start)
  proof times_equals(measured.value(), exact.measured, ratio.value(), exact.ratio)
  offset = measured.times(ratio)
  proof plus_equals(start.value(), offset.value(), exact.offset)
  restored = start.plus(offset)
  proof figures_divide(restored, start, end, first, second)
  proof dividing_is_between(restored, start, end, first, second)
  Proportion { start, end, record, ratio, measured, offset, restored }
}

// The rest is for claims, and is never compiled.

// The rule itself: (point - start) is to (end - point) as first is to second.
pub spec fn divides(
  point: Fraction,
  start: Fraction,
  end: Fraction,
  first: Fraction,
  second: Fraction,
) -> Bool {
  opaque

  near = point.value().minus(start.value())
  far = end.value().minus(point.value())
  near.times(second.value()).equals(far.times(first.value()))
}

// The point is at neither end, unless they're the same.
pub spec fn is_between(point: Fraction, start: Fraction, end: Fraction) -> Bool {
  opaque

  (p, s, e) = (point.value(), start.value(), end.value())
  (s.is_less_than(p) and p.is_less_than(e))
    or (e.is_less_than(p) and p.is_less_than(s))
    or (s.equals(p) and p.equals(e))
}

// What a Proportion would hold if there were no limit on a fraction's size.
pub spec data Figures {
  record: Rational,
  ratio: Rational,
  measured: Rational,
  offset: Rational,
  restored: Rational,
}

pub spec fn exact_figures(
  start: Rational,
  end: Rational,
  first: Rational,
  second: Rational,
) -> Figures {
  require first.top > 0, second.top > 0

  record = first.plus(second)
  ratio = first.over(record)
  measured = end.minus(start)
  offset = measured.times(ratio)
  Figures { record, ratio, measured, offset, restored: start.plus(offset) }
}

pub spec fn Proportion.is_exact(self, first: Fraction, second: Fraction) -> Bool {
  opaque

  if first.value().top <= 0 or second.value().top <= 0 { return false }
  exact = exact_figures(@start.value(), @end.value(), first.value(), second.value())
  @record.value().equals(exact.record)
    and @ratio.value().equals(exact.ratio)
    and @measured.value().equals(exact.measured)
    and @offset.value().equals(exact.offset)
    and @restored.value().equals(exact.restored)
}

// Some figure of the working has a value that no Fraction has.
pub spec fn outgrows(start: Fraction, end: Fraction, first: Fraction, second: Fraction) -> Bool {
  opaque

  if first.value().top <= 0 or second.value().top <= 0 { return false }
  exact = exact_figures(start.value(), end.value(), first.value(), second.value())
  exact.record.overflows()
    or exact.ratio.overflows()
    or exact.measured.overflows()
    or exact.offset.overflows()
    or exact.restored.overflows()
}

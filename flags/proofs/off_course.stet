// Why judging the direction of a whole line judges both of its parts.

part of off_course

pub proof fn parts_keep_the_course(
  corner: Text,
  from: Control,
  to: Control,
  axis: Axis,
  known: Map<Text, Position>,
) {
  require known.get(corner) is some(point) and obeys(point, :single(from, to), known)

  spec whole = is_span_off_course(from.corner, to.corner, axis, known)
  claim is_span_off_course(from.corner, corner, axis, known) == whole
  claim is_span_off_course(corner, to.corner, axis, known) == whole

  (point, start, end) = (known[corner], known[from.corner], known[to.corner])
  (n, n0, n1) = (point.northing.value(), start.northing.value(), end.northing.value())
  (e, e0, e1) = (point.easting.value(), start.easting.value(), end.easting.value())
  (first, second) = (from.record.value(), to.record.value())
  parts_are_shares(n, n0, n1, first, second)
  parts_are_shares(e, e0, e1, first, second)
  share_keeps_the_course(
    n.minus(n0),
    n1.minus(n0),
    e.minus(e0),
    e1.minus(e0),
    first.over(first.plus(second)),
  )
  share_keeps_the_course(
    n1.minus(n),
    n1.minus(n0),
    e1.minus(e),
    e1.minus(e0),
    second.over(first.plus(second)),
  )
}

proof fn share_keeps_the_course(
  a: Rational,
  whole_a: Rational,
  b: Rational,
  whole_b: Rational,
  share: Rational,
) {
  require share.top > 0, a.equals(whole_a.times(share)), b.equals(whole_b.times(share))
  claim is_over_a_tenth(a, b) == is_over_a_tenth(whole_a, whole_b)
  claim is_over_a_tenth(b, a) == is_over_a_tenth(whole_b, whole_a)

  share_is_over_alike(a, whole_a, b, whole_b, share)
  share_is_over_alike(b, whole_b, a, whole_a, share)  // This is for the other axis.
}

proof fn share_is_over_alike(
  change: Rational,
  whole_change: Rational,
  gain: Rational,
  whole_gain: Rational,
  share: Rational,
) {
  require share.top > 0,
    change.equals(whole_change.times(share)),
    gain.equals(whole_gain.times(share))
  claim is_over_a_tenth(change, gain) == is_over_a_tenth(whole_change, whole_gain)

  tenth = Rational { top: 1, bottom: 10 }
  less_alike(
    gain.times(tenth),
    whole_gain.times(tenth).times(share),
    change.abs(),
    whole_change.abs().times(share),
  )
  scaled_less(whole_gain.times(tenth), whole_change.abs(), share)
}

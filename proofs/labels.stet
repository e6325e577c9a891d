// Why five comparisons settle all 23 other labelings.

part of labels

spec fn largest_sum(a: Position, b: Position, c: Position, d: Position) -> Rational {
  opaque

  latitude = a.northing.value().minus(b.northing.value())
  departure = c.easting.value().minus(d.easting.value())
  latitude.abs().plus(departure.abs())
}

proof fn five_pairings_decide(n: Position, s: Position, e: Position, w: Position) {
  require s.northing.value().is_less_than(n.northing.value())
  require w.easting.value().is_less_than(e.easting.value())

  spec limit = largest_sum(n, s, e, w)
  claim fit_best(n, s, e, w)
    == (largest_sum(e, w, n, s).is_less_than(limit)
      and largest_sum(n, e, s, w).is_less_than(limit)
      and largest_sum(n, w, s, e).is_less_than(limit)
      and largest_sum(s, e, n, w).is_less_than(limit)
      and largest_sum(s, w, n, e).is_less_than(limit))

  right_way_round(n, s, e, w)

  // Each of the other five pairings stands for four labelings.
  largest_of_four(e, w, n, s, limit)
  largest_of_four(n, e, s, w, limit)
  largest_of_four(n, w, s, e, limit)
  largest_of_four(s, e, n, w, limit)
  largest_of_four(s, w, n, e, limit)
  controls = [n, s, e, w]
  pairing_loses(controls, 2, 3, 0, 1)
  pairing_loses(controls, 0, 2, 1, 3)
  pairing_loses(controls, 0, 3, 1, 2)
  pairing_loses(controls, 1, 2, 0, 3)
  pairing_loses(controls, 1, 3, 0, 2)
}

// Turning either pair round makes the sum smaller.
proof fn right_way_round(n: Position, s: Position, e: Position, w: Position) {
  require s.northing.value().is_less_than(n.northing.value())
  require w.easting.value().is_less_than(e.easting.value())

  spec limit = measured_sum(n, s, e, w)
  claim largest_sum(n, s, e, w) == limit
  claim sum_is_below(s, n, e, w, limit)
  claim sum_is_below(n, s, w, e, limit)
  claim sum_is_below(s, n, w, e, limit)

  (north, south) = (n.northing.value(), s.northing.value())
  (east, west) = (e.easting.value(), w.easting.value())
  smaller_top(south.minus(north).plus(east.minus(west)), limit)
  smaller_top(north.minus(south).plus(west.minus(east)), limit)
  smaller_top(south.minus(north).plus(west.minus(east)), limit)  // Both are turned round.
}

proof fn smaller_top(a: Rational, b: Rational) {
  require a.bottom == b.bottom, a.top < b.top
  claim a.is_less_than(b)
}

spec fn all_four_below(
  a: Position,
  b: Position,
  c: Position,
  d: Position,
  limit: Rational,
) -> Bool {
  sum_is_below(a, b, c, d, limit)
    and sum_is_below(b, a, c, d, limit)
    and sum_is_below(a, b, d, c, limit)
    and sum_is_below(b, a, d, c, limit)
}

proof fn largest_of_four(a: Position, b: Position, c: Position, d: Position, limit: Rational) {
  claim largest_sum(a, b, c, d).is_less_than(limit) == all_four_below(a, b, c, d, limit)
}

// If the labels fit, any other pair for north and south loses, whichever way round each pair is.
proof fn pairing_loses(controls: [Position], n: Int, s: Int, e: Int, w: Int) {
  require controls.size == 4, 0 <= n < 4, 0 <= s < 4, 0 <= e < 4, 0 <= w < 4
  require are_different(n, s, e, w), n + s != 1

  spec as_labeled = measured_sum(controls[0], controls[1], controls[2], controls[3])
  claim if fit_best(controls[0], controls[1], controls[2], controls[3]) {
    all_four_below(controls[n], controls[s], controls[e], controls[w], as_labeled)
  }
}

// If two different labelings both fit, each would have a smaller sum than the other.
pub proof fn only_one_order_fits(controls: [Position], n: Int, s: Int, e: Int, w: Int) {
  require controls.size == 4, 0 <= n < 4, 0 <= s < 4, 0 <= e < 4, 0 <= w < 4
  require are_different(n, s, e, w)
  require fit_best(controls[0], controls[1], controls[2], controls[3])
  require fit_best(controls[n], controls[s], controls[e], controls[w])
  claim (n, s, e, w) == (0, 1, 2, 3)

  if (n, s, e, w) != (0, 1, 2, 3) {
    relabeled = [controls[n], controls[s], controls[e], controls[w]]
    (a, b) = (place_of(0, n, s, e), place_of(1, n, s, e))
    (c, d) = (place_of(2, n, s, e), place_of(3, n, s, e))
    order_loses(controls, n, s, e, w)
    order_loses(relabeled, a, b, c, d)
  }
}

spec fn place_of(control: Int, n: Int, s: Int, e: Int) -> Int {
  if control == n { 0 } else if control == s { 1 } else if control == e { 2 } else { 3 }
}

proof fn order_loses(controls: [Position], n: Int, s: Int, e: Int, w: Int) {
  require controls.size == 4, 0 <= n < 4, 0 <= s < 4, 0 <= e < 4, 0 <= w < 4
  require are_different(n, s, e, w), (n, s, e, w) != (0, 1, 2, 3)
  require fit_best(controls[0], controls[1], controls[2], controls[3])

  spec as_labeled = measured_sum(controls[0], controls[1], controls[2], controls[3])
  claim sum_is_below(controls[n], controls[s], controls[e], controls[w], as_labeled)
}

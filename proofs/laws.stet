// The lemmas behind the laws in proved.stet.

part of proved

proof fn same_solutions(a: Plan, b: Plan, positions: Map<Text, Position>) {
  require a.found == b.found, a.lost == b.lost
  claim if a.is_solved_by(positions) { b.is_solved_by(positions) }
}

proof fn control_is_in_reach(survey: Survey, control: Control, corner: Text, direction: Direction) {
  require is_control(control, corner, direction, survey.kinds, survey.record),
    survey.kinds.has(corner)
  claim is_in_reach(survey, control, survey.record.legs_from(corner, direction))
}

// The rest are on flags.

proof fn plat_is_flagged_by_rule(survey: Survey, plan: Plan, plat: Plat, order: [Text]) {
  require survey.has_clues(plat.clues), plan.is_valid_order(order)
  require follows(plat.restorations, order), plan.is_worked_in(plat.restorations)

  spec flagged = flagged_among(plat.restorations, plat.positions, plat.clues)
  claim are_flagged_by_rule(flagged, survey, plan, plat.positions) and are_in_order(flagged, order)

  flagged_so_far(plan, plat, order, order.size)
  prove every corner, method in plan.lost {
    shows_a_slip(corner, method, plat.positions, plat.clues)
      == breaks_a_rule(survey, corner, method, plat.positions)
  }
}

// A corner's flag is settled in its turn, since no later corner is one of its controls.
proof fn flagged_so_far(plan: Plan, plat: Plat, order: [Text], done: Int) {
  require 0 <= done <= order.size, plan.is_valid_order(order), follows(plat.restorations, order)
  require every restored in plat.restorations { plan.lost.get(restored.corner) == restored.method }

  spec flagged = flagged_among(plat.restorations[..done], plat.positions, plat.clues)
  claim every corner in flagged { order[..done].has(corner) }
  claim every at in 0..done {
    flagged.has(order[at])
      == is_flagged_after(flagged, plat.restorations[at], plat.positions, plat.clues)
  }

  claim are_in_order(flagged, order[..done])

  if done > 0 {
    flagged_so_far(plan, plat, order, done - 1)
    earlier = flagged_among(plat.restorations[..done - 1], plat.positions, plat.clues)
    stays_in_order(earlier, flagged, order[..done - 1], order[done - 1])
    prove order[..done] == order[..done - 1] + [order[done - 1]]
  }
}

proof fn stays_in_order(earlier: [Text], flagged: [Text], order: [Text], next: Text) {
  require are_in_order(earlier, order), not order.has(next)
  require flagged == earlier or flagged == earlier + [next]
  claim are_in_order(flagged, order + [next])

  filter_same(order, corner => earlier.has(corner), corner => flagged.has(corner))
}

proof fn same_flags(survey: Survey, plan: Plan, one: Plat, other: Plat, order: [Text]) {
  spec a = flagged_among(one.restorations, one.positions, one.clues)
  spec b = flagged_among(other.restorations, other.positions, other.clues)

  require plan.is_valid_order(order), one.positions == other.positions
  require are_flagged_by_rule(a, survey, plan, one.positions)
  require are_flagged_by_rule(b, survey, plan, other.positions)

  claim every corner: Text { a.has(corner) == b.has(corner) }

  prove every corner, method in plan.lost {
    breaks_a_rule(survey, corner, method, one.positions)
      == breaks_a_rule(survey, corner, method, other.positions)
  } by {
    is_judged_alike(
      method,
      chosen_axis(corner, survey.kinds, survey.record),
      one.positions,
      other.positions,
    )
  }

  agree_so_far(a, b, survey, plan, one.positions, order, order.size)
}

proof fn is_judged_alike(
  method: Method,
  axis: Axis?,
  a: Map<Text, Position>,
  b: Map<Text, Position>,
) {
  require a == b
  claim is_off_record(method, a) == is_off_record(method, b)
  claim is_off_course(method, axis, a) == is_off_course(method, axis, b)

  prove every tie in method.ties() { a.get(tie.corner) == b.get(tie.corner) }
}

proof fn agree_so_far(
  a: [Text],
  b: [Text],
  survey: Survey,
  plan: Plan,
  positions: Map<Text, Position>,
  order: [Text],
  done: Int,
) {
  require 0 <= done <= order.size, plan.is_valid_order(order)
  require are_flagged_by_rule(a, survey, plan, positions),
    are_flagged_by_rule(b, survey, plan, positions)
  claim every corner in order[..done] { a.has(corner) == b.has(corner) }

  if done > 0 { agree_so_far(a, b, survey, plan, positions, order, done - 1) }
}

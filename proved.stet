// Laws that compare several calls, or rule out a harm. This file is only here for its proofs.

part proofs/laws

import ./corners {
  Control, Cross, Direction, Line, Method, Plan, Plat, Position, Survey, both_have_plans, follows,
  plan_has_the_method, same_plans,
}
import ./flags { flagged_among, is_flagged_after, shows_a_slip }
import ./flags/off_course { is_off_course, is_span_off_course, parts_keep_the_course }
import ./flags/off_record { is_near_record, is_near_unless_off_record, is_off_record }
import ./flags/reaches_past { reaches_past }
import ./kinds { chosen_axis, controls_outrank, is_control, length_of, rank_number }
import ./lines { Axis, Leg, are_among, same_lines_match }
import ./method { only_one_labeling_is_sound, share_controls, share_labels }

// Restoring the same corners in any valid order gives the same positions, whether the caller or the
// package chooses the order.
pub proof fn order_makes_no_difference(a: Survey, b: Survey, a_order: [Text], b_order: [Text]) {
  require a.matches(b)
  claim if a.restore_in_order(a_order) returns one and b.restore_in_order(b_order) returns other {
    one.positions == other.positions
  }

  claim if a.restore() returns one and b.restore_in_order(b_order) returns other {
    one.positions == other.positions
  }

  claim if a.restore() returns one and b.restore() returns other {
    one.positions == other.positions
  }

  if a.plan() returns a_plan and b.plan() returns b_plan {
    same_plans(a, b, a_plan, b_plan)
    prove every positions: Map<Text, Position> {
      a_plan.is_solved_by(positions) == b_plan.is_solved_by(positions)
    } by {
      same_solutions(a_plan, b_plan, positions)
      same_solutions(b_plan, a_plan, positions)
    }
  }
}

// Two surveys match, for the laws on either side of this one, if they were given the same corners
// and the same lines, in any order and from either end.
pub proof fn lines_may_be_given_any_way(a: Survey, b: Survey, a_lines: [Line], b_lines: [Line]) {
  require a.found == b.found, a.lost == b.lost, a.kinds == b.kinds
  require a.has_lines(a_lines), b.has_lines(b_lines)
  require are_among(a_lines, b_lines), are_among(b_lines, a_lines)
  claim a.matches(b)

  same_lines_match(a.record, b.record, a_lines, b_lines)
}

// If one order of work succeeds then so does every valid one, in a survey that matches.
pub proof fn every_valid_order_succeeds(a: Survey, b: Survey, a_order: [Text], b_order: [Text]) {
  require a.matches(b)
  claim if a.plan() succeeds { b.plan() succeeds }
  claim if b.plan() returns plan and plan.is_valid_order(b_order) {
    if a.restore_in_order(a_order) succeeds { b.restore_in_order(b_order) succeeds }
  }

  claim if b.plan() returns plan and plan.is_valid_order(b_order) {
    if a.restore() succeeds { b.restore_in_order(b_order) succeeds }
  }

  if a.plan() returns a_plan {
    if b.plan() fails problem { both_have_plans(a, b, a_plan, problem) }
    if b.plan() returns b_plan {
      same_plans(a, b, a_plan, b_plan)
      prove every positions: Map<Text, Position> {
        if a_plan.is_soundly_solved_by(positions) { b_plan.is_soundly_solved_by(positions) }
      } by {
        same_solutions(a_plan, b_plan, positions)
      }
    }
  }
}

// Of the 24 ways to label four controls, at most one is ever accepted, whatever the record
// distances and the order of work, and whether the controls were given or chosen.
pub proof fn only_one_labeling_is_accepted(
  a: Survey,
  b: Survey,
  a_order: [Text],
  b_order: [Text],
  corner: Text,
  cross: Cross,
  relabeled: Cross,
) {
  require a.has_method(corner, :double(cross)), b.has_method(corner, :double(relabeled))
  claim if a.restore_in_order(a_order) returns one and b.restore_in_order(b_order) returns other {
    if share_controls(cross, one.positions, relabeled, other.positions) {
      share_labels(cross, relabeled)
    }
  }

  claim if a.restore() returns one and b.restore() returns other {
    if share_controls(cross, one.positions, relabeled, other.positions) {
      share_labels(cross, relabeled)
    }
  }

  if a.plan() returns a_plan and b.plan() returns b_plan {
    plan_has_the_method(a, a_plan, corner, :double(cross))
    plan_has_the_method(b, b_plan, corner, :double(relabeled))
    prove every one: Map<Text, Position> {
      every other: Map<Text, Position> {
        if a_plan.is_soundly_solved_by(one)
            and b_plan.is_soundly_solved_by(other)
            and share_controls(cross, one, relabeled, other) {
          share_labels(cross, relabeled)
        }
      }
    } by {
      only_one_labeling_is_sound(cross, one, relabeled, other)
    }
  }
}

// A plat's flagged corners are just the lost ones that the rules flag, each once, in the order of
// work.
pub proof fn flags_follow_the_rules(survey: Survey, order: [Text]) {
  claim if survey.restore_in_order(order) returns plat {
    are_flagged_by_rule(plat.flagged(), survey, survey.plan(), plat.positions)
      and are_in_order(plat.flagged(), order)
  }

  claim if survey.restore() returns plat {
    are_flagged_by_rule(plat.flagged(), survey, survey.plan(), plat.positions)
      and are_in_order(plat.flagged(), plat.restorations.map(each => each.corner))
  }

  if survey.plan() returns plan {
    if survey.restore_in_order(order) returns plat {
      plat_is_flagged_by_rule(survey, plan, plat, order)
    }

    if survey.restore() returns plat {
      plat_is_flagged_by_rule(survey, plan, plat, plat.restorations.map(each => each.corner))
    }
  }
}

// The same corners are flagged in any valid order, whether the caller or the package chooses it.
pub proof fn order_changes_no_flag(survey: Survey, a_order: [Text], b_order: [Text]) {
  claim if survey.restore_in_order(a_order) returns one
      and survey.restore_in_order(b_order) returns other {
    every corner: Text { one.flagged().has(corner) == other.flagged().has(corner) }
  }

  claim if survey.restore() returns one and survey.restore_in_order(b_order) returns other {
    every corner: Text { one.flagged().has(corner) == other.flagged().has(corner) }
  }

  order_makes_no_difference(survey, survey, a_order, b_order)
  if survey.plan() returns plan and survey.restore_in_order(b_order) returns other {
    plat_is_flagged_by_rule(survey, plan, other, b_order)
    if survey.restore_in_order(a_order) returns one {
      plat_is_flagged_by_rule(survey, plan, one, a_order)
      same_flags(survey, plan, one, other, b_order)
    }

    if survey.restore() returns one {
      plat_is_flagged_by_rule(survey, plan, one, one.restorations.map(each => each.corner))
      same_flags(survey, plan, one, other, b_order)
    }
  }
}

// No corner is put far from where the record has it, unless the rule flags it.
pub proof fn no_blunder_goes_unflagged(plan: Plan, positions: Map<Text, Position>) {
  require plan.is_solved_by(positions)
  claim every corner, method in plan.lost {
    is_off_record(method, positions) or is_near_record(positions[corner], method, positions)
  } by {
    if not is_off_record(method, positions) {
      is_near_unless_off_record(positions[corner], method, positions)
    }
  }
}

// No monument is set in the wrong direction from either control of a chosen single proportion,
// unless the rule flags it.
pub proof fn no_wrong_course_goes_unflagged(
  plan: Plan,
  positions: Map<Text, Position>,
  corner: Text,
  axis: Axis,
) {
  require plan.is_solved_by(positions)
  claim if plan.lost.get(corner) is some(:single(from, to)) {
    is_off_course(:single(from, to), axis, positions)
      or not (is_span_off_course(from.corner, corner, axis, positions)
        or is_span_off_course(corner, to.corner, axis, positions))
  }

  if plan.lost.get(corner) is some(:single(from, to)) {
    parts_keep_the_course(corner, from, to, axis, positions)
  }
}

// Whatever the ranks say, a chosen control is straight along one of its corner's lines, at the sum
// of the legs, and there's nothing but lost corners on the way.
pub proof fn no_found_corner_is_passed(survey: Survey, plan: Plan, corner: Text) {
  require survey.is_planned_as(plan), survey.kinds.has(corner)
  claim every tie in plan.lost[corner].ties() {
    any direction: Direction {
      is_in_reach(survey, tie, survey.record.legs_from(corner, direction))
    }
  }

  prove every tie: Control {
    every direction: Direction {
      if is_control(tie, corner, direction, survey.kinds, survey.record) {
        is_in_reach(survey, tie, survey.record.legs_from(corner, direction))
      }
    }
  } by {
    control_is_in_reach(survey, tie, corner, direction)
  }
}

// A cycle always has a corner with a method of its own.
pub proof fn chosen_controls_form_no_cycle(survey: Survey, plan: Plan, cycle: [Text]) {
  require survey.is_planned_as(plan), cycle.size > 0
  require every at, corner in cycle {
    plan.lost.get(corner) is some(method)
      and method.has_control(cycle[if at + 1 < cycle.size { at + 1 } else { 0 }])
  }

  claim any corner in cycle { survey.lost.has(corner) }

  // The highest corner on the cycle would need a control that's higher still.
  ranks = cycle.map(corner => rank_number(corner, survey.kinds, survey.record))
  if ranks.find_min_by(rank => rank) is some(at) and survey.kinds.has(cycle[at]) {
    controls_outrank(plan.lost[cycle[at]], cycle[at], survey.kinds, survey.record)
  }
}

// The rest are terms that the laws use.

spec fn is_in_reach(survey: Survey, control: Control, outward: [Leg]) -> Bool {
  any last in 0..outward.size {
    outward[last].corner == control.corner
      and control.record.value().equals(length_of(outward[..last + 1]))
      and every leg in outward[..last] {
        survey.has(leg.corner) and not survey.found.has(leg.corner)
      }
  }
}

// The rules on flags, from the survey itself. The flagged corners are those that break one.
spec fn are_flagged_by_rule(
  flagged: [Text],
  survey: Survey,
  plan: Plan,
  positions: Map<Text, Position>,
) -> Bool {
  opaque

  every corner: Text {
    flagged.has(corner)
      == (plan.lost.get(corner) is some(method)
        and (breaks_a_rule(survey, corner, method, positions)
          or any tie in method.ties() { flagged.has(tie.corner) }))
  }
}

spec fn breaks_a_rule(
  survey: Survey,
  corner: Text,
  method: Method,
  positions: Map<Text, Position>,
) -> Bool {
  opaque

  is_off_record(method, positions)
    or is_off_course(method, chosen_axis(corner, survey.kinds, survey.record), positions)
    or any tie in method.ties() {
      reaches_past(corner, tie.corner, survey.lost, survey.found, survey.record)
    }
}

spec fn are_in_order(flagged: [Text], order: [Text]) -> Bool {
  flagged == order.filter(corner => flagged.has(corner))
}

// Laws that compare several calls, or rule out a harm. This file is only here for its proofs.

import ./corners {
  Control, Cross, Direction, Line, Plan, Plat, Position, Restoration, Survey, both_have_plans,
  flagged_among, follows, plan_has_the_method, same_plans,
}
import ./flags { is_flagged, is_near_record, unflagged_is_near }
import ./kinds { controls_outrank, is_control, length_of, rank_number }
import ./lines { Leg, are_among, same_lines_match }
import ./method { only_one_labeling_is_sound, share_controls, share_labels }

// Restoring the same corners in any valid order gives the same positions, whether the caller or the
// package chooses the order.
pub proof fn order_makes_no_difference(a: Survey, b: Survey, a_order: [Text], b_order: [Text]) {
  require a.matches(b)
  claim if a.restore_in_order(a_order) returns one and b.restore_in_order(b_order) returns other {
    one.positions == other.positions
  }

  claim if a.restore() returns one and b.restore_in_order(b_order) returns other {
    one.positions == other.positions
  }

  claim if a.restore() returns one and b.restore() returns other {
    one.positions == other.positions
  }

  if a.plan() returns a_plan and b.plan() returns b_plan {
    same_plans(a, b, a_plan, b_plan)
    prove every positions: Map<Text, Position> {
      a_plan.is_solved_by(positions) == b_plan.is_solved_by(positions)
    } by {
      same_solutions(a_plan, b_plan, positions)
      same_solutions(b_plan, a_plan, positions)
    }
  }
}

// Two surveys match, for the laws on either side of this one, if they were given the same corners
// and the same lines, in any order and from either end.
pub proof fn lines_may_be_given_any_way(a: Survey, b: Survey, a_lines: [Line], b_lines: [Line]) {
  require a.found == b.found, a.lost == b.lost, a.kinds == b.kinds
  require a.has_lines(a_lines), b.has_lines(b_lines)
  require are_among(a_lines, b_lines), are_among(b_lines, a_lines)
  claim a.matches(b)

  same_lines_match(a.record, b.record, a_lines, b_lines)
}

// If one order of work succeeds then so does every valid one, in a survey that matches.
pub proof fn every_valid_order_succeeds(a: Survey, b: Survey, a_order: [Text], b_order: [Text]) {
  require a.matches(b)
  claim if a.plan() succeeds { b.plan() succeeds }
  claim if b.plan() returns plan and plan.is_valid_order(b_order) {
    if a.restore_in_order(a_order) succeeds { b.restore_in_order(b_order) succeeds }
  }

  claim if b.plan() returns plan and plan.is_valid_order(b_order) {
    if a.restore() succeeds { b.restore_in_order(b_order) succeeds }
  }

  if a.plan() returns a_plan {
    if b.plan() fails problem { both_have_plans(a, b, a_plan, problem) }
    if b.plan() returns b_plan {
      same_plans(a, b, a_plan, b_plan)
      prove every positions: Map<Text, Position> {
        if a_plan.is_soundly_solved_by(positions) { b_plan.is_soundly_solved_by(positions) }
      } by {
        same_solutions(a_plan, b_plan, positions)
      }
    }
  }
}

// Of the 24 ways to label four controls, at most one is ever accepted, whatever the record
// distances and the order of work, and whether the controls were given or chosen.
pub proof fn only_one_labeling_is_accepted(
  a: Survey,
  b: Survey,
  a_order: [Text],
  b_order: [Text],
  corner: Text,
  cross: Cross,
  relabeled: Cross,
) {
  require a.has_method(corner, :double(cross)), b.has_method(corner, :double(relabeled))
  claim if a.restore_in_order(a_order) returns one and b.restore_in_order(b_order) returns other {
    if share_controls(cross, one.positions, relabeled, other.positions) {
      share_labels(cross, relabeled)
    }
  }

  claim if a.restore() returns one and b.restore() returns other {
    if share_controls(cross, one.positions, relabeled, other.positions) {
      share_labels(cross, relabeled)
    }
  }

  if a.plan() returns a_plan and b.plan() returns b_plan {
    plan_has_the_method(a, a_plan, corner, :double(cross))
    plan_has_the_method(b, b_plan, corner, :double(relabeled))
    prove every one: Map<Text, Position> {
      every other: Map<Text, Position> {
        if a_plan.is_soundly_solved_by(one)
            and b_plan.is_soundly_solved_by(other)
            and share_controls(cross, one, relabeled, other) {
          share_labels(cross, relabeled)
        }
      }
    } by {
      only_one_labeling_is_sound(cross, one, relabeled, other)
    }
  }
}

// A plat's flagged corners are just the lost ones that the rule flags, each once, in the order of
// work.
pub proof fn flags_follow_the_rule(survey: Survey, order: [Text]) {
  claim if survey.restore_in_order(order) returns plat {
    plat.flagged() == flagged_by_rule(survey.plan(), order, plat.positions)
  }

  if survey.plan() returns plan {
    prove every plat: Plat {
      if follows(plat.restorations, order) and plan.is_worked_in(plat.restorations) {
        flagged_among(plat.restorations, plat.positions)
          == flagged_by_rule(plan, order, plat.positions)
      }
    } by {
      flagged_in_order(plan, order, plat.restorations, plat.positions)
    }
  }
}

// No corner is put far from where the record has it, unless the rule flags it.
pub proof fn no_blunder_goes_unflagged(plan: Plan, positions: Map<Text, Position>) {
  require plan.is_solved_by(positions)
  claim every corner, method in plan.lost {
    is_flagged(method, positions) or is_near_record(positions[corner], method, positions)
  } by {
    if not is_flagged(method, positions) { unflagged_is_near(positions[corner], method, positions) }
  }
}

// Whatever the ranks say, a chosen control is straight along one of its corner's lines, at the sum
// of the legs, and there's nothing but lost corners on the way.
pub proof fn no_found_corner_is_passed(survey: Survey, plan: Plan, corner: Text) {
  require survey.is_planned_as(plan), survey.kinds.has(corner)
  claim every tie in plan.lost[corner].ties() {
    any direction: Direction {
      is_in_reach(survey, tie, survey.record.legs_from(corner, direction))
    }
  }

  prove every tie: Control {
    every direction: Direction {
      if is_control(tie, corner, direction, survey.kinds, survey.record) {
        is_in_reach(survey, tie, survey.record.legs_from(corner, direction))
      }
    }
  } by {
    control_is_in_reach(survey, tie, corner, direction)
  }
}

// A cycle always has a corner with a method of its own.
pub proof fn chosen_controls_form_no_cycle(survey: Survey, plan: Plan, cycle: [Text]) {
  require survey.is_planned_as(plan), cycle.size > 0
  require every at, corner in cycle {
    plan.lost.get(corner) is some(method)
      and method.has_control(cycle[if at + 1 < cycle.size { at + 1 } else { 0 }])
  }

  claim any corner in cycle { survey.lost.has(corner) }

  // The highest corner on the cycle would need a control that's higher still.
  ranks = cycle.map(corner => rank_number(corner, survey.kinds, survey.record))
  if ranks.find_min_by(rank => rank) is some(at) and survey.kinds.has(cycle[at]) {
    controls_outrank(plan.lost[cycle[at]], cycle[at], survey.kinds, survey.record)
  }
}

spec fn is_in_reach(survey: Survey, control: Control, outward: [Leg]) -> Bool {
  any last in 0..outward.size {
    outward[last].corner == control.corner
      and control.record.value().equals(length_of(outward[..last + 1]))
      and every leg in outward[..last] {
        survey.has(leg.corner) and not survey.found.has(leg.corner)
      }
  }
}

proof fn control_is_in_reach(survey: Survey, control: Control, corner: Text, direction: Direction) {
  require is_control(control, corner, direction, survey.kinds, survey.record),
    survey.kinds.has(corner)
  claim is_in_reach(survey, control, survey.record.legs_from(corner, direction))
}

proof fn flagged_in_order(
  plan: Plan,
  order: [Text],
  restorations: [Restoration],
  positions: Map<Text, Position>,
) {
  require follows(restorations, order)
  require every restored in restorations { plan.lost.get(restored.corner) == restored.method }
  claim flagged_among(restorations, positions) == flagged_by_rule(plan, order, positions)

  if order.size > 0 {
    flagged_in_order(plan, order[..order.size - 1], restorations[..order.size - 1], positions)
  }
}

spec fn flagged_by_rule(plan: Plan, order: [Text], positions: Map<Text, Position>) -> [Text] {
  order.filter(corner => plan.lost.get(corner) is some(method) and is_flagged(method, positions))
}

proof fn same_solutions(a: Plan, b: Plan, positions: Map<Text, Position>) {
  require a.found == b.found, a.lost == b.lost
  claim if a.is_solved_by(positions) { b.is_solved_by(positions) }
}

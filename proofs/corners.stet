// Why a survey or an order that has a fault can't also be sound or valid, and why a survey has only
// one plan.

part of corners

import ../kinds { chosen_is_not_refused, is_chosen_alike, only_one_is_chosen }
import ../method { stays_faulty }

proof fn fault_is_unsound(plan: Plan, problem: Problem) {
  require plan.has_fault(problem)
  claim not plan.is_sound()

  method = plan.lost[problem.corner]
  prove every placed: Map<Text, Position> {
    every positions: Map<Text, Position> {
      if plan.has_placed_controls(method, placed) and method.has_fault(problem.reason, placed) {
        not plan.is_soundly_solved_by(positions)
      }
    }
  } by {
    if plan.is_solved_by(positions) { stays_faulty(method, problem.reason, placed, positions) }
  }
}

proof fn misordered_is_invalid(plan: Plan, order: [Text], problem: Problem) {
  require plan.is_misordered(order, problem)
  claim not plan.is_valid_order(order)
}

pub proof fn same_plans(a: Survey, b: Survey, a_plan: Plan, b_plan: Plan) {
  require a.matches(b), a.is_planned_as(a_plan), b.is_planned_as(b_plan)
  claim a_plan.found == b_plan.found and a_plan.lost == b_plan.lost

  prove every corner, method in a_plan.lost { b_plan.lost.get(corner) == method } by {
    if a.kinds.has(corner) {
      is_chosen_alike(method, corner, a.kinds, a.record, b.kinds, b.record)
      only_one_is_chosen(method, b_plan.lost[corner], corner, b.kinds, b.record)
    }
  }
}

pub proof fn both_have_plans(a: Survey, b: Survey, a_plan: Plan, problem: Problem) {
  require a.matches(b), a.is_planned_as(a_plan)
  claim not b.cannot_plan(problem)

  corner = problem.corner
  if a.kinds.has(corner) {
    is_chosen_alike(a_plan.lost[corner], corner, a.kinds, a.record, b.kinds, b.record)
    chosen_is_not_refused(a_plan.lost[corner], problem.reason, corner, b.kinds, b.record)
  }
}

pub proof fn plan_has_the_method(survey: Survey, plan: Plan, corner: Text, method: Method) {
  require survey.is_planned_as(plan), survey.has_method(corner, method)
  claim plan.lost.get(corner) == method

  if survey.kinds.has(corner) {
    only_one_is_chosen(method, plan.lost[corner], corner, survey.kinds, survey.record)
  }
}

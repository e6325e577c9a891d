// Why a survey or an order that has a fault can't also be sound or valid.

part of corners

proof fn fault_is_unsound(plan: Plan, problem: Problem) {
  require plan.has_fault(problem)
  claim not plan.is_sound()

  method = plan.lost[problem.corner]
  prove every placed: Map<Text, Position> {
    every positions: Map<Text, Position> {
      if plan.has_placed_controls(method, placed) and method.has_fault(problem.reason, placed) {
        not plan.is_soundly_solved_by(positions)
      }
    }
  } by {
    if plan.is_solved_by(positions) { stays_faulty(method, problem.reason, placed, positions) }
  }
}

proof fn misordered_is_invalid(plan: Plan, order: [Text], problem: Problem) {
  require plan.is_misordered(order, problem)
  claim not plan.is_valid_order(order)
}

// Why a survey or an order that has a fault can't also be sound or valid.

part of corners

proof fn fault_is_unsound(survey: Survey, problem: Problem) {
  require survey.has_fault(problem)
  claim not survey.is_sound()

  method = survey.lost[problem.corner]
  prove every placed: Map<Text, Position> {
    every positions: Map<Text, Position> {
      if survey.has_placed_controls(method, placed) and method.has_fault(problem.reason, placed) {
        not survey.is_soundly_solved_by(positions)
      }
    }
  } by {
    if survey.is_solved_by(positions) { stays_faulty(method, problem.reason, placed, positions) }
  }
}

proof fn misordered_is_invalid(survey: Survey, order: [Text], problem: Problem) {
  require survey.is_misordered(order, problem)
  claim not survey.is_valid_order(order)
}

// The last stage, which checks the order of work and restores each corner in its turn.

part of corners

import ../method {
  extends, is_within_controls, obeys, only_one_position_obeys, restore_corner, stays_sound,
}

fn Plan.restore_in_order(self, order: [Text]) -> Plat fails Problem {
  claim if fails problem { @has_fault(problem) or @is_misordered(order, problem) }
  claim succeeds == (@is_sound() and @is_valid_order(order))
  claim if succeeds {
    @is_carried_out_in(result) and follows(result.restorations, order)
  }

  prove every fault: Problem {
    if @has_fault(fault) { not @is_sound() }
  } by {
    fault_is_unsound(self, fault)
  }

  prove every fault: Problem {
    if @is_misordered(order, fault) { not @is_valid_order(order) }
  } by {
    misordered_is_invalid(self, order, fault)
  }

  var positions = copy @found, restorations = List<Restoration>()
  for at, corner in order {
    invariant extends(positions, @found)
    invariant @has_no_solution_but(positions)
    invariant every name, position in positions {
      @found.has(name) or (@lost.get(name) is some(how) and obeys(position, how, positions))
    }

    invariant every name, position in positions {
      if @lost.get(name) is some(how) { is_within_controls(position, how, positions) }
    }

    invariant every restored in restorations { restored.explains(positions) }
    invariant every restored in restorations { @lost.get(restored.corner) == restored.method }
    invariant every name, _ in positions { @found.has(name) or order[..at].has(name) }
    invariant follows(restorations, order[..at])
    invariant every i in 0..at { positions.has(order[i]) and @is_in_turn(order, i) }
    invariant every name, _ in positions {
      if @lost.get(name) is some(how) { how.is_sound(positions) }
    }

    method = @method_if_ready(corner, positions)
    prove @is_in_turn(order, at)
    prove @has_placed_controls(method, positions)
    restored = restore_corner(corner, method, positions)
    prove every other: Map<Text, Position> {
      if @is_solved_by(other) { other.get(corner) == restored.position() }
    } by {
      only_one_position_obeys(restored.position(), other[corner], restored.method, positions, other)
    }

    spec before = positions
    positions[corner] = restored.position()
    prove every _, how in @lost {
      if how.is_sound(before) { how.is_sound(positions) }
    } by {
      stays_sound(how, before, positions)
    }

    restorations.push(restored)
  }

  for corner, _ in @lost {
    if not positions.has(corner) { fail Problem { corner, reason: :left_out } }
  }

  Plat { positions, restorations, clues: @clues }
}

// Returns a lost corner's method, if its turn has come.
fn Plan.method_if_ready(self, corner: Str, placed: Map<Text, Position>) -> Method fails Problem {
  claim if succeeds { @lost.get(corner) == result and not placed.has(corner) }
  claim if succeeds {
    every tie in result.ties() { placed.has(tie.corner) or not @lost.has(tie.corner) }
  }

  claim if fails problem {
    problem.corner == corner and match problem.reason {
      :not_lost => not @lost.has(corner)
      :ordered_twice => @lost.has(corner) and placed.has(corner)
      :before_its_control(control) => @lost.get(corner) is some(method)
        and method.has_control(control)
        and @lost.has(control)
        and not placed.has(control)
      else => false
    }
  }

  method = @lost.get(corner) else fail Problem { corner, reason: :not_lost }
  if placed.has(corner) { fail Problem { corner, reason: :ordered_twice } }
  for control in method.controls() {
    if @lost.has(control) and not placed.has(control) {
      fail Problem { corner, reason: :before_its_control(control) }
    }
  }

  method
}

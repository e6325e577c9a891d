// The terms that the claims on a Survey, a Plan and a Plat use. None of this is compiled.

part of corners

import ../flags/reaches_past { reaches_past }
import ../kinds { is_chosen, is_refused_for }

pub spec fn Survey.is_taken(self, corner: Str) -> Bool {
  @found.has(corner) or @lost.has(corner) or @kinds.has(corner)
}

pub spec fn Survey.has_lines(self, given: [Line]) -> Bool { @record.is_made_of(given) }

// The two have the same corners and the same record. They may have been added in different orders,
// since `==` on a Map ignores that.
pub spec fn Survey.matches(self, other: Survey) -> Bool {
  @found == other.found
    and @lost == other.lost
    and @kinds == other.kinds
    and @record.matches(other.record)
}

// The plan has the survey's corners, and each lost one's own method or the one that's chosen for
// it.
pub spec fn Survey.is_planned_as(self, plan: Plan) -> Bool {
  plan.found == @found
    and (every corner: Text {
      plan.lost.has(corner) == (@lost.has(corner) or @kinds.has(corner))
    })
    and every corner, method in plan.lost { @has_method(corner, method) }
}

pub spec fn Survey.has_method(self, corner: Text, method: Method) -> Bool {
  if @kinds.has(corner) {
    is_chosen(method, corner, @kinds, @record)
  } else {
    @lost.get(corner) == method
  }
}

internal spec fn Survey.has_clues(self, clues: Clues) -> Bool {
  every corner: Text {
    clues.axis_of(corner) == chosen_axis(corner, @kinds, @record) and every control: Text {
      clues.reached_past.has((corner, control))
        == reaches_past(corner, control, @lost, @found, @record)
    }
  }
}

pub spec fn Survey.cannot_plan(self, problem: Problem) -> Bool {
  @kinds.has(problem.corner) and is_refused_for(problem.reason, problem.corner, @kinds, @record)
}

// All that's promised of a plat's positions, working and clues.
pub spec fn Plan.is_carried_out_in(self, plat: Plat) -> Bool {
  @is_soundly_solved_by(plat.positions)
    and @has_no_solution_but(plat.positions)
    and @keeps_corners_within_controls(plat.positions)
    and @is_worked_in(plat.restorations)
    and identical(plat.clues, @clues)
}

// The found corners are where they were measured, each lost one obeys its method, and there are no
// others.
pub spec fn Plan.is_solved_by(self, positions: Map<Text, Position>) -> Bool {
  extends(positions, @found)
    and (every corner, method in @lost {
      positions.get(corner) is some(position) and obeys(position, method, positions)
    })
    and every corner, _ in positions { @found.has(corner) or @lost.has(corner) }
}

// There are positions for the lost corners that obey their methods, and leave nothing wrong with
// any of them.
pub spec fn Plan.is_sound(self) -> Bool {
  any positions: Map<Text, Position> { @is_soundly_solved_by(positions) }
}

pub spec fn Plan.is_soundly_solved_by(self, positions: Map<Text, Position>) -> Bool {
  @is_solved_by(positions) and every _, method in @lost { method.is_sound(positions) }
}

// The problem is true of its corner, once that corner's controls are in their places.
pub spec fn Plan.has_fault(self, problem: Problem) -> Bool {
  @lost.get(problem.corner) is some(method) and any placed: Map<Text, Position> {
    @has_placed_controls(method, placed) and method.has_fault(problem.reason, placed)
  }
}

// The survey is solved as far as `placed` goes, in the only way that it can be, and that's far
// enough to reach each of the method's controls that the survey has.
pub spec fn Plan.has_placed_controls(self, method: Method, placed: Map<Text, Position>) -> Bool {
  opaque

  extends(placed, @found)
    and (every corner, position in placed {
      @found.has(corner) or (@lost.get(corner) is some(how) and obeys(position, how, placed))
    })
    and @has_no_solution_but(placed)
    and every tie in method.ties() {
      placed.has(tie.corner) == (@found.has(tie.corner) or @lost.has(tie.corner))
    }
}

// The problem is true of this order of work.
pub spec fn Plan.is_misordered(self, order: [Text], problem: Problem) -> Bool {
  corner = problem.corner
  match problem.reason {
    :not_lost => order.has(corner) and not @lost.has(corner)
    :left_out => @lost.has(corner) and not order.has(corner)
    :ordered_twice => any at in 0..order.size { order[at] == corner and order[..at].has(corner) }
    :before_its_control(control) => @lost.get(corner) is some(method)
      and method.has_control(control)
      and @lost.has(control)
      and any at in 0..order.size { order[at] == corner and not order[..at].has(control) }
    else => false
  }
}

// The order has each lost corner once, after any of its controls that are lost, and nothing else.
pub spec fn Plan.is_valid_order(self, order: [Text]) -> Bool {
  (every corner, _ in @lost { order.has(corner) })
    and every at in 0..order.size { @is_in_turn(order, at) }
}

pub spec fn Plan.is_in_turn(self, order: [Text], at: Int) -> Bool {
  0 <= at < order.size
    and @lost.get(order[at]) is some(method)
    and not order[..at].has(order[at])
    and every tie in method.ties() {
      if @lost.has(tie.corner) { order[..at].has(tie.corner) }
    }
}

// Any solution, however it was reached, has these corners in these positions.
pub spec fn Plan.has_no_solution_but(self, positions: Map<Text, Position>) -> Bool {
  every other: Map<Text, Position> {
    if @is_solved_by(other) { extends(other, positions) }
  }
}

pub spec fn Plan.keeps_corners_within_controls(self, positions: Map<Text, Position>) -> Bool {
  every corner, method in @lost {
    positions.get(corner) is some(position) and is_within_controls(position, method, positions)
  }
}

// There's working for every lost corner, and all of it is by the methods that were given.
pub spec fn Plan.is_worked_in(self, restorations: [Restoration]) -> Bool {
  (every corner, _ in @lost {
    any restored in restorations { restored.corner == corner }
  }) and every restored in restorations { @lost.get(restored.corner) == restored.method }
}

pub spec fn follows(restorations: [Restoration], order: [Text]) -> Bool {
  restorations.size == order.size
    and every at, restored in restorations { restored.corner == order[at] }
}

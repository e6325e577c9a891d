// Restores lost survey corners by single and double proportionate measurement, in exact fractions
// of a link.

pub module

must be proved
must only panic explicitly

part proofs/corners

import graph
import ./clues { Clues }
import ./flags { checks_in, flagged_among }
import ./flags/reaches_past { corners_reached_past, reaches_past }
import ./fraction
import ./kinds as ranks {
  Choice, choose_method, chosen_axis, chosen_is_not_refused, is_chosen, is_chosen_alike,
  is_refused_for, only_one_is_chosen,
}
import ./lines { Record, keeps_its_lines }
import ./method as methods {
  extends, is_within_controls, obeys, only_one_position_obeys, restore_corner, stays_faulty,
  stays_sound,
}
import ./problem
import ./proportion
import ./report { write_report }

pub type Fraction = fraction.Fraction
pub type Overflow = fraction.Overflow
pub type Position = methods.Position
pub type Control = methods.Control
pub type Cross = methods.Cross
pub type Method = methods.Method
pub type Kind = ranks.Kind
pub type Axis = lines.Axis
pub type Direction = lines.Direction
pub type LineClass = lines.LineClass
pub type Leg = lines.Leg
pub type Line = lines.Line
pub type Proportion = proportion.Proportion
pub type Restoration = methods.Restoration
pub type Problem = problem.Problem
pub type Reason = problem.Reason

// The corners that were found, how to restore each one that's lost, and the record lines. They can
// be added in any order.
pub type Survey {
  pub readonly found: Map<Text, Position>,
  // The lost corners that have methods of their own.
  pub readonly lost: Map<Text, Method>,
  // The lost corners whose methods are chosen from the record.
  pub readonly kinds: Map<Text, Kind>,
  // Both sorts, in the order that they were added.
  all_lost: Set<Text>,
  internal record: Record,
}
  claim every corner, _ in @lost { not @found.has(corner) }
  claim every corner, _ in @kinds { not @found.has(corner) and not @lost.has(corner) }
  claim every corner: Text {
    @all_lost.has(corner) == (@lost.has(corner) or @kinds.has(corner))
  }

Survey is Equal

// A survey as it's worked, with a method for every lost corner.
pub type Plan {
  pub readonly found: Map<Text, Position>,
  pub readonly lost: Map<Text, Method>,
  // These are shared with the plat, and not copied.
  internal clues: Frozen<Clues>,
}
  claim every corner, _ in @lost { not @found.has(corner) }

// The outcome of a survey.
pub type Plat {
  // Every corner, found or restored.
  pub readonly positions: Map<Text, Position>,
  // The lost corners, in the order that they were restored.
  pub readonly restorations: List<Restoration>,
  internal clues: Frozen<Clues>,
}
  // The working is exact, and ends at the position that's given for its corner.
  claim every restored in @restorations { restored.explains(@positions) }

Plat is Equal

pub fn Survey.new() -> Survey {
  claim result.has_lines([])

  Survey { found: Map(), lost: Map(), kinds: Map(), all_lost: Set(), record: Record() }
}

pub fn Survey.add_found(edit self, corner: Str, position: Position) fails Problem {
  claim fails == ((old @found).has(corner) or (old @lost).has(corner) or (old @kinds).has(corner))
  claim if fails problem { problem.corner == corner and problem.reason is :duplicate }
  claim if succeeds { @found.get(corner) == position } else { identical(self, old self) }
  claim every other: Text {
    other == corner or @found.get(other) == (old @found).get(other)
  }

  claim identical(@lost, old @lost) and identical(@kinds, old @kinds)
  claim identical(@record, old @record)

  if @has(corner) { fail Problem { corner, reason: :duplicate } }
  @found[corner] = position
}

pub fn Survey.add_lost(edit self, corner: Str, take method: Method) fails Problem {
  claim fails == ((old @found).has(corner) or (old @lost).has(corner) or (old @kinds).has(corner))
  claim if fails problem { problem.corner == corner and problem.reason is :duplicate }
  claim if succeeds { @lost.get(corner) == method } else { identical(self, old self) }
  claim every other: Text {
    other == corner or @lost.get(other) == (old @lost).get(other)
  }

  claim identical(@found, old @found) and identical(@kinds, old @kinds)
  claim identical(@record, old @record)

  if @has(corner) { fail Problem { corner, reason: :duplicate } }
  @lost[corner] = method
  @all_lost.add(corner)
}

// Adds a lost corner whose method and controls are to be chosen from the record lines.
pub fn Survey.add_lost_by_kind(edit self, corner: Str, kind: Kind) fails Problem {
  claim fails == ((old @found).has(corner) or (old @lost).has(corner) or (old @kinds).has(corner))
  claim if fails problem { problem.corner == corner and problem.reason is :duplicate }
  claim if succeeds { @kinds.get(corner) == kind } else { identical(self, old self) }
  claim every other: Text {
    other == corner or @kinds.get(other) == (old @kinds).get(other)
  }

  claim identical(@found, old @found) and identical(@lost, old @lost)
  claim identical(@record, old @record)

  if @has(corner) { fail Problem { corner, reason: :duplicate } }
  @kinds[corner] = kind
  @all_lost.add(corner)
}

// Adds a record line. A corner may be on one north-south line and one east-west line, once each.
pub fn Survey.add_line(edit self, line: Line) fails Problem {
  claim succeeds == (old @record).has_room_for(line)
  claim if fails problem { (old @record).is_fault_of(line, problem) }
  claim if succeeds { @record.is_with(line, old @record) } else { identical(self, old self) }
  claim identical(self, Survey { ..old self, record: @record })
  claim every earlier: List<Line> {
    if succeeds and (old self).has_lines(earlier) { @has_lines(earlier + [line]) }
  } by {
    keeps_its_lines(old @record, @record, earlier, line)
  }

  @record.add(line)
}

pub fn Survey.has(self, corner: Str) -> Bool { @found.has(corner) or @all_lost.has(corner) }

// Restores every lost corner, or fails with the first problem that it meets.
pub fn Survey.restore(self) -> Plat fails Problem {
  claim if @plan() fails refusal { fails problem and problem == refusal }

  // The order comes from a library that claims nothing of it, so tests have to show that it's
  // valid.
  claim if @plan() returns plan and @order_of_work() returns order and plan.is_valid_order(order) {
    succeeds == plan.is_sound() and if fails problem { plan.has_fault(problem) }
  }

  claim if succeeds {
    @plan().is_sound() and @plan().is_valid_order(result.restorations.map(each => each.corner))
  }

  claim if succeeds { @plan().is_carried_out_in(result) }

  plan = @plan()
  plan.restore_in_order(plan.order_of_work())
}

// Returns the lost corners, each after any of its controls that are lost.
pub fn Survey.order_of_work(self) -> List<Text> fails Problem {
  claim if @plan() fails refusal { fails problem and problem == refusal }

  @plan().order_of_work()
}

// Restores the lost corners in an order of your own, which has to have each of them once, after
// any of its controls that are lost.
pub fn Survey.restore_in_order(self, order: [Text]) -> Plat fails Problem {
  claim if @plan() fails refusal { fails problem and problem == refusal }
  claim if @plan() returns plan {
    succeeds == (plan.is_sound() and plan.is_valid_order(order))
      and if fails problem {
        plan.has_fault(problem) or plan.is_misordered(order, problem)
      }
  }

  claim if succeeds {
    @plan().is_carried_out_in(result) and follows(result.restorations, order)
  }

  @plan().restore_in_order(order)
}

// Chooses a method for each corner that has a kind, or fails at the first that can't have one.
internal fn Survey.plan(self) -> Plan fails Problem {
  claim if succeeds { @is_planned_as(result) and @has_clues(result.clues) }
  claim if fails problem { @cannot_plan(problem) }

  var lost = Map<Text, Method>(), choices = Map<Text, Choice>()
  for corner in @all_lost {
    invariant every name: Text {
      lost.has(name) == (@all_lost.has(name) and not _rest.has(name))
    }

    invariant every name, method in lost { @has_method(name, method) }
    invariant every name: Text { choices.has(name) == (lost.has(name) and @kinds.has(name)) }
    invariant every name, choice in choices { choice.axis() == chosen_axis(name, @kinds, @record) }

    if @kinds.get(corner) is some(kind) {
      choice = choose_method(corner, kind, @kinds, @record) catch reason {
        fail Problem { corner, reason }
      }

      lost[corner] = choice.method()
      choices[corner] = choice
    } else {
      lost[corner] = @lost.get(corner) else panic("a lost corner has a kind or a method")
    }
  }

  clues = Clues { choices, reached_past: corners_reached_past(@lost, @found, @record) }
  Plan { found: @found, lost, clues: Frozen.of(clues) }
}

fn Plan.order_of_work(self) -> List<Text> fails Problem {
  var needs = List<(Text, Text)>()
  for corner, method in @lost {
    for control in method.controls() {
      if @lost.has(control) { needs.push((corner, control)) }
    }
  }

  match graph.dependency_order(@lost.keys(), needs) {
    :sorted(order) => order
    :cycle(corners) => {
      corner = corners.first() else panic("a cycle has at least one corner")
      fail Problem { corner, reason: :cycle(corners) }
    }
  }
}

fn Plan.restore_in_order(self, order: [Text]) -> Plat fails Problem {
  claim if fails problem { @has_fault(problem) or @is_misordered(order, problem) }
  claim succeeds == (@is_sound() and @is_valid_order(order))
  claim if succeeds {
    @is_carried_out_in(result) and follows(result.restorations, order)
  }

  prove every fault: Problem {
    if @has_fault(fault) { not @is_sound() }
  } by {
    fault_is_unsound(self, fault)
  }

  prove every fault: Problem {
    if @is_misordered(order, fault) { not @is_valid_order(order) }
  } by {
    misordered_is_invalid(self, order, fault)
  }

  var positions = copy @found, restorations = List<Restoration>()
  for at, corner in order {
    invariant extends(positions, @found)
    invariant @has_no_solution_but(positions)
    invariant every name, position in positions {
      @found.has(name) or (@lost.get(name) is some(how) and obeys(position, how, positions))
    }

    invariant every name, position in positions {
      if @lost.get(name) is some(how) { is_within_controls(position, how, positions) }
    }

    invariant every restored in restorations { restored.explains(positions) }
    invariant every restored in restorations { @lost.get(restored.corner) == restored.method }
    invariant every name, _ in positions { @found.has(name) or order[..at].has(name) }
    invariant follows(restorations, order[..at])
    invariant every i in 0..at { positions.has(order[i]) and @is_in_turn(order, i) }
    invariant every name, _ in positions {
      if @lost.get(name) is some(how) { how.is_sound(positions) }
    }

    method = @method_if_ready(corner, positions)
    prove @is_in_turn(order, at)
    prove @has_placed_controls(method, positions)
    restored = restore_corner(corner, method, positions)
    prove every other: Map<Text, Position> {
      if @is_solved_by(other) { other.get(corner) == restored.position() }
    } by {
      only_one_position_obeys(restored.position(), other[corner], restored.method, positions, other)
    }

    spec before = positions
    positions[corner] = restored.position()
    prove every _, how in @lost {
      if how.is_sound(before) { how.is_sound(positions) }
    } by {
      stays_sound(how, before, positions)
    }

    restorations.push(restored)
  }

  for corner, _ in @lost {
    if not positions.has(corner) { fail Problem { corner, reason: :left_out } }
  }

  Plat { positions, restorations, clues: @clues }
}

// Returns a lost corner's method, if its turn has come.
fn Plan.method_if_ready(self, corner: Str, placed: Map<Text, Position>) -> Method fails Problem {
  claim if succeeds { @lost.get(corner) == result and not placed.has(corner) }
  claim if succeeds {
    every tie in result.ties() { placed.has(tie.corner) or not @lost.has(tie.corner) }
  }

  claim if fails problem {
    problem.corner == corner and match problem.reason {
      :not_lost => not @lost.has(corner)
      :ordered_twice => @lost.has(corner) and placed.has(corner)
      :before_its_control(control) => @lost.get(corner) is some(method)
        and method.has_control(control)
        and @lost.has(control)
        and not placed.has(control)
      else => false
    }
  }

  method = @lost.get(corner) else fail Problem { corner, reason: :not_lost }
  if placed.has(corner) { fail Problem { corner, reason: :ordered_twice } }
  for control in method.controls() {
    if @lost.has(control) and not placed.has(control) {
      fail Problem { corner, reason: :before_its_control(control) }
    }
  }

  method
}

// Returns the corners that have a Check line in the report, in the order of work. They're restored
// like any other, but may hide a blunder.
pub fn Plat.flagged(self) -> List<Text> {
  claim result == flagged_among(@restorations, @positions, @clues)

  var corners = List<Text>()
  for at, reasons in checks_in(@restorations, @positions, @clues) {
    if not reasons.is_empty() { corners.push(@restorations[at].corner) }
  }

  corners
}

// Lists each restored corner's controls, the record and measured lengths, the ratios and each step
// of the arithmetic, and a line for each reason that it's flagged.
pub fn Plat.report(self) -> Text { write_report(@restorations, @positions, @clues, :links) }

// The same report, with its coordinates and lengths in feet. They have two decimals, and one that
// those would round is given exactly too.
pub fn Plat.report_in_feet(self) -> Text { write_report(@restorations, @positions, @clues, :feet) }

// The rest is for claims, and is never compiled.

pub spec fn Survey.has_lines(self, given: [Line]) -> Bool { @record.is_made_of(given) }

// The two have the same corners and the same record. They may have been added in different orders,
// since `==` on a Map ignores that.
pub spec fn Survey.matches(self, other: Survey) -> Bool {
  @found == other.found
    and @lost == other.lost
    and @kinds == other.kinds
    and @record.matches(other.record)
}

// The plan has the survey's corners, and each lost one's own method or the one that's chosen for
// it.
pub spec fn Survey.is_planned_as(self, plan: Plan) -> Bool {
  plan.found == @found
    and (every corner: Text {
      plan.lost.has(corner) == (@lost.has(corner) or @kinds.has(corner))
    })
    and every corner, method in plan.lost { @has_method(corner, method) }
}

pub spec fn Survey.has_method(self, corner: Text, method: Method) -> Bool {
  if @kinds.has(corner) {
    is_chosen(method, corner, @kinds, @record)
  } else {
    @lost.get(corner) == method
  }
}

internal spec fn Survey.has_clues(self, clues: Clues) -> Bool {
  every corner: Text {
    clues.axis_of(corner) == chosen_axis(corner, @kinds, @record) and every control: Text {
      clues.reached_past.has((corner, control))
        == reaches_past(corner, control, @lost, @found, @record)
    }
  }
}

pub spec fn Survey.cannot_plan(self, problem: Problem) -> Bool {
  @kinds.has(problem.corner) and is_refused_for(problem.reason, problem.corner, @kinds, @record)
}

// All that's promised of a plat's positions, working and clues.
pub spec fn Plan.is_carried_out_in(self, plat: Plat) -> Bool {
  @is_soundly_solved_by(plat.positions)
    and @has_no_solution_but(plat.positions)
    and @keeps_corners_within_controls(plat.positions)
    and @is_worked_in(plat.restorations)
    and identical(plat.clues, @clues)
}

// The found corners are where they were measured, each lost one obeys its method, and there are no
// others.
pub spec fn Plan.is_solved_by(self, positions: Map<Text, Position>) -> Bool {
  extends(positions, @found)
    and (every corner, method in @lost {
      positions.get(corner) is some(position) and obeys(position, method, positions)
    })
    and every corner, _ in positions { @found.has(corner) or @lost.has(corner) }
}

// There are positions for the lost corners that obey their methods, and leave nothing wrong with
// any of them.
pub spec fn Plan.is_sound(self) -> Bool {
  any positions: Map<Text, Position> { @is_soundly_solved_by(positions) }
}

pub spec fn Plan.is_soundly_solved_by(self, positions: Map<Text, Position>) -> Bool {
  @is_solved_by(positions) and every _, method in @lost { method.is_sound(positions) }
}

// The problem is true of its corner, once that corner's controls are in their places.
pub spec fn Plan.has_fault(self, problem: Problem) -> Bool {
  @lost.get(problem.corner) is some(method) and any placed: Map<Text, Position> {
    @has_placed_controls(method, placed) and method.has_fault(problem.reason, placed)
  }
}

// The survey is solved as far as `placed` goes, in the only way that it can be, and that's far
// enough to reach each of the method's controls that the survey has.
pub spec fn Plan.has_placed_controls(self, method: Method, placed: Map<Text, Position>) -> Bool {
  opaque

  extends(placed, @found)
    and (every corner, position in placed {
      @found.has(corner) or (@lost.get(corner) is some(how) and obeys(position, how, placed))
    })
    and @has_no_solution_but(placed)
    and every tie in method.ties() {
      placed.has(tie.corner) == (@found.has(tie.corner) or @lost.has(tie.corner))
    }
}

// The problem is true of this order of work.
pub spec fn Plan.is_misordered(self, order: [Text], problem: Problem) -> Bool {
  corner = problem.corner
  match problem.reason {
    :not_lost => order.has(corner) and not @lost.has(corner)
    :left_out => @lost.has(corner) and not order.has(corner)
    :ordered_twice => any at in 0..order.size { order[at] == corner and order[..at].has(corner) }
    :before_its_control(control) => @lost.get(corner) is some(method)
      and method.has_control(control)
      and @lost.has(control)
      and any at in 0..order.size { order[at] == corner and not order[..at].has(control) }
    else => false
  }
}

// The order has each lost corner once, after any of its controls that are lost, and nothing else.
pub spec fn Plan.is_valid_order(self, order: [Text]) -> Bool {
  (every corner, _ in @lost { order.has(corner) })
    and every at in 0..order.size { @is_in_turn(order, at) }
}

pub spec fn Plan.is_in_turn(self, order: [Text], at: Int) -> Bool {
  0 <= at < order.size
    and @lost.get(order[at]) is some(method)
    and not order[..at].has(order[at])
    and every tie in method.ties() {
      if @lost.has(tie.corner) { order[..at].has(tie.corner) }
    }
}

// Any solution, however it was reached, has these corners in these positions.
pub spec fn Plan.has_no_solution_but(self, positions: Map<Text, Position>) -> Bool {
  every other: Map<Text, Position> {
    if @is_solved_by(other) { extends(other, positions) }
  }
}

pub spec fn Plan.keeps_corners_within_controls(self, positions: Map<Text, Position>) -> Bool {
  every corner, method in @lost {
    positions.get(corner) is some(position) and is_within_controls(position, method, positions)
  }
}

// There's working for every lost corner, and all of it is by the methods that were given.
pub spec fn Plan.is_worked_in(self, restorations: [Restoration]) -> Bool {
  (every corner, _ in @lost {
    any restored in restorations { restored.corner == corner }
  }) and every restored in restorations { @lost.get(restored.corner) == restored.method }
}

pub spec fn follows(restorations: [Restoration], order: [Text]) -> Bool {
  restorations.size == order.size
    and every at, restored in restorations { restored.corner == order[at] }
}

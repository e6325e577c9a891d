// Restores lost survey corners by single and double proportionate measurement, in exact fractions
// of a link. This file has the calls on a Survey and a Plat, and the stages between are in work/.

pub module

must be proved
must only panic explicitly

part work/plan, work/order, work/restore, work/specs, proofs/corners

import ./clues { Clues }
import ./flags { checks_in, flagged_among }
import ./fraction
import ./kinds as ranks
import ./lines { Record, keeps_its_lines }
import ./method as methods
import ./problem
import ./proportion
import ./report { write_report }

pub type Fraction = fraction.Fraction
pub type Overflow = fraction.Overflow
pub type Position = methods.Position
pub type Control = methods.Control
pub type Cross = methods.Cross
pub type Method = methods.Method
pub type Kind = ranks.Kind
pub type Axis = lines.Axis
pub type Direction = lines.Direction
pub type LineClass = lines.LineClass
pub type Leg = lines.Leg
pub type Line = lines.Line
pub type Proportion = proportion.Proportion
pub type Restoration = methods.Restoration
pub type Problem = problem.Problem
pub type Reason = problem.Reason

// The corners that were found, how to restore each one that's lost, and the record lines. They can
// be added in any order.
pub type Survey {
  pub readonly found: Map<Text, Position>,
  // Only the lost corners that have methods of their own. The others are in `kinds`.
  pub readonly lost: Map<Text, Method>,
  // The lost corners whose methods are chosen from the record.
  pub readonly kinds: Map<Text, Kind>,
  // How those two sorts were interleaved, which only planning reads. It's a Set, and not a List, so
  // that `==` ignores the order of adding.
  order_of_adding: Set<Text>,
  internal record: Record,
}
  claim every corner, _ in @lost { not @found.has(corner) }
  claim every corner, _ in @kinds { not @found.has(corner) and not @lost.has(corner) }
  claim every corner: Text {
    @order_of_adding.has(corner) == (@lost.has(corner) or @kinds.has(corner))
  }

Survey is Equal

pub fn Survey.new() -> Survey {
  claim result.has_lines([])

  Survey { found: Map(), lost: Map(), kinds: Map(), order_of_adding: Set(), record: Record() }
}

pub fn Survey.add_found(edit self, corner: Str, position: Position) fails Problem {
  claim fails == (old self).is_taken(corner)
  claim if fails problem { problem.corner == corner and problem.reason is :duplicate }
  claim if succeeds { @found.get(corner) == position } else { identical(self, old self) }
  claim every other: Text {
    other == corner or @found.get(other) == (old @found).get(other)
  }

  claim identical(@lost, old @lost) and identical(@kinds, old @kinds)
  claim identical(@record, old @record)

  @refuse_if_taken(corner)
  @found[corner] = position
}

pub fn Survey.add_lost(edit self, corner: Str, take method: Method) fails Problem {
  claim fails == (old self).is_taken(corner)
  claim if fails problem { problem.corner == corner and problem.reason is :duplicate }
  claim if succeeds { @lost.get(corner) == method } else { identical(self, old self) }
  claim every other: Text {
    other == corner or @lost.get(other) == (old @lost).get(other)
  }

  claim identical(@found, old @found) and identical(@kinds, old @kinds)
  claim identical(@record, old @record)

  @refuse_if_taken(corner)
  @lost[corner] = method
  @order_of_adding.add(corner)
}

// Adds a lost corner whose method and controls are to be chosen from the record lines.
pub fn Survey.add_lost_by_kind(edit self, corner: Str, kind: Kind) fails Problem {
  claim fails == (old self).is_taken(corner)
  claim if fails problem { problem.corner == corner and problem.reason is :duplicate }
  claim if succeeds { @kinds.get(corner) == kind } else { identical(self, old self) }
  claim every other: Text {
    other == corner or @kinds.get(other) == (old @kinds).get(other)
  }

  claim identical(@found, old @found) and identical(@lost, old @lost)
  claim identical(@record, old @record)

  @refuse_if_taken(corner)
  @kinds[corner] = kind
  @order_of_adding.add(corner)
}

// Adds a record line. A corner may be on one north-south line and one east-west line, once each.
pub fn Survey.add_line(edit self, line: Line) fails Problem {
  claim succeeds == (old @record).has_room_for(line)
  claim if fails problem { (old @record).is_fault_of(line, problem) }
  claim if succeeds { @record.is_with(line, old @record) } else { identical(self, old self) }
  claim identical(self, Survey { ..old self, record: @record })
  claim every earlier: List<Line> {
    if succeeds and (old self).has_lines(earlier) { @has_lines(earlier + [line]) }
  } by {
    keeps_its_lines(old @record, @record, earlier, line)
  }

  @record.add(line)
}

// Whether a corner of this name has been added, as found or as lost.
pub fn Survey.has(self, corner: Str) -> Bool {
  claim result == @is_taken(corner)

  @found.has(corner) or @lost.has(corner) or @kinds.has(corner)
}

fn Survey.refuse_if_taken(self, corner: Str) fails Problem {
  if @has(corner) { fail Problem { corner, reason: :duplicate } }
}

// Restores every lost corner, or fails with the first problem that it meets.
pub fn Survey.restore(self) -> Plat fails Problem {
  claim if @plan() fails refusal { fails problem and problem == refusal }

  // The order comes from a library that claims nothing of it, so tests have to show that it's
  // valid.
  claim if @plan() returns plan and @order_of_work() returns order and plan.is_valid_order(order) {
    succeeds == plan.is_sound() and if fails problem { plan.has_fault(problem) }
  }

  claim if succeeds {
    @plan().is_sound() and @plan().is_valid_order(result.restorations.map(each => each.corner))
  }

  claim if succeeds { @plan().is_carried_out_in(result) }

  plan = @plan()
  plan.restore_in_order(plan.order_of_work())
}

// Returns the lost corners, each after any of its controls that are lost.
pub fn Survey.order_of_work(self) -> List<Text> fails Problem {
  claim if @plan() fails refusal { fails problem and problem == refusal }

  @plan().order_of_work()
}

// Restores the lost corners in an order of your own, which has to have each of them once, after
// any of its controls that are lost.
pub fn Survey.restore_in_order(self, order: [Text]) -> Plat fails Problem {
  claim if @plan() fails refusal { fails problem and problem == refusal }
  claim if @plan() returns plan {
    succeeds == (plan.is_sound() and plan.is_valid_order(order))
      and if fails problem {
        plan.has_fault(problem) or plan.is_misordered(order, problem)
      }
  }

  claim if succeeds {
    @plan().is_carried_out_in(result) and follows(result.restorations, order)
  }

  @plan().restore_in_order(order)
}

// The outcome of a survey.
pub type Plat {
  // Every corner, found or restored.
  pub readonly positions: Map<Text, Position>,
  // The lost corners, in the order that they were restored.
  pub readonly restorations: List<Restoration>,
  internal clues: Frozen<Clues>,
}
  // The working is exact, and ends at the position that's given for its corner.
  claim every restored in @restorations { restored.explains(@positions) }

Plat is Equal

// Returns the corners that have a Check line in the report, in the order of work. They're restored
// like any other, but may hide a blunder.
pub fn Plat.flagged(self) -> List<Text> {
  claim result == flagged_among(@restorations, @positions, @clues)

  var corners = List<Text>()
  for at, reasons in checks_in(@restorations, @positions, @clues) {
    if not reasons.is_empty() { corners.push(@restorations[at].corner) }
  }

  corners
}

// Lists each restored corner's controls, the record and measured lengths, the ratios and each step
// of the arithmetic, and a line for each reason that it's flagged.
pub fn Plat.report(self) -> Text { write_report(@restorations, @positions, @clues, :links) }

// The same report, with its coordinates and lengths in feet. They have two decimals, and one that
// those would round is given exactly too.
pub fn Plat.report_in_feet(self) -> Text { write_report(@restorations, @positions, @clues, :feet) }

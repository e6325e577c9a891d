// Why a survey is refused.

import ./fraction { Overflow }
import ./lines { Axis, Direction }
import ./name { format_name, is_one_clean_line, printable }

pub data Problem { corner: Text, reason: Reason }

// A case that holds a Text names the control that's at fault.
pub type Reason =
  | duplicate
  | unknown_control(Text)
  | repeated_control(Text)
  | record_not_positive(Text)
  | controls_coincide
  | north_is_not_north
  | east_is_not_east
  // Another way of labeling a double proportion's controls fits them as well or better.
  | mislabeled
  | overflow
  // Each of these corners is controlled by the next, and the last by the first.
  | cycle(List<Text>)
  // These four are faults in a record line.
  | no_leg
  | leg_not_positive
  | twice_on_line
  | already_on_line(Axis)
  // In these three, the record doesn't settle how to restore a corner that has a kind.
  | on_no_line
  | two_lines
  | no_control(Direction)
  // The rest are faults in an order of work that the caller chose.
  | not_lost
  | ordered_twice
  | left_out
  // The control is lost, and comes later or not at all.
  | before_its_control(Text)

Problem is Shown {
  fn text(self) -> Text {
    claim is_one_clean_line(result)

    detail = match @reason {
      :duplicate => "the survey already has a corner of that name"
      :unknown_control(control) => "its control {format_name(control)} is neither found nor lost"
      :repeated_control(control) => "it has {format_name(control)} as a control twice"
      :record_not_positive(control) =>
        "its record distance to {format_name(control)} isn't more than 0"
      :controls_coincide => "its two controls are at the same position"
      :north_is_not_north => "its north control isn't north of its south control"
      :east_is_not_east => "its east control isn't east of its west control"
      :mislabeled => "its controls seem to be mislabeled"
      :overflow => "{Overflow {}}"
      :cycle(corners) => {
        names = corners.map(corner => format_name(corner))
        "its controls form a cycle: {names.join(" needs ")} needs {format_name(@corner)}"
      }
      :no_leg => "the record line that begins at it has no leg"
      :leg_not_positive => "the leg that leads to it isn't more than 0"
      :twice_on_line => "it's on the same record line twice"
      :already_on_line(:north_south) => "it's already on a north-south line"
      :already_on_line(:east_west) => "it's already on an east-west line"
      :on_no_line => "it's on no record line"
      :two_lines => "the record gives it two lines to follow"
      :no_control(direction) => "the record has no control {direction.name} of it"
      :not_lost => "it's in the order of work, but isn't a lost corner"
      :ordered_twice => "it's in the order of work twice"
      :left_out => "it's lost, but isn't in the order of work"
      :before_its_control(control) =>
        "its control {format_name(control)} doesn't come before it in the order of work"
    }

    printable("corner {format_name(@corner)}: {detail}")
  }
}

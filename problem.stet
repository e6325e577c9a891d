// Why a survey is refused.

import ./fraction { Overflow }

pub data Problem { corner: Text, reason: Reason }

// A case that holds a Text names the control that's at fault.
pub type Reason =
  | unknown_control(Text)
  | repeated_control(Text)
  | record_not_positive(Text)
  | controls_coincide
  | north_is_not_north
  | east_is_not_east
  | overflow

Problem is Shown {
  fn text(self) -> Text {
    detail = match @reason {
      :unknown_control(control) => "its control {control} is neither found nor lost"
      :repeated_control(control) => "it has {control} as a control twice"
      :record_not_positive(control) => "its record distance to {control} isn't more than 0"
      :controls_coincide => "its two controls are at the same position"
      :north_is_not_north => "its north control isn't north of its south control"
      :east_is_not_east => "its east control isn't east of its west control"
      :overflow => "{Overflow {}}"
    }

    "corner {@corner}: {detail}"
  }
}

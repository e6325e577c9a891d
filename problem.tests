// There's no `else` here, so a new reason doesn't compile until it has its words.
fn words_for(reason: Reason) -> Str {
  match reason {
    :duplicate => "the survey already has a corner of that name"
    :unknown_control(_) => "its control Q is neither found nor lost"
    :repeated_control(_) => "it has Q as a control twice"
    :record_not_positive(_) => "its record distance to Q isn't more than 0"
    :controls_coincide => "its two controls are at the same position"
    :north_is_not_north => "its north control isn't north of its south control"
    :east_is_not_east => "its east control isn't east of its west control"
    :mislabeled => "its controls seem to be mislabeled"
    :overflow => "a fraction's numerator or denominator needs more than 128 bits"
    :cycle(_) => "its controls form a cycle: X needs Q needs X"
    :no_leg => "the record line that begins at it has no leg"
    :leg_not_positive => "the leg that leads to it isn't more than 0"
    :twice_on_line => "it's on the same record line twice"
    :already_on_line(:north_south) => "it's already on a north-south line"
    :already_on_line(:east_west) => "it's already on an east-west line"
    :on_no_line => "it's on no record line"
    :two_lines => "the record gives it two lines to follow"
    :no_control(_) => "the record has no control west of it"
    :not_lost => "it's in the order of work, but isn't a lost corner"
    :ordered_twice => "it's in the order of work twice"
    :left_out => "it's lost, but isn't in the order of work"
    :before_its_control(_) => "its control Q doesn't come before it in the order of work"
  }
}

test "each refusal names the corner, and says what's wrong" {
  reason = each(
    Reason.duplicate,
    :unknown_control("Q"),
    :repeated_control("Q"),
    :record_not_positive("Q"),
    :controls_coincide,
    :north_is_not_north,
    :east_is_not_east,
    :mislabeled,
    :overflow,
    :cycle(["X", "Q"]),
    :no_leg,
    :leg_not_positive,
    :twice_on_line,
    :already_on_line(:north_south),
    :already_on_line(:east_west),
    :on_no_line,
    :two_lines,
    :no_control(:west),
    :not_lost,
    :ordered_twice,
    :left_out,
    :before_its_control("Q"),
  )
  expect "{Problem { corner: "X", reason }}" == "corner X: {words_for(reason)}"
}

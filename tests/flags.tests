// A corner whose measurements are far from the record is restored, and flagged.

import corners { Fraction, Position, Survey }
import ../helpers { at, tie }

// Q is on the line from A, at the origin, to B.
fn line(b: Position, from_a: Int, from_b: Int) -> Survey {
  var survey = Survey()
  survey.add_found("A", at(0, 0))
  survey.add_found("B", b)
  survey.add_lost("Q", :single(tie("A", from_a), tie("B", from_b)))
  survey
}

fn check_line(figure: Str) -> Text {
  "   Check: the measured {figure} differs from the record by more than 5%.\n"
}

test "40 links given for 40 chains is proportioned, with a warning" {
  plat = line(at(8000, 0), 40, 4000).restore()
  expect plat.positions["Q"] == Position { northing: Fraction(8000, 101), easting: Fraction(0) }
  expect plat.report().ends_with("0 + 0 = 0\n{check_line("length")}")
}

// A double proportion whose controls have the wrong labels has to be refused.

import corners { Control, Cross, Position, Survey }
import ../helpers { at, tie }

// The found corners N, S, E and W are at these positions, and the lost corner X is tied to them.
fn survey_of(positions: [Position; 4], cross: Cross) -> Survey {
  var survey = Survey()
  for index, name in ["N", "S", "E", "W"] { survey.add_found(name, positions[index]) }
  survey.add_lost("X", :double(cross))
  survey
}

fn refusal(survey: Survey) -> Text? {
  _ = survey.restore() catch problem { return "{problem}" }
  none
}

fn cross_of(north: Int, south: Int, east: Int, west: Int) -> Cross {
  Cross {
    north: tie("N", north),
    south: tie("S", south),
    east: tie("E", east),
    west: tie("W", west),
  }
}

const mislabeled = "corner X: its controls seem to be mislabeled"
const square = [at(4000, 0), at(-4000, 0), at(0, 4000), at(0, -4000)]

test "exchanging the north and east controls is refused" {
  cross = cross_of(4000, 4000, 4000, 4000)
  expect survey_of(square, cross).restore().positions["X"] == at(0, 0)
  expect refusal(survey_of(square, Cross { ..cross, north: cross.east, east: cross.north }))
    == mislabeled
}

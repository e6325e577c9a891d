// A double proportion whose controls have the wrong labels has to be refused.

import arrays
import corners { Cross, Position, Survey }
import ../helpers { at, tie }

// The found corners N, S, E and W are at these positions, and the lost corner X is tied to them.
fn survey_of(positions: [Position; 4], cross: Cross) -> Survey {
  var survey = Survey()
  for index, name in ["N", "S", "E", "W"] { survey.add_found(name, positions[index]) }
  survey.add_lost("X", :double(cross))
  survey
}

fn refusal(survey: Survey) -> Text? {
  _ = survey.restore() catch problem { return "{problem}" }
  none
}

fn cross_of(north: Int, south: Int, east: Int, west: Int) -> Cross {
  Cross {
    north: tie("N", north),
    south: tie("S", south),
    east: tie("E", east),
    west: tie("W", west),
  }
}

const mislabeled = "corner X: its controls seem to be mislabeled"
const square = [at(4000, 0), at(-4000, 0), at(0, 4000), at(0, -4000)]

test "exchanging the north and east controls is refused" {
  cross = cross_of(4000, 4000, 4000, 4000)
  expect survey_of(square, cross).restore().positions["X"] == at(0, 0)
  expect refusal(survey_of(square, Cross { ..cross, north: cross.east, east: cross.north }))
    == mislabeled
}

// The 24 ways to label a cross's controls. The first is the cross itself.
fn labelings(cross: Cross) -> List<Cross> {
  controls = [cross.north, cross.south, cross.east, cross.west]
  var crosses = List<Cross>()
  for north in controls {
    for south in controls {
      for east in controls {
        for west in controls {
          if Set.of([north.corner, south.corner, east.corner, west.corner]).size == 4 {
            crosses.push(Cross { north, south, east, west })
          }
        }
      }
    }
  }

  expect crosses.size == 24 and crosses[0] == cross
  crosses
}

test "at most one way to label any four controls is accepted" (points: [(i8, i8); 4]) {
  positions = arrays.map(points, ((northing, easting)) => at(northing, easting))
  crosses = labelings(cross_of(10, 20, 30, 40))
  expect crosses.count(cross => refusal(survey_of(positions, cross)) is none) <= 1
}

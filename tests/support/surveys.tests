// Short ways to write a survey, and the surveys that several files test.

import corners { Cross, Kind, Line, Method, Position, Survey }
import ../../helpers { at, at_chains, at_feet, line, tie }

pub type Coordinates = chains | feet

// Corners are written as "A 0 0" if they're found, or as "P quarter" if they're lost.
pub fn add_corners(edit survey: Survey, unit: Coordinates, corners: [Str]) {
  for corner in corners {
    match corner.words().list() {
      [name, northing, easting] => survey.add_found(name, match unit {
        :chains => at_chains(northing, easting)
        :feet => at_feet(northing, easting)
      })
      [name, kind] => survey.add_lost_by_kind(name, Kind.from_name(kind) else panic("{kind}?"))
      else => panic("a corner has a position or a kind")
    }
  }
}

// The unit is that of the found corners. A line's legs are always in chains.
pub fn survey_in(unit: Coordinates, lines: [Line], corners: [Str]) -> Survey {
  var survey = Survey()
  for each in lines { survey.add_line(each) }
  add_corners(edit survey, unit, corners)
  survey
}

// Returns the words that the survey is refused with, or none if it's restored.
pub fn refusal(survey: Survey) -> Text? {
  _ = survey.restore() catch problem { return "{problem}" }
  none
}

// M is lost between A and B, and is `near` links from A in the record and `far` from B.
pub fn between(a: Position, b: Position, near: Int, far: Int) -> Survey {
  var survey = Survey()
  survey.add_found("A", a)
  survey.add_found("B", b)
  survey.add_lost("M", :single(tie("A", near), tie("B", far)))
  survey
}

// The found corners N, S, E and W are at these positions, and the lost corner X is tied to them.
pub fn among(positions: [Position], cross: Cross) -> Survey {
  var survey = Survey()
  for index, name in ["N", "S", "E", "W"] { survey.add_found(name, positions[index]) }
  survey.add_lost("X", :double(cross))
  survey
}

// Ties a corner to N, S, E and W, at these record distances in links.
pub fn cross_of(north: Int, south: Int, east: Int, west: Int) -> Cross {
  Cross {
    north: tie("N", north),
    south: tie("S", south),
    east: tie("E", east),
    west: tie("W", west),
  }
}

pub fn range_line() -> Line { line(:boundary, :north, "A 40 P 40 S 40 Q 38 B") }

// Restoring this gives S from A and B, and then P and Q.
pub fn along(boundary: Line) -> Survey {
  survey_in(:chains, [boundary], ["A 0 0", "B 159.58 1.58", "P quarter", "S section", "Q quarter"])
}

// The same, but S has this method and no kind.
pub fn with_own_method(method: Method) -> Survey {
  var survey = survey_in(:chains, [range_line()], ["A 0 0", "B 159.58 1.58", "P quarter"])
  survey.add_lost("S", method)
  survey.add_lost_by_kind("Q", :quarter)
  survey
}

// The lost corner "section" goes by double proportion, and then controls the lost "quarter".
pub fn section_and_quarter(north: Position, west: Position, record: Int) -> Survey {
  var survey = Survey()
  survey.add_found("N", north)
  survey.add_found("S", at(-4010, -25))
  survey.add_found("E", at(55, 4021))
  survey.add_found("W", west)
  survey.add_lost("quarter", :single(tie("section", 3000), tie("N", record)))
  cross = Cross {
    north: tie("N", 3000 + record),
    south: tie("S", 4000),
    east: tie("E", 3000),
    west: tie("W", record),
  }

  survey.add_lost("section", :double(cross))
  survey
}

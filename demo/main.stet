// Restores a lost section corner, and then the lost quarter corner north of it, and prints the
// report for the examiner.

import corners { Control, Cross, Position, Survey }
import corners/length { chains, parse_length }

fn measured(northing: Str, easting: Str) -> Position {
  Position { northing: parse_length(northing), easting: parse_length(easting) }
}

fn main() {
  var survey = Survey()
  survey.add_found("cor 9-10-15-16", measured("180 ch 30 lk", "100 ch 70 lk"))
  survey.add_found("1/4 21-22", measured("59 ch 90 lk", "99 ch 75 lk"))
  survey.add_found("1/4 15-22", measured("100 ch 55 lk", "140 ch 21.5 lk"))
  survey.add_found("1/4 16-21", measured("99 ch 10 lk", "60 ch"))

  // This one depends on the next, and the package works out which comes first.
  survey.add_lost(
    "1/4 15-16",
    :single(
      Control { corner: "cor 15-16-21-22", record: chains(40) },
      Control { corner: "cor 9-10-15-16", record: chains(40) },
    ),
  )

  survey.add_lost("cor 15-16-21-22", :double(Cross {
    north: Control { corner: "cor 9-10-15-16", record: chains(80) },
    south: Control { corner: "1/4 21-22", record: chains(40) },
    east: Control { corner: "1/4 15-22", record: chains(39, 98) },
    west: Control { corner: "1/4 16-21", record: chains(40, 2) },
  }))

  Console.print(survey.restore().report().trim_end())
}

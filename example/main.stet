import corners { Leg, Line, Position, Survey }
import corners/length { chains, format_length }

fn main() {
  var survey = Survey()

  // The record has two lines, which cross at X.
  survey.add_line(Line {
    direction: :north,
    class: :interior,
    first: "S",
    legs: [
      Leg { record: chains(80), corner: "X" },
      Leg { record: chains(40), corner: "Q" },
      Leg { record: chains(40), corner: "N" },
    ],
  })

  survey.add_line(Line {
    direction: :east,
    class: :interior,
    first: "W",
    legs: [Leg { record: chains(40), corner: "X" }, Leg { record: chains(40), corner: "E" }],
  })

  // These corners were found and measured. N's easting should be 90 links, and not 9 chains.
  survey.add_found("S", Position { northing: chains(0), easting: chains(0) })
  survey.add_found("N", Position { northing: chains(160, 50), easting: chains(9) })
  survey.add_found("W", Position { northing: chains(80, 10), easting: chains(-39, 80) })
  survey.add_found("E", Position { northing: chains(80, 30), easting: chains(40, 60) })

  // These are lost.
  survey.add_lost_by_kind("Q", :quarter)
  survey.add_lost_by_kind("X", :section)

  plat = survey.restore()
  Console.print("Q's northing is {format_length(plat.positions["Q"].northing)}.")
  for corner in plat.flagged() { Console.print("{corner} is flagged.") }
  Console.print("\n{plat.report().trim_end()}")
}

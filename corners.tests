import ./helpers { at, tie }

// A section corner is lost, along with the quarter corner north of it and a sixteenth corner north
// of that.
fn section() -> Survey {
  var survey = Survey()
  survey.add_lost("sixteenth", :single(tie("quarter", 2000), tie("N", 2000)))
  survey.add_lost("quarter", :single(tie("section", 4000), tie("N", 4000)))
  survey.add_lost("section", :double(Cross {
    north: tie("N", 8000),
    south: tie("S", 4000),
    east: tie("E", 4000),
    west: tie("W", 4000),
  }))

  survey.add_found("N", at(8030, 70))
  survey.add_found("S", at(-4010, -25))
  survey.add_found("E", at(55, 4021))
  survey.add_found("W", at(-90, -4000))
  survey
}

test "a restored corner can control a later one" {
  plat = section().restore_in_order(["section", "quarter", "sixteenth"])
  expect plat.positions["section"]
    == Position { northing: Fraction(10, 3), easting: Fraction(21, 2) }
  expect plat.positions["quarter"]
    == Position { northing: Fraction(12_050, 3), easting: Fraction(161, 4) }
  expect plat.positions["sixteenth"]
    == Position { northing: Fraction(18_070, 3), easting: Fraction(441, 8) }
  expect plat.positions["N"] == at(8030, 70) and plat.positions.size == 7
}

test "a name is used once, and a second use changes nothing" {
  var survey = section()
  corner = each("N", "quarter")
  expect survey.add_found(corner, at(0, 0)) fails Problem { reason: :duplicate, .. }
  expect survey.add_lost(corner, :single(tie("E", 1), tie("W", 1))) fails Problem {
    reason: :duplicate,
    ..,
  }

  expect survey == section()
}

test "an order has to have each lost corner once, after its controls" {
  survey = section()
  expect survey.restore_in_order(["quarter", "section", "sixteenth"]) fails Problem {
    corner: "quarter",
    reason: :before_its_control("section"),
  }

  expect survey.restore_in_order(["section", "quarter"]) fails Problem {
    corner: "sixteenth",
    reason: :left_out,
  }

  expect survey.restore_in_order(["section", "section"]) fails Problem {
    corner: "section",
    reason: :ordered_twice,
  }

  expect survey.restore_in_order(["N"]) fails Problem { corner: "N", reason: :not_lost }
}

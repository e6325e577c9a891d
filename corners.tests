import ./helpers { at, tie }

// A section corner is lost, along with the quarter corner north of it and a sixteenth corner north
// of that.
fn section() -> Survey {
  var survey = Survey()
  survey.add_lost("sixteenth", :single(tie("quarter", 2000), tie("N", 2000)))
  survey.add_lost("quarter", :single(tie("section", 4000), tie("N", 4000)))
  survey.add_lost("section", :double(Cross {
    north: tie("N", 8000),
    south: tie("S", 4000),
    east: tie("E", 4000),
    west: tie("W", 4000),
  }))

  survey.add_found("N", at(8030, 70))
  survey.add_found("S", at(-4010, -25))
  survey.add_found("E", at(55, 4021))
  survey.add_found("W", at(-90, -4000))
  survey
}

test "a restored corner can control a later one" {
  plat = section().restore_in_order(["section", "quarter", "sixteenth"])
  expect plat.positions["section"]
    == Position { northing: Fraction(10, 3), easting: Fraction(21, 2) }
  expect plat.positions["quarter"]
    == Position { northing: Fraction(12_050, 3), easting: Fraction(161, 4) }
  expect plat.positions["sixteenth"]
    == Position { northing: Fraction(18_070, 3), easting: Fraction(441, 8) }
  expect plat.positions["N"] == at(8030, 70) and plat.positions.size == 7
}

test "a name is used once, and a second use changes nothing" {
  var survey = section()
  corner = each("N", "quarter")
  expect survey.add_found(corner, at(0, 0)) fails Problem { reason: :duplicate, .. }
  expect survey.add_lost(corner, :single(tie("E", 1), tie("W", 1))) fails Problem {
    reason: :duplicate,
    ..,
  }

  expect survey == section()
}

test "names are compared exactly as they're spelled" {
  var survey = section()
  survey.add_found("n", at(0, 0))
  survey.add_lost("N ", :single(tie("n", 1), tie("N", 1)))
  expect survey.restore().positions["N "] == at(4015, 35)
}

test "an order has to have each lost corner once, after its controls" {
  survey = section()
  expect survey.restore_in_order(["quarter", "section", "sixteenth"]) fails Problem {
    corner: "quarter",
    reason: :before_its_control("section"),
  }

  expect survey.restore_in_order(["section", "quarter"]) fails Problem {
    corner: "sixteenth",
    reason: :left_out,
  }

  expect survey.restore_in_order(["section", "section"]) fails Problem {
    corner: "section",
    reason: :ordered_twice,
  }

  expect survey.restore_in_order(["N"]) fails Problem { corner: "N", reason: :not_lost }
}

test "a control that's left out of the order isn't said to come later in it" {
  expect section().restore_in_order(["quarter"]) fails problem
    and "{problem}"
      == "corner quarter: its control section doesn't come before it in the order of work"
}

test "the work is ordered so that controls come first" {
  survey = section()
  expect survey.order_of_work() == ["section", "quarter", "sixteenth"]
  expect survey.restore() == survey.restore_in_order(["section", "quarter", "sixteenth"])
}

test "corners that don't depend on each other stay in the order that they were added" {
  var survey = section()
  for corner in ["z", "a", "m"] { survey.add_lost(corner, :single(tie("E", 1), tie("W", 1))) }
  expect survey.order_of_work()[3..] == ["z", "a", "m"]
}

test "a survey with nothing lost has nothing to restore" {
  expect Survey().restore().restorations.is_empty()
}

test "a cycle is reported, without the corners that only wait for it" {
  var survey = section()
  survey.add_lost("waits", :single(tie("a", 1), tie("N", 1)))
  survey.add_lost("a", :single(tie("b", 1), tie("quarter", 1)))
  survey.add_lost("b", :single(tie("N", 1), tie("c", 1)))
  survey.add_lost("c", :single(tie("a", 1), tie("S", 1)))

  problem = Problem { corner: "a", reason: :cycle(["a", "b", "c"]) }
  expect survey.restore() fails found and found == problem
  expect "{problem}" == "corner a: its controls form a cycle: a needs b needs c needs a"
}

test "a corner that controls itself is a cycle" {
  var survey = section()
  survey.add_lost("X", :single(tie("X", 1), tie("N", 1)))
  expect survey.restore() fails Problem { corner: "X", reason: :cycle(["X"]) }
}

test "a control that was never added is reported" {
  var survey = section()
  survey.add_lost("X", :single(tie("quarter", 1), tie("typo", 1)))
  expect survey.restore() fails Problem { corner: "X", reason: :unknown_control("typo") }
}

// Corner n is a third of the way from the origin to corner n - 1, which is 1/3^n of a link north.
fn repeated_thirds(count: Int) -> Survey {
  var survey = Survey()
  survey.add_found("origin", at(0, 0))
  survey.add_found("0", at(1, 0))
  for n in 1..=count {
    survey.add_lost("{n}", :single(tie("origin", 1), tie("{n - 1}", 2)))
  }

  survey
}

test "repeated splitting is exact up to 128 bits, and then is reported" {
  last = repeated_thirds(80).restore().positions["80"]
  expect "{last.northing}" == "1/147808829414345923316083210206383297601"
  expect repeated_thirds(81).restore() fails Problem { corner: "81", reason: :overflow }
}

test "a long chain of dependent corners is restored, though it's added last first" {
  count = 20_000
  var survey = Survey()
  survey.add_found("origin", at(0, 0))
  survey.add_found("{count}", at(count, 0))
  for n in 1..count {
    survey.add_lost("{n}", :single(tie("origin", n), tie("{n + 1}", 1)))
  }

  expect survey.restore().positions["1"] == at(1, 0)
}

test "a ratio can be checked from the working, on a line that runs south" {
  var survey = Survey()
  survey.add_found("N", at(8025, 0))
  survey.add_found("S", at(0, 0))
  survey.add_lost("X", :single(tie("N", 2000), tie("S", 6000)))
  working = survey.restore().restorations[0].latitude
  expect working.offset.over(working.measured) == Fraction(1, 4)
}

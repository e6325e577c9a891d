import ./helpers { at, is_mislabeled, tie }

// No control is on a cardinal line through another, so a wrong coordinate would show.
fn known() -> Map<Text, Position> {
  Map.of_pairs([
    ("N", at(8030, 70)),
    ("S", at(-4010, -25)),
    ("E", at(55, 7990)),
    ("W", at(-90, -8020)),
  ])
}

fn cross() -> Cross {
  Cross { north: tie("N", 8000), south: tie("S", 4000), east: tie("E", 7996), west: tie("W", 8004) }
}

fn expect_fault(method: Method, reason: Reason, positions: Map<Text, Position> = known()) {
  expect restore_corner("X", method, positions) fails problem and problem.reason == reason
}

test "single proportion puts the corner on the line, in the record ratio" {
  restored = restore_corner("X", :single(tie("S", 4000), tie("N", 8000)), known())
  expect restored.position() == Position { northing: Fraction(10, 3), easting: Fraction(20, 3) }
  expect restored.latitude.ratio == Fraction(1, 3) and restored.departure.ratio == Fraction(1, 3)
}

test "a record distance needn't be a whole number of links" {
  from = Control { corner: "A", record: Fraction(7997, 2) }
  to = Control { corner: "B", record: Fraction(8003, 2) }
  line = Map<Text, Position>.of_pairs([("A", at(0, 0)), ("B", at(16_000, 80))])
  expect restore_corner("X", :single(from, to), line).position()
    == Position { northing: Fraction(7997), easting: Fraction(7997, 200) }
}

test "a single proportion's controls may be on one cardinal line, wherever that is" {
  line = each(0, 8000, -35)
  method = Method.single(tie("A", 1), tie("B", 3))
  due_north = Map<Text, Position>.of_pairs([("A", at(0, line)), ("B", at(8000, line))])
  due_east = Map<Text, Position>.of_pairs([("A", at(line, 0)), ("B", at(line, 8000))])
  expect restore_corner("X", method, due_north).position() == at(2000, line)
  expect restore_corner("X", method, due_east).position() == at(line, 2000)
}

test "double proportion takes latitude from north and south, and departure from east and west" {
  restored = restore_corner("X", :double(cross()), known())
  expect restored.position()
    == Position { northing: Fraction(10, 3), easting: Fraction(-4399, 400) }
}

fn check_other_coordinates(n: Int, s: Int, e: Int, w: Int) {
  moved = Map<Text, Position>.of_pairs([
    ("N", at(8030, n)),
    ("S", at(-4010, s)),
    ("E", at(e, 7990)),
    ("W", at(w, -8020)),
  ])
  if is_mislabeled([(8030, n), (-4010, s), (e, 7990), (w, -8020)]) {
    expect_fault(:double(cross()), :mislabeled, moved)
    return
  }

  expect restore_corner("X", :double(cross()), moved)
    == restore_corner("X", :double(cross()), known())
}

test "a control's other coordinate can show a wrong label, but never moves the corner" (
  n: i32,
  s: i32,
  e: i32,
  w: i32,
) {
  check_other_coordinates(n, s, e, w)

  // These are near enough to their lines that the labels always fit.
  check_other_coordinates(n % 4000, s % 4000, e % 4000, w % 4000)
}

test "a record distance has to be more than 0" {
  links = each(0, -4000)
  expect_fault(:single(tie("S", links), tie("N", 4000)), :record_not_positive("S"))
  expect_fault(:double(Cross { ..cross(), east: tie("E", links) }), :record_not_positive("E"))
}

test "controls have to be known, and different" {
  expect_fault(:single(tie("S", 1), tie("Q", 1)), :unknown_control("Q"))
  expect_fault(:single(tie("S", 1), tie("S", 1)), :repeated_control("S"))
  expect_fault(:double(Cross { ..cross(), east: tie("N", 1) }), :repeated_control("N"))

  twins = Map<Text, Position>.of_pairs([("A", at(5, 5)), ("B", at(5, 5))])
  expect_fault(:single(tie("A", 1), tie("B", 1)), :controls_coincide, twins)
}

test "a corner can't be any two of a double proportion's controls" {
  (kept, replaced) = (each(0..4), each(0..4))
  if kept == replaced { return }
  var names = ["N", "S", "E", "W"]
  names[replaced] = names[kept]
  [north, south, east, west] = names.map(name => tie(name, 4000)) else panic("there are four")
  expect_fault(:double(Cross { north, south, east, west }), :repeated_control(names[kept]))
}

test "a double proportion's controls have to lie the way that they're labeled" {
  Cross { north, south, east, west } = cross()
  expect_fault(:double(Cross { north: south, south: north, east, west }), :north_is_not_north)
  expect_fault(:double(Cross { north, south, east: west, west: east }), :east_is_not_east)
}

test "a double proportion's opposite controls can't be level with each other" {
  var level = known()
  level["E"] = at(55, -8020)
  expect_fault(:double(cross()), :east_is_not_east, level)

  level = known()
  level["N"] = at(-4010, 70)
  expect_fault(:double(cross()), :north_is_not_north, level)
}

test "a problem names the corner and the control" {
  problem = Problem { corner: "X", reason: :unknown_control("Q") }
  expect restore_corner("X", :single(tie("S", 1), tie("Q", 1)), known()) fails Problem {
    corner: "X",
    ..,
  }

  expect "{problem}" == "corner X: its control Q is neither found nor lost"
}

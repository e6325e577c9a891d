import ./helpers { line }

fn boundary() -> Record {
  var record = Record()
  record.add(line(:boundary, :north, "A 40 P 41 S 42 Q 38 B"))
  record
}

fn legs_from(record: Record, corner: Str, direction: Direction) -> Text? {
  stretch = try record.outward(corner, direction)
  stretch.legs().map(leg => "{leg.record} {leg.corner}").join(" ")
}

test "a line can be followed either way from each of its corners" {
  record = boundary()
  expect legs_from(record, "P", :north) == "4100 S 4200 Q 3800 B"
  expect legs_from(record, "Q", :south) == "4200 S 4100 P 4000 A"
  expect legs_from(record, "A", :south) == "" and legs_from(record, "B", :north) == ""
  expect legs_from(record, "P", :east) is none and legs_from(record, "Z", :north) is none
}

test "a line is the same from either end" {
  (direction, opposite) = each((Direction.north, Direction.south), (:east, :west))
  var one = Record(), other = Record()
  one.add(line(:interior, direction, "A 1 B 2 C 3 D"))
  other.add(line(:interior, opposite, "D 3 C 2 B 1 A"))
  expect one == other
}

test "a corner may be on a line of each axis, and no more" {
  var record = boundary()
  record.add(line(:interior, :west, "E 40 S"))
  expect record.class_of("S", :north_south) == :boundary
  expect record.class_of("S", :east_west) == :interior
  expect record.add(line(:boundary, each(Direction.east, :west), "S 40 K")) fails Problem {
    corner: "S",
    reason: :already_on_line(:east_west),
  }
}

test "a bad line is refused for its first fault, and changes nothing" {
  (direction, text, corner, reason) = each(
    (Direction.south, "K 40 S", "S", problem.Reason.already_on_line(:north_south)),
    (:north, "B 40 K", "B", :already_on_line(:north_south)),
    (:east, "K 40 L 40 K", "K", :twice_on_line),
    (:east, "K 40 L 40 L", "L", :twice_on_line),
    (:east, "K 40 L 0 M", "M", :leg_not_positive),
    (:north, "A 40 A -1 M", "M", :leg_not_positive),
    (:east, "K", "K", :no_leg),
    (:north, "A", "A", :no_leg),
  )

  var record = boundary()
  expect record.add(line(:interior, direction, text)) fails refusal
    and refusal == Problem { corner, reason }
  expect record == boundary()
}

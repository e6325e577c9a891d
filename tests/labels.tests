// A double proportion whose controls have the wrong labels has to be refused.

import corners { Control, Cross, Position, Problem }
import corners/length { parse_length }
import ../helpers { at, is_mislabeled, labelings, tie }
import ./support/surveys { among, cross_of, refusal }

const mislabeled = "corner X: its controls seem to be mislabeled"
const square = [at(4000, 0), at(-4000, 0), at(0, 4000), at(0, -4000)]

test "exchanging the north and east controls is refused" {
  cross = cross_of(4000, 4000, 4000, 4000)
  expect among(square, cross).restore().positions["X"] == at(0, 0)
  expect refusal(among(square, Cross { ..cross, north: cross.east, east: cross.north }))
    == mislabeled
}

// The 24 ways to label a cross's controls. The first is the cross itself.
fn relabeled(cross: Cross) -> List<Cross> {
  ties = [cross.north, cross.south, cross.east, cross.west]
  labelings().map(([n, s, e, w]) => {
    Cross { north: ties[n], south: ties[s], east: ties[e], west: ties[w] }
  })
}

test "at most one way to label any four controls is accepted" (points: [(i8, i8); 4]) {
  positions = points.map(((northing, easting)) => at(northing, easting))
  crosses = relabeled(cross_of(10, 20, 30, 40))
  expect crosses.count(cross => refusal(among(positions, cross)) is none) <= 1
}

test "every wrong labeling is refused, and opposite controls keep their own reason" {
  cross = cross_of(4000, 4000, 4000, 4000)
  wrong = relabeled(cross)[1..]
  expect wrong.size == 23 and wrong.all(other => among(square, other).restore() fails)
  expect refusal(among(square, Cross { ..cross, north: cross.south, south: cross.north }))
    == "corner X: its north control isn't north of its south control"
}

test "wrong labels are refused even if each pair runs mostly along its own axis" {
  positions = [at(4000, 0), at(-12_000, 0), at(0, 4000), at(0, -12_000)]
  cross = cross_of(4000, 12_000, 4000, 12_000)
  expect among(positions, cross).restore().positions["X"] == at(0, 0)
  expect refusal(among(positions, Cross { ..cross, north: cross.east, east: cross.north }))
    == mislabeled
}

test "a near control is no fault" {
  positions = [at(100, 0), at(-4000, 0), at(200, 4200), at(200, -3800)]
  plat = among(positions, cross_of(100, 4000, 4000, 4000)).restore()
  expect plat.positions["X"] == at(0, 200)
}

const tied = [at(4000, 4000), at(-4000, -4000), at(-4000, 4000), at(4000, -4000)]

test "labels that tie with others are refused" {
  expect refusal(among(tied, cross_of(4000, 4000, 4000, 4000))) == mislabeled
}

test "a mislabeled corner that has another fault is refused for that" {
  cross = cross_of(4000, 4000, 4000, 4000)
  expect among(tied, Cross { ..cross, east: tie("E", 0) }).restore() fails Problem {
    reason: :record_not_positive("E"),
    ..,
  }

  east = Control { corner: "E", record: parse_length("1/1{"0".repeat(38)} lk") }
  expect among(tied, Cross { ..cross, east }).restore() fails Problem { reason: :overflow, .. }
}

test "labels are compared exactly, even by sums that need more than 128 bits" {
  (easting, fits) = each(("0.{"9".repeat(38)}", true), ("1", false), ("1.{"0".repeat(37)}1", false))
  north = Position { ..at(1, 0), easting: parse_length("{easting} lk") }
  survey = among([north, at(-1, -1), at(-1, 1), at(1, -1)], cross_of(1, 1, 1, 1))
  expect refusal(survey) == if fits { none } else { mislabeled }
}

test "every placing of four controls on a small grid is judged as the rule says" {
  for code in 0..9 * 9 * 9 * 9 {
    points = [1, 9, 81, 729].map(digit => (code / digit % 3, code / digit / 3 % 3))
    positions = points.map(((northing, easting)) => at(northing, easting))
    expected: Text? = if points[0].0 <= points[1].0 {
      "corner X: its north control isn't north of its south control"
    } else if points[2].1 <= points[3].1 {
      "corner X: its east control isn't east of its west control"
    } else if is_mislabeled(points) {
      mislabeled
    } else {
      none
    }

    expect refusal(among(positions, cross_of(1, 2, 3, 4))) == expected
  }
}

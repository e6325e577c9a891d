// The exact text of some reports. examiner.tests checks the arithmetic of many more.

import corners { Line, Survey }
import ../helpers { at, line, tie }
import ./support/surveys { along, range_line, section_and_quarter, survey_in, with_own_method }

test "the report has each corner's controls, lengths and ratios" {
  expect section_and_quarter(at(8030, 70), at(-90, -4000), 5000).restore().report() == """
    Corners restored by proportionate measurement, in the order of work.
    Figures are in links, at 100 to a chain. Each is exact unless it says "about".

    1. section, by double proportion
       Control  Corner  Status  Northing  Easting  Record distance
       South    S       found   -4010     -25      40 ch
       North    N       found   8030      70       80 ch
       West     W       found   -90       -4000    50 ch
       East     E       found   55        4021     30 ch

       Record length, south to north  4000 + 8000 = 12000 (120 ch)
       Ratio, from south              4000 ÷ 12000 = 1/3
       Measured latitude              8030 - (-4010) = 12040 (120 ch 40 lk)
       Latitude to corner             12040 × (1/3) = 4013 1/3
       Restored northing              (-4010) + (4013 1/3) = 3 1/3
       Record length, west to east    5000 + 3000 = 8000 (80 ch)
       Ratio, from west               5000 ÷ 8000 = 5/8
       Measured departure             4021 - (-4000) = 8021 (80 ch 21 lk)
       Departure to corner            8021 × (5/8) = 5013 1/8
       Restored easting               (-4000) + (5013 1/8) = 1013 1/8

    2. quarter, by single proportion
       Control  Corner   Status    Northing  Easting   Record distance
       From     section  restored  3 1/3     1013 1/8  30 ch
       To       N        found     8030      70        50 ch

       Record length        3000 + 5000 = 8000 (80 ch)
       Ratio                3000 ÷ 8000 = 3/8
       Measured latitude    8030 - (3 1/3) = 8026 2/3 (80 ch 26 2/3 lk)
       Measured departure   70 - (1013 1/8) = -943 1/8 (-9 ch 43 1/8 lk)
       Measured length      √((8026 2/3)² + (-943 1/8)²) = about 80 ch 81.88 lk
       Latitude to corner   (8026 2/3) × (3/8) = 3010
       Departure to corner  (-943 1/8) × (3/8) = -353 43/64
       Restored northing    (3 1/3) + 3010 = 3013 1/3
       Restored easting     (1013 1/8) + (-353 43/64) = 659 29/64

    """
}

test "a corner's name can't add a line to the report" {
  var survey = Survey()
  survey.add_found("A\nforged", at(0, 0))
  survey.add_found("B", at(0, 8000))
  survey.add_lost("X\nforged", :single(tie("A\nforged", 1), tie("B", 1)))
  expect not survey.restore().report().lines().any(line => line.trim().starts_with("forged"))
}

test "a corner's working begins with the legs to each chosen control that's over one leg away" {
  report = along(range_line()).restore().report()
  expect report.contains("""
    1. S, by single proportion
       Control  Corner  Status  Northing  Easting  Record distance
       From     A       found   0         0        80 ch
       To       B       found   15958     158      78 ch

       Record to A          4000 + 4000 = 8000 (80 ch)
       Record to B          4000 + 3800 = 7800 (78 ch)
       Record length        8000 + 7800 = 15800 (158 ch)
    """)
  expect report.count("Record to") == 2
  expect along(line(:boundary, :south, "B 38 Q 40 S 40 P 40 A")).restore().report() == report
}

test "a method of your own has no legs to add" {
  survey = with_own_method(:single(tie("A", 7900), tie("B", 7900)))
  expect not survey.restore().report().contains("Record to")
}

test "the legs run outward, in the order of the table, and are written like the other sums" {
  var survey = survey_in(
    :chains,
    [
      line(:interior, :north, "S 10 a 20 b 30.005 X 0.2 c 0.3 N"),
      line(:interior, :west, "E 50 X 15 d 25 W"),
    ],
    ["X section", "S -60 0", "N 0.5 0", "E 0 50", "W 0 -40"],
  )
  for corner in ["a", "b", "c", "d"] { survey.add_lost_by_kind(corner, :quarter) }
  expect survey.restore().report().contains("""

       Record to S                    (3000 1/2) + 2000 + 1000 = 6000 1/2 (60 ch 1/2 lk)
       Record to N                    20 + 30 = 50
       Record to W                    1500 + 2500 = 4000 (40 ch)
       Record length, south to north  (6000 1/2) + 50 = 6050 1/2 (60 ch 50 1/2 lk)
    """)
}

test "a name is quoted in the label of its legs, and can't forge a line there" {
  (name, shown) = each(("", `""`), ("A ", `"A "`), ("A\nB", "A\u{fffd}B"))
  var survey = along(Line { ..range_line(), first: name })
  survey.add_found(name, at(0, 0))
  expect survey.restore().report().contains("\n   Record to {shown}  ")
}

test "with nothing lost, each report is just its heading" {
  plat = survey_in(:chains, [line(:interior, :north, "A 40 U 40 V")], ["A 0 0"]).restore()
  title = "Corners restored by proportionate measurement, in the order of work.\n"
  ending = "to a chain. Each is exact unless it says \"about\".\n"
  expect plat.flagged().is_empty()
  expect plat.report() == "{title}Figures are in links, at 100 {ending}"
  expect plat.report_in_feet() == "{title}Figures are in feet, at 66 {ending}"
}

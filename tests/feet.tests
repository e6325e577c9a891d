// Surveys that are measured in feet, and their reports in feet.

import corners { Fraction, Position, Problem, Survey }
import corners/length { parse_length }
import ../helpers { at, at_feet, line }
import ./support/surveys { along, among, between, cross_of, range_line, survey_in }

fn range_in_feet() -> Survey {
  survey_in(
    :feet,
    [range_line()],
    ["P quarter", "S section", "Q quarter", "A 0 0", "B 10532.28 104.28"],
  )
}

test "the report in feet has two decimals, and keeps the record's chains" {
  plat = range_in_feet().restore()
  report = plat.report_in_feet()
  expect report.starts_with("""
    Corners restored by proportionate measurement, in the order of work.
    Figures are in feet, at 66 to a chain. Each is exact unless it says "about".

    1. S, by single proportion
       Control  Corner  Status  Northing  Easting  Record distance
       From     A       found   0.00      0.00     80 ch
       To       B       found   10532.28  104.28   78 ch

       Record to A          2640.00 + 2640.00 = 5280.00 (80 ch)
       Record to B          2640.00 + 2508.00 = 5148.00 (78 ch)
       Record length        5280.00 + 5148.00 = 10428.00 (158 ch)
       Ratio                5280.00 ÷ 10428.00 = 40/79
       Measured latitude    10532.28 - 0.00 = 10532.28 (159 ch 58 lk)
       Measured departure   104.28 - 0.00 = 104.28 (1 ch 58 lk)
       Measured length      √(10532.28² + 104.28²) = about 10532.80
       Latitude to corner   10532.28 × (40/79) = 5332.80
       Departure to corner  104.28 × (40/79) = 52.80
       Restored northing    0.00 + 5332.80 = 5332.80
       Restored easting     0.00 + 52.80 = 52.80

    2. P, by single proportion
    """)
  expect report.contains("   Measured departure   52.80 - 0.00 = 52.80\n")
  expect plat.positions["P"] == at_feet("2666.40", "26.40")
  expect plat.positions["Q"] == at_feet("7999.20", "79.20")
}

test "the report in links is the same whether a corner was given in feet or in chains" {
  expect range_in_feet().restore().report() == along(range_line()).restore().report()
}

test "a negative operand in feet keeps its parentheses" {
  positions = [
    at_feet("5283", "1"),
    at_feet("-5280", "0.5"),
    at_feet("0", "5279"),
    at_feet("2", "-5281"),
  ]
  report = among(positions, cross_of(8000, 8000, 8000, 8000)).restore().report_in_feet()
  expect report.contains("  5283.00 - (-5280.00) = 10563.00 (160 ch 4 6/11 lk)\n")
  expect report.contains("Restored northing              (-5280.00) + 5281.50 = 1.50\n")
  expect report.contains("Restored easting               (-5281.00) + 5280.00 = -1.00\n")
}

test "a length is given in chains too from exactly one chain, in either report" {
  plat = between(at(0, 0), at(100, -99), 50, 50).restore()
  expect plat.report().contains("""
       Record length        50 + 50 = 100 (1 ch)
       Ratio                50 ÷ 100 = 1/2
       Measured latitude    100 - 0 = 100 (1 ch)
       Measured departure   (-99) - 0 = -99
       Measured length      √(100² + (-99)²) = about 1 ch 40.72 lk

    """)
  expect plat.report_in_feet().contains("""
       Record length        33.00 + 33.00 = 66.00 (1 ch)
       Ratio                33.00 ÷ 66.00 = 1/2
       Measured latitude    66.00 - 0.00 = 66.00 (1 ch)
       Measured departure   (-65.34) - 0.00 = -65.34
       Measured length      √(66.00² + (-65.34)²) = about 92.87

    """)
}

test "a flagged corner has the same warning in both reports" {
  plat = between(at_feet("0", "0"), at_feet("5610", "0"), 4000, 4000).restore()
  report = plat.report_in_feet()
  expect report.contains("Measured length      √(5610.00² + 0.00²) = 5610.00\n")
  expect report.contains("Restored northing    0.00 + 2805.00 = 2805.00\n")

  warning = "\n   Check: the measured length differs from the record by more than 5%.\n"
  expect plat.flagged() == ["M"] and report.ends_with(warning) and plat.report().ends_with(warning)
}

test "a figure that two decimals would round is given exactly, so the sums still hold" {
  // With two decimals alone, an examiner would add 0.17 to 2666.67, and get 2666.84.
  survey = between(at_feet("1/6", "-0.001"), at_feet("8000 1/6", "-0.001"), 4000, 8000)
  expect survey.restore().report_in_feet().ends_with("""
       Control  Corner  Status  Northing            Easting         Record distance
       From     A       found   1/6 ≈ 0.17          -1/1000 ≈ 0.00  40 ch
       To       B       found   8000 1/6 ≈ 8000.17  -1/1000 ≈ 0.00  80 ch

       Record length        2640.00 + 5280.00 = 7920.00 (120 ch)
       Ratio                2640.00 ÷ 7920.00 = 1/3
       Measured latitude    (8000 1/6) - (1/6) = 8000.00 (121 ch 21 7/33 lk)
       Measured departure   (-1/1000) - (-1/1000) = 0.00
       Measured length      √(8000.00² + 0.00²) = 8000.00
       Latitude to corner   8000.00 × (1/3) = 2666 2/3 ≈ 2666.67
       Departure to corner  0.00 × (1/3) = 0.00
       Restored northing    (1/6) + (2666 2/3) = 2666 5/6 ≈ 2666.83
       Restored easting     (-1/1000) + 0.00 = -1/1000 ≈ 0.00

    """)
}

test "a leg that two decimals would round is given exactly too" {
  survey = along(line(:boundary, :north, "A 40.0025 P 40 S 0.0025 Q 0.0025 B"))
  report = survey.restore().report_in_feet()
  expect report.contains("  (2640 33/200) + 2640.00 = 5280 33/200 ≈ 5280.17 (80 ch 1/4 lk)\n")
  expect report.contains("  (33/200) + (33/200) = 0.33\n")
}

test "a survey in feet has the positions, flags and refusals that it has in links" {
  // These are on either side of 5% from 80 chains, and the last is where A is.
  (feet, links) = each(
    ("5544", "8400"),
    ("5544.000066", "8400.0001"),
    ("5016", "7600"),
    ("5015.999934", "7599.9999"),
    ("0", "0"),
  )

  in_feet = between(at(0, 0), at_feet(feet, "0"), 4000, 4000)
  in_links = Position { northing: parse_length("{links} lk"), easting: Fraction(0) }
  expect in_feet == between(at(0, 0), in_links, 4000, 4000)
  if feet == "0" {
    expect in_feet.restore() fails Problem { corner: "M", reason: :controls_coincide }
  } else {
    expect in_feet.restore().flagged().is_empty() == (feet is "5544" | "5016")
  }
}

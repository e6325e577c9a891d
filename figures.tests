test "a line's length is exact if it's rational, and otherwise says that it isn't" {
  expect format_diagonal(Fraction(-8025, 2), Fraction(0), :links) == "40 ch 12 1/2 lk"
  expect format_diagonal(Fraction(3, 7), Fraction(-4, 7), :links) == "5/7 lk"
  expect format_diagonal(Fraction(1), Fraction(1), :links) == "about 0 ch 1.41 lk"
  expect format_diagonal(Fraction(1), Fraction(2), :links) == "about 0 ch 2.24 lk"
  expect format_diagonal(Fraction(8000), Fraction(30), :links) == "about 80 ch 0.06 lk"
  expect format_diagonal(Fraction(7_999_999, 1000), Fraction(1), :links) == "about 80 ch 0.00 lk"
}

test "a line's length in feet says the same, and is rounded from the true length" {
  expect format_diagonal(Fraction(300), Fraction(-400), :feet) == "330.00"
  expect format_diagonal(Fraction(3, 7), Fraction(-4, 7), :feet) == "33/70 ≈ 0.47"
  expect format_diagonal(Fraction(-1, 4), Fraction(0), :feet) == "33/200 ≈ 0.17"
  expect format_diagonal(Fraction(1), Fraction(1), :feet) == "about 0.93"

  // This is 5.3852 links or 3.5542 feet, but 5.39 links would be 3.5574 feet.
  expect format_diagonal(Fraction(2), Fraction(5), :feet) == "about 3.55"
}

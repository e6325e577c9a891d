// A name that's empty, or has white space at either end, is printed in quotes.

import corners { Survey }
import ../helpers { at, tie }

test "a stray space shows in a refusal, and in the report" {
  var survey = Survey()
  survey.add_found("A", at(0, 0))
  survey.add_found("B", at(8000, 0))
  survey.add_lost("Q", :single(tie("B", 4000), tie("A ", 4000)))
  expect survey.restore() fails problem
    and "{problem}" == `corner Q: its control "A " is neither found nor lost`

  survey.add_found("A ", at(0, 0))
  expect survey.restore().report().contains("""
    1. Q, by single proportion
       Control  Corner  Status  Northing  Easting  Record distance
       From     B       found   8000      0        40 ch
       To       "A "    found   0         0        40 ch
    """)
}

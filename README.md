# corners

This Stet package restores lost corners of a public-land survey by proportionate measurement. It's for surveyors and county offices that have the original record and the measured positions of the monuments that remain. It returns a position for each lost corner, and a report from which an examiner can check every step by hand.

- A *found corner* is one whose monument is still there, and has been measured. A *lost corner* is one whose monument is gone.
- The *record* is what the original surveyor wrote down. A *record line* runs through a row of corners, and each of its *legs* is the record distance from one corner to the next.
- A *control* is a corner that a lost one is placed from. It may be a found corner, or a lost one that was restored earlier.
- *Single proportion* puts a lost corner on the straight line between two controls. It divides the measured distance between them in the same ratio as the record does.
- *Double proportion* uses four controls. The corner's northing is proportioned between the controls to its north and south, and its easting between those to its east and west.

A position is a northing and an easting on a plane, from any origin. A difference in northing is a *latitude*, and a difference in easting is a *departure*. Every length is an exact `Fraction` of links, at 100 links to a chain, so no position is ever rounded.

The positions, the choice of controls and which corners are flagged are proved to follow the rules on this page. The text of the report, and that a valid order of work is always found, are only tested. [The last section](#whats-proved-and-whats-only-tested) has the details.

## Restoring a survey
Add the package to your program with `stet add DIR survey/corners`, where DIR is this folder. Then give a `Survey` the record lines, the found corners' positions and each lost corner's kind, in any order. `restore` chooses the controls, orders the work and returns a `Plat`, which has the results. Look at its flags before you rely on it, and then print its report.

```stet
import survey/corners { Leg, Line, Position, Survey }
import survey/corners/length { chains, format_length }

fn main() {
  var survey = Survey()

  // The record has two lines, which cross at X.
  survey.add_line(Line {
    direction: :north,
    class: :interior,
    first: "S",
    legs: [
      Leg { record: chains(80), corner: "X" },
      Leg { record: chains(40), corner: "Q" },
      Leg { record: chains(40), corner: "N" },
    ],
  })

  survey.add_line(Line {
    direction: :east,
    class: :interior,
    first: "W",
    legs: [Leg { record: chains(40), corner: "X" }, Leg { record: chains(40), corner: "E" }],
  })

  // These corners were found and measured. N's easting should be 90 links, and not 9 chains.
  survey.add_found("S", Position { northing: chains(0), easting: chains(0) })
  survey.add_found("N", Position { northing: chains(160, 50), easting: chains(9) })
  survey.add_found("W", Position { northing: chains(80, 10), easting: chains(-39, 80) })
  survey.add_found("E", Position { northing: chains(80, 30), easting: chains(40, 60) })

  // These are lost.
  survey.add_lost_by_kind("Q", :quarter)
  survey.add_lost_by_kind("X", :section)

  plat = survey.restore()
  Console.print("Q's northing is {format_length(plat.positions["Q"].northing)}.")
  for corner in plat.flagged() { Console.print("{corner} is flagged.") }
  Console.print("\n{plat.report().trim_end()}")
}
```

The program prints this.

```text
Q's northing is 120 ch 37 1/2 lk.
Q is flagged.

Corners restored by proportionate measurement, in the order of work.
Figures are in links, at 100 to a chain. Each is exact unless it says "about".

1. X, by double proportion
   Control  Corner  Status  Northing  Easting  Record distance
   South    S       found   0         0        80 ch
   North    N       found   16050     900      80 ch
   West     W       found   8010      -3980    40 ch
   East     E       found   8030      4060     40 ch

   Record to N                    4000 + 4000 = 8000 (80 ch)
   Record length, south to north  8000 + 8000 = 16000 (160 ch)
   Ratio, from south              8000 ÷ 16000 = 1/2
   Measured latitude              16050 - 0 = 16050 (160 ch 50 lk)
   Latitude to corner             16050 × (1/2) = 8025
   Restored northing              0 + 8025 = 8025
   Record length, west to east    4000 + 4000 = 8000 (80 ch)
   Ratio, from west               4000 ÷ 8000 = 1/2
   Measured departure             4060 - (-3980) = 8040 (80 ch 40 lk)
   Departure to corner            8040 × (1/2) = 4020
   Restored easting               (-3980) + 4020 = 40

2. Q, by single proportion
   Control  Corner  Status    Northing  Easting  Record distance
   From     X       restored  8025      40       40 ch
   To       N       found     16050     900      40 ch

   Record length        4000 + 4000 = 8000 (80 ch)
   Ratio                4000 ÷ 8000 = 1/2
   Measured latitude    16050 - 8025 = 8025 (80 ch 25 lk)
   Measured departure   900 - 40 = 860 (8 ch 60 lk)
   Measured length      √(8025² + 860²) = about 80 ch 70.95 lk
   Latitude to corner   8025 × (1/2) = 4012 1/2
   Departure to corner  860 × (1/2) = 430
   Restored northing    8025 + (4012 1/2) = 12037 1/2
   Restored easting     40 + 430 = 470
   Check: the line from X to N doesn't run north.
```

X was restored first, because it's one of Q's controls. Q is flagged because the mistyped easting puts N too far to one side of its line. The last row of Q's working says so.

A plat's `positions` has every corner, found or restored, and its `restorations` has each lost corner's working. To work in an order of your own, pass the lost corners' names to `survey.restore_in_order`. `survey.order_of_work()` returns the order that `restore` uses.

### How the controls are chosen
A line runs `:north`, `:south`, `:east` or `:west` from its first corner, which may be at either end. Its class is `:boundary` if it's a township boundary, and otherwise `:interior`. A corner may be on one north-south line and one east-west line, once each, so give a long line whole and not in pieces. `add_line` refuses a line that breaks this, has no leg, or has a leg that isn't more than 0, and leaves the survey unchanged.

A lost corner's kind is `:township`, `:section`, `:quarter` or `:sixteenth`, and that decides its rank and its method.

| Rank | Corner | Method |
|-|-|-|
| 1, the highest | Township | Double proportion, along its two lines |
| 2 | Section, on a boundary line | Single proportion, along that line |
| 3 | Any other section | Double proportion |
| 4 | Quarter | Single proportion, along its line |
| 5 | Sixteenth | Single proportion, along its line |

In each direction that's needed, the control is the first corner along the line that isn't a lost one of the same rank or lower. So a found corner is never passed. Nor is a lost corner that has a method of its own, or a name that was never added, which is then refused. A control's record distance is the sum of the legs to it, and a single proportion runs from its south or west control. The corner is then placed just as if you had given that method. Its working begins with a `Record to` row for each control that's more than one leg away.

If the record doesn't settle a corner, restoring or ordering the work fails with the first of these reasons that's true of it. The package never falls back on another method, so **such a corner needs more record, or a method of its own.**
- The reason is "it's on no record line" if no line has the corner.
- It's "the record gives it two lines to follow" for a section corner on two boundary lines, or a quarter or sixteenth corner on any two lines.
- It's "the record has no control north of it", or else south, east or west, where the line ends too soon or is missing.

### Giving a corner a method of your own
Use `add_lost` in place of `add_lost_by_kind` to name the controls yourself. Such a corner needs no record line. A `Control` is a corner's name, and the record distance between that corner and the lost one.

    survey.add_lost("Q", :single(
      Control { corner: "X", record: chains(40) },
      Control { corner: "N", record: chains(40) },
    ))

For a double proportion, pass `:double(Cross { north, south, east, west })`, with a `Control` for each. demo/main.stet has both methods.

### Flags
A corner is *flagged* if the survey itself shows a slip that may have moved it. It's restored all the same. `plat.flagged()` names each such corner once, in the order of work. In the report, its working ends with a line for each reason, in this order:

    Check: the measured length differs from the record by more than 5%.
    Check: the line from A to B doesn't run north.
    Check: the proportion to A reaches past the found corner Q.
    Check: its control S is flagged.

1. **A measured figure differs from its record length by more than a twentieth of that record length.** A single proportion's figure is the true length between its controls, never the rounded one. A double proportion has two figures, which are judged separately: first the latitude between its south and north controls, and then the departure between its west and east ones.
2. **A line runs the wrong way.** From a south control to a north one, the change in easting, either way, is more than a tenth of the gain in northing, as it always is if northing is lost. West to east is judged likewise. This applies to each single proportion that's [chosen from a record line](#how-the-controls-are-chosen), and to both pairs of controls of every double proportion, south to north first.
3. **A method of your own reaches past a found corner.** The corner and a control are on one record line, with a found corner between them. The first such, going from the lost corner, is named.
4. **A control is flagged.** So a flag goes on to every corner that depends on a flagged one.

The last two have a line for each such control, in the order of the table of controls. Each comparison is exact, and never overflows.

### Refusals
A survey that can't be restored fails with a `Problem`, which names one corner and the reason, and no part of the plat is returned. The reason may be a cycle, a missing or repeated control, a record distance that isn't more than 0, a single proportion's controls that coincide, opposite controls that are the wrong way round, controls that seem to be mislabeled, a corner that the record lines don't settle, or a fraction whose numerator or denominator needs more than 128 bits.

A double proportion's labels *fit* if the measured latitude, from south to north, plus the measured departure, from west to east, is more than any other way of labeling the same four controls would make it. If they don't fit, and the corner has no other fault, it's refused as mislabeled. The comparison is exact, and never overflows.

Names are compared exactly as they're spelled, and each can be added once. In the report and in a refusal's text, a name is put in double quotes if it's empty, or begins or ends with white space. There, and in the text of a length's refusal, a line break or other control character is printed as U+FFFD, so a refusal is always one line. The refusal's fields keep the exact text.

### Lengths, and working in feet
- `chains(40, 12)` is 40 chains and 12 links. If the chains are negative, the links count away from zero, so `chains(-40, 12)` and `chains(-40, -12)` are both -40 ch 12 lk. Otherwise they're added, so `chains(40, -12)` is 39 ch 88 lk.
- `parse_length` reads text such as `40 ch 12 1/2 lk`, `79.96 ch` or `16.5 ft`, and returns the exact length in links. Feet take the same numbers as links do, but can't be mixed with chains or links.
- `format_length` writes a length exactly, in chains and links.
- `format_feet` writes a length in feet, to the nearest hundredth, and a half goes away from zero. It has two decimals and no separators, and 0.00 has no minus sign.
- `Fraction(1, 3)` makes a fraction, which has `plus`, `minus`, `times`, `over`, `is_zero` and `is_less_than`. A denominator or a divisor of 0 panics.

`plat.report_in_feet()` has the same corners, rows and order as `plat.report()`, with coordinates and lengths in feet. Ratios stay fractions. The record distances in the table, and the lengths in parentheses after a sum, stay in chains and links. Its figures have two decimals, but an examiner has to be able to redo each sum. So a figure that isn't a whole number of hundredths is given exactly, as a mixed number of feet, and in the table or as an answer its two decimals follow:

    Measured length      √(8000.00² + 16.50²) = about 8000.02
    Latitude to corner   8000.00 × (1/3) = 2666 2/3 ≈ 2666.67
    Departure to corner  16.50 × (1/3) = 5.50
    Restored northing    0.00 + (2666 2/3) = 2666 2/3 ≈ 2666.67

## Limits
- **A survey of several townships with many of its corners lost can overflow,** though nothing in it is wrong, and one overflow refuses the whole survey. In the owner's trials on blocks of 3 by 3 townships, 2 of 40 overflowed with 80% of their inner corners lost. In other trials, measured to 0.01 ft, 5 of 40 did with 90% lost. No smaller share is known to be safe.
- The work of choosing, like the report's rows, grows with the square of a run of lost corners on one line. A grid of 100 by 100 sections with a solid half of its 70,801 corners lost is restored in about 2 s.
- Record distances are taken as cardinal. A double proportion takes each as running due north-south or east-west, so where a record line is off cardinal, give its cardinal equivalent.
- Positions are on a plane, with no correction for curvature. A single proportion puts its corner on the straight line between its controls.
- Near 128 bits, the order of a single proportion's two controls may decide whether it overflows. It never changes the position.
- The package knows just one foot, at exactly 66 to a chain, and no metres. It doesn't tell a US survey foot from an international one, so convert any other foot yourself.

### Slips that pass unnoticed
The package can only judge the names, labels and distances that you give it, so check those in the report. It neither flags nor refuses these slips.
- A blunder passes if it leaves the measured figure within 5% of the record length. That allows 4 chains in 80, or 1 link for 1 chain when the other record distance is 40 chains. There's no limit in feet, so on a line of four miles it allows over 1,000 ft.
- Wrong record distances pass if they have the right sum, as 20 and 60 chains do when they're given the wrong way round.
- The wrong corner as a control passes if the figures, the directions and the labels still fit, and so does a wrong position for one. A control may be 528 ft to one side for each mile between the pair, and both of a pair may be off to the same side by more.
- A single proportion of your own may run the wrong way, since its direction isn't judged.
- Wrong labels pass if the controls lie so far off cardinal that those labels fit best. The right ones are then refused.
- A found corner may be left off its record line, or be on no line, and any proportion can then reach past it. A method of your own can also reach past a found corner if its own corner and control aren't on one line.
- The wrong kind for a corner, or the wrong class for a line, passes if the record still settles the corner.
- Two names may look alike for another reason than white space at an end, such as O for 0, an invisible mark or a zero-width character.

## What's proved and what's only tested
It's proved that each restored corner is in exactly the record ratio between the right controls, in any valid order of work, that the flagged corners are just those that the rules flag, and that an overflow is reported and never rounded. The text of the report, the reading of numbers from text, and that `restore` always finds a valid order when there is one, are only tested.

### Proved
Whenever `restore` or `restore_in_order` returns a plat, these hold, whether its controls were given or chosen:
- Every lost corner has a position, and no found corner has moved.
- A single-proportion corner divides both the latitude and the departure between its controls in exactly the record ratio.
- A double-proportion corner's northing divides the latitude between its north and south controls in exactly their record ratio, and its easting does the same between its east and west controls.
- A single-proportion corner lies between its controls. A double-proportion corner is south of its north control, north of its south one, and likewise between the other two.
- Each lost corner was restored once, after any of its controls that are lost.
- Any other order that returns a plat gives the same positions, whatever order the corners were added in.
- Each entry in `restorations` has the exact figures for its controls and record distances, and ends at its corner's position.
- `plat.flagged()` has exactly the lost corners that [the four rules](#flags) flag, each once, in the order of work. Any other order that returns a plat flags the same corners. It can't fail, and a flag plays no part in placing or refusing a corner.
- If a corner isn't flagged, its distance from each control is within 5% of the record distance. For a double proportion, that's the difference in northing from its north and south controls, and in easting from the other two.
- If a chosen single proportion isn't flagged, its corner is in its line's direction from each control, to within a tenth.

An order is *valid* if it has each lost corner once, after its lost controls, and nothing else. A survey is *sound* if, for each lost corner:
- if it has a kind, the record settles it, and the sum of the legs to each control fits in a fraction;
- its controls are all in the survey, and none is named twice;
- its record distances are more than 0;
- its two controls are apart, or its north control is north of its south one and its east control is east of its west one;
- its labels fit, if it's a double proportion;
- every figure of its working fits in a fraction.

In those terms, these are proved:
- `restore_in_order` returns a plat exactly when the survey is sound and the order is valid. So if one order succeeds, every valid one does.
- When it refuses, the reason is true of the corner that it names, and of the control if it names one. A corner is called mislabeled only if it has no other fault. Beyond that, it isn't proved which of several true reasons is given.
- Of the 24 ways to label four controls, at most one is ever accepted, whatever the record distances.
- `restore` never returns a plat for a survey that isn't sound. If `order_of_work` gives it a valid order, it restores every sound survey and refuses only for a true reason. That the order is valid is only tested.
- Adding a corner is refused exactly when its name is taken, and changes no other corner.

These are proved of record lines and kinds:
- A line is refused exactly when it has no leg, has a leg that isn't more than 0, repeats a corner, or would put a corner on a second north-south line or a second east-west one. The reason is true of the corner that's named, and the survey is unchanged.
- A line that's accepted keeps all of its legs, in both directions, and changes no other line.
- A corner that has a kind gets the method for its rank, and any other lost corner keeps its own.
- A chosen control is the first corner along the line that isn't a lost one of the same rank or lower, and its record distance is exactly the sum of the legs. There's never a found corner between it and the lost one.
- Chosen controls alone never form a cycle.
- Choosing fails only if the record doesn't settle the corner, or the whole sum of the legs to a control overflows. For a corner that isn't settled, the reason is the first true one of [the three](#how-the-controls-are-chosen).
- Two surveys that were given the same corners and lines, in any order and from either end, get the same methods, and their plats have the same positions.

Arithmetic on fractions is proved to be exact, and to report an overflow only when no 128-bit fraction has the answer's value. `chains` is proved to count 100 links to a chain, with the signs that are [described above](#lengths-and-working-in-feet).

The text of a `Problem`, or of a `NotALength`, is proved to be one line with no control character.

These are proved of feet:
- `format_feet` writes the nearest hundredth of a foot, so it's within half a hundredth of the true length, however large that is. The whole text is proved: a half goes away from zero, there are two decimals, and 0.00 has no sign.
- A number that's followed by `ft`, `foot` or `feet` is read as exactly 100/66 as many links, and overflows only if no fraction has that value. A survey sees only those links, so its answers are the same in either unit. Reading the number itself, which is done as it is for links, is only tested.

The proofs rely on the claims of Stet's `big` package and its standard library. They're about calls that end without a panic, so they don't cover running out of memory, or the few explicit panics that mark cases that should be impossible.

### Only tested
- `order_of_work` finds a valid order whenever there is one, and otherwise reports a true cycle. It uses Stet's `graph` package, and is compared with a plain recursion on every way for four corners to control each other, and on larger random surveys. `restore` checks the order on every call, so a bad one would cause a refusal and never a wrong position.
- The text of the report is right, in links and in feet, and so is the rounding of its measured lengths. A test works random surveys from each of their reports, and checks each table of controls, each sum, each measured length and each `Check:` line.
- A flagged corner has the right `Check:` lines, in the right order and with the right names. Random grids with slips, in random orders of work, are compared with a model that reads the lines as they were given.
- The `Record to` rows are right, and lost corners of both sorts count in the order that they were added. Random grids are compared with a model that steps along each line and gives every method by hand.
- A refusal replaces the same characters as the report, and keeps the others. Every Unicode character is tried.
- Tests also cover reading numbers, reading and writing chains and links, that feet can't be mixed with those, that a very long number is read or refused quickly, the wording of each refusal, and the quoting of names.

Random surveys are also compared with a model that shares nothing with the code or its claims. They have whole and fractional links, and corners that are scattered or on cardinal lines.

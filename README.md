# corners

A Stet package that restores lost survey corners by single and double proportionate measurement, in exact fractions of a link. Give it the found corners' measured positions, and each lost corner's controls and record distances, or else the record lines to choose those from. It orders the work, and returns each position with its working and a report for the examiner.

Add it to a program with `stet add DIR survey/corners`, where DIR is this folder.

```stet
import survey/corners { Control, Position, Survey }
import survey/corners/length { chains, format_length, parse_length }

fn main() {
  var survey = Survey()
  survey.add_found("SW", Position { northing: chains(0), easting: chains(0) })
  survey.add_found("NW", Position { northing: parse_length("80.25 ch"), easting: chains(0, 30) })
  survey.add_lost("W 1/4", :single(
    Control { corner: "SW", record: chains(40) },
    Control { corner: "NW", record: chains(40) },
  ))

  plat = survey.restore()
  Console.print(format_length(plat.positions["W 1/4"].northing))  // 40 ch 12 1/2 lk
  Console.print(plat.report())
}
```

demo/main.stet also has a double proportion, and a corner that depends on another.

## Using it
Every length is a `Fraction` of links, at 100 to a chain. A position is a northing and an easting on a plane, from any origin.

| Call | What it does |
|-|-|
| `survey.add_found(name, position)` | Adds a corner whose monument was found. |
| `survey.add_lost(name, :single(a, b))` | Adds a corner on the line between two controls. A `Control` is a corner's name, and the record distance between it and the lost corner. It may be lost too. |
| `survey.add_lost(name, :double(Cross { north, south, east, west }))` | Adds a corner that has a control in each direction. |
| `survey.add_lost_by_kind(name, :section)` | Adds a corner whose method and controls are chosen from the record lines. Its kind is `:township`, `:section`, `:quarter` or `:sixteenth`. |
| `survey.add_line(Line { direction, class, first, legs })` | Adds a record line, which runs `:north`, `:south`, `:east` or `:west` from its first corner, and is a township `:boundary` or an `:interior` line. A `Leg` is a record distance and the next corner. |
| `survey.restore()` | Returns a `Plat`, with every corner's `positions` and each lost corner's working in `restorations`. |
| `survey.order_of_work()`, `survey.restore_in_order(names)` | The two halves of `restore`, for working in an order of your own. |
| `plat.flagged()` | Returns the names of the corners that [may hide a blunder](#flags), each once, in the order of work. |
| `plat.report()` | Lists each corner's controls, record and measured lengths, ratios and arithmetic. |
| `plat.report_in_feet()`, `format_feet(links)` | Give the report, or write a length, [in feet](#working-in-feet). |
| `chains(40, 12)`, `parse_length("40 ch 12 1/2 lk")`, `format_length(links)` | Make, read and write lengths. `parse_length` also reads decimals, as in `79.96 ch`, and feet, as in `16.5 ft`. If the chains are negative, the links count away from zero, so `chains(-40, 12)` and `chains(-40, -12)` are both -40 ch 12 lk. Otherwise they're added, so `chains(40, -12)` is 39 ch 88 lk. |
| `Fraction(1, 3)` | Makes a fraction, which has `plus`, `minus`, `times`, `over`, `is_zero` and `is_less_than`. A denominator or a divisor of 0 panics. |

A survey that can't be restored fails with a `Problem`, which names the corner and the reason: a cycle, a missing or repeated control, a record distance that isn't positive, a single proportion's controls that coincide, opposite controls that are the wrong way round, controls that seem to be mislabeled, a corner that the record lines don't settle, or a fraction whose numerator or denominator needs more than 128 bits.

Names are exact, and are never trimmed. In the report and in a refusal's text, a name is put in double quotes if it's empty, or begins or ends with white space. There, and in the text of a length's refusal, a line break or other control character is printed as U+FFFD, so a refusal is always one line. The refusal's fields keep the exact text.

A double proportion's labels *fit* if the measured latitude, from south to north, plus the measured departure, from west to east, is more than any other way of labeling the same four controls would make it. If they don't fit, and the corner has no other fault, it's refused as mislabeled. The comparison is exact, and never overflows.

## Flags
A corner is *flagged* if the survey itself shows a slip that may have moved it. It's restored all the same, and in both reports its working ends with a line for each reason, in this order:

    Check: the measured length differs from the record by more than 5%.
    Check: the line from A to B doesn't run north.
    Check: the proportion to A reaches past the found corner Q.
    Check: its control S is flagged.

1. **A measured figure differs from its record length by more than a twentieth of that record length.** A single proportion's figure is the true length between its controls, never the rounded one. A double proportion's latitude and departure are judged separately, latitude first.
2. **A line runs the wrong way.** From a south control to a north one, the change in easting, either way, is more than a tenth of the gain in northing, as it always is if northing is lost. West to east is judged likewise. This applies to each single proportion that's [chosen from a record line](#choosing-controls-from-the-record-lines), and to both pairs of controls of every double proportion, south to north first.
3. **A method of your own reaches past a found corner.** The corner and a control are on one record line, with a found corner between them. The first such, going from the lost corner, is named.
4. **A control is flagged.** So a flag goes on to every corner that depends on a flagged one.

The last two have a line for each such control, in the order of the table of controls. Each comparison is exact, and never overflows.

## Choosing controls from the record lines
Give the record once, and each lost corner's kind. Lines and corners may be added in any order, and a line may start from either end.

```stet
import survey/corners { Leg, Line, Position, Survey }
import survey/corners/length { chains, format_length }

fn main() {
  var survey = Survey()
  survey.add_line(Line {
    direction: :north,
    class: :boundary,
    first: "A",
    legs: [
      Leg { record: chains(40), corner: "P" },
      Leg { record: chains(40), corner: "S" },
      Leg { record: chains(40), corner: "Q" },
      Leg { record: chains(38), corner: "B" },
    ],
  })

  survey.add_found("A", Position { northing: chains(0), easting: chains(0) })
  survey.add_found("B", Position { northing: chains(159, 58), easting: chains(1, 58) })
  survey.add_lost_by_kind("P", :quarter)
  survey.add_lost_by_kind("S", :section)
  survey.add_lost_by_kind("Q", :quarter)

  plat = survey.restore()  // S from A and B, then P from A and S, and Q from S and B.
  Console.print(format_length(plat.positions["S"].northing))  // 80 ch 80 lk
  Console.print(plat.report())
}
```

A corner may be on one north-south line and one east-west line, once each, so give a long line whole and not in pieces. `add_line` refuses a line that breaks this, has no leg, or has a leg that isn't more than 0, and leaves the survey unchanged.

| Rank | Corner | Method |
|-|-|-|
| 1, the highest | Township | Double proportion, along its two lines |
| 2 | Section, on a boundary line | Single proportion, along that line |
| 3 | Any other section | Double proportion |
| 4 | Quarter | Single proportion, along its line |
| 5 | Sixteenth | Single proportion, along its line |

In each direction that's needed, the control is the first corner along the line that isn't a lost one of the same rank or lower. So a found corner is never passed. Nor is a lost corner that has a method of its own, or a name that was never added, which is then refused. A control's record distance is the sum of the legs to it, and a single proportion runs from its south or west control. The corner is then treated just as if you had given that method. In the report, its working begins with a row for each control that's more than one leg away:

    Record to A          4000 + 4000 = 8000 (80 ch)
    Record to B          4000 + 3800 = 7800 (78 ch)

If the record doesn't settle a corner, restoring or ordering the work fails with the first of these that's true of it. There's no falling back on another method, so **such a corner needs more record, or a method of its own** by `add_lost`.
- "it's on no record line".
- "the record gives it two lines to follow", for a section corner on two boundary lines, or a quarter or sixteenth corner on any two lines.
- "the record has no control north of it", or else south, east or west, where the line ends too soon or is missing.

## Working in feet
The package knows just one foot, at exactly 66 to a chain, and no metres. It doesn't tell a US survey foot from an international one, so convert any other foot yourself.

```stet
import survey/corners { Control, Position, Survey }
import survey/corners/length { chains, format_feet, parse_length }

fn main() {
  var survey = Survey()
  survey.add_found("A", Position { northing: parse_length("0 ft"), easting: parse_length("0 ft") })
  survey.add_found("B", Position { northing: parse_length("8000 ft"), easting: parse_length("16 1/2 ft") })
  survey.add_lost("M", :single(
    Control { corner: "A", record: chains(40) },
    Control { corner: "B", record: chains(80) },
  ))

  plat = survey.restore()
  Console.print(format_feet(plat.positions["M"].northing))  // 2666.67 ft
  Console.print(plat.report_in_feet())
}
```

- `parse_length` reads any number that it reads for links, and then `ft`, `foot` or `feet`, and returns the exact length in links. Feet can't be mixed with chains or links.
- `format_feet` writes two decimals, to the nearest hundredth, and a half goes away from zero. It has no separators, and 0.00 has no minus sign.
- `report_in_feet` has the same corners, rows and order as `report`, with coordinates and lengths in feet. Ratios stay fractions, and the record distances in the table, and the lengths in parentheses after a sum, stay in chains and links.

The report's figures have two decimals. But an examiner has to be able to redo each sum, so a figure that isn't a whole number of hundredths is given exactly, as a mixed number of feet. In the table or as an answer, its two decimals follow:

    Measured length      √(8000.00² + 16.50²) = about 8000.02
    Latitude to corner   8000.00 × (1/3) = 2666 2/3 ≈ 2666.67
    Departure to corner  16.50 × (1/3) = 5.50
    Restored northing    0.00 + (2666 2/3) = 2666 2/3 ≈ 2666.67

## Limits
- **A survey of several townships with most of its corners lost can overflow,** though nothing in it is wrong, and one overflow refuses the whole survey. In trials on blocks of 3 by 3 townships, measured to 0.01 ft, 5 of 40 were refused with 90% of their inner corners lost, and none with 80% or fewer.
- The work of choosing, like the report's rows, grows with the square of a run of lost corners on one line. A grid of 100 by 100 sections with a solid half of its 70,801 corners lost is restored in about 2 s.
- Record distances are taken as cardinal. A double proportion takes each as running due north-south or east-west, so where a record line is off cardinal, give its cardinal equivalent.
- Positions are on a plane, with no correction for curvature. A single proportion puts its corner on the straight line between its controls.
- Near 128 bits, the order of a single proportion's two controls may decide whether it overflows. It never changes the position.

These slips still pass unnoticed. What's proved is about the names, labels and distances that you give, so check those in the report.
- A blunder that leaves the measured figure within 5% of the record length. That allows 4 chains in 80, or 1 link for 1 chain when the other record distance is 40 chains. There's no limit in feet, so on a line of four miles it allows over 1,000 ft.
- Record distances that are wrong but have the right sum, such as 20 and 60 chains given the wrong way round.
- The wrong corner as a control, or a wrong position for one, if the figures, the directions and the labels still fit. A control may be 528 ft to one side for each mile between the pair, and both of a pair may be off to the same side by more.
- A single proportion of your own that runs the wrong way, since its direction isn't judged.
- Wrong labels on controls that lie so far off cardinal that those labels fit best. The right ones are then refused.
- A found corner that's left off its record line, or is on no line. Any proportion may reach past it, and so may a method of your own whose corner and control aren't on one line.
- The wrong kind for a corner, or the wrong class for a line, if the record still settles it.
- Names that look alike for another reason than white space at an end, such as O for 0, an invisible mark or a zero-width character.

## What's proved
Whenever `restore` or `restore_in_order` returns a plat, whether its controls were given or chosen:
- Every lost corner has a position, and no found corner has moved.
- A single-proportion corner divides both the latitude and the departure between its controls in exactly the record ratio.
- A double-proportion corner's northing divides the latitude between its north and south controls in exactly their record ratio, and its easting does the same between its east and west controls.
- A single-proportion corner lies between its controls. A double-proportion corner is south of its north control, north of its south one, and likewise between the other two.
- Each lost corner was restored once, after any of its controls that are lost.
- Any other order that returns a plat gives the same positions, whatever order the corners were added in.
- Each entry in `restorations` has the exact figures for its controls and record distances, and ends at its corner's position.
- `plat.flagged()` has exactly the lost corners that [the four rules](#flags) flag, each once, in the order of work. Any other order that returns a plat flags the same corners. It can't fail, and a flag plays no part in placing or refusing a corner.
- If a corner isn't flagged, its distance from each control is within 5% of the record distance. For a double proportion, that's the difference in northing from its north and south controls, and in easting from the other two.
- If a chosen single proportion isn't flagged, its corner is in its line's direction from each control, to within a tenth.

An order is *valid* if it has each lost corner once, after its lost controls, and nothing else. A survey is *sound* if, for each lost corner:
- if it has a kind, the record settles it, and the sum of the legs to each control fits in a fraction;
- its controls are all in the survey, and none is named twice;
- its record distances are more than 0;
- its two controls are apart, or its north control is north of its south one and its east control is east of its west one;
- its labels fit, if it's a double proportion;
- every figure of its working fits in a fraction.

Then:
- `restore_in_order` returns a plat exactly when the survey is sound and the order is valid. So if one order succeeds, every valid one does.
- When it refuses, the reason is true of the corner that it names, and of the control if it names one. A corner is called mislabeled only if it has no other fault. Beyond that, it isn't proved which of several true reasons is given.
- Of the 24 ways to label four controls, at most one is ever accepted, whatever the record distances.
- `restore` never returns a plat for a survey that isn't sound. If `order_of_work` gives it a valid order, it restores every sound survey and refuses only for a true reason. That the order is valid is only tested.
- Adding a corner is refused exactly when its name is taken, and changes no other corner.

Of record lines and kinds:
- A line is refused exactly when it has no leg, has a leg that isn't more than 0, repeats a corner, or would put a corner on a second north-south line or a second east-west one. The reason is true of the corner that's named, and the survey is unchanged.
- A line that's accepted keeps all of its legs, in both directions, and changes no other line.
- A corner that has a kind gets the method for its rank, and any other lost corner keeps its own.
- A chosen control is the first corner along the line that isn't a lost one of the same rank or lower, and its record distance is exactly the sum of the legs. There's never a found corner between it and the lost one.
- Chosen controls alone never form a cycle.
- Choosing fails only if the record doesn't settle the corner, or the whole sum of the legs to a control overflows. For a corner that isn't settled, the reason is the first true one of [the three](#choosing-controls-from-the-record-lines).
- Two surveys that were given the same corners and lines, in any order and from either end, get the same methods, and their plats have the same positions.

Arithmetic on fractions is proved to be exact, and to report an overflow only when no 128-bit fraction has the answer's value. `chains` is proved to count 100 links to a chain, with the signs that [its entry](#using-it) describes.

The text of a `Problem`, or of a `NotALength`, is proved to be one line with no control character.

Of feet:
- `format_feet` writes the nearest hundredth of a foot, so it's within half a hundredth of the true length, however large that is. The whole text is proved: a half goes away from zero, there are two decimals, and 0.00 has no sign.
- A number that's followed by `ft`, `foot` or `feet` is read as exactly 100/66 as many links, and overflows only if no fraction has that value. A survey sees only those links, so its answers are the same in either unit. Reading the number itself, which is done as it is for links, is only tested.

The proofs rely on the claims of Stet's `big` package and its standard library. They're about calls that end without a panic, so they don't cover running out of memory, or the few explicit panics that mark cases that should be impossible.

## What's only tested
- That `order_of_work` finds a valid order whenever there is one, and otherwise reports a true cycle. It uses Stet's `graph` package, and is compared with a plain recursion on every way for four corners to control each other, and on larger random surveys. `restore` checks the order on every call, so a bad one would cause a refusal and never a wrong position.
- The text of the report, in links and in feet, with the rounding of its measured lengths. A test works random surveys from each of their reports, and checks each table of controls, each sum, each measured length and each `Check:` line.
- Which `Check:` lines a flagged corner has, their order, and the names in them. Random grids with slips, in random orders of work, are compared with a model that reads the lines as they were given.
- That a refusal replaces the same characters as the report, and keeps the others. Every Unicode character is tried.
- The `Record to` rows, and that lost corners of both sorts count in the order that they were added. Random grids are compared with a model that steps along each line and gives every method by hand.
- Reading numbers, reading and writing chains and links, that feet can't be mixed with those, that a very long one is read or refused quickly, the wording of each refusal, and the quoting of names.

Random surveys are also compared with a model that shares nothing with the code or its claims. They have whole and fractional links, and corners that are scattered or on cardinal lines.

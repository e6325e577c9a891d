# corners

A Stet package that restores lost survey corners by single and double proportionate measurement, in exact fractions of a link. Give it the found corners' measured positions, and each lost corner's controls and record distances. It orders the work, and returns each position with its working and a report for the examiner.

Add it to a program with `stet add DIR survey/corners`, where DIR is this folder.

```stet
import survey/corners { Control, Position, Survey }
import survey/corners/length { chains, format_length, parse_length }

fn main() {
  var survey = Survey()
  survey.add_found("SW", Position { northing: chains(0), easting: chains(0) })
  survey.add_found("NW", Position { northing: parse_length("80.25 ch"), easting: chains(0, 30) })
  survey.add_lost("W 1/4", :single(
    Control { corner: "SW", record: chains(40) },
    Control { corner: "NW", record: chains(40) },
  ))

  plat = survey.restore()
  Console.print(format_length(plat.positions["W 1/4"].northing))  // 40 ch 12 1/2 lk
  Console.print(plat.report())
}
```

demo/main.stet also has a double proportion, and a corner that depends on another.

## Using it
Every length is a `Fraction` of links, at 100 to a chain. A position is a northing and an easting on a plane, from any origin.

| Call | What it does |
|-|-|
| `survey.add_found(name, position)` | Adds a corner whose monument was found. |
| `survey.add_lost(name, :single(a, b))` | Adds a corner on the line between two controls. A `Control` is a corner's name, and the record distance between it and the lost corner. It may be lost too. |
| `survey.add_lost(name, :double(Cross { north, south, east, west }))` | Adds a corner that has a control in each direction. |
| `survey.restore()` | Returns a `Plat`, with every corner's `positions` and each lost corner's working in `restorations`. |
| `survey.order_of_work()`, `survey.restore_in_order(names)` | The two halves of `restore`, for working in an order of your own. |
| `plat.report()` | Lists each corner's controls, record and measured lengths, ratios and arithmetic. |
| `chains(40, 12)`, `parse_length("40 ch 12 1/2 lk")`, `format_length(links)` | Make, read and write lengths. `parse_length` also reads decimals, as in `79.96 ch`. |
| `Fraction(1, 3)` | Makes a fraction, which has `plus`, `minus`, `times`, `over` and `is_less_than`. |

A survey that can't be restored fails with a `Problem`, which names the corner and the reason: a cycle, a missing or repeated control, a record distance that isn't positive, controls that coincide or are the wrong way round, or a fraction whose numerator or denominator needs more than 128 bits.

## What's proved
Whenever `restore` or `restore_in_order` returns a plat:
- Every lost corner has a position, and no found corner has moved.
- A single-proportion corner divides both the latitude and the departure between its controls in exactly the record ratio.
- A double-proportion corner's northing divides the latitude between its north and south controls in exactly their record ratio, and its easting does the same between its east and west controls.
- A single-proportion corner lies between its controls. A double-proportion corner is south of its north control, north of its south one, and likewise between the other two.
- Any other order that returns a plat gives the same positions, whatever order the corners were added in.
- Each entry in `restorations` has the exact figures for its controls and record distances, and ends at its corner's position.

Arithmetic on fractions is proved to be exact, and to report an overflow only when no 128-bit fraction has the answer's value. The proofs rely on the claims of Stet's `big` package.

## What's only tested
- That a sound survey isn't refused, that one valid order succeeds whenever another does, and that a refusal gives the right reason. Random surveys are compared with a model whose fractions have no limit.
- Finding an order of work, and finding cycles. That each corner comes after its controls is checked on every call.
- Reading and writing lengths, and the text of the report, whose sums a test reads back and redoes.

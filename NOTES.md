# Notes

## Open questions
- **Record bearings.** The spec gives record distances and no bearings, so double proportion takes each record distance as running due north-south or east-west. Where a record line is off cardinal, the caller has to give its cardinal equivalent.
- **Curvature.** Positions are on a plane, and single proportion puts a corner on the straight line between its controls. No offset to a latitudinal curve is applied.

## Rules that must always hold
1. A restored corner divides the measured distance between its controlling corners in exactly the record ratio.
2. A double-proportion corner takes its latitude from the north and south controls and its departure from the east and west controls, never the reverse.
3. A restored corner lies between its controlling corners, and a found corner is never moved.
4. Restoring the same corners in any valid order gives the same positions.
5. No corner is restored before the corners that control it, and a cycle is reported.
6. A fraction whose parts would overflow is reported, never rounded.
7. The report shows the figures that were really used, so an examiner who works them by hand gets the same position.

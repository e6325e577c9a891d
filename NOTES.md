# Notes

## Rules that must always hold
1. A restored corner lies between its controlling corners, and divides the measured distance between them in exactly the record ratio. A found corner is never moved.
2. A double-proportion corner takes its latitude from the north and south controls and its departure from the east and west controls, never the reverse. Of the 24 ways to label four controls, at most one is ever accepted, and they're never relabeled for the caller.
3. Positions don't depend on which valid order the corners are restored in, on the order of adding lines and corners, or on which end a line starts from.
4. No corner is restored before the corners that control it, and a cycle is reported. Chosen controls alone never form one.
5. A fraction whose parts would overflow is reported, never rounded.
6. The report, in links or in feet, shows the figures that were really used, so an examiner who works them by hand gets the same position.
7. A sound survey, as README.md defines it, is restored in any valid order. The reason given for a refusal is true, and its text is one line with no control character.
8. A flag never moves or refuses a corner. In any valid order of work, a corner is flagged exactly when:
    - a measured figure differs from its record length by more than a twentieth of that length;
    - between the controls of a chosen single proportion, or either pair of a double one, the change to either side is more than a tenth of the gain to the north or east;
    - it has a method of its own, and is on a record line with one of its controls, with a found corner between them; or
    - one of its controls is flagged.
9. A corner with a kind is restored by the method for its rank or is refused, and never falls back on another method. Each of its controls is the nearest corner on its line that may control, at exactly the sum of the legs, so it never reaches past a found corner.
10. A corner is on at most one north-south line and one east-west line, once each. A line that's refused leaves the survey unchanged.
11. A length that's read in feet is exact, at 66 to a chain, and gives the same positions, flags and refusals as that length in links. One that's written in feet is within half a hundredth of a foot of the true one, however large it is.

## Other rules
### The order of work, and which problem is reported
- Lost corners, with methods or kinds, are restored in the order that they were added, except that a corner's lost controls go before it. Those are taken first and then second, or north, south, east and west.
- Only the first problem is reported, so a mislabeled corner hides any fault of a later one.
- Controls are chosen for every corner with a kind, in the order of adding, before the work is ordered. So a corner that the record doesn't settle is reported ahead of a cycle, a fault in your own order or a fault in any corner's working. So is a sum of legs that overflows, even by `order_of_work`, but only if the record gives that corner all of its controls.
- If there are several cycles, one is reported, with just the corners that are on it.
- A corner that controls itself is a cycle, and so are two lost corners on one line whose own methods have them control each other. Give those kinds, or tie each to the found corners, with the record distances added up.
- If an order of work leaves out a lost control, the problem names the first corner that needs it, as if the control came later.
- Overflow is reported if any figure of the working doesn't fit in lowest terms: the record length, the ratio, the measured latitude or departure, the offset or the position.
- A line is refused for having no leg, then for its first leg that isn't more than 0, and then for its first corner that's repeated or is already on such a line. The refusal names the line's first corner, the corner that the leg ends at, or that corner.
- A name on a line that's neither found nor lost is only refused if it's chosen as a control.

### The report, names and lengths
- One figure of a report has no exact form: a single proportion's measured length, when that's irrational. The true length is rounded once, to the nearest hundredth of a link or of a foot. It's marked "about", and plays no part in placing the corner.
- In the report in feet, an operand that two decimals would round is just its exact mixed number, in parentheses. A measured length that's rational, but not in whole hundredths, is written like any other answer, with "≈" and no "about".
- If a control is on both of a corner's lines, and each has a found corner between the two, there's one Check line, which names the found corner on the north-south line.
- In the report and in a refusal's text, a control character, a line or paragraph separator, or a direction override, embedding or isolate becomes U+FFFD. The invisible marks U+061C, U+200E and U+200F aren't replaced: the report leaves them out, and a refusal keeps them.
- The white space that puts a name in quotes is any of Unicode's, such as a tab, a line break or a no-break space. Nothing inside the quotes is escaped.
- A length in text needs its unit: ch, chs, chain or chains, and lk, lks, link or links, or else ft, foot or feet alone. Its numbers may have any number of digits.

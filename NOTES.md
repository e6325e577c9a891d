# Notes

## Rules that must always hold
1. A restored corner divides the measured distance between its controlling corners in exactly the record ratio.
2. A double-proportion corner takes its latitude from the north and south controls and its departure from the east and west controls, never the reverse.
3. A restored corner lies between its controlling corners, and a found corner is never moved.
4. Restoring the same corners in any valid order gives the same positions.
5. No corner is restored before the corners that control it, and a cycle is reported.
6. A fraction whose parts would overflow is reported, never rounded.
7. The report shows the figures that were really used, so an examiner who works them by hand gets the same position.
8. A sound survey, which needs fitting labels too, is restored in any valid order, and the reason given for a refusal is true.
9. Of the 24 ways to label four controls, at most one is ever accepted. Controls are never relabeled for the caller.
10. A corner is flagged exactly when a measured figure differs from its record length by more than a twentieth of that length, and a flag never moves or refuses a corner.

## Other rules
- The first problem fails the whole survey, so there's never a partial plat. So a mislabeled corner hides any fault of a later one. If there are several cycles, one is reported, with just the corners that are on it.
- A corner that controls itself is a cycle, and so are two lost corners on one line that control each other. Tie each of those to the found corners, with the record distances added up.
- If an order of work leaves out a lost control, the problem names the first corner that needs it, as if the control came later.
- Names are compared exactly as they're spelled, and each can be added once. In the report, a line break or other control character in a name becomes U+FFFD.
- The white space that puts a name in quotes is any of Unicode's, such as a tab, a line break or a no-break space. Nothing inside the quotes is escaped.
- Lost corners are restored in the order that they were added, except that a corner's lost controls go before it.
- Overflow is reported if any figure of the working doesn't fit in lowest terms: the record length, the ratio, the measured latitude or departure, the offset or the position.
- A double proportion's measured lengths are the latitude between its north and south controls, and the departure between its east and west ones.
- The report rounds one figure: a single proportion's measured length, when that's irrational. It's given to the nearest hundredth of a link, is marked "about", and plays no part in placing the corner.
- A flag isn't passed on. A corner that's controlled by a flagged one is judged by its own figures.
- A length in text needs its unit: ch, chs, chain or chains, and lk, lks, link or links. Its numbers may have any number of digits.

# Reviews

## 2027-01-07, at 6a2f4dc
**No bug found.** The library was tried from a separate program that added it with `stet add`.

- 4,500 random grids were compared with an independent model in exact fractions. They had all four kinds, some methods of their own, lines from either end, shuffled adding, mixed units, gaps in the record and coordinates up to 10^36 links. The positions, order, flags and refusals agreed, and so did every row of both reports.
- Lengths: about 40 odd texts, halves of a hundredth, both sides of 128 bits, and numbers of a million digits, which took under 0.5 s.
- Size: a line, a chain of dependent corners and a cycle, each of 200,000 corners, and a run of 2,000 lost corners with legs in feet. None took over 6 s, with its reports.
- Names with a line break or a trailing space, an empty survey, and each kind of bad order of work.

### For the owner to decide
README.md or NOTES.md names each of these, but each could hurt a user.

1. **The report in feet doesn't keep to the two decimals that the ticket asks for.** This is the open question in NOTES.md, and it's the usual case. With A at (0, 0), B at (5280.01 ft, 0) and records of 40 ch each, the ticket calls for `0.00 + 2640.01 = 2640.01`. The report has `0.00 + (2640 1/200) = 2640 1/200 ≈ 2640.01`. On blocks of 3 by 3 townships, measured to 0.01 ft and with 30% to 90% of their inner corners lost, 72% to 97% of the restored coordinates were written that way. Rows ran to 300 characters, with answers such as `2126380 352613045889949721/539619269985742100 ≈ 2126380.65`. Should it have two decimals alone, and leave the exact working to the report in links?
2. **An ordinary survey can overflow, and then no corner of it is returned.** Those blocks had records in whole links, and coordinates of up to 2.2 million feet. With 90% of the inner corners lost, 5 of 40 were refused for overflow, or 8 of 40 when measured to 0.001 ft. None was with 80% or fewer lost. The spec calls for the refusal, but the user has nothing to correct. Should the corners that do fit be returned, or the fractions be wider?
3. **A northing and an easting that are exchanged can pass with no flag, even when the record gives the line's direction.** A line runs north from A, 40 ch to a lost quarter corner and 40 ch more to B. With A at (0, 0) and B at (10 ft, 5280 ft), the corner is put half a mile east of A. Should a chosen single proportion be compared with its line's direction?
4. **On a long line, 5% lets a large blunder through.** A boundary has eight legs of 40 ch, and only its ends are found. With the far end typed as 22120 ft for 21120 ft, the seven corners move by 125 to 875 ft, and none is flagged. Should there be a limit in feet too?
5. **A method of your own may pass a found corner that's on its record line, with no warning.** A line runs north through A, Q, S, R and B, 40 ch apart. A is found at (0, 0), Q at (2700 ft, 30 ft) and B at (10560 ft, 0). If S is tied to A and B, it's put at (5280 ft, 0), where Q and B would put it at (5320 ft, 20 ft). Should that be flagged?

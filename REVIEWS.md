# Reviews

The owner has since answered all ten questions below. Corners are now flagged for 3, 5, 6 and 7, and refusals replace the control characters of 10. The rest stay as built, and README.md gives them.

## 2027-01-07, at 6a2f4dc
**No bug found.** The library was tried from a separate program that added it with `stet add`.

- 4,500 random grids were compared with an independent model in exact fractions. They had all four kinds, some methods of their own, lines from either end, shuffled adding, mixed units, gaps in the record and coordinates up to 10^36 links. The positions, order, flags and refusals agreed, and so did every row of both reports.
- Lengths: about 40 odd texts, halves of a hundredth, both sides of 128 bits, and numbers of a million digits, which took under 0.5 s.
- Size: a line, a chain of dependent corners and a cycle, each of 200,000 corners, and a run of 2,000 lost corners with legs in feet. None took over 6 s, with its reports.
- Names with a line break or a trailing space, an empty survey, and each kind of bad order of work.

### For the owner to decide
README.md or NOTES.md names each of these, but each could hurt a user.

1. **The report in feet doesn't keep to the two decimals that the ticket asks for.** This is the open question in NOTES.md, and it's the usual case. With A at (0, 0), B at (5280.01 ft, 0) and records of 40 ch each, the ticket calls for `0.00 + 2640.01 = 2640.01`. The report has `0.00 + (2640 1/200) = 2640 1/200 ≈ 2640.01`. On blocks of 3 by 3 townships, measured to 0.01 ft and with 30% to 90% of their inner corners lost, 72% to 97% of the restored coordinates were written that way. Rows ran to 300 characters, with answers such as `2126380 352613045889949721/539619269985742100 ≈ 2126380.65`. Should it have two decimals alone, and leave the exact working to the report in links?
2. **An ordinary survey can overflow, and then no corner of it is returned.** Those blocks had records in whole links, and coordinates of up to 2.2 million feet. With 90% of the inner corners lost, 5 of 40 were refused for overflow, or 8 of 40 when measured to 0.001 ft. None was with 80% or fewer lost. The spec calls for the refusal, but the user has nothing to correct. Should the corners that do fit be returned, or the fractions be wider?
3. **A northing and an easting that are exchanged can pass with no flag, even when the record gives the line's direction.** A line runs north from A, 40 ch to a lost quarter corner and 40 ch more to B. With A at (0, 0) and B at (10 ft, 5280 ft), the corner is put half a mile east of A. Should a chosen single proportion be compared with its line's direction?
4. **On a long line, 5% lets a large blunder through.** A boundary has eight legs of 40 ch, and only its ends are found. With the far end typed as 22120 ft for 21120 ft, the seven corners move by 125 to 875 ft, and none is flagged. Should there be a limit in feet too?
5. **A method of your own may pass a found corner that's on its record line, with no warning.** A line runs north through A, Q, S, R and B, 40 ch apart. A is found at (0, 0), Q at (2700 ft, 30 ft) and B at (10560 ft, 0). If S is tied to A and B, it's put at (5280 ft, 0), where Q and B would put it at (5320 ft, 20 ft). Should that be flagged?

## 2027-01-07, second review, at 3bf5549
**No bug found.** This looked where the review above didn't, again from a separate program.

- Orders and refusals: 70,000 calls of `restore_in_order` agreed with an independent model. The corners had methods of their own and lay on a small lattice, so there were many ties, in labels and at just 5%. Surveys were restored, added to and restored again, and earlier copies were unaffected.
- The order of work, which isn't proved: on 30,000 random sets of controls it was just the order that NOTES.md gives, or a true cycle. A star, a ladder and a long tail into a cycle, each of 200,000 corners, took a second at most, and so did 100,000 separate cycles.
- Lengths: 1.1 million short texts of digits, signs and units agreed with an independent grammar. Pasted forms, such as `16½ ft`, `16-1/2 ft` and `5 280 ft`, were refused and never misread.
- Fractions: 100,000 with parts at the edges of 64 and 128 bits were read, written and read back exactly. As many sums, differences, products and quotients were exact, or truly overflowed.
- The same line twice, a line in pieces, and names with wide, invisible or control characters.
- README.md's three examples and the demo run, and `stet release` passes.

### For the owner to decide
The five questions above are still open. These are the other gaps that README.md or NOTES.md names, and that could hurt a user. Positions are (northing, easting), in feet.

6. **A flag isn't passed on, so `flagged()` leaves out corners that the blunder moved.** A line runs north, A 80 ch S 80 ch B, and another runs east, W 40 ch Q 40 ch S 80 ch E. A is found at (0, 0), W at (5280, -5280) and E at (5280, 5280), and B is typed as (11560, 0) for (10560, 0). The lost section corner S moves 500 ft and is flagged. The lost quarter corner Q moves 250 ft and isn't. Should a corner that depends on a flagged one be marked too?
7. **A double proportion accepts a control that's a mile off its line.** X has records of 80 ch, and controls at (-5280, 0), (0, 5280) and (0, -5280). Its north control should be at (5280, 0), but the next section corner east, at (5320, 5280), is named. X is put 20 ft too far north, with no flag. Should a control's distance from its line be judged?
8. **A wrong kind or class changes the method with no warning.** A boundary runs north, A 80 ch S 80 ch B, from (0, 0) to (10560, 0). An interior line crosses it, W 80 ch S 80 ch E, from (5280, -5200) to (5280, 5360). The lost section corner S belongs at (5280, 0). If it's called a township corner, or the boundary is called interior, it's put at (5280, 80). Should a township corner that isn't on two boundary lines be flagged?
9. **A found corner that's on no line is ignored with no warning.** A is found at (0, 0), Q at (2700, 30) and B at (5280, 0). If the line is given as A 20 ch H 60 ch B, without Q, the lost sixteenth corner H is put at (1320, 0) and not at (1350, 15). If those two legs are also exchanged, it's put at (3960, 0), still with no flag. Should the report list the found corners that are on no line and control nothing?
10. **Two names can print alike, and a refusal prints a name's control characters.** `A`, and `A` followed by the invisible U+200E, are both `A` in the table of controls. A line break or a terminal escape in a name is replaced in the report, but is left in a refusal's text. Should such names be escaped in both?

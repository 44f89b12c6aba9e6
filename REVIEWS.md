# Reviews

## 2027-01-08, at e6e96fb
**No bug found.**

### What was tried
- **The rules.** The built server agreed with a separately written model of NOTES.md at 925 points in 25 random histories, with late reports, ticks, take-backs and retirements. That covered suspects, pairs, going quiet, offered partners, the drawing's lines, and paged searches by a driver and a mechanic.
- **Odd input.** Names, notes and searches with accents, curly quotes, other scripts, invisible characters and HTML. Lookalike numbers, pasted lists, impossible pages and sorts, and dates from year 0 to 9999.
- **People.** A visitor and each role against the main calls, inviting someone who has already joined, a mechanic demoted with a search open, and one driver's draft on a device that another then signs in to.
- **Two at once, and failures.** Twelve clashing reports, eight spellings of one number, and two managers demoting each other: one won each time. Killing the server while it took reports lost none that it had confirmed. A repair whose reply was lost was saved once, and a search made offline caught up.
- **The page,** in Chromium: the board, the report form, and the trips at a desk's and a phone's width.
- **Size.** With 4,000 units and 100,000 trips, each query took under 0.6 s. The board, with 1,116 suspects and 1,294 pairs, took about 4 s to appear.

### For the owner to decide
Each of these was seen, and follows README.md or NOTES.md as written. The likeliest to hurt is first.

1. **Finding nothing wrong with one unit takes the other off the board.** Tractor 101 shakes with Trailer 5301, and the board lists the pair. A mechanic finds no fault in 5301, and records that as the form says to, with no ticks. The tractor is now the likelier cause, but the board names no suspect, pair or swap. Only its standing, "Had trouble", remains. Should the board keep such a unit?
2. **Co-drivers who differ by a minute have made two trips.** One reports a shake of 102 with 5302. The other reports it a minute later, and picks 5303 by mistake. That makes 102 a suspect. Five good trips, each reported by both a minute apart, then fold it under "Gone quiet", which should take ten. Should reports that close together be one trip?
3. **A trip can land on the wrong side of a repair, even in the right time zone.** README.md warns of other zones, but the hour that repeats when clocks go back does it too. In Chicago, 1:30 AM on 2026-11-01 is taken as the first 1:30, without asking. A trip at the second is then discounted by a repair at the first 1:45.
4. **Punctuation makes a new unit.** "R.12", "R_12", "R/12" and a Cyrillic "Р-12" are all accepted beside R-12. A pull with R-12 and another with R.12 make the tractor a suspect, and units can't be merged.
5. **A number with a space and extra zeros isn't found beside another word.** "R 012" finds R-12's trip, and so does "r012 wet", but "R 012 wet" finds nothing.
6. **A driver's search skips other drivers' names and notes,** though the ticket asked for them in every table. This is the open question in NOTES.md. Nothing hidden got out in these trials.

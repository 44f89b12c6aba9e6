# Reviews

## 2027-01-08, at e6e96fb
**No bug found.**

### What was tried
- **The rules.** The built server agreed with a separately written model of NOTES.md at 925 points in 25 random histories, with late reports, ticks, take-backs and retirements. That covered suspects, pairs, going quiet, offered partners, the drawing's lines, and paged searches by a driver and a mechanic.
- **Odd input.** Names, notes and searches with accents, curly quotes, other scripts, invisible characters and HTML. Lookalike numbers, pasted lists, impossible pages and sorts, and dates from year 0 to 9999.
- **People.** A visitor and each role against the main calls, inviting someone who has already joined, a mechanic demoted with a search open, and one driver's draft on a device that another then signs in to.
- **Two at once, and failures.** Twelve clashing reports, eight spellings of one number, and two managers demoting each other: one won each time. Killing the server while it took reports lost none that it had confirmed. A repair whose reply was lost was saved once, and a search made offline caught up.
- **The page,** in Chromium: the board, the report form, and the trips at a desk's and a phone's width.
- **Size.** With 4,000 units and 100,000 trips, each query took under 0.6 s. The board, with 1,116 suspects and 1,294 pairs, took about 4 s to appear.

### For the owner to decide
Each of these was seen, and follows README.md or NOTES.md as written. The likeliest to hurt is first.

1. **Finding nothing wrong with one unit takes the other off the board.** Tractor 101 shakes with Trailer 5301, and the board lists the pair. A mechanic finds no fault in 5301, and records that as the form says to, with no ticks. The tractor is now the likelier cause, but the board names no suspect, pair or swap. Only its standing, "Had trouble", remains. Should the board keep such a unit?
2. **Co-drivers who differ by a minute have made two trips.** One reports a shake of 102 with 5302. The other reports it a minute later, and picks 5303 by mistake. That makes 102 a suspect. Five good trips, each reported by both a minute apart, then fold it under "Gone quiet", which should take ten. Should reports that close together be one trip?
3. **A trip can land on the wrong side of a repair, even in the right time zone.** README.md warns of other zones, but the hour that repeats when clocks go back does it too. In Chicago, 1:30 AM on 2026-11-01 is taken as the first 1:30, without asking. A trip at the second is then discounted by a repair at the first 1:45.
4. **Punctuation makes a new unit.** "R.12", "R_12", "R/12" and a Cyrillic "Р-12" are all accepted beside R-12. A pull with R-12 and another with R.12 make the tractor a suspect, and units can't be merged.
5. **A number with a space and extra zeros isn't found beside another word.** "R 012" finds R-12's trip, and so does "r012 wet", but "R 012 wet" finds nothing.
6. **A driver's search skips other drivers' names and notes,** though the ticket asked for them in every table. This is the open question in NOTES.md. Nothing hidden got out in these trials.

## 2027-01-08, second review, at 4bc2729
**Two small bugs, both in the search of repairs.** No wrong suspect, leak or lost data was found.

### Bugs
For both, a mechanic in Chicago's time zone has recorded a repair, and the Repairs table shows it as "Nov 4, 2026, 8:15 PM | Tractor 101 | Replaced brake pads | Mo".

1. **A unit's name and another word find no repair.**
   - Input: search Repairs for "Tractor 101 brake". The table on the unit's own screen does the same, and so does a trailer's name.
   - Right answer: that repair. Its row shows all three words. NOTES.md says that every search finds a number "with or without its kind in front", and that a table finds a row that has each of the search's words. "Tractor 101" and "101 brake" each find it, and Trips and Fleet both take a unit's name with another word.
   - What it did: "No results", as if that tractor's brakes had never been worked on.
2. **A repair isn't found by the time that's shown.**
   - Input: search Repairs for "Nov 4, 2026, 8:15 PM", or just "8:15".
   - Right answer: that repair. NOTES.md says "Columns other than the number go by what's shown", and this column is searched, since "Nov 4, 2026" finds it.
   - What it did: "No results".

### What was tried
These are places where the first review didn't look, all with the built server, and the page in Chromium.
- **Forms.** A report's draft through a reload, a second tab, 40 s offline, a lost reply, a change of time zone, a disabled account, and its unit being added or renumbered. A unit retyped after it was picked, a repair with a date but no time, one unit's repair dialog after another's, and two people editing a unit. None saved the wrong thing, or saved twice.
- **Tables.** Searches of Fleet and Repairs, Fleet's sorting, taking back the last page's only trip, and rows that move while a take-back waits to be confirmed.
- **Accounts.** Invitations that were withdrawn, disabled, repeated or used twice, an old reset link after a new password, 1,203 people, Back after signing out, a write from another site, and restarts with other values of ADMIN_EMAIL. An invitation outlasted a mail relay that was down, a kill, and two refused addresses ahead of it.
- **Saved data.** Builds of 5f87269 and 2307ab2 each wrote a history, which today's opened with the same suspects, pairs, standings, trips and repairs. A damaged or missing log, a second server on one folder, an empty folder with DATA_THERE, and going back a release were each refused. A log that was cut short opened up to the cut, with a warning. The release, Docker and out/backup weren't tried.
- **Many at once.** With 100,000 trips, 50 drivers asking for the board and its drawing together all had them within 4 s, and a report sent meanwhile took 12 ms.

### For the owner to decide
Each of these was seen, and none breaks a written rule. The likeliest to hurt is first.

1. **A disabled manager's invitations still work.** A manager invites a second address of their own as a manager, and is then disabled. The link still sets a password, and they're a manager again. Until then, People shows only one more "Invited" row, and not who sent it. Should disabling someone end their open invitations?
2. **A failed roadside repair explains the shake that followed it.** Tractor 101 is a suspect, sets off, and is repaired four hours later with Shake ticked. The driver reports that trip as a shake, with "Still shook after the repair". It's taken as explained, so the board is empty, and the tractor and its trailer are both "Untested". Should a driver be able to say that a symptom came after a repair?
3. **Co-drivers' reports count twice even when their times agree,** except towards going quiet. One pull that both report is "2 bad trips together". A trailer with two such good trips "has had 4 good trips", and is offered for a swap ahead of one that has had three. Should the figures count them once?
4. **A name can't be corrected once its owner has joined.** Neither People nor Your account offers it, and a second invitation is refused. So a misspelled driver has to be searched for by the misspelling, and every manager added by ADMIN_EMAIL stays "Fleet manager".
5. **Short numbers with spaces between them become one unit.** Typing "631 632 633" under Add units lists one trailer with that number, and it can't be deleted. Commas, semicolons, tabs and new lines all split the list.
6. **With a symptom chosen, the drawing calls other trouble good.** Under Shake, the line for a trip that pulled has the title "1 good trip", though the key rightly says "Trips without it".

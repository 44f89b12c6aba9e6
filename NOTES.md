# Notes

## Open questions
None.

## Rules that always hold
- Once someone stops being an active manager, no invitation that's on record as theirs can be accepted.
- Only a mechanic can record a repair or take one back. A manager can't.
- A trip that set off before a unit's repair never counts for that unit, however late it's reported.
- A unit is a suspect for a symptom exactly when that same symptom weighs on it with two different
  partners. No number of bad trips with one partner is enough.
- A repair lifts from another unit only the symptoms that it ticks, on their trips together in the 60 days
  before it. Taking it back leaves everything as if it had never been recorded.
- Going quiet clears nobody, and changes no standing. Whatever is quiet is still on the board, and
  nothing is folded away while that symptom weighs on the latest trip of one of its units in service.
- Everything that an older release saved still opens, with the same suspects, pairs and standings. Its
  repairs have no ticks.
- A suggested partner is trouble-free: some trip counts for it, and none that counts had any symptom.
  It's also in service, and of the other kind. One is offered whenever the fleet has one.
- While a bad trip counts for two units in service, the board names one as a suspect or lists the pair.
- A repair with no ticks never takes another unit in service off the board.
- Every trip joins one tractor and one trailer of the fleet, and every repair is of a unit in the fleet.
- No new report puts a unit with two different partners at the same moment, whoever reported the other
  trip, and even if two are sent at once. Such trips that an older release saved stay, and count.
- Nobody reports a trip or records a repair in someone else's name, or dates one in the future.
- A trip or a repair is never rewritten. Only its driver or a manager can take a trip back.
- Only mechanics and managers change the list of units. A unit is never deleted, and never changes kind.
- A unit can't be added or renumbered under another spelling of a number that its kind already has.
- A driver can't find out who drove someone else's trip, or read their note, even by searching.
- A search of trips finds every trip that its units alone would find. Each trip that's found is listed
  once, on one page, however many places its words are in.
- A trip or a repair is saved with the units, time and symptoms that were sent, and a note belongs to
  its trip's driver.

| | Visitor | Driver | Mechanic | Manager |
|-|-|-|-|-|
| See the board, the units, their trips and their repairs | no | yes | yes | yes |
| Report a trip that they drove, and take it back | no | yes | yes | yes |
| See and search who drove a trip, and their note | no | their own | yes | yes |
| See suggested swaps | no | no | yes | yes |
| Add, edit and retire units | no | no | yes | yes |
| Record a repair, or take one back | no | no | yes | no |
| Take back someone else's trip | no | no | no | yes |
| Invite people, give roles and disable accounts | no | no | no | yes |

## Other rules
- Nobody joins without an invitation, since a stranger's reports could make any unit a suspect.
- An invitation is on record as being from whoever last sent it. Changing the invited person's role, or
  their asking for another link, doesn't send it. When it's withdrawn with its manager, the person goes
  from People, even if it had expired or they'd been disabled, and their address can be invited again.
- Drivers pick units from the fleet's list, so that a mistyped number can't pass for a second partner.
- Two tractors can't share a number, and nor can two trailers. Case, spaces and dashes make no difference,
  and nor do invisible characters or full-width forms. Once those are left out, nor do the leading zeros
  of a run of digits, in any script. So "r0012" is R-12, but "1-02" is 102, and "R0" isn't R. A number is
  shown as it was typed. If an older release let in two spellings, both stay and count as two partners,
  but one has to be renumbered before either's description can change.
- Up to 1,000 numbers can be added at once. If there are more, or any is refused, none is added. A unit
  that's listed by mistake can be renumbered or retired, but not merged or deleted.
- Every search finds a whole number by any of those spellings, with or without its kind in front. It
  finds a part of one too, but only with the zeros that it has, so "01" finds 5301 and not 12.
- A table's search also finds a row that has each of its words, in any column that's searched. Each word
  is then taken by itself, so "r012 reefer" finds R-12, and "r 012 reefer" doesn't. Columns other than
  the number go by what's shown, so a repair is found by its date and time in that device's time zone.
  The trip log refuses a search of over about 500 bytes.
- In a table of trips or of repairs, the whole word "tractor" or "trailer" matches a unit of that kind,
  even by itself. A part of it doesn't, so "trailer rail" finds only the repairs that mention a rail.
- A table of trips finds each word in either unit, the driver's name or the note, in any order. In a name
  or a note it can be any part of the text. Case and accents make no difference there, but dashes and
  leading zeros do. A disabled driver's name is still found. "Someone else" isn't a name, and finds nothing.
- The line under the Trips heading says what can be searched, and tells a driver that names and notes are
  only searched on their own trips.
- The time that a trip set off has no default, since "now" would put a late report after a repair.
- Times are typed and shown in the device's time zone, which each form names. A report has no zone of
  its own.
- A repair ticks each symptom whose cause was found in that unit and fixed. Nothing is ticked at first,
  and nothing has to be. Every list of repairs shows the ticks, but its search doesn't look at them.
- A repair discounts every symptom of its own unit's earlier trips, whatever it ticks.
- A repair explains a trip's symptom if it's of either unit on that trip, ticks that symptom, and was
  finished after the trip set off, by 60 days of 24 hours at most. The order of entry, other repairs in
  between and retirement make no difference.
- A trip's symptom weighs on each of its units, unless it's explained or that unit has been repaired since.
  Tallies and figures go by the symptoms that weigh. A bad trip whose symptoms are all explained doesn't
  count for either unit, as good or as bad.
- Of the reports that a figure counts, those with the same pair and set-off time are one trip, which has
  a symptom if any of them does. That goes for the board, the choice of a swap's partner, Fleet and a
  unit's screen. A table of trips lists and totals every report.
- The trip log shows and filters symptoms as they were reported. It and the driver's receipt say which are
  explained, and by which unit's repair. If both units' repairs explain one, both are named.
- A trip goes by when it set off, so it's earlier than a repair that was made halfway through it. One that
  set off at the very moment a repair was finished isn't earlier, so it counts. But trips are typed to the
  minute, so one in the same minute as a repair of "just now" is earlier.
- Neither good trips nor time clear a suspect, since these faults come and go. A mechanic who finds
  nothing wrong records that inspection as a repair, with no ticks.
- A unit is quiet for a symptom once it has made 10 trips without it, which count for it, and set off after
  the last trip on which that symptom weighs on it. Reports with the same set-off time are one trip here,
  which had the symptom if any of them says so. A trip on which the symptom is explained isn't one of the
  10, and doesn't restart them. A pair is quiet when each of its units in service is.
- On the board, quiet suspects, pairs and units to check are in a fold headed "Gone quiet" at the foot of
  their card, in full and in the usual order. It starts closed, and is absent when empty. A unit's own
  screen folds nothing, and says which of its suspicions and pairs are quiet.
- A unit in service is under "Still to check" for a symptom when that weighs on it from a trip whose
  partner has been repaired since, even if that partner is now retired. It isn't while it's a suspect for
  that symptom, or those two are listed as a pair for it. An entry has the unit, the symptom, the partner
  and the latest such trip's date, with the latest first. The card is only on the board, where everyone
  sees it, and is absent when empty. It changes no standing, swap or drawing.
- The evidence points at both when a trip with a symptom still counts for both of its units, and either
  neither is a suspect for that symptom, or both are. A swap is suggested even if both are.
- A unit whose partner has taken the blame isn't trouble-free again until its own repair, or until
  repairs explain every symptom that weighs on it.
- Managers are trusted to take back false reports, and to retire and renumber units, though that can take
  a suspect off the board.
- The same person can't report the same pair with the same time twice, but a co-driver can report it too.
- A report that would give a unit a second partner is refused with the name of the pair on record, or of
  the first reported if there are two. The words are the same whoever drove. Where an older release saved
  a unit with two partners at once, neither pair can be reported again until the other is taken back.
- A retired unit isn't called a suspect or undecided, or put in a swap, but its trips still count for its
  partners. A trip that set off before it was retired can still be reported. A pair that points at both
  stays on the board until both are retired.
- A repair with no time is taken to have been finished just now. Any mechanic can take any repair back.
- A swap offers each of its two units the trouble-free partner with the most good trips. A partner is
  offered to two units only when there aren't enough to go around, and the latest pair has first pick.
  Quiet pairs pick after all the others. A unit that's in several pairs is offered the same partner in each.
- If one unit of such a pair has since run with other partners, and never with the symptom, the other's
  run is suggested first. If both have, or neither, the tractor's is. A report on which that symptom is
  explained shows nothing either way.
- The board draws the trips of suspects and undecided pairs, or the whole fleet's if there are none or
  that's asked for. It covers the chosen period, and any older trip that a suspect or such a pair rests on.
  It chooses as if quiet suspects and pairs weren't listed, but marks their units if it draws them anyway.
  So a quiet suspect's trips in the period are still drawn while it's in a pair that isn't quiet.
- A pair has one line for its bad trips and one for its good ones. Each counts a trip once, and a trip that
  co-drivers disagree about is on both. A line is dashed at a unit's end if none of its trips counts for
  that unit. A bad line also is if none of the symptoms that it's drawn for weighs on that unit.
- The drawing has at most 150 lines, and says how many it left out. Those that a suspect or an undecided
  pair rests on come first, then other bad ones, and then good ones, each with the most recent first.
  If there's too much evidence to fit, a suspect may be drawn without all of its own.

# Notes

## Open questions
None.

## Rules that always hold

### Who may do what
| | Visitor | Driver | Mechanic | Manager |
|-|-|-|-|-|
| See the board, the units, their trips and their repairs | no | yes | yes | yes |
| Report a trip that they drove, and take it back | no | yes | yes | yes |
| See and search who drove a trip, and their note | no | their own | yes | yes |
| See suggested swaps | no | no | yes | yes |
| Add, edit and retire units | no | no | yes | yes |
| Record a repair, or take anyone's back | no | no | yes | no |
| Take back someone else's trip | no | no | no | yes |
| Invite people, give roles and disable accounts | no | no | no | yes |

- Nobody joins without an invitation, since a stranger's reports could make any unit a suspect. Once
  someone stops being an active manager, no invitation that's on record as theirs can be accepted.
- A driver can't find out who drove someone else's trip, or read their note, even by searching.

### What's saved
- A trip or a repair is saved with the units, time and symptoms that were sent, in its sender's name. It's
  never dated in the future, and never rewritten. A note belongs to its trip's driver.
- Every trip joins one tractor and one trailer of the fleet, and every repair is of a unit in the fleet.
- No new report puts a unit with two different partners at the same moment, whoever reported the other
  trip, and even if two are sent at once.
- A unit is never deleted, and never changes kind. It can't be added or renumbered under another spelling
  of a number that its kind already has.
- Everything that an older release saved still opens, with the same suspects, pairs and standings. Its
  trips count even if they give a unit two partners at once, and its repairs have no ticks.

### What the evidence shows
- A repair discounts, for its own unit, every trip that set off before it was finished, whatever it ticks
  and however late the trip is reported.
- A repair explains a trip's symptom if it's of either unit on that trip, ticks that symptom, and was
  finished after the trip set off, by 60 days of 24 hours at most. The order of entry, other repairs in
  between and retirement make no difference. That's all that it lifts from another unit, so one with no
  ticks never takes another unit in service off the board. Taking a repair back leaves everything as if it
  had never been recorded.
- A unit is a suspect for a symptom exactly when that same symptom weighs on it with two different
  partners. No number of bad trips with one partner is enough. Neither good trips nor time clear a suspect,
  since these faults come and go.
- While a bad trip counts for two units in service, the board names one as a suspect or lists the pair.
- A suggested partner is in service, of the other kind, and trouble-free: some trip counts for it, and none
  that counts had any symptom. One is offered whenever the fleet has one.
- A unit is quiet for a symptom once it has made 10 trips without it, which count for it, and set off after
  the last trip on which that symptom weighs on it. Reports with the same set-off time are one trip here,
  whatever their pair, and it had the symptom if any of them says so. A trip on which the symptom is
  explained isn't one of the 10, and doesn't restart them. A pair is quiet when each of its units in service
  is. Going quiet clears nobody and changes no standing. Whatever is quiet is still on the board, and nothing
  is folded away while that symptom weighs on the latest trip of one of its units in service.

## Other rules

### People
- An invitation is on record as being from whoever last sent it. Changing the invited person's role, or
  their asking for another link, doesn't send it. When it's withdrawn with its manager, the person goes
  from People, even if it had expired or they'd been disabled, and their address can be invited again.
- Managers are trusted to take back false reports, and to retire and renumber units, though that can take
  a suspect off the board.

### Units
- Two numbers are the same if they differ only in case, spaces, dashes, invisible characters or full-width
  forms. Once those are left out, the leading zeros of a run of digits make no difference either, in any
  script. So "r0012" is R-12, but "1-02" is 102, and "R0" isn't R. A number is shown as it was typed. If an
  older release let in two spellings, both stay and count as two partners, but one has to be renumbered
  before either's description can change.
- Up to 1,000 numbers can be added at once. If there are more, or any is refused, none is added.
- A retired unit isn't called a suspect or undecided, or put in a swap, but its trips still count for its
  partners. A trip that set off before it was retired can still be reported.

### Reports and repairs
- Drivers pick units from the fleet's list, so that a mistyped number can't pass for a second partner.
- The time that a trip set off has no default, since "now" would put a late report after a repair.
- A trip goes by when it set off, so it's earlier than a repair that was made halfway through it. One that
  set off at the very moment a repair was finished isn't earlier, so it counts. But trips are typed to the
  minute, so one in the same minute as a repair of "just now" is earlier.
- A report that would give a unit a second partner is refused with the name of the pair on record, or of
  the first reported if there are two. The words are the same whoever drove. Where an older release saved
  a unit with two partners at once, neither pair can be reported again until the other is taken back.
- Of the reports that a figure or a line counts, those with the same pair and set-off time are one trip,
  which has a symptom if any of them does. Figures go by the symptoms that weigh. A table of trips has a
  row for each report, and shows and filters its symptoms as they were reported.
- A repair's form starts with nothing ticked, and nothing has to be. A mechanic who finds nothing wrong
  records that inspection as a repair with no ticks. Every list of repairs shows the ticks.

### Searching
- A search finds a unit by its whole number in any spelling, with or without its kind in front, or by a
  part of the number with just the zeros that it has. So "01" finds 5301, and not 12. A table also finds a
  row that has each of the search's words, in any order. Each word is then taken by itself, so "r012 reefer"
  finds R-12, and "r 012 reefer" doesn't. A word matches a unit's number in the same way, or its kind if it's
  the whole word "tractor" or "trailer", so "trailer rail" finds only the repairs that mention a rail.
  Otherwise it has to be a part of the text below, where case and accents make no difference, but dashes and
  leading zeros do.
  - Fleet has the number, kind, description and standing.
  - A table of repairs has the number, work and mechanic, and the date and time as that device shows them.
    It doesn't search the ticks.
  - In those two, a word is also tried without its thousands' marks, and with a point for any other comma.
    So "5,301" finds 5301, and "2,5" finds 2.5.
  - A table of trips has the driver's name and note, if this person may see them, and the line under the
    Trips heading says whose those are. A disabled driver's name is still found, and "Someone else" finds
    nothing. Each trip that's found is listed once, on one page. A search of over about 500 bytes is refused.

### The board
- Quiet suspects, pairs and units to check are in a fold headed "Gone quiet" at the foot of their card, in
  full and in the usual order. It starts closed, and is absent when empty. A unit's own screen folds nothing,
  and says which of its suspicions and pairs are quiet.
- "Still to check" lists the latest trip first, and keeps a unit whose repaired partner is now retired. The
  card is only on the board, where everyone sees it, and is absent when empty.
- A unit whose partner has taken the blame isn't trouble-free again until its own repair, or until
  repairs explain every symptom that weighs on it.
- A swap offers each of its two units the trouble-free partner with the most good trips, even if both are
  suspects. A partner is offered to two units only when there aren't enough to go around. The latest pair
  has first pick, and quiet pairs pick after all the others. A unit that's in several pairs is offered the
  same partner in each.
- If one unit of a pair has since run with other partners, and never with the symptom, the other's run is
  suggested first. If both have, or neither, the tractor's is. A report on which that symptom is explained
  shows nothing either way.

### The drawing
- The board draws the trips of suspects and undecided pairs, or the whole fleet's if there are none or
  that's asked for. It covers the chosen period, and any older trip that a suspect or such a pair rests on.
  It chooses as if quiet suspects and pairs weren't listed, but marks their units if it draws them anyway.
  So a quiet suspect's trips in the period are still drawn while it's in a pair that isn't quiet.
- A pair has one line for its bad trips and one for its good ones, and a trip that co-drivers disagree about
  is on both. A line is dashed at a unit's end if none of its trips counts for that unit. A bad line also is
  if none of the symptoms that it's drawn for weighs on that unit.
- The drawing has at most 150 lines, and says how many it left out. Those that a suspect or an undecided
  pair rests on come first, then other bad ones, and then good ones, each with the most recent first.
  If there's too much evidence to fit, a suspect may be drawn without all of its own.

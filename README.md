# Tractor or Trailer

Drivers report how each pairing of tractor and trailer behaved, and the app shows which unit a shake, a sideways pull or flickering lights follow around. Its board names the suspects for each symptom, and draws the two columns of units joined by their good and bad trips. Where the evidence points at both units of a pair, mechanics get a suggested swap with a trouble-free partner. A repair gives a unit a fresh start, and if the mechanic ticks a symptom whose cause they found, that stops weighing on the unit's partners of the 60 days before. If it's left unexplained, the partner is listed under "Still to check". A unit or a pair that has since made 10 trips without its symptom folds away under "Gone quiet", but isn't cleared.

    ADMIN_EMAIL=you@example.com ADMIN_PASSWORD=a-long-password stet run --watch

That needs Node 22.15 or later. Open http://127.0.0.1:8081 and sign in with those details, as the fleet's manager. List the units under Fleet, and invite drivers and mechanics under People. `stet run` prints each invitation's link in place of mailing it. A manager can't record repairs, and can demote or disable any other manager.

Disabling a manager, or giving them another role, withdraws every unaccepted invitation that they were the last to send, whatever its role. Restoring the manager doesn't bring those back. That has two limits, so look through People afterwards. Anyone who has already accepted stays. So does an invitation that was sent before the server began to record senders, unless it has been sent again since.

A unit sets off with one partner at a time, so a report that gives it another at the same moment is refused. To correct a report, take it back first. That check has limits. Co-drivers' reports with the same pair and time count as one trip, but reports a minute apart are two, and can make a suspect. A driver who pulls two trailers reports the front one, and mentions the other in the note.

A table of trips can be searched by units' numbers, drivers' names and notes. A driver can't see anyone else's name or note, so finds others' trips only by their units. A table of repairs can be searched by units' names, the work, the mechanic, and the date and time as they're shown.

Times go by the device's time zone, which the form names. A driver who set off in another zone has to convert, or the trip may land on the wrong side of a repair.

NOTES.md has the rules, and who may do what.

## What's proved, and what's only tested
Run `stet prove --thorough` and `stet test --thorough --scripts`.

The proofs are about what the server saves and what it answers. They use these words, which src/definitions.stet defines.
- A trip's symptom is *explained* if a repair of either unit ticks it, and was finished after the trip set off, by 60 days at most.
- A trip *counts* for a unit that was on it, unless it set off before one of that unit's own repairs, or it was bad and all its symptoms are explained.
- The unexplained symptoms of a trip that counts *weigh* on that unit.
- A unit is a *suspect* if one symptom weighs on it with two different partners.
- The evidence *points at both* units of a pair if a symptom of a trip together weighs on both, and either neither is a suspect for it or both are.
- A unit in service is *still to check* if a symptom weighs on it from a trip whose partner has been repaired since, unless it's a suspect for that symptom or the evidence points at both of them for it.

| Proved | Only tested |
|-|-|
| The board names exactly the suspects that are in service. A unit's own screen and a pair's "Both are suspects" agree with it | That each is named once, their order, and the partners and figures beside each name \* |
| A unit whose bad trips all set off before its repair isn't a suspect. More trips never clear a suspect. Another unit's repair lifts only the symptoms that it ticks, on their trips together in the 60 days before | That the screens are as before once a repair is taken back |
| A driver's receipt and the trip log say exactly which of a trip's units have been repaired since, and which unit's repair explains which symptom | |
| A suspect is quiet exactly when it has made 10 or more trips that count, without its symptom, since that last weighed on it. Reports with the same time are one trip, and none of them may have the symptom. A pair is quiet exactly when each of its units in service is. So nothing is quiet while its symptom weighs on the latest trip of one of its units in service. Being quiet takes nothing off a list, and changes no standing | That the page folds or marks just those. That quiet pairs pick partners last, and which trips the drawing then chooses \* |
| The board lists exactly the pairs where the evidence points at both, unless both are retired. A unit's screen has exactly those that it's in. So while a bad trip counts for two units in service, one is named or the pair is listed | That each is listed once, their order, and each one's count and date \* |
| The board lists exactly the units that are still to check, each with its symptom, its partner and the time of the latest such trip. One is quiet by the same rule as a suspect. A repair with no ticks never takes another unit in service off the board: whatever symptom it was listed for, it's still a suspect, in a pair or to check for that | That each is listed once, and their order \*. That the page shows them, and folds the quiet ones |
| The fleet's table has every unit. There and on its own screen, each has the one standing that fits it, such as Suspect or Trouble-free | The counts of trips and partners beside it \* |
| Mechanics and managers get a suggested swap for each unit in service of each listed pair, and drivers get none. The new partner is in service, is of the other kind, and has trips that count, none with a symptom. One is offered whenever the fleet has one | Which of those partners is chosen, its count of good trips, and which unit is sent out first \* |
| A report adds one trip with the units, time and symptoms that were sent, and saves its note as the sender's. It's refused exactly when it isn't of a listed tractor and trailer, either had been retired by then, it's in the future, the sender has already reported that pair at that time, or a saved trip has either unit with another partner at that time | That the form sends what was typed, by the device's clock, and what a refusal says |
| Recording a repair adds just that repair, with the unit, work, ticks and time that were sent, or else the present time. It's accepted exactly when it's from a mechanic, of a listed unit, and not in the future | The same, for the repair form, and that the lists of repairs show the ticks |
| Only a mechanic can record a repair or take one back. Only its driver or a manager can take a trip back. Those people always can, and that removes no other trip or repair | |
| A driver can't change the units. Editing a unit changes only its number and description, and retiring or returning one changes only whether it's in service | That mechanics and managers can add, edit and retire units, that a unit gets the details that were typed, and all that's done to accounts and roles |
| No trip or repair is recorded in someone else's name, dated in the future or rewritten. No unit is deleted, and there's a limit on how many are added at once. Each trip joins a tractor and a trailer of the fleet, and its note belongs to its driver. No new trip gives a unit a second partner at the same moment | That the limit is 1,000, and that each of these rules refuses a change that breaks it |
| A table of trips lists only those that belong in it, pass the filter and match the search. A trip matches if each word is in one of its units, or in a name or note that this person may see, or if the whole search is one unit's number. So names and notes only add to what units alone would find. When the total fits on one page, every such trip is listed | That the total is right, that each trip is listed once, their order, and that none is lost when there are several pages \*. That only an overlong search is refused. How a word is compared with a number, a name or a note, including spellings, case and accents. That a disabled driver keeps their name |
| Each row there has a saved trip's units, time and symptoms, and its driver's name and note. A driver gets no name or note on someone else's trip, and changing one changes nothing in that answer, not even what a search finds. The server opens notes for these tables alone | That no answer depends on *who* drove, and that no other answer gives a name away |

\* Compared with a slow model on generated histories (src/model.tests), as are the drawing's lines. That co-drivers' reports count as one trip in those figures is only tested too (src/co_drivers.tests). The model searches the log as a driver, and src/trip_search.tests has examples for mechanics and managers.

**Checked at each change, and not proved:** two units of one kind aren't given the same number, and only a manager sets someone else's name. At each change by a manager, every open invitation on record has to be from an active manager. That its sender is recorded, and that just the right ones are withdrawn, is only tested (src/invitations.tests). Which spellings are the same number is only tested, and so is that rows from before these rules still open and count, and that old repairs have no ticks (src/old_data.tests).

**Where the proofs stop.**
- The drawing and the whole page, with its searches of Fleet and Repairs, are only tested, and so are lost replies, races and crashes.
- For receipts, tables of trips and the fleet's table, it's proved which unit is meant. That it's shown with the right number is only tested.
- Text is checked before the proved code runs. So a report is also refused if its note is over 500 characters, and a repair if what was done is blank or over 500.
- The proofs say nothing of a call that panics, or of how long a reply takes. They trust Stet's store, and that sign-in found the right person.

The board reads every trip each time it's shown. With 700 units, its queries each took about 60 ms for 20,000 trips, and up to 0.4 s for 100,000 (test/big_fleet.mjs). For each reported symptom it also goes through the partner's repairs that tick it. The board and the list of repairs aren't paged, so 5,000 undecided pairs make a reply of about 3 MB, and 10,000 long repairs about 6 MB.

A search of trips reads the name and note of each trip in its scope that its units don't already match. For 100,000 trips that took about 0.2 s with short notes, and up to 2 s when every note had 500 characters, many of them accented.

## Reading the code
Start with src/state.stet for the data and its rules, and src/access.stet for who may do what. src/definitions.stet defines the terms for the claims. src/evidence.stet judges one unit, src/findings.stet the whole fleet, src/swaps.stet plans the swaps, and src/to_check.stet lists the units that are still to check. src/board.stet serves those findings, src/pairings.stet feeds the drawing, and src/privacy.stet proves that the trip log keeps its secrets. share/numbering.stet compares units' numbers, for the fleet's list and for every search. The page is in site/src/, where table_search.stet has the search of Fleet and Repairs.

The page uses Stet's look, data tables, comboboxes, dialogs, menus, tabs, toasts and icons, and the browser's own `details` for the folds. Stet has no part for charts, so the drawing is our own SVG. We left extra/zoomable, since the drawing fits a phone's width and scrolls with the page, and tooltips, since a plain title only repeats what a label already says. The drawing's symptom filter is the look's `segmented` and not tabs, since it's one of three filters on the same picture.

## Putting it online
Stet's pages are experimental, and `stet doc KNOWN.pages` lists their known bugs.

For a hosting service, run `stet release --verify --target x86_64-linux-gnu` and then `stet deploy docker`, which adds a Dockerfile and out/backup. Ship everything in out/, and give it these settings. `stet doc DEPLOY BACKUPS` has the rest.
- HOST=0.0.0.0 serves other machines, and PORT is 8080 by default. HOSTS lists the names that people call it by, separated by commas, such as notes.example.com or a router's nas.lan or nas.fritz.box. The server refuses any other, apart from an address or a local name such as localhost.
- STET_BEHIND_PROXY=https says that a proxy in front of it handles TLS. With no proxy, as on a local network, set it to `none`. Passwords and cookies then travel unencrypted.
- DATA is the folder that it saves in, which has to be on a disk that lasts. After the first start, set DATA_THERE=1, so that it won't start empty if that disk is missing. Back it up with `out/backup --from FOLDER --to NEW_FOLDER`, and never with cp.
- ADMIN_EMAIL and ADMIN_PASSWORD add a manager. Use an address that's yours, since its mail can reset the password. If no manager can sign in, a new address adds another.
- SMTP is the mail relay's HOST:PORT, and SMTP_LOGIN is user:password@HOST if it needs a login. MAIL_FROM is the sender's address, and SITE_URL is where a mail's links lead.

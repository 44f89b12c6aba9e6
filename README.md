# Tractor or Trailer

This is a web app for a long-haul fleet that swaps its tractors and trailers all the time. When a rig shakes, pulls sideways or has flickering lights, it's hard to tell which of the two units is at fault. Drivers report how each trip went, and the app's board shows which unit the trouble follows. Mechanics use that to decide what to repair, and managers invite everyone.

## Try it
You need Stet, and Node 22.15 or later. Start the server in this folder:

    ADMIN_EMAIL=you@example.com ADMIN_PASSWORD=a-long-password stet run --watch

It saves to the folder data/, and prints its mail in place of sending it. This example takes an empty fleet to its first suspect, and then repairs that.

1. Open http://127.0.0.1:8081, and sign in as `you@example.com` with `a-long-password`. You're the fleet's manager.
2. Under **Fleet**, press **Add units**. Choose **Tractors**, type `101, 102` as the numbers, and press **Add**. Add the trailer `5301` in the same way.
3. Under **Report**, enter tractor `101`, trailer `5301`, and 8:00 AM yesterday. Tick **Shake**, and press **Send report**. The **Board** now asks "Tractor 101 or Trailer 5301?", since one trip can't tell them apart.
4. Report a shake of tractor `102` with trailer `5301`, at 2:00 PM yesterday. The board now names Trailer 5301 as a suspect, and says "It shook with tractors 101 and 102, on 2 of 2 trips."
5. Only a mechanic can record a repair, so invite one. Under **People**, press **Invite someone**, enter `Mo` and `mo@example.com`, choose the role **mechanic**, and press **Invite**.
6. Open the link that the server prints, and set the password `another-password`. Press **Sign in with it**, and sign in as `mo@example.com`.
7. On the board, press **Repair** beside Trailer 5301. Type `Replaced a bent rim`, tick **Shake**, and press **Record repair**. The board has no suspects again. The tick says that the cause was found, so the shakes aren't held against the two tractors either.

## How it decides
A *unit* is a tractor or a trailer, and its *partner* is the other unit on a trip. A unit is *in service* until it's retired.

- A trip's symptom is *explained* if a repair of either unit ticks it, and was finished after the trip set off, by 60 days at most.
- A trip *counts* for each of its units, unless it was bad and all its symptoms are explained. It doesn't count for a unit if it set off before one of that unit's own repairs. The unexplained symptoms of a trip that counts *weigh* on that unit.
- A unit is a *suspect* once the same symptom weighs on it with two different partners.
- The evidence *points at both* units of a pair if a symptom of a trip together weighs on both, and either neither is a suspect for it or both are. Mechanics and managers are then shown a *swap*, which sends each out with a trouble-free partner.
- A unit in service is *still to check* if a symptom weighs on it from a trip whose partner has been repaired since. It isn't while it's a suspect for that symptom, or the evidence points at both of them for it.
- A unit has *gone quiet* once it has made 10 trips that count, without its symptom, since that last weighed on it. Reports with the same time are one trip here, and none of them may have the symptom. The board folds a quiet unit away, but doesn't clear it.

NOTES.md has the finer rules, and says who may do what.

## What's proved
Stet's prover shows that the server does these things for every possible input. To check them, run `stet prove --thorough`.

**The board**
- The board names exactly the suspects that are in service. A unit's own screen agrees with it, and so does a pair's "Both are suspects".
- It lists exactly the pairs where the evidence points at both, unless both are retired, and a unit's screen has exactly those that it's in. So while a bad trip counts for two units in service, one is named or the pair is listed.
- It lists exactly the units that are still to check, each with its symptom, its partner and the time of the latest such trip.
- A suspect or a unit to check is marked as quiet exactly when it has gone quiet, and a pair exactly when each of its units in service has. So nothing is quiet while its symptom weighs on the latest trip of one of its units in service. Being quiet takes nothing off a list, and changes no standing.
- Fleet has every unit. There and on its own screen, each has the one standing that fits it, such as Suspect or Trouble-free.
- Mechanics and managers get a swap for each unit in service of each listed pair, and drivers get none. The new partner is in service, is of the other kind, and has trips that count, none with a symptom. One is offered whenever the fleet has one.

**What a repair does**
- A unit whose bad trips all set off before its repair isn't a suspect. More trips never clear a suspect.
- Another unit's repair lifts only the symptoms that it ticks, on their trips together in the 60 days before. One with no ticks never takes another unit in service off the board, for any symptom.
- A driver's receipt and the tables of trips say exactly which of a trip's units have been repaired since, and which unit's repair explains which symptom.

**What's saved**
- A report adds one trip with the units, time and symptoms that were sent, and saves its note as the sender's.
- A report is refused if it isn't of a listed tractor and trailer, if either had been retired by then, or if it's in the future. It's also refused if the sender has already reported that pair at that time, or a saved trip has either unit with another partner at that time. Any other is accepted, however late.
- Recording a repair adds just that repair, with the unit, work, ticks and time that were sent, or else the present time. It's accepted exactly when it's from a mechanic, of a listed unit, and not in the future.
- Only a mechanic can take a repair back, and only its driver or a manager can take a trip back. Those people always can, and that removes no other trip or repair.
- No trip or repair is recorded in someone else's name, dated in the future or rewritten. Each trip joins a tractor and a trailer of the fleet, and its note belongs to its driver. No new trip gives a unit a second partner at the same moment.
- A driver can't change the units. No unit is deleted, and there's a limit on how many are added at once. Editing a unit changes only its number and description, and retiring or returning one changes only whether it's in service.

**The tables of trips**
- A table lists only the trips that belong in it, pass its filter and match its search. When the total fits on one page, it lists every such trip.
- A trip matches if each word is in one of its units, or in a name or note that this person may see, or if the whole search is one unit's number. So names and notes only add to what units alone would find.
- Each row has a saved trip's units, time and symptoms, and its driver's name and note. A driver gets no name or note on someone else's trip, and changing one changes nothing in that answer, not even what a search finds. The server opens notes for these tables alone.

The proofs begin after text has been checked. So a report is also refused if its note is over 500 characters, and a repair if what was done is blank or over 500. They say nothing of a call that panics, or of how long a reply takes. They trust Stet's store, and that sign-in found the right person.

## What's only tested
To run the tests, use `stet test --thorough --scripts`.

These are compared with a slow model of the rules, on generated histories:
- The board lists each suspect, pair and unit to check once, in the right order, with the right partners, counts and dates. Fleet and a unit's screen have the right counts, in which co-drivers' reports are one trip.
- A swap chooses the right partner, counts its good trips, and sends the right unit out first. Quiet pairs pick last.
- The drawing has the right lines and dashes, and chooses the right trips.
- A driver's table of trips has the right total and order, lists each trip once, and loses none between pages.

These are tested with examples, most of which run the real page against the real server:
- The whole page shows what the server answers, with the right numbers on the units, and folds away just what's quiet. Its forms send what was typed, by the device's clock, and say why they were refused.
- The searches of Fleet and Repairs find the right rows, and so does a mechanic's or a manager's search of trips. That includes how a word is compared with a number, a name or a note, and that only an overlong search is refused.
- The screens are as before once a repair is taken back.
- Mechanics and managers can add, edit and retire units, and add up to 1,000 at once. Two spellings of a number are the same number.
- Accounts, roles and invitations work as NOTES.md says. A disabled driver keeps their name.
- No answer to a driver depends on who drove someone else's trip, or gives that name away.
- Each of the rules on what's saved refuses a change that breaks it.
- A report is saved once through lost replies and crashes, and changes that race each other leave one right answer.
- Data from older releases still opens and counts.

Three rules aren't proved, but the server checks them as it saves a change. Two units of one kind aren't given the same number, only a manager sets someone else's name, and a manager's change leaves no open invitation on record from anyone but an active manager.

## Limits
**Reports and times**
- A report can't be edited. To correct one, take it back and send it again.
- Co-drivers' reports count as one trip only if they have the same pair and time. Reports a minute apart are two trips, and can make a suspect.
- A unit sets off with one partner at a time. So a driver who pulls two trailers reports the front one, and mentions the other in the note.
- Times go by the device's time zone, which each form names. A driver who set off in another zone has to convert, or the trip may land on the wrong side of a repair.
- In the hour that repeats when clocks go back, a time is taken as the first.

**Units and searches**
- Case, spaces, dashes and leading zeros make no difference to a number. But other punctuation, or a lookalike letter, makes a different number, so "R.12" can be listed beside R-12.
- Spaces don't split a list of numbers, so "631 632" adds one unit. Use commas.
- A unit that's listed by mistake can be renumbered or retired, but not merged or deleted.
- A number in a search of repairs can match the date or time, so "Tractor 202" finds any tractor's repair of 2027. A unit's screen has just its own repairs.
- A driver can't see anyone else's name or note, so finds others' trips only by their units.

**People**
- A name can't be corrected after joining.
- A manager can demote or disable any other manager. That withdraws every unaccepted invitation that they were the last to send, and restoring them doesn't bring those back. Look through People afterwards, since anyone who has already accepted stays. So does an invitation from before the server began to record senders, unless it has been sent again since.

**Size**
- The board reads every trip each time it's shown. With 700 units, its queries each took about 60 ms for 20,000 trips, and up to 0.4 s for 100,000 (test/big_fleet.mjs). For each reported symptom it also goes through the partner's repairs that tick it.
- The board and the list of repairs are sent whole. So 5,000 undecided pairs make a reply of about 3 MB, and 10,000 long repairs about 6 MB.
- A search of 100,000 trips took about 0.2 s with short notes, and up to 2 s when every note had 500 characters, many of them accented.

Stet's web pages are experimental, and have been tried mostly in Chromium.

## Putting it online
Make a release for the machine that will run it:

    stet release --verify --target x86_64-linux-gnu
    stet deploy docker

The first command proves, tests and builds the server as out/main, with its page inside it. The second adds a Dockerfile for a hosting service, and the program out/backup. If either says that a tool is missing, install Stet's extra tools, which are a separate download.

Ship everything in out/, and run out/main with these environment variables:
- `HOST=0.0.0.0` serves other machines, and `PORT` is 8080 by default.
- `HOSTS` lists the names that people call it by, separated by commas, such as fleet.example.com or a router's nas.lan. The server refuses any other, apart from an address or a local name such as localhost.
- `STET_BEHIND_PROXY=https` says that a proxy in front of it handles TLS. With no proxy, as on a local network, set it to `none`. Passwords and cookies then travel unencrypted.
- `DATA` is the folder that it saves in, which has to be on a disk that lasts. After the first start, set `DATA_THERE=1`, so that it won't start empty if that disk is missing.
- `ADMIN_EMAIL` and `ADMIN_PASSWORD` add a manager. Use an address that's yours, since its mail can reset the password. If no manager can sign in, a new address adds another.
- `SMTP` is the mail relay's HOST:PORT, and `SMTP_LOGIN` is user:password@HOST if it needs a login. `MAIL_FROM` is the sender's address, and `SITE_URL` is where a mail's links lead.

A host can check that it's up at /healthz. Its data has to fit in half of the machine's memory.

Back up with `out/backup --from FOLDER --to NEW_FOLDER`, where FOLDER is `DATA`, and never with cp. Do that before each new release too, since the old one may refuse to open what the new one has saved.

## Reading the code
The server is in src/, the page in site/src/, and what both use in share/.

| To see | Read |
|-|-|
| The saved data, and its rules | src/records.stet and src/state.stet |
| Who may do what | src/access.stet |
| The words that the proofs use | src/definitions.stet |
| How one unit is judged, and then the whole fleet | src/evidence.stet and src/findings.stet |
| What the board is sent | src/board.stet, with src/swaps.stet and src/to_check.stet |
| The drawing | src/pairings.stet and site/src/pairing_chart.stet |
| The search of trips, and the proof that it keeps its secrets | src/trip_log.stet and src/privacy.stet |
| The search of Fleet and Repairs | site/src/table_search.stet |
| How numbers are compared | share/numbering.stet |
| The slow model, and what the tests share | src/model.tests and src/helpers/ |

The page uses Stet's look, data tables, comboboxes, dialogs, menus, tabs, toasts and icons, and the browser's own `details` for the folds. Stet has no part for charts, so the drawing is our own SVG. We left extra/zoomable, since the drawing fits a phone's width and scrolls with the page, and tooltips, since a plain title only repeats what a label already says. The drawing's symptom filter is the look's `segmented` and not tabs, since it's one of three filters on the same picture.

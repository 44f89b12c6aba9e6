# Tractor or Trailer

Drivers report how each pairing of tractor and trailer behaved, and the app shows which unit a shake, a sideways pull or flickering lights follow around. Its board names the suspects for each symptom, and draws the two columns of units joined by their good and bad trips. Where the evidence points at both units of a pair, mechanics get a suggested swap with a trouble-free partner. A repair gives a unit a fresh start.

    ADMIN_EMAIL=you@example.com ADMIN_PASSWORD=a-long-password stet run --watch

That needs Node 22.15 or later. Open http://127.0.0.1:8081 and sign in with those details, as the fleet's manager. List the units under Fleet, and invite drivers and mechanics under People. `stet run` prints each invitation's link in place of mailing it. A manager can't record repairs, and can demote or disable any other manager.

NOTES.md has the rules, who may do what, and the questions that the brief left open.

## What's proved, and what's only tested
Run `stet prove --thorough` and `stet test --thorough --scripts`.

| Proved | Only tested |
|-|-|
| The list of suspects has exactly the units in service that have shown one symptom with two different partners, on trips that didn't set off before one of their own repairs | That the board shows this list, its order, and the figures beside each name |
| A unit whose bad trips all set off before its repair isn't a suspect. More trips, or another unit's repair, never clear a suspect | That a trip or a repair is saved with the time and the symptoms that were typed |
| No mutation lets anyone but a mechanic add or remove a repair, a driver change the units, or anyone but its driver or a manager remove a trip | That those who may do these things can, and that the rest are told why not |
| No mutation records a trip or a repair in someone else's name, dates one in the future or rewrites one. None deletes a unit, or saves a trip that isn't a tractor and a trailer of the fleet | Repeated reports, repeated unit numbers, and reports on retired units |
| A unit counts as trouble-free exactly when it has been out since its last repair, with no symptom. Every spare partner is such a unit, and is in service | Which pairs point at both, and that each is given one of those spares. Both are compared with a slow model |
| One function alone can open a note, and it gives a driver only those saved as theirs | That a note is saved as its author's, and that no reply tells a driver who drove another's trip or what they wrote |

The drawing and the rest of the page are only tested, and so are lost replies, races and crashes.

The board reads every trip each time it's shown. With 700 units, its queries each took about 60 ms for 20,000 trips, and up to 0.4 s for 100,000 (test/big_fleet.mjs).

## Reading the code
Start with src/state.stet for the data and its rules, and src/access.stet for who may do what. src/evidence.stet judges one unit, src/findings.stet the whole fleet, and src/swaps.stet plans the swaps. src/pairings.stet feeds the drawing. The page is in site/src/.

The page uses Stet's look, data tables, comboboxes, dialogs, menus, tabs, toasts and icons. Stet has no part for charts, so the drawing is our own SVG. We left extra/zoomable, since the drawing fits a phone's width and scrolls with the page, and tooltips, since a plain title only repeats what a label already says. The drawing's symptom filter is the look's `segmented` and not tabs, since it's one of three filters on the same picture.

## Putting it online
Stet's pages are experimental, and `stet doc KNOWN.pages` lists their known bugs.

For a hosting service, run `stet release --verify --target x86_64-linux-gnu` and then `stet deploy docker`, which adds a Dockerfile and out/backup. Ship everything in out/, and give it these settings. `stet doc DEPLOY BACKUPS` has the rest.
- HOST=0.0.0.0 serves other machines, and PORT is 8080 by default. HOSTS lists the names that people call it by, separated by commas, such as notes.example.com or a router's nas.lan or nas.fritz.box. The server refuses any other, apart from an address or a local name such as localhost.
- STET_BEHIND_PROXY=https says that a proxy in front of it handles TLS. With no proxy, as on a local network, set it to `none`. Passwords and cookies then travel unencrypted.
- DATA is the folder that it saves in, which has to be on a disk that lasts. After the first start, set DATA_THERE=1, so that it won't start empty if that disk is missing. Back it up with `out/backup --from FOLDER --to NEW_FOLDER`, and never with cp.
- ADMIN_EMAIL and ADMIN_PASSWORD add a manager. Use an address that's yours, since its mail can reset the password. If no manager can sign in, a new address adds another.
- SMTP is the mail relay's HOST:PORT, and SMTP_LOGIN is user:password@HOST if it needs a login. MAIL_FROM is the sender's address, and SITE_URL is where a mail's links lead.

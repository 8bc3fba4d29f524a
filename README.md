# Seen From Your Seat

An audience questionnaire for a black light theater in Prague, which shows from which seats the hidden performers could be seen.

- **The audience** open `/`, enter the code on their program slip, and tick the scenes in which they spotted someone. They need no account, and the page is in English and Czech.
- **Stage managers** sign in at `/crew`. They set up each production's scenes, seating and shows, and see a seating diagram for each scene.
- **Technicians** log lighting changes, and compare sightings before and after each, seat by seat. Seats that nobody has reported from are marked.
- **Front of house** print the slips.

NOTES.md has the rules, and who may do what.

## Starting it

    ADMIN_EMAIL=you@example.com ADMIN_PASSWORD=a-long-password stet run --watch

That needs Node 22.15 or later. Open http://127.0.0.1:8081/crew, sign in, and press "Load a sample production". To try the audience's side, take an unused code from last night's slips, under Shows. Invite the others under Crew, and `stet run` prints their mail.

## What's proved
`stet prove --thorough` proves these.

Of every mutation, including any that's added later (`State.rules` in src/state.stet):
- Each slip is for a seat at a show, and keeps its code until that show is canceled. That no two slips share a code is checked on every save, by a unique index.
- A slip has at most one form, which is saved only after its show has ended, and is never changed or removed.
- A show isn't moved or canceled once a form is back, and the seating doesn't change while there's a show.
- Only a stage manager changes productions, shows and slips.
- A lighting change is logged in its author's name. After that it can only be withdrawn, by them or a stage manager.

Of who sees what (src/main.stet, src/access.stet and src/questionnaire.stet):
- Just one function can read a saved form, and it answers only for a technician or a stage manager. Just one can read a saved code, and it refuses technicians. Neither of the audience's two calls can reach them.

Of the figures (src/judging.stet, share/tally.stet and site/src/rates.stet):
- Given a scene's reports and the times of its lighting changes, a seat's tally counts exactly the reports from that seat whose shows were under that lighting. Gathering those reports and times, and choosing which two lightings to compare, is only tested.
- A tally with no forms has no rate, isn't colored as "Nobody seen", and is never called an improvement. A rate is within a point of the exact one, and is 0% or 100% only if that's exact.

## What's only tested
`stet test --thorough --scripts` tests the rest:
- That a code opens its own seat's form, with the scenes of its own show, and that what's ticked is what's saved.
- What each screen shows, against figures that were worked out by hand.
- That each role is refused every call that it isn't listed for, and that the replies to a visitor or to front of house don't depend on what a form says.
- Several people sending one code at once, lost replies, screens that are out of date, crashes and restarts.

By hand, a production with 700 shows and 52,000 forms took about 160 MB, and its reports came in under 30 ms.

A code has 50 random bits, and wrong guesses aren't limited. Anyone who can print the slips could fill in the unused ones. The Czech hasn't been read by a native speaker. It covers just the audience's page, so the build warns that the rest is untranslated.

## The code
- src/ is the server. state.stet has what's saved and its rules, access.stet and roles.stet say who may do what, and record.stet and judging.stet turn forms into figures.
- site/ is the page, which starts in site/src/app.stet. share/ has what both use.
- The page uses Stet's look, data table, sortable list, zoomable frame, dialogs, menus, tabs, toasts and tooltips. It leaves combobox's MultiSelect, since scenes are few, and people have to see all of them to tick the right ones.
- After changing a saved type, run `stet accept` and commit saved/.

## Putting it online
Stet's pages are experimental. Print slips from the site's public address, since each has the address that it was printed from.

For a hosting service, run `stet release --verify --target x86_64-linux-gnu` and then `stet deploy docker`, which adds a Dockerfile and out/backup. Ship everything in out/, and give it these settings. `stet doc DEPLOY BACKUPS` has the rest.
- HOST=0.0.0.0 serves other machines, and PORT is 8080 by default. HOSTS lists the names that people call it by, separated by commas, such as notes.example.com or a router's nas.lan or nas.fritz.box. The server refuses any other, apart from an address or a local name such as localhost.
- STET_BEHIND_PROXY=https says that a proxy in front of it handles TLS. With no proxy, as on a local network, set it to `none`. Passwords and cookies then travel unencrypted.
- DATA is the folder that it saves in, which has to be on a disk that lasts. After the first start, set DATA_THERE=1, so that it won't start empty if that disk is missing. Back it up with `out/backup --from FOLDER --to NEW_FOLDER`, and never with cp.
- ADMIN_EMAIL and ADMIN_PASSWORD add a stage manager. Use an address that's yours, since its mail can reset the password. If none can sign in, a new address adds another. Stage managers can demote or disable each other.
- SMTP is the mail relay's HOST:PORT, and SMTP_LOGIN is user:password@HOST if it needs a login. MAIL_FROM is the sender's address, and SITE_URL is where a mail's links lead.

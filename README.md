# Seen From Your Seat

An audience questionnaire for a black light theater in Prague, which shows from which seats the hidden performers could be seen.

- **The audience** open `/`, enter the code on their program slip, and tick the scenes in which they spotted someone. They need no account, and the page is in English and Czech.
- **Stage managers** sign in at `/crew`. They set up each production's scenes, seating and shows, and see a seating diagram for each scene. They also set the crew's names. For a press night, "Best seats" on the overview lists the seats from which nobody was seen, and those from which someone rarely was.
- **Technicians** log lighting changes, and compare any lighting with an earlier one, by seat, by row and by half of the house. A verdict says whether the difference is more than chance would give. Seats that nobody has reported from are marked.
- **Front of house** print the slips, which they can do until the show ends.

NOTES.md has the rules, and who may do what.

## Starting it

    ADMIN_EMAIL=you@example.com ADMIN_PASSWORD=a-long-password stet run --watch

That needs Node 22.15 or later. Open http://127.0.0.1:8081/crew, sign in, and press "Load a sample production". Invite the others under Crew, and `stet run` prints their mail.

To try the audience's side, load the sample, open http://127.0.0.1:8081/ and enter `SAMPLE-0001`, `SAMPLE-0002` or `SAMPLE-0003`. They're the codes for seats G1, G2 and G12 at the sample's show on the night before it was loaded, and each works once. They're the same in every copy of the app, so anyone who has read this can use them. A sample that an earlier release loaded doesn't have them.

## What's proved
`stet prove --thorough` proves these. The proofs take Stet's store on trust, and don't say that a call never panics. They stop short of the screens: that a screen sends what was entered, and puts the right words, signs and colors to each answer, is only tested.

**What's saved always fits together** (`State.invariants` in src/state.stet). A new release also tests these on the data that it finds, and won't start if one is false.
- Each show is of a production that exists, each slip is for a seat at a show that exists, and each form has a slip.
- No two scenes of a production share an id, and each lighting change is to every scene of a production or to some that it has.

**No call can break these rules,** even one that's added later (src/state.stet). They say nothing of what an earlier release saved. That the crew's calls go through and save what was asked, such as a show's time or a change's time and scenes, is only tested.
- A slip keeps its code until its show is canceled, and a show that has slips stays with its production.
- A slip has at most one form, which is saved only after its show has ended, and is never changed or removed. It asks about exactly the scenes that were in the running order at curtain-up, and ticks only those, once each. The sample's made-up forms are checked for that as they're loaded.
- A show is saved with its production's running time, and a new running time reaches the shows that are still to come.
- A show that has ended can't be reopened or given another curtain-up. Once a form is back, it can't be changed or canceled at all.
- The seating doesn't change while there's a show.
- No production or scene is removed. Once a production exists, a scene is put in or cut only from that moment on, which makes no difference to a show that began earlier. A new production may come with a past, as the sample does.
- Only a stage manager changes productions, shows and slips.
- Only a stage manager sets, changes or removes a name, their own included.
- A lighting change is logged by a technician or a stage manager, in their own name, and names no scene twice. Its time of logging is the true one, but the time that it takes effect is whatever they enter.
- A change is never rewritten or removed. It can be withdrawn once, by a stage manager or by its author if they're still a technician, and the log records who did that.

**Opening and sending a form** (src/questionnaire.stet). How a typed code is read is only tested, and codes are compared by their SHA-256.
- A code opens its own seat's form, with the scenes of its own show. It does so whenever it's unused and the show has ended, and nothing else opens a form.
- A form is accepted exactly when its code would open and it ticks only that show's scenes, once each. The ticks and notes are saved as they were sent, for that code's seat, and no other form changes.

**Who sees what** (src/main.stet, src/access.stet, src/roles.stet and src/privacy.stet).
- Technicians and stage managers can read the forms and the reports, and nobody else can.
- Front of house and stage managers can read a show's saved codes until it ends, and nobody else can. That scheduling a show or loading the sample doesn't give its new codes away is only tested.
- Each code on a sheet is beside its own seat, and doesn't work yet. That no seat is missing from the sheet is only tested.
- Opening or sending a form can't read a saved form or another slip's code.
- What a form says makes no difference to what a visitor is told when they open or send one, or to what front of house are told about one production, its scenes, its shows and their slips. For every other call, including the list of productions, that's only tested. That a form has come back isn't hidden.

**Each seat's figures,** for a scene and for the overview (src/sightings.stet, against the definitions in src/reckoning.stet). A seat's tally is its number of forms, and how many of them spotted someone. The totals for a row, a half or the whole house are only tested, and so are each lighting's title and dates.
- Every seat of the production is listed. The overview has every scene that's in the running order, and any other that it shows is marked as cut.
- A seat's tally counts exactly the forms from that seat that were asked about the scene, at that production's shows that began under the chosen lighting. Withdrawn changes and other scenes' changes make no difference.
- A scene's lightings are those that it was played under, oldest first and once each, and then the one that's in force. A seat's "before" is its tally under the one that the chosen one is compared with, and is empty if there's none. So lightings in between count on neither side.
- Choosing a change, to look at or to compare with, gives the first of those lightings that had it. If the one to compare with is unknown, withdrawn or not earlier, the lighting just before is used. What choosing "Original lighting" gives is only tested.
- The overview has the lighting that's in force, compared with the one just before.
- A comparison and a card get their verdicts from those tallies, in the same way. A card has none exactly when there's no earlier lighting.

**The verdict** (src/verdict.stet). A matched seat has a form under both lightings.
- It's never "Seen less often" unless some matched seat's own rate fell, or "Seen more often" unless one rose.
- Seats that aren't matched can't make either of those, stop it or change its figures.
- It says exactly which side has no forms. Otherwise it's "Too few forms to tell" exactly when the matched seats have under 20 on a side, and failing that, "Nobody was seen" exactly when no seat has a sighting.
- Whether a difference is large enough to announce is only tested. So are the figures that explain it, and which way it goes when some seats fell and others rose.

**A seat's rate** (share/tally.stet and site/src/rates.stet).
- A seat with no forms has no rate, and never counts as "Nobody seen".
- A rate is within a point of the exact one, and is 0% or 100% only if that's exact.
- A seat counts as seen less or more exactly when it has forms on both sides and its exact rate fell or rose.
- It counts as unreported on a side exactly when it has no form under that side's lighting. It may have reported under another, even a later one.

**"Best seats"** (site/src/best_seats.stet). Only the scenes in the running order count, each under its lighting in force now, so sightings from before its last change don't. The lists are left out exactly when there's no such scene.
- "Nobody seen" has exactly the seats with a form for every scene and no sighting in any. So it never has one that a card colors as seen or as unreported.
- "Rarely seen" has exactly the seats with a form for every scene, a sighting in some, and none with a rate of 24.5% or more. So it never has one that a card colors as 25% or more, or as unreported.
- No seat is on both lines. The seats' order and the counts are only tested.

## What's checked as it runs
Every save is checked for these, and is refused if it breaks one:
- No two slips share a code, by a unique index.
- No show comes to overlap another of its production, whether it's scheduled, moved or made longer.

## What's only tested
`stet test --thorough --scripts` tests the rest:
- How a typed code is read and a saved one is printed, that every seat gets a slip, and that codes come from a fresh secret, apart from the sample's three.
- The rest of a scene's report: each lighting's total for the whole house, its shows and changes, the notes, and where "Original lighting" leads, whether it's shown or compared with. The totals, shows, notes and seats are compared with a model (src/season.tests) on generated seasons, with several seats, cut scenes, and withdrawn, planned and other scenes' changes, both directly and through the server.
- The verdict's arithmetic, against NOTES.md's formulas in floating point, on generated houses. In simulations of the sample's house, a change that did nothing is announced no more than one time in twenty, even with only the front rows sold afterward.
- What each screen sends and shows, against figures that were worked out by hand. That includes the verdict's words, the list of changes, the table of rows and halves, drawing each tally at its own seat, that only the Send button sends a form, and that a sent form leaves no sign on the device.
- That a visitor is only thanked for their last code, and that a slow send's answer never shows on the next code's form, in generated outages.
- That the Czech page shares no words with the English one, in generated outages and refusals. Rarer warnings, such as that a page is out of date, are translated but not tested.
- That "Best seats" follows forms, lighting changes, withdrawals and cuts without a reload, and that the largest house's list wraps on a phone.
- That "Set-up" warns of an unsaved seating, and asks at each of its links, exactly while the form differs from what's saved, on generated edits.
- That a sheet that's left open loses its codes, even in a tab that's hidden or offline. Such a tab goes by its device's clock, and by the last end that it heard of.
- That dates are Prague's and have their year, for readers abroad and around New Year.
- That a show can't be scheduled in the past, and that a time that's free isn't refused.
- That the lighting log shows each author's name as it is now, and that a stage manager can rename anyone.
- That each role is refused every call that it isn't listed for, which is all that covers inviting people and giving out roles, and that no reply to a visitor or to front of house depends on what a form says.
- That each of the store's rules refuses a bad change.
- Several people sending one code at once, a form that arrives as its show is canceled or moved, lost replies, screens that are out of date, crashes and restarts. The races run in only a few orders.

By hand, a production with 700 shows and 52,000 forms took about 160 MB, and its reports came in under 30 ms. One with 4,000 shows and 400,000 forms took 550 MB and about 0.3 s.

The Czech hasn't been read by a native speaker. It covers just the audience's page and its warnings, so the build warns that the rest is untranslated.

## Limits that the rules leave
- **A bad night or a new cast can still pass for an effect.** The verdict allows for chance and for where people sat, but not for anything else that differed between the shows. Chance alone still gets through now and then, and more often if you try many comparisons.
- **A small effect takes many shows to detect.** "No clear change" doesn't mean that a change did nothing. Several small fixes may only show when they're compared with the lighting before them all.
- **"Best seats" can rest on few forms.** One for each scene is enough for "Nobody seen", and a lighting change or a new scene empties both lines until forms come back for it.
- **Whoever kept a printed slip can still use it,** and that includes the crew. So can someone who copied the sheet before the show ended. A slip that's lost after the show isn't replaced.
- **Codes don't expire,** so a form can arrive years late. It's still judged under its own show's lighting.
- **Wrong codes aren't limited.** A code has 50 random bits. With 100,000 unused ones, someone trying 5,000 a second would find about one a month, and could return that seat's form.
- **Roles only separate what the app shows.** A technician who is handed a slip can use it, and a stage manager sees both the sightings and the codes.
- **Lighting counts at curtain-up.** After a change in the interval, that night's later scenes are still judged under the old lighting.
- **A show can't be moved once it has ended,** so one that's put off and only corrected afterward needs new slips. Canceling one that was really played, before any form is back, spoils its audience's codes.
- **The audience's page is for their own phones.** On a shared device, a form that's left unsent stays on the screen for whoever comes next. A reload loses its ticks.
- **A form that's being sent holds the page** until the send has succeeded or failed. If it may have arrived, that lasts until the server can be reached again.
- **Rewording can turn a scene into a different one,** which then has the old one's forms.
- **The lighting log has no limit,** and every report reads all of it. A script that logged tens of thousands of long entries would stop that production's reports, and withdrawing them wouldn't help.

## The code
- src/ is the server. state.stet has what's saved and its rules, access.stet and roles.stet say who may do what, record.stet and judging.stet turn forms into figures, and verdict.stet weighs them. reckoning.stet, record_proof.stet and privacy.stet are only for proofs.
- site/ is the page, which starts in site/src/app.stet. share/ has what both use.
- The page uses Stet's look, data table, sortable list, zoomable frame, dialogs, menus, tabs, toasts and tooltips. It leaves combobox's MultiSelect, since scenes are few, and people have to see all of them to tick the right ones.
- After changing a saved type, run `stet accept` and commit saved/.

## Putting it online
Stet's pages are experimental. Print slips from the site's public address, since each has the address that it was printed from.

For a hosting service, run `stet release --verify --target x86_64-linux-gnu` and then `stet deploy docker`, which adds a Dockerfile and out/backup. Ship everything in out/, and give it these settings. `stet doc DEPLOY BACKUPS` has the rest.
- HOST=0.0.0.0 serves other machines, and PORT is 8080 by default. HOSTS lists the names that people call it by, separated by commas, such as notes.example.com or a router's nas.lan or nas.fritz.box. The server refuses any other, apart from an address or a local name such as localhost.
- STET_BEHIND_PROXY=https says that a proxy in front of it handles TLS. With no proxy, as on a local network, set it to `none`. Passwords and cookies then travel unencrypted.
- DATA is the folder that it saves in, which has to be on a disk that lasts. After the first start, set DATA_THERE=1, so that it won't start empty if that disk is missing. Back it up with `out/backup --from FOLDER --to NEW_FOLDER`, and never with cp.
- ADMIN_EMAIL and ADMIN_PASSWORD add a stage manager. Use an address that's yours, since its mail can reset the password. If none can sign in, a new address adds another. Stage managers can demote or disable each other.
- SMTP is the mail relay's HOST:PORT, and SMTP_LOGIN is user:password@HOST if it needs a login. MAIL_FROM is the sender's address, and SITE_URL is where a mail's links lead.

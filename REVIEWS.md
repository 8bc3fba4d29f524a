# Reviews

## 9 January 2027, at 38c5792
Two small bugs, both on a scene's screen. No wrong figure, lost form or leak was found.

### Bugs, worst first
1. **The comparison says that nobody has reported from a seat that has reported.**
   - Input: load the sample, open "Under the Vltava", pick the lighting "Dimmed the left UV cannon to 60%", and open "Before and after". The log's link for that change leads there too.
   - Right answer: G8 has no form under that lighting, but it has two under the next, "Fitted barn doors to the left cannon". The screen may say the first, but not that nobody has reported since. SPEC.md has it mark "seats that nobody has reported from".
   - What it did: it warned "Someone was seen from these seats before, and nobody has reported from them since: G8.", and marked G8 "No reports since".
   - It can hide bad news too. Take three shows with a change before the second and another before the third. A1 spots someone at the first, returns nothing at the second, and spots someone again at the third. The first change's comparison says that nobody has reported from A1 since.
2. **"Download" gives no file, and no message, for a lighting that was reached by many changes.**
   - Input: load the sample, and log these for "Paper moon", all on one afternoon: "Dimmed the left UV cannon to 60%", "Fitted barn doors to the left cannon", "Masked the footlights", "Added a blue backlight", "Replaced the tubes in the front batten", "Moved the right cannon upstage" and "Hung a black border over the bridge". Open that scene's "Table", and press "Download".
   - Right answer: the table as a file. NOTES.md lets any number of changes make one lighting, as a day of rehearsal would.
   - What it did: nothing was saved. With the first six it works, and the file's name has 211 bytes. With seven, it would have 249.
   - This was seen in headless Chromium on Linux. A browser with a window may shorten the name or ask for another, which couldn't be tried here.

### For the owner to decide
Each of these was tried. All but the last are already in README.md or NOTES.md.
- **"Rarely seen" can recommend one of the worst seats.** In the sample, A8 spotted someone in "Night flight" on 7 of 9 forms. Log any change to that scene, and A8 is at once under "Rarely seen", with no new form, while all four seats under "Nobody seen" drop out. The sentence under the heading doesn't warn of that. This is NOTES.md's second question, and it matters most just before a press night.
- **One form is enough for "Nobody seen",** and the line doesn't show how many it rests on.
- **Whoever copied a sheet before the show can answer for the whole house.** The real holders are then told that their codes are used, and no form can be taken out.
- **Canceling a show that was played,** before any form is back, can't be undone. Its audience are told "We don't know that code."
- **Rewording "Fish" as "Moon"** gives Moon all of Fish's sightings, with no warning.
- **A change during a show counts from the next,** even for the scenes that were played after it.
- **A form that's left unsent stays on the screen,** and a reload loses its ticks with no notice.
- **Wrong codes aren't slowed:** 3,000 were answered in 0.6 s.
- **The lighting log has no limit.** With 40,000 of the longest entries, its screen took 27 s and 94 MB. The reports still took 0.1 s, which is better than README.md says.
- **A second tap on "Continue" can answer for the visitor.** A quick double tap is ignored. But when the reply took 0.9 s, a second tap after 1.05 s landed on the form that had just appeared. With four scenes it ticked one, which can be unticked. With one scene it pressed "Send: I saw nobody", which used up the code.

### What else was tried
All of this was on the built server, with Chromium for the screens, apart from the late form, which was simulated.
- 1,040 seats, 30 scenes, three shows and a change, with each of 2,824 codes sent twice at once with different ticks, and then `kill -9`. Each code counted once, and every seat's tally and "Nobody seen" agreed with a count made apart from the app. Also 700 shows of that house, and a form that came 400 days late.
- A visitor, a technician and front of house at each production screen's address. Demoting and disabling someone whose screen is open, two stage managers demoting each other at once, and a restart with a demoted ADMIN_EMAIL.
- Two stage managers editing the seating, and canceling a show that was moved meanwhile. Planned and withdrawn changes under an open comparison, and a half-filled lighting form after a reload or Back.
- Notes with emoji, markup and control characters, odd addresses, the clock changes and the year 2200. Sorting and filtering the table, printing slips, Czech, and a phone's width.

## 9 January 2027, a second review, at 55e391b
This looked where the review above didn't, and found three more small bugs. No wrong figure, lost form or leak was found. The code hasn't changed, so the two above are still open.

### Bugs, worst first
1. **A visitor who enters their own code can be thanked for another seat, and never get their form.**
   - Input: after a show, open A1's code, tick a scene, and press Send just as the network drops. Six seconds later, press "This isn't my seat". The network comes back. Enter A2's code, and press "Continue".
   - Right answer: A2's form, since that code is unused and its show has ended. A1's form may still arrive, since Send was pressed.
   - What it did: about four seconds later it showed "Thank you, seat A1" and "Your answers help our technicians…". A2's form never appeared, and its code stayed unused. The visitor has to notice the seat and enter their code again, or A2 stays unreported.
   - The same happened after a drop of ten seconds, and with no drop when Send took ten seconds. After a drop of a minute, A2's form opened as it should.
2. **The Czech form gives its network warnings in English.**
   - Input: open `/?lang=cs`, enter a code that works, cut the connection to the server, and press "Odeslat".
   - Right answer: warnings in Czech. README.md says that the audience's page is in Czech, and these tell the visitor how not to lose their form.
   - What it did: after four seconds it said "Waiting for the server. Please keep this page open.", with a button "Dismiss". After 29 it added "The server isn't answering, so your change may not have been saved. This page will keep checking." Nothing in Czech said that anything was wrong. With the browser itself offline, a Czech message did follow the first English one, after about 28 seconds.
3. **On a phone, a long scene title pushes the lighting log off the screen.**
   - Input: add a scene "The astronomical clock wakes and its twelve apostles step out to dance", which has 70 of the 80 characters allowed. Log a change to it, and open "Lighting" at a width of 390 pixels.
   - Right answer: the entry fits, as long titles do on the overview, the scene's screen and "Set-up".
   - What it did: the page was 492 pixels wide and scrolled sideways. The title was cut off, and "Withdraw…" was wholly out of sight.

### For the owner to decide
Each of these was tried.
- **Unsaved seating is dropped with no warning, even by the link "schedule a show" just under it.** The plan redraws as you type, so it looks saved. Follow that link and schedule, and the old seating is fixed and gets the slips. Canceling every show frees it, but only until a form is back.
- **A saved address for "Original lighting" can come to show something else.** In the sample, log a change to "Under the Vltava" dated before its first show. An open screen on "Original lighting" jumps to the lighting in force, from 40% to 3%. A comparison with it falls back to the lighting just before. Both are labeled correctly, and the first lighting is still there under the change's name, but nothing says that the choice was dropped.
- **Searching a scene's table for "50%" finds nothing,** though its cells say "50%". "50" finds them.
- **A new ADMIN_EMAIL adds a stage manager even while others can sign in,** and the old one stays. README.md mentions only the case in which none can.

### What else was tried
All of this was on the built server, with Chromium for the screens.
- Invitations that were repeated, withdrawn, disabled or sent to a member's address, links used twice or after a change of password, and a crew of 138. Signing out and then pressing Back, or looking at another tab.
- Asking for a sheet and opening one of its codes every 20 ms across the show's end: they were never both given. Another visitor's idempotency key, and looking for a used code in the server's log.
- Upgrading data from the first release (45c3cd6), with overlapping shows and a change that named a scene twice, while a visitor's form was open. Every tally stayed, and the form arrived. A second server on the same data, and a journal cut short, were both refused.
- Plain HTTP under a local name, lost replies, and browsers set to Czech, Slovak, German, Arabic and Thai.
- 1,540 forms with the longest notes in 40 s, under an open overview of 1,040 seats and 30 scenes. It kept up, and no form took over 0.2 s.
- Dragging a scene past one that's cut, double clicks on "Cut" and "Log the change", typing during a slow save, dates entered by keyboard, odd numbers in "Set-up", going Back to another production's lighting form, and a table's filter across lightings.

# Reviews

## 9 January 2027, at 38c5792
Two small bugs, both on a scene's screen. No wrong figure, lost form or leak was found.

### Bugs, worst first
1. **The comparison says that nobody has reported from a seat that has reported.**
   - Input: load the sample, open "Under the Vltava", pick the lighting "Dimmed the left UV cannon to 60%", and open "Before and after". The log's link for that change leads there too.
   - Right answer: G8 has no form under that lighting, but it has two under the next, "Fitted barn doors to the left cannon". The screen may say the first, but not that nobody has reported since. SPEC.md has it mark "seats that nobody has reported from".
   - What it did: it warned "Someone was seen from these seats before, and nobody has reported from them since: G8.", and marked G8 "No reports since".
   - It can hide bad news too. Take three shows with a change before the second and another before the third. A1 spots someone at the first, returns nothing at the second, and spots someone again at the third. The first change's comparison says that nobody has reported from A1 since.
2. **"Download" gives no file, and no message, for a lighting that was reached by many changes.**
   - Input: load the sample, and log these for "Paper moon", all on one afternoon: "Dimmed the left UV cannon to 60%", "Fitted barn doors to the left cannon", "Masked the footlights", "Added a blue backlight", "Replaced the tubes in the front batten", "Moved the right cannon upstage" and "Hung a black border over the bridge". Open that scene's "Table", and press "Download".
   - Right answer: the table as a file. NOTES.md lets any number of changes make one lighting, as a day of rehearsal would.
   - What it did: nothing was saved. With the first six it works, and the file's name has 211 bytes. With seven, it would have 249.
   - This was seen in headless Chromium on Linux. A browser with a window may shorten the name or ask for another, which couldn't be tried here.

### For the owner to decide
Each of these was tried. All but the last are already in README.md or NOTES.md.
- **"Rarely seen" can recommend one of the worst seats.** In the sample, A8 spotted someone in "Night flight" on 7 of 9 forms. Log any change to that scene, and A8 is at once under "Rarely seen", with no new form, while all four seats under "Nobody seen" drop out. The sentence under the heading doesn't warn of that. This is NOTES.md's second question, and it matters most just before a press night.
- **One form is enough for "Nobody seen",** and the line doesn't show how many it rests on.
- **Whoever copied a sheet before the show can answer for the whole house.** The real holders are then told that their codes are used, and no form can be taken out.
- **Canceling a show that was played,** before any form is back, can't be undone. Its audience are told "We don't know that code."
- **Rewording "Fish" as "Moon"** gives Moon all of Fish's sightings, with no warning.
- **A change during a show counts from the next,** even for the scenes that were played after it.
- **A form that's left unsent stays on the screen,** and a reload loses its ticks with no notice.
- **Wrong codes aren't slowed:** 3,000 were answered in 0.6 s.
- **The lighting log has no limit.** With 40,000 of the longest entries, its screen took 27 s and 94 MB. The reports still took 0.1 s, which is better than README.md says.
- **A second tap on "Continue" can answer for the visitor.** A quick double tap is ignored. But when the reply took 0.9 s, a second tap after 1.05 s landed on the form that had just appeared. With four scenes it ticked one, which can be unticked. With one scene it pressed "Send: I saw nobody", which used up the code.

### What else was tried
All of this was on the built server, with Chromium for the screens, apart from the late form, which was simulated.
- 1,040 seats, 30 scenes, three shows and a change, with each of 2,824 codes sent twice at once with different ticks, and then `kill -9`. Each code counted once, and every seat's tally and "Nobody seen" agreed with a count made apart from the app. Also 700 shows of that house, and a form that came 400 days late.
- A visitor, a technician and front of house at each production screen's address. Demoting and disabling someone whose screen is open, two stage managers demoting each other at once, and a restart with a demoted ADMIN_EMAIL.
- Two stage managers editing the seating, and canceling a show that was moved meanwhile. Planned and withdrawn changes under an open comparison, and a half-filled lighting form after a reload or Back.
- Notes with emoji, markup and control characters, odd addresses, the clock changes and the year 2200. Sorting and filtering the table, printing slips, Czech, and a phone's width.

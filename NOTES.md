# Notes

## Open questions
1. **Should the mark "No reports before" be reworded too?** It means no form under the lighting on the "Before" side, so a seat that reported under a still earlier lighting can have it. It was kept, since only the other side's mark was given new words.

## Rules that must always hold
1. Each slip's code belongs to one seat at one show, and never moves to another.
2. A code can be used once. It opens its own seat's form, which asks about the scenes of its show and can tick only those. A form that has been returned is never changed or removed.
3. Nobody returns a form before their show has ended.
4. Visitors never see others' sightings. A used code only says that it's used, even to its holder, and a form that has been sent leaves no sign on the device of what it said.
5. A seat's rate counts only the forms that were returned from it. A seat that nobody has reported from has no rate, and never passes for one from which nobody was seen.
6. Each form is judged under the lighting in force at its show's curtain-up, whenever the form was returned and whenever the change was logged.
7. A show can't be moved once it has ended, or canceled once one of its forms is back, and a production's seating can't change while it has a show.
8. A lighting change is logged in its author's name, with the true time of logging, and is never rewritten or removed. It can only be withdrawn.
9. A scene is never removed, and its id never comes to mean another. Putting it in or cutting it makes no difference to a show that has begun.
10. Apart from the sample's three, which are in README.md, the app never gives out a code that already works. From the moment that a show ends, no screen or reply has any of its codes, for any role.
11. Nobody but a stage manager can change whose name stands beside a lighting change.
12. Where people sat never makes a verdict. No screen announces a fall unless some matched seat's own rate fell, or a rise unless one rose. A matched seat has a form under both lightings.
13. Each side of a comparison counts exactly the forms of the shows that began under its own lighting. Lightings in between count on neither side.
14. A seat is never under "Nobody seen" while the card of a scene in the running order shows a sighting from it.
15. No seat is on both lines of "Best seats". None is on either while its rate in a scene of the running order is 25% or more, or while the card of such a scene shows it as unreported.
16. A visitor is only thanked for the seat whose code they entered last. Once a form has been left, its answer never replaces the screen or passes for one about another code.
17. People do only what this table allows.

| | Visitor | Front of house | Technician | Stage manager |
|-|-|-|-|-|
| Return the form for a code that they hold | yes | yes | yes | yes |
| See the productions, the shows and how many forms are back | | yes | yes | yes |
| See and print a show's codes, until it ends | | yes | | yes |
| See sightings, diagrams and the lighting log | | | yes | yes |
| Log a lighting change, and withdraw their own | | | yes | yes |
| Withdraw someone else's change | | | | yes |
| Set up productions, scenes, seating and shows | | | | yes |
| Change their own password | | yes | yes | yes |
| Set or change a name, their own included | | | | yes |
| Invite the crew, give out roles and load the sample | | | | yes |

## Other rules that you'd notice
- Visitors have no accounts. The crew join by invitation only.
- Technicians see the sightings and no codes, so they can't fill in forms about their own work. Front of house print the slips, and see no sightings.
- A stage manager can rename anyone on the Crew screen, even someone who's invited or disabled. The new name shows on that person's old entries and withdrawals too.
- Technicians and front of house see their name on their account's screen, and are told to ask a stage manager to change it.
- Every date and time is Prague's, wherever the reader is. Every date on a screen or in a refusal has its year. A span within one year gives it once, at its end, and a span across years gives both.
- Rows are lettered from the stage, and seats are numbered from the left as you face it. There can be 26 rows of 40, and a new production starts with the newest one's seating.
- While the seating in "Set-up" differs from what's saved, even by a row that's blank or too long, the screen says "This seating hasn't been saved." Any link, Back or a reload then asks first. Staying keeps what was typed, and leaving saves nothing. No other form asks.
- A show can't be scheduled for a time that has passed, to overlap another of its production, or before there are scenes.
- A show ends when its production's running time is up. Changing that time affects the shows that haven't begun, and any that's moved afterward. A longer time is refused if it would run one show into the next.
- A show can be moved until it has ended, and canceled until a form is back. One that's moved keeps its codes, and a canceled one's stop working.
- A code never expires. A printed slip goes on working after its sheet is gone, and one that's lost after the show isn't replaced.
- The list of shows offers no slips for a show that has ended, and still counts its forms. A sheet that was left open loses its codes within a minute.
- Wrong codes aren't limited, since a whole audience may share the theater's Wi-Fi.
- The audience use their own phones, so a form that's left unsent doesn't clear itself.
- A code's case, spaces and dashes don't matter. O is read as 0, and I and L as 1.
- A form asks about the scenes that were in the running order when its show began. A scene that's added, cut or brought back later makes no difference to it.
- A scene may be reworded after it has been played, and its earlier forms stay with it.
- A form with nothing ticked counts, as a report that nobody was seen. Each tick may have a note of up to 200 characters.
- In Czech, everything that the audience's page says is Czech, including warnings, refusals and their buttons. The exceptions are the app's name, what the crew typed, and the link "English", which is for those who can't read the rest.
- Only the Send button sends a form. Enter in a note or on a tick does nothing.
- While a form is being sent, "This isn't my seat" is disabled and Back does nothing, until the send has succeeded or failed. If it fails, the reason is shown on that form, and goes with it.
- Leaving a form or opening one clears the page's warnings. After a reload during a send, the warning that it may not have been saved stays until a code opens a form.
- A lighting change applies to the scenes that it names, which may be cut, or to every scene. It may be logged late or ahead of time. One that takes effect exactly at curtain-up is in force for that show, and one that's made during a show counts from the next.
- The lighting log has no limit on its number of entries.
- The lighting form suggests the time now. Once a date or a time is entered, there or for a show, neither moves by itself.
- Changes with no show between them are compared as one, since no audience saw them apart.
- "Compare with" offers each of the scene's earlier lightings, and drives the comparison, the table of seats and its download. The comparison lists every change between the two, oldest first.
- That choice is in the screen's address. The default is the lighting just before, which also applies if the choice is unknown, withdrawn or not earlier. Picking a lighting to look at goes back to the default. An address that shows the lighting in force moves on to each new one, and keeps what it's compared with.
- The verdict weighs only the matched seats. For one with b forms before and a after, n = a + b, and s sightings in all, no change would give s × a / n sightings after, with variance a × b × s × (n − s) / (n² × (n − 1)). E and V are the sums of those, and O is those seats' sightings after. The headline is the first of these that applies:
  1. A side has no forms, and it says which.
  2. The matched seats have under 20 forms on either side: "Too few forms to tell".
  3. Neither side has a sighting, from any seat: "Nobody was seen, before or after".
  4. O is more than ½ + 2√V below or above E: "Seen less often" or "Seen more often".
  5. "No clear change", with "Any difference may be chance."
- Under 4 and 5, the comparison gives E to the nearest whole number, the matched seats' forms after, and O. Within a thousandth of a boundary, there or in 4, either answer is right.
- When both sides have forms, the whole house's two rates are given too, counting every form. A single seat's rates are compared exactly.
- A card on the overview gives the verdict of its scene's default comparison, or "No before and after yet" if there's no earlier lighting. Only "Seen less often" and "Seen more often" get an arrow and a color.
- "Best seats" is below the overview's cards, unless no scene is in the running order. It goes by those scenes alone, each by itself and under its own lighting in force, and follows changes as the cards do.
  - A seat is on a line only once it has a form for every one of those scenes. Seats that are waiting for one get no line of their own.
  - "Nobody seen" has those with no sighting in any scene.
  - "Rarely seen" has those with a sighting, and no scene in which their rate is 25% or more as the diagrams round it. So 24.5% is too much.
  - A line gives its count and its seats, by row and then by number, or else says "no seats". A long one wraps.
- A comparison says only what it counted. A seat with forms before and none after is marked "No reports under this lighting", in the legend, the table and its filter, whatever it sent under any other. If it had a sighting before, a warning names it too.
- "Where it changed" has a line for each row, and then for the left and right halves of the house, where an odd row's middle seat is on the left. A line counts all of its seats, matched or not, and gets no verdict.
- The two large diagrams name each seat, as the warning about unreported seats does. A lighting's dates stay on one line.
- A withdrawn change stays in the log, and forms are judged as if it had never been made.
- A production can be archived but not deleted, and its codes go on working.
- The sample can only be loaded while there's no production.

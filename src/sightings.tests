import test_tabs { BrowserTab, css, open_tab }
import server/scenarios { anonymous, TestClient, wait }
import ./account { manager }
import ./lighting { log_change }
import ./main { play }
import ./people { technician, usher }
import ./productions { add_production }
import ./questionnaire { report }
import ./scene { Wording }
import ./scenes { add_faust, clock, fish, moon }
import ./season { busy_season, Expected, Season, SeasonChange, seats, today }
import ./shows { add_show, at, code_of, latest, march, slip_at }
import ./state { Sighting }

with scenarios

// Plays Faust on 1, 2, 3 and 4 March, with a drape added to the fish scene at noon on the 3rd. A
// dash is a form that didn't tick the fish, and a blank is a slip that wasn't returned.
//
//         1st   2nd   | 3rd   4th   | before  after
//     A1  fish  fish  | -     fish  | 2 of 2  1 of 2
//     A2  fish        |             | 1 of 1
//     B1  -     -     | fish        | 0 of 2  1 of 1
//     B2              | -     -     |         0 of 2
//     B3              |             |
pub fn play_faust(boss: TestClient) -> Text {
  faust = add_faust(boss)
  shows = [1, 2, 3, 4].map(day => add_show(boss, faust, day))
  wait(96h)
  for (day, seat) in [(1, "A1"), (2, "A1"), (3, "B1")] { report(shows[day - 1], seat, [fish]) }

  for (day, seat) in [(3, "A1"), (1, "B1"), (2, "B1"), (3, "B2")] {
    report(shows[day - 1], seat, [])
  }

  report(shows[3], "B2", [moon])
  _ = log_change(boss, faust, "Drape", 3)

  // These come in after the change was logged, though the first is about a show before it.
  for (day, seat, note) in [(1, "A2", "A glove"), (4, "A1", "A hood")] {
    sightings: List<Sighting> = [Sighting { scene_id: fish, note }]
    anonymous().send(Server.questionnaire.send(slip_at(shows[day - 1], seat), sightings))
  }

  faust
}

// Each lighting's sightings and forms, oldest first.
fn totals(member: TestClient, production_id: Str, scene_id: Int) -> List<Text> {
  member.send(Server.sightings.of_scene(production_id, scene_id, "")).lightings
    .map(it => "{it.total.spotted} of {it.total.returned}")
}

test "a form is judged under its show's lighting, whenever it came and the change was logged" {
  play(() => {
    boss = manager()
    faust = play_faust(boss)
    expect totals(boss, faust, fish) == ["3 of 5", "2 of 5"]
    expect totals(boss, faust, moon) == ["1 of 10"]
  })
}

test "a change at curtain-up counts for that show, and one a minute later doesn't" {
  play(() => {
    boss = manager()
    faust = play_faust(boss)
    _ = log_change(boss, faust, "Just in time", 2, clock: at(20), scope: :only([clock]))
    _ = log_change(boss, faust, "Too late", 2, clock: at(20, 1), scope: :only([moon]))
    expect totals(boss, faust, clock) == ["0 of 3", "0 of 7"]
    expect totals(boss, faust, moon) == ["0 of 5", "1 of 5"]
  })
}

test "a show that has been played can't be moved to where its forms get another lighting" {
  play(() => {
    boss = manager()
    faust = add_faust(boss)
    monday = add_show(boss, faust, 1)
    wait(24h)
    _ = log_change(boss, faust, "Drape", 2)
    moving = boss.post_call(Server.shows.move(latest(boss, faust), march(3), at(20)))
    wait(48h)
    report(monday, "A1", [fish])
    expect totals(boss, faust, fish) == ["1 of 1", "0 of 0"]
    expect moving.contains("That show has ended")
  })
}

test "withdrawing a change puts the forms on both sides of it together" {
  play(() => {
    boss = manager()
    faust = play_faust(boss)
    boss.send(Server.lighting.withdraw(faust, boss.send(Server.lighting.log(faust))[0].id))
    expect totals(boss, faust, fish) == ["5 of 10"]
  })
}

test "a form says nothing about a scene that was added after its show, or another production" {
  play(() => {
    boss = manager()
    (faust, other) = (play_faust(boss), add_faust(boss))
    boss.send(Server.scenes.add(faust, Wording { title: "Umbrellas", reminder: "" }))
    expect totals(boss, faust, 4) == ["0 of 0"] and totals(boss, other, fish) == ["0 of 0"]
  })
}

test "a planned change, and a show that's still to come, don't count yet" {
  play(() => {
    boss = manager()
    faust = play_faust(boss)
    _ = (add_show(boss, faust, 6), add_show(boss, faust, 9), log_change(boss, faust, "Gauze", 8))
    shown = boss.send(Server.sightings.of_scene(faust, fish, ""))
    expect shown.lightings.map(it => it.period.shows.size) == [2, 2] and shown.position == 1
  })
}

test "technicians see the sightings, and front of house and visitors don't" {
  play(() => {
    faust = play_faust(manager())
    expect totals(technician(), faust, moon) == ["1 of 10"]
    expect totals(usher(), faust, moon) fails e and e.kind is :forbidden
    expect totals(anonymous(), faust, moon) fails e and e.kind is :signed_out
  })
}

// ## Against the model

// Plays the season in a new production, through the real calls. Returns that production's id, and
// those of the season's changes. `decoy` is played on the same nights in another.
fn play_season(boss: TestClient, season: Season, decoy: Season) -> (Text, List<Text>) {
  plays = [season, decoy].map(it => {
    id = add_faust(boss)
    (it, id, it.shows.map(show => add_show(boss, id, show.day)))
  })

  for day in 1..=today {
    for (it, id, _) in plays {
      boss.send(Server.scenes.set_cut(id, fish, not it.asked_on(day).has(fish)))
    }

    wait(24h)
  }

  logs = plays.map(((it, id, show_ids)) => {
    return_forms(it, show_ids)
    log_changes(boss, it, id)
  })

  (plays[0].1, logs[0])
}

fn return_forms(season: Season, show_ids: [Text]) {
  for index, show in season.shows {
    if show.day > today { continue }
    for place, answer in show.answers {
      ticks = season.ticks(show.day, answer else continue)
      code = slip_at(show_ids[index], seats[place].label())
      anonymous().send(Server.questionnaire.send(code, ticks))
    }
  }
}

fn log_changes(boss: TestClient, season: Season, production_id: Str) -> List<Text> {
  var ids = List<Text>()
  for index, change in season.changes {
    id = log_change(
      boss,
      production_id,
      "Change {index}",
      change.day,
      clock: at(20),
      scope: change.scope(),
    )
    if change.is_withdrawn { boss.send(Server.lighting.withdraw(production_id, id)) }
    ids.push(id)
  }

  ids
}

// The server refuses a show that overlaps another.
fn one_show_a_night(season: Season) -> Season {
  Season { ..season, shows: Map.of(season.shows, show => (show.day, show)).values() }
}

// Nobody reports from B2 and B3, which are listed all the same.
fn expected_seats(expected: [Expected], position: Int, earlier: Int) -> List<(Text, Tally, Tally)> {
  List.filled_by(
    5,
    place => (
      ["A1", "A2", "B1", "B2", "B3"][place],
      expected[position].tallies.get(place) else Tally {},
      expected.get(earlier)?.tallies.get(place) else Tally {},
    ),
  )
}

fn listed_seats(results: [SeatResult]) -> List<(Text, Tally, Tally)> {
  results.map(it => (it.seat.label(), it.tally, it.before))
}

test "the server's reports agree with the model, whichever two lightings are chosen" (
  season: Season,
  decoy: Season,
) {
  set_time_limit(5m)
  compare_with_model(season, decoy)
}

test "a busy season's reports agree with the model" {
  compare_with_model(busy_season(), busy_season())
}

fn compare_with_model(drawn: Season, decoy: Season) {
  play(() => {
    (boss, season) = (manager(), one_show_a_night(drawn))
    (faust, change_ids) = play_season(boss, season, one_show_a_night(decoy))
    expected = season.expected()
    var choices: List<(Text, Int)> = [("", expected.size - 1)]
    for index, id in change_ids {
      choices.push((id, season.position_after(season.changes[index])))
    }

    for (id, position) in choices {
      shown = boss.send(Server.sightings.of_scene(faust, fish, id))
      expect shown.position == position
      expect listed_seats(shown.seats) == expected_seats(expected, position, position - 1)
      expect shown.notes.map(note => note.text) == expected[position].notes
      expect shown.lightings.map(
        it => (it.period.shows.size, Int(it.total.spotted), Int(it.total.returned))
      )
        == expected.map(
          it => (
            it.days.size,
            it.tallies.sum(seat => seat.spotted),
            it.tallies.sum(seat => seat.returned),
          )
        )
    }

    var others: List<(Text, SeasonChange?)> = [("original", none)]
    for index, id in change_ids { others.push((id, season.changes[index])) }

    for position, lighting in boss.send(Server.sightings.of_scene(faust, fish, "")).lightings {
      for (id, change) in others {
        shown =
          boss.send(Server.sightings.of_scene(faust, fish, lighting.period.id, compare_with: id))
        earlier = season.compared_with(position, change)
        expect shown.earlier == earlier
        expect listed_seats(shown.seats) == expected_seats(expected, position, earlier else -1)
      }
    }

    card = boss.send(Server.sightings.overview(faust)).scenes.first_where(it => it.scene.id == fish)
    if season.asked_on(today).has(fish) or expected.any(it => not it.days.is_empty()) {
      expect card.map(it => listed_seats(it.seats))
        == expected_seats(expected, expected.size - 1, expected.size - 2)
    } else {
      expect card is none
    }
  })
}

// ## Through the page

// What each seat in a drawing says, from A1 to B3.
fn seat_texts(tab: BrowserTab, drawing: Str) -> List<Text> {
  ["A1", "A2", "B1", "B2", "B3"].map(
    seat => tab.texts(css("{drawing} .seat[aria-label^='{seat}:'] text")).join(" ")
  )
}

fn has_color(tab: BrowserTab, seat: Str, color: Str) -> Bool {
  tab.count(css(".seat.{color}[aria-label^='{seat}:']")) == 1
}

test "the diagram shows each seat's rate under the chosen lighting" with test_tabs {
  play(() => {
    boss = manager()
    tab = boss.open_tab("/crew/{play_faust(boss)}/scenes/{fish}")
    expect tab.texts(css(".lightings small"))
      == ["2 shows, 3 Mar – 4 Mar 2027", "2 shows, 1 Mar – 2 Mar 2027"]
    expect tab.texts(css(".rate-chip")) == ["40%", "60%"]
    expect seat_texts(tab, ".house") == ["50% 1/2", "?", "100% 1/1", "0% 0/2", "?"]
    expect has_color(tab, "A1", "hot")
      and has_color(tab, "A2", "unreported")
      and has_color(tab, "B2", "clear")
    expect tab.texts(css(".stats dd"))
      == ["40%", "2 of 5 forms", "2", "of 3 that reported", "2", "of 5 in the house"]
    expect tab.texts(css(".notes li > *")) == ["A hood", "A1 · 4 Mar 2027"]

    tab.click("Original lighting")
    expect seat_texts(tab, ".house") == ["100% 2/2", "100% 1/1", "0% 0/2", "?", "?"]
    expect tab.texts(css(".notes li > *")) == ["A glove", "A2 · 1 Mar 2027"]
    tab.click(css(".seat[aria-label^='A1:']"))
    expect tab.is_visible("Seat A1: 2 of 2 forms") and tab.count(css(".notes li")) == 0
    tab.type("Seat", "A2")
    expect tab.is_visible("Seat A2: 1 of 1 form") and tab.count(css(".notes li")) == 1
  })
}

test "what a visitor ticks and writes reaches that scene's diagram, at their seat" with test_tabs {
  play(() => {
    boss = manager()
    faust = add_faust(boss)
    code = code_of(boss, add_show(boss, faust, 1), "B1")
    wait(11h)
    visitor = open_tab("/", browser: "phone")
    visitor.type("The code on your program slip", code)
    visitor.click("Continue")
    visitor.click("Moon")
    visitor.type("What gave them away in Moon?", " A <b>white</b> wrist ")
    visitor.click("Send 1 sighting")

    tab = boss.open_tab("/crew/{faust}/scenes/{moon}")
    expect seat_texts(tab, ".house") == ["?", "?", "100% 1/1", "?", "?"]
    expect tab.texts(css(".notes q")) == ["A <b>white</b> wrist"]
    expect totals(boss, faust, fish) == ["0 of 1"]
  })
}

test "the diagram has row A nearest the stage, and seat 1 on the left" with test_tabs {
  play(() => {
    boss = manager()
    tab = boss.open_tab("/crew/{add_faust(boss)}/scenes/{fish}")
    [a1, b1, b2] = ["A1", "B1", "B2"].map(
      seat => tab.bounding_box(css(".seat[aria-label^='{seat}:']"))
    ) else panic("that's three")
    expect tab.bounding_box(css(".stage")).y < a1.y < b1.y
    expect b1.x + b1.width < b2.x
  })
}

test "the two large diagrams name each seat, and the small ones don't" with test_tabs {
  play(() => {
    boss = manager()
    tab = boss.open_tab("/crew/{play_faust(boss)}")
    expect tab.count(css(".seat-name")) == 0
    for screen in ["Fish", "Before and after"] {
      tab.click(screen)
      expect tab.texts(css(".seat-name")) == ["A1", "A2", "B1", "B2", "B3"]
      expect tab.texts(css("g:has([aria-label^='B2:']) > .seat-name")) == ["B2"]
    }
  })
}

test "an open diagram follows a visitor's form, and a technician's change" with test_tabs {
  play(() => {
    (boss, tom) = (manager(), technician())
    faust = add_faust(boss)
    show = add_show(boss, faust, 1)
    wait(27h)
    tab = boss.open_tab("/crew/{faust}/scenes/{fish}")
    expect seat_texts(tab, ".house") == ["?", "?", "?", "?", "?"]
    report(show, "B3", [fish])
    wait(3s)
    expect seat_texts(tab, ".house") == ["?", "?", "?", "?", "100% 1/1"]
    _ = log_change(tom, faust, "Drape", 2)
    wait(3s)
    expect seat_texts(tab, ".house") == ["?", "?", "?", "?", "?"]
    expect tab.texts(css(".lightings small")) == ["No shows yet", "1 show, 1 Mar 2027"]
  })
}

test "the log leads to a change's before and after, which marks the silent seats" with test_tabs {
  play(() => {
    tab = technician().open_tab("/crew/{play_faust(manager())}/lighting")
    tab.click("Fish, before and after Drape")
    expect tab.texts(css(".verdict > *"))
      == ["Too few forms to tell", "Whole house: 60% before, 40% after."]
    expect tab.texts(css(".pair b")) == ["Before: 3 of 5 forms", "After: 2 of 5 forms"]
    expect tab.count(css("[aria-label=Before] .glaring[aria-label='A2: 1 of 1 form']")) == 1
    expect tab.count(css("[aria-label=After] .unreported[aria-label='A2: no reports']")) == 1
    expect seat_texts(tab, ".shifts") == ["▼", "→?", "▲", "?→", "?"]
    expect tab.texts(css(".shifts .legend span")) == [
      "Seen less: 1",
      "Seen more: 1",
      "No reports under this lighting: 1",
      "No reports before: 1",
      "No reports either time: 1",
    ]
    expect tab.has_text(css(".alert"), "they have no reports under this lighting: A2.")

    tab.click("Original lighting")
    expect tab.has_text(css(".empty"), "there's nothing to compare this one with")
  })
}

test "new changes are compared with the lighting just before them, and get no credit yet"
    with test_tabs {
  play(() => {
    boss = manager()
    faust = play_faust(boss)
    for summary in ["Tubes", "Gauze"] { _ = log_change(boss, faust, summary, 5, clock: at(9)) }
    tab = boss.open_tab("/crew/{faust}/scenes/{fish}?tab=compare")
    expect tab.texts(css(".lightings b")) == ["Tubes + Gauze", "Drape", "Original lighting"]
    expect tab.texts(css(".verdict > *")) == ["No forms have come back under this lighting"]
    expect tab.texts(css(".changes li")) == ["Tubes 5 Mar 2027", "Gauze 5 Mar 2027"]
    expect tab.texts(css(".changes p"))
      == ["No show came between these 2 changes, so they're judged together."]
    expect tab.texts(css(".pair b")) == ["Before: 2 of 5 forms", "After: no reports"]
    expect seat_texts(tab, ".shifts") == ["→?", "?", "→?", "→?", "?"]
    expect tab.has_text(css(".alert"), "they have no reports under this lighting: A1, B1.")
    tab.click("Scenes")
    expect tab.texts(css(".scene-cards li:first-child .trend p")) == [
      "No forms have come back under this lighting",
      "It was 40% before the last lighting change.",
    ]
  })
}

test "the table and its download have each seat's figures, and no rate without a report"
    with test_tabs {
  play(() => {
    boss = manager()
    tab = boss.open_tab("/crew/{play_faust(boss)}/scenes/{fish}")
    tab.click("Table")
    expect [1, 2, 3, 4, 5].map(row => tab.texts(css("tbody tr:nth-child({row}) > *")).join("|"))
      == [
        "B1|1|1|100%|0%|Seen more",
        "A1|2|1|50%|100%|Seen less",
        "B2|2|0|0%|No reports|No reports before",
        "A2|0|0|No reports|100%|No reports under this lighting",
        "B3|0|0|No reports|No reports|No reports either time",
      ]

    tab.click("Download")
    file = tab.downloads()[0]
    expect file.name == "Fish - Drape.csv"
    expect file.text().lines()[1..]
      == ["A1,2,1,50%,100%", "A2,0,0,,100%", "B1,1,1,100%,0%", "B2,2,0,0%,", "B3,0,0,,"]
  })
}

test "the overview has each scene's rate now, and the verdict on its last change" with test_tabs {
  play(() => {
    boss = manager()
    faust = play_faust(boss)
    _ = log_change(boss, faust, "Gauze", 4, scope: :only([moon]))
    boss.send(Server.scenes.set_cut(faust, clock, true))
    boss.send(Server.scenes.add(faust, Wording { title: "A mistake", reminder: "" }))
    boss.send(Server.scenes.set_cut(faust, 4, true))

    tab = technician().open_tab("/crew")
    expect tab.is_visible("4 shows, 10 forms back")
    tab.click("Faust")
    expect tab.texts(css(".scene-cards h2")) == ["Fish", "Moon", "Clock (cut)"]
    expect tab.texts(css(".rate-chip")) == ["40%", "50%", "0%"]
    expect tab.texts(css(".scene-cards small")) == [
      "2 of 5 forms · 2 seats unreported",
      "1 of 2 forms · 3 seats unreported",
      "0 of 10 forms · 1 seat unreported",
    ]
    expect tab.texts(css(".trend p")) == [
      "Too few forms to tell",
      "Whole house: 60% before, 40% after.",
      "Too few forms to tell",
      "Whole house: 0% before, 50% after.",
      "No before and after yet",
    ]
    expect ["hot", "glaring", "clear", "unreported"].map(
      color => tab.count(css(".scene-cards li:first-child .seat.{color}"))
    ) == [1, 1, 1, 2]
  })
}

test "the overview claims no improvement that the comparison doesn't" with test_tabs {
  play(() => {
    boss = manager()
    faust = add_faust(boss)
    shows = [1, 2, 3, 4, 5, 6].map(day => add_show(boss, faust, day))
    wait(144h)
    _ = log_change(boss, faust, "Drape", 4)

    // 1 of 12 forms before, and 1 of 13 after.
    for (first_show, forms) in [(0, 12), (3, 13)] {
      for form in 0..forms {
        seat = ["A1", "A2", "B1", "B2", "B3"][form % 5]
        report(shows[first_show + form / 5], seat, if form == 0 { [fish] } else { [] })
      }
    }

    tab = boss.open_tab("/crew/{faust}/scenes/{fish}?tab=compare")
    said: List<Text> = ["Too few forms to tell", "Whole house: 8% before, 8% after."]
    expect tab.texts(css(".verdict > *")) == said
    tab.click("Scenes")
    expect tab.texts(css(".rate-chip"))[0] == "8%"
    expect tab.texts(css(".trend p"))[..2] == said
  })
}

test "front of house go straight to the shows, and a new production says what it needs"
    with test_tabs {
  play(() => {
    boss = manager()
    id = add_production(boss)
    tab = usher().open_tab("/crew")
    tab.click("Faust")
    expect tab.address() == "/crew/{id}/shows" and not tab.is_visible("Scenes")
    expect boss.open_tab("/crew/{id}").is_visible("Add the scenes")
  })
}

// What a technician reads when comparing two lightings, against figures worked out by hand.
import calls { Edit }
import test_tabs { BrowserTab, css, open_tab, role }
import server/scenarios { wait }
import ../share/seating { Rows, Seating }
import ./account { manager }
import ./lighting { log_change }
import ./main { play }
import ./people { technician, usher }
import ./productions
import ./questionnaire { report }
import ./sample
import ./sample_story { SampleScene }
import ./scenes { add_faust, fish }
import ./shows { add_show, at }
import ./sightings

with scenarios

// `changes` has the id of the one before each show but the first.
data Run { production_id: Text, shows: List<Text>, changes: List<Text> }

// Plays Faust once under each of that many lightings. No form has come back yet.
fn play_run(rows: Rows, lightings: Int) -> Run {
  boss = manager()
  id = add_faust(boss)
  seating = boss.send(Server.productions.seating_of(id))
  _ = boss.send(Server.productions.change_seating(id, Edit.of(seating, Seating {
    rows,
    has_aisle: false,
  })))

  shows = List.filled_by(lightings, night => add_show(boss, id, night + 1))
  wait(24h * lightings)
  changes =
    List.filled_by(lightings - 1, index => log_change(boss, id, "Fix {index + 1}", index + 2))
  Run { production_id: id, shows, changes }
}

// The row's first `returned` seats report, and the first `spotted` of them tick the fish.
fn report_row(show_id: Str, row: Str, spotted: Int, returned: Int) {
  for number in 1..=returned {
    report(show_id, "{row}{number}", if number <= spotted { [fish] } else { [] })
  }
}

fn Run.address(self) -> Text { "/crew/{@production_id}/scenes/{fish}?tab=compare" }

fn verdict(tab: BrowserTab) -> List<Text> { tab.texts(css(".verdict > *")) }

// The lines of "Where it changed".
fn areas(tab: BrowserTab) -> List<Text> {
  tab.texts(css(".areas tbody td")).chunks(3).map(cells => cells.join(" | "))
}

// The verdict on the fish's card, with its color if it has one.
fn Run.card(self) -> Text {
  tab = manager().open_tab("/crew/{@production_id}")
  trend = ".scene-cards li:first-child .trend"
  colors = ["success", "danger"].filter(color => tab.count(css("{trend} .{color}")) > 0)
  words = tab.texts(css("{trend} p"))[0]
  tab.close()
  if colors.is_empty() { words } else { "{words} ({colors.join(", ")})" }
}

const may_be_chance = "Any difference may be chance."

fn explained(expected: Int, forms: Int, observed: Int) -> Text {
  "Had nothing changed, about {expected} of the {forms} forms from seats that reported both times would have spotted someone. {observed} did."
}

test "the sample has two scenes that are seen less often, and one that's seen more" with test_tabs {
  set_time_limit(2m)
  play(() => {
    tab = technician().open_tab("/crew/{manager().send(Server.sample.load())}")
    expect tab.texts(css(".trend p:first-child")) == [
      "No before and after yet",
      "▼ Seen less often",
      "▼ Seen less often",
      "▲ Seen more often",
      "No before and after yet",
      "No before and after yet",
    ]
    expect tab.texts(css(".trend .success")) == ["▼ Seen less often", "▼ Seen less often"]
    expect tab.texts(css(".trend .danger")) == ["▲ Seen more often"]

    tab.click("The Golem")
    tab.click("Before and after")
    expect verdict(tab)[..2] == ["Seen more often", explained(28, 192, 67)]
    tab.click("Scenes")
    tab.click("Under the Vltava")
    tab.click("Before and after")
    expect verdict(tab)
      == ["Seen less often", explained(14, 115, 3), "Whole house: 18% before, 3% after."]
    lines = areas(tab)
    expect lines.size == 9 and lines[0] == "Row A | 39% 15 of 38 forms | 5% 1 of 19 forms"
    expect lines[7..] == [
      "Left half | 28% 37 of 131 forms | 5% 3 of 56 forms",
      "Right half | 7% 8 of 123 forms | 0% 0 of 61 forms",
    ]
  })
}

test "one late form can take a fall beyond chance" with test_tabs {
  play(() => {
    run = play_run([21], 2)
    report_row(run.shows[0], "A", 5, 20)
    report_row(run.shows[1], "A", 0, 21)
    tab = technician().open_tab(run.address())

    // E is 2.5, which may be rounded either way.
    expect [2, 3].any(
      expected => verdict(tab) == [
        "No clear change",
        may_be_chance,
        explained(expected, 20, 0),
        "Whole house: 25% before, 0% after.",
      ]
    )
    expect run.card() == "No clear change"

    report(run.shows[0], "A21", [fish])
    wait(3s)
    expect verdict(tab)
      == ["Seen less often", explained(3, 21, 0), "Whole house: 29% before, 0% after."]
    expect areas(tab) == [
      "Row A | 29% 6 of 21 forms | 0% 0 of 21 forms",
      "Left half | 45% 5 of 11 forms | 0% 0 of 11 forms",
      "Right half | 10% 1 of 10 forms | 0% 0 of 10 forms",
    ]
    expect run.card() == "▼ Seen less often (success)"
  })
}

// Row A sees someone and row B doesn't. After the change, only row A is sold.
fn sell_the_front_row(spotted_after: Int) -> Run {
  run = play_run([20, 20], 2)
  report_row(run.shows[0], "A", 20, 20)
  report_row(run.shows[0], "B", 0, 20)
  report_row(run.shows[1], "A", spotted_after, 20)
  run
}

test "selling only the front row is no rise" with test_tabs {
  play(() => {
    run = sell_the_front_row(20)
    tab = technician().open_tab(run.address())
    expect verdict(tab) == [
      "No clear change",
      may_be_chance,
      explained(20, 20, 20),
      "Whole house: 50% before, 100% after.",
    ]
    expect areas(tab) == [
      "Row A | 100% 20 of 20 forms | 100% 20 of 20 forms",
      "Row B | 0% 0 of 20 forms | No reports",
      "Left half | 50% 10 of 20 forms | 100% 10 of 10 forms",
      "Right half | 50% 10 of 20 forms | 100% 10 of 10 forms",
    ]
    expect run.card() == "No clear change"
  })
}

test "selling only the front row hides no fall" with test_tabs {
  play(() => {
    run = sell_the_front_row(12)
    expect verdict(technician().open_tab(run.address()))
      == ["Seen less often", explained(16, 20, 12), "Whole house: 50% before, 60% after."]
    expect run.card() == "▼ Seen less often (success)"
  })
}

test "nineteen matched forms are too few, and twenty are enough" with test_tabs {
  play(() => {
    run = play_run([20], 2)
    report_row(run.shows[0], "A", 20, 20)
    report_row(run.shows[1], "A", 0, 19)
    (tab, house) = (technician().open_tab(run.address()), "Whole house: 100% before, 0% after.")
    expect verdict(tab) == ["Too few forms to tell", house]
    expect run.card() == "Too few forms to tell"
    report(run.shows[1], "A20", [])
    wait(3s)
    expect verdict(tab) == ["Seen less often", explained(10, 20, 0), house]
  })
}

test "with no seat in common there are too few forms, whatever they spotted" with test_tabs {
  play(() => {
    (run, was, is_now) = (play_run([20, 20], 2), each(0, 20), each(0, 20))
    report_row(run.shows[0], "A", was, 20)
    report_row(run.shows[1], "B", is_now, 20)
    expect verdict(technician().open_tab(run.address()))
      == ["Too few forms to tell", "Whole house: {5 * was}% before, {5 * is_now}% after."]
    expect run.card() == "Too few forms to tell"
  })
}

test "the comparison and the card say which side has no forms, or that nobody was seen"
    with test_tabs {
  play(() => {
    run = play_run([20], 2)
    tab = technician().open_tab(run.address())
    expect verdict(tab) == ["No forms have come back, before or after"]
      and run.card() == verdict(tab)[0]
    report_row(run.shows[1], "A", 0, 20)
    wait(3s)
    expect verdict(tab) == ["No forms came back under the earlier lighting"]
      and run.card() == verdict(tab)[0]
    report_row(run.shows[0], "A", 0, 20)
    wait(3s)
    expect verdict(tab) == ["Nobody was seen, before or after", "Whole house: 0% before, 0% after."]
    expect run.card() == verdict(tab)[0]
  })
}

test "the deepest house has a line for every row, and one for a half with no seats" with test_tabs {
  play(() => {
    run = play_run(List.filled(26, 1), 2)
    report(run.shows[1], "Z1", [fish])
    lines = areas(technician().open_tab(run.address()))
    expect lines.size == 28
      and lines[25..] == [
        "Row Z | No reports | 100% 1 of 1 form",
        "Left half | No reports | 100% 1 of 1 form",
        "Right half | No reports | No reports",
      ]
  })
}

// ## Choosing what to compare with

fn changes(tab: BrowserTab) -> List<Text> { tab.texts(css(".changes li span")) }
fn sides(tab: BrowserTab) -> List<Text> { tab.texts(css(".pair b")) }
fn choices(tab: BrowserTab) -> List<Text> { tab.texts(css(".compare-with option")) }

test "the sample's fish is compared with its original lighting, at an address that can be shared"
    with test_tabs {
  set_time_limit(2m)
  play(() => {
    id = manager().send(Server.sample.load())
    tab = technician("Tom").open_tab("/crew/{id}")
    tab.click("Under the Vltava")
    tab.click("Before and after")
    expect choices(tab) == ["Dimmed the left UV cannon to 60%", "Original lighting"]
    expect sides(tab) == ["Before: 45 of 254 forms", "After: 3 of 117 forms"]
    expect changes(tab) == ["Fitted barn doors to the left cannon"]

    tab.type("Compare with", "Original lighting")
    for reader in [tab, technician("Tess").open_tab(tab.address())] {
      expect reader.value("Compare with") == "original"
      expect areas(reader)[0] == "Row A | 67% 28 of 42 forms | 5% 1 of 19 forms"
      expect sides(reader) == ["Before: 115 of 284 forms", "After: 3 of 117 forms"]
      expect changes(reader)
        == ["Dimmed the left UV cannon to 60%", "Fitted barn doors to the left cannon"]
      expect verdict(reader)
        == ["Seen less often", explained(30, 117, 3), "Whole house: 40% before, 3% after."]
      expect warnings(reader) == warning_of("C3, C4, D6, E2, E11, F8, F9, G6")
    }

    tab.click("Table")
    tab.click("Download")
    original = manager().send(Server.sightings.of_scene(id, SampleScene.fish.id(), "original"))
    expect tab.downloads()[0].text().lines()[1..].map(line => Text(line.split(',').list()[4]))
      == original.seats.map(it => it.tally.percent().map(rate => "{rate}%") else "")

    expect usher().open_tab(tab.address()).count(css(".refusal")) == 1
    visitor = open_tab(tab.address(), browser: "phone")
    expect visitor.count(css(".sign-in")) == 1 and verdict(visitor).is_empty()
  })
}

// Twelve seats see someone at the first show, eight at the second and four at the third.
fn two_small_fixes() -> Run {
  run = play_run([20], 3)
  for night, spotted in [12, 8, 4] { report_row(run.shows[night], "A", spotted, 20) }
  run
}

test "two fixes that each may be chance add up to a fall" with test_tabs {
  play(() => {
    run = two_small_fixes()
    tab = technician().open_tab(run.address())
    expect verdict(tab) == [
      "No clear change",
      may_be_chance,
      explained(6, 20, 4),
      "Whole house: 40% before, 20% after.",
    ]
    expect tab.count(css(".changes p")) == 0

    tab.type("Compare with", "Original lighting")
    expect verdict(tab)
      == ["Seen less often", explained(8, 20, 4), "Whole house: 60% before, 20% after."]
    expect tab.texts(css(".changes li")) == ["Fix 1 2 Mar 2027", "Fix 2 3 Mar 2027"]
    expect tab.is_visible("The shows that came between these changes count on neither side.")
    expect run.card() == "No clear change"

    tab.click("Fix 1")
    expect verdict(tab) == [
      "No clear change",
      may_be_chance,
      explained(10, 20, 8),
      "Whole house: 60% before, 40% after.",
    ]
    expect choices(tab) == ["Original lighting"] and changes(tab) == ["Fix 1"]
    tab.click("Fix 2")
    expect tab.value("Compare with") == run.changes[0] and changes(tab) == ["Fix 2"]
  })
}

test "the choice reaches both diagrams, the map, the table and its download" with test_tabs {
  play(() => {
    tab = technician().open_tab(two_small_fixes().address())
    expect tab.texts(css(".shifts .legend span"))[0] == "Seen less: 4"
    tab.type("Compare with", "Original lighting")
    expect ["Before", "After"].map(side => tab.count(css("[aria-label={side}] .glaring")))
      == [12, 4]
    expect tab.texts(css(".shifts .legend span"))
      == ["Seen less: 8", "Seen as often: 4", "Not seen either time: 8"]

    // A9 saw someone at the first show alone.
    tab.click("Table")
    for (download, before, change) in [
      (0, "100%", "Seen less"),
      (1, "0%", "Not seen either time"),
    ] {
      expect tab.texts(css("tbody tr:nth-child(9) > *")) == ["A9", "1", "0", "0%", before, change]
      tab.click("Download")
      expect tab.downloads()[download].text().lines()[9] == "A9,1,0,0%,{before}"
      tab.type("Compare with", "Fix 1")
    }
  })
}

test "an address that names a later lighting, the same one or an unknown one gets the default"
    with test_tabs {
  play(() => {
    run = two_small_fixes()
    tab = technician().open_tab(run.address())
    for other in [run.changes[1], run.changes[0], "unknown"] {
      tab.visit("{run.address()}&lighting={run.changes[0]}&compare_with={other}")
      expect tab.value("Compare with") == "original"
      expect sides(tab) == ["Before: 12 of 20 forms", "After: 8 of 20 forms"]
      tab.visit("{run.address()}&lighting=original&compare_with={other}")
      expect tab.has_text(css(".empty"), "there's nothing to compare this one with")
      expect choices(tab).is_empty()
    }
  })
}

test "a saved address gets the default once its change is withdrawn" with test_tabs {
  play(() => {
    run = two_small_fixes()
    tab = technician().open_tab(run.address())
    tab.type("Compare with", "Original lighting")
    tab.type("Compare with", "Fix 1")
    saved = tab.address()
    expect saved.contains(run.changes[0])

    manager().send(Server.lighting.withdraw(run.production_id, run.changes[0]))
    wait(3s)
    for reader in [tab, manager().open_tab(saved)] {
      expect reader.value("Compare with") == "original" and choices(reader) == ["Original lighting"]
      expect sides(reader) == ["Before: 20 of 40 forms", "After: 4 of 20 forms"]
      expect reader.texts(css(".pair small"))[..2]
          == ["Original lighting", "2 shows, 1 Mar – 2 Mar 2027"]
        and changes(reader) == ["Fix 2"]
      expect verdict(reader)
        == ["Seen less often", explained(8, 20, 4), "Whole house: 50% before, 20% after."]
    }

    expect run.card() == "▼ Seen less often (success)"
  })
}

test "changes are listed by when they took effect, and lightings with one title are told apart"
    with test_tabs {
  play(() => {
    (run, boss) = (play_run([1], 3), manager())
    late = log_change(boss, run.production_id, "Logged late", 3, clock: at(9))
    boss.send(Server.lighting.withdraw(run.production_id, run.changes[1]))
    _ = log_change(boss, run.production_id, "Fix 1", 3)
    _ = log_change(boss, run.production_id, "Tubes", 4, clock: at(9))
    tab = boss.open_tab("{run.address()}&compare_with=original")
    expect changes(tab) == ["Fix 1", "Logged late", "Fix 1", "Tubes"]
    expect choices(tab) == ["Logged late + Fix 1", "Fix 1", "Original lighting"]

    boss.send(Server.lighting.withdraw(run.production_id, late))
    wait(3s)
    expect choices(tab) == ["Fix 1 (3 Mar 2027)", "Fix 1 (2 Mar 2027)", "Original lighting"]
  })
}

// ## Seats with no reports under the chosen lighting

const unreported_mark = "No reports under this lighting"

fn warnings(tab: BrowserTab) -> List<Text> { tab.texts(css(".alert.warning")) }

fn warning_of(seats: Str) -> List<Text> {
  [
    "Someone was seen from these seats before, and they have no reports under this lighting: {seats}.",
  ]
}

fn is_marked(tab: BrowserTab, count: Int) -> Bool {
  tab.texts(css(".shifts .legend span")).has("{unreported_mark}: {count}")
}

test "a seat that reported under a later lighting isn't said to have been silent since"
    with test_tabs {
  play(() => {
    run = play_run([2], 3)
    report_row(run.shows[0], "A", 2, 2)
    report_row(run.shows[2], "A", 1, 1)
    tab = technician().open_tab(run.address())
    tab.type("Compare with", "Original lighting")
    expect warnings(tab) == warning_of("A2") and is_marked(tab, 1)
    tab.click("Fix 1")
    expect warnings(tab) == warning_of("A1, A2") and is_marked(tab, 2)
  })
}

test "the sample's comparisons name and mark the seats with no reports under their lighting"
    with test_tabs {
  set_time_limit(2m)
  play(() => {
    tab = technician().open_tab("/crew/{manager().send(Server.sample.load())}")
    tab.click("Under the Vltava")
    tab.click("Before and after")
    expect warnings(tab) == warning_of("C3, C4, D4") and is_marked(tab, 17)

    // G8 has two forms under the next lighting.
    tab.click(css(".lightings b", text: "Dimmed the left UV cannon to 60%"))
    expect warnings(tab) == warning_of("G8") and is_marked(tab, 2)
    tab.click("Table")
    tab.click("Filter by Change")
    tab.click(role(:checkbox, unreported_mark))
    expect tab.texts(css("tbody td:last-child")) == [unreported_mark, unreported_mark]
  })
}

type Answer = no_form | saw_nobody | spotted

test "the warning and the mark speak of just the two lightings that are compared" (
  first_seat: [Answer; 3],
  second_seat: [Answer; 3],
) with test_tabs {
  set_time_limit(2m)
  play(() => {
    (run, seats) = (play_run([2], 3), [("A1", first_seat), ("A2", second_seat)])
    for (seat, answers) in seats {
      for night, answer in answers {
        if answer is :no_form { continue }
        report(run.shows[night], seat, if answer is :spotted { [fish] } else { [] })
      }
    }

    ids: List<Text> = ["original", run.changes[0], run.changes[1]]
    tab = technician().open_tab(run.address())
    for (before, after) in [(0, 1), (0, 2), (1, 2)] {
      silent = seats.filter(it => it.1[before] is not :no_form and it.1[after] is :no_form)
      named = silent.filter(it => it.1[before] is :spotted).map(it => it.0)
      tab.visit("{run.address()}&lighting={ids[after]}&compare_with={ids[before]}")
      expect warnings(tab) == if named.is_empty() { [] } else { warning_of(named.join(", ")) }
      expect is_marked(tab, silent.size) == not silent.is_empty()
      expect not tab.screen().contains("since")

      tab.click("Table")
      expect tab.count(css("td", text: unreported_mark)) == silent.size
      expect not tab.screen().contains("since")
    }
  })
}

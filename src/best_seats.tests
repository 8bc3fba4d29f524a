// What the overview lists as the best seats, against answers worked out by hand.
import calls { Edit }
import test_tabs { BrowserTab, css, open_tab }
import server/scenarios { TestClient, wait }
import ../share/seating { Rows, Seating }
import ./account { manager }
import ./lighting { log_change }
import ./main { play }
import ./people { technician, usher }
import ./productions { add_production }
import ./questionnaire { report }
import ./sample
import ./sample_story { SampleScene }
import ./scene { Wording }
import ./scenes
import ./shows { at, march }

with scenarios

const fish = 1
const moon = 2
const no_seats: List<Text> = ["Nobody seen: no seats", "Rarely seen: no seats"]

data Run { production_id: Text, seats: List<Text>, shows: List<Text> }

// Plays Fish and Moon once a night from 1 March. No form has come back yet.
fn play_run(rows: Rows, nights: Int) -> Run {
  boss = manager()
  id = add_production(boss)
  for title in ["Fish", "Moon"] {
    boss.send(Server.scenes.add(id, Wording { title, reminder: "" }))
  }

  house = Seating { rows, has_aisle: false }
  was = boss.send(Server.productions.seating_of(id))
  _ = boss.send(Server.productions.change_seating(id, Edit.of(was, house)))
  shows = List.filled_by(nights, night => {
    boss.send(
      Server.shows.schedule(id, march(1).plus_days(night) else panic("it's a date"), at(20))
    )
  })

  wait(24h * nights)
  Run { production_id: id, seats: house.seats().map(seat => seat.label()), shows }
}

// Every seat returns its form from that night, counting from 1. Those that are named spot someone.
fn Run.report_all(self, night: Int, in_fish: [Str] = [], in_moon: [Str] = []) {
  for seat in @seats {
    var ticks = List<Int>()
    if in_fish.has(seat) { ticks.push(fish) }
    if in_moon.has(seat) { ticks.push(moon) }
    report(@shows[night - 1], seat, ticks)
  }
}

fn Run.address(self) -> Text { "/crew/{@production_id}" }

// This first gives an open overview time to hear of any change.
fn lines(tab: BrowserTab) -> List<Text> {
  wait(3s)
  tab.texts(css(".best-seats > p"))
}

test "the seats with no sighting are listed in order, for those who may see sightings"
    with test_tabs {
  play(() => {
    run = play_run([12, 2], 1)
    run.report_all(1, in_fish: ["A1", "B1"], in_moon: [
      "A3", "A4", "A5", "A6", "A7", "A8", "A9", "B1",
    ])
    for member in [manager(), technician()] {
      tab = member.open_tab(run.address())
      expect lines(tab) == ["Nobody seen (5): A2, A10, A11, A12, B2", "Rarely seen: no seats"]
      expect tab.texts(css("main h2"))[1..] == ["Fish", "Moon", "Best seats"]
    }

    front = usher().open_tab(run.address())
    expect front.is_visible("Only technicians and stage managers can see sightings and lighting.")
    visitor = open_tab(run.address())
    expect visitor.is_visible("Password")
    expect not front.is_visible("Best seats") and not visitor.is_visible("Best seats")
  })
}

test "each scene is taken by itself" with test_tabs {
  play(() => {
    run = play_run([4], 5)
    run.report_all(1, in_fish: ["A2", "A3", "A4"], in_moon: ["A4"])
    run.report_all(2, in_fish: ["A3", "A4"], in_moon: ["A2", "A4"])
    for night in 3..=5 { run.report_all(night, in_fish: ["A4"], in_moon: ["A4"]) }
    expect lines(manager().open_tab(run.address()))
      == ["Nobody seen (1): A1", "Rarely seen (1): A2"]
  })
}

test "one show in four isn't rare, and one in five is" with test_tabs {
  play(() => {
    run = play_run([2], 5)
    run.report_all(1, in_fish: ["A2"])
    for night in 2..=4 { run.report_all(night) }
    tab = manager().open_tab(run.address())
    expect lines(tab) == ["Nobody seen (1): A1", "Rarely seen: no seats"]
    run.report_all(5)
    expect lines(tab) == ["Nobody seen (1): A1", "Rarely seen (1): A2"]
  })
}

test "a rate is rounded as the diagram rounds it" with test_tabs {
  set_time_limit(2m)
  play(() => {
    run = play_run([1], 53)
    for night in 1..=12 { run.report_all(night, in_moon: ["A1"]) }
    for night in 13..=49 { run.report_all(night) }
    boss = manager()
    (tab, diagram) = (boss.open_tab(run.address()), boss.open_tab("{run.address()}/scenes/{moon}"))
    expect lines(tab) == ["Nobody seen: no seats", "Rarely seen (1): A1"]
    expect diagram.texts(css(".seat text")) == ["24%", "12/49"]

    run.report_all(50, in_moon: ["A1"])
    for night in 51..=53 { run.report_all(night) }
    expect lines(tab) == ["Nobody seen: no seats", "Rarely seen: no seats"]
    expect diagram.texts(css(".seat text")) == ["25%", "13/53"]
  })
}

test "an open overview follows each scene's lighting, and the running order" with test_tabs {
  play(() => {
    run = play_run([3], 2)
    (boss, id) = (manager(), run.production_id)
    run.report_all(1, in_fish: ["A1"], in_moon: ["A2"])
    run.report_all(2)
    tab = technician().open_tab(run.address())
    change = log_change(boss, id, "Drape", 2, scope: :only([fish]))
    expect lines(tab) == ["Nobody seen (2): A1, A3", "Rarely seen: no seats"]
    boss.send(Server.lighting.withdraw(id, change))
    expect lines(tab) == ["Nobody seen (1): A3", "Rarely seen: no seats"]

    boss.send(Server.scenes.set_cut(id, moon, true))
    expect lines(tab) == ["Nobody seen (2): A2, A3", "Rarely seen: no seats"]
    boss.send(Server.scenes.set_cut(id, fish, true))
    expect lines(tab).is_empty() and not tab.is_visible("Best seats")
    expect tab.texts(css(".scene-cards h2")) == ["Fish (cut)", "Moon (cut)"]
    for scene_id in [fish, moon] { boss.send(Server.scenes.set_cut(id, scene_id, false)) }
    expect lines(tab) == ["Nobody seen (1): A3", "Rarely seen: no seats"]
  })
}

test "a production with no scenes has no best seats" with test_tabs {
  play(() => {
    boss = manager()
    tab = boss.open_tab("/crew/{add_production(boss)}")
    expect tab.is_visible("Add the scenes") and not tab.is_visible("Best seats")
  })
}

test "a seat that nobody has reported from isn't under Nobody seen" with test_tabs {
  play(() => {
    run = play_run([3], 1)
    tab = manager().open_tab(run.address())
    expect lines(tab) == ["Nobody seen: no seats", "Rarely seen: no seats"]
    report(run.shows[0], "A2", [])
    expect lines(tab) == ["Nobody seen (1): A2", "Rarely seen: no seats"]
  })
}

test "a new lighting or a new scene clears no seat until that seat has reported on it"
    with test_tabs {
  play(() => {
    run = play_run([3], 6)
    (boss, id) = (manager(), run.production_id)
    run.report_all(1, in_fish: ["A1"], in_moon: ["A2"])
    for night in 2..=5 { run.report_all(night, in_fish: ["A1"]) }
    tab = boss.open_tab(run.address())
    expect lines(tab) == ["Nobody seen (1): A3", "Rarely seen (1): A2"]

    // A1 spotted someone every night, and nobody knows yet whether the drape has helped.
    _ = log_change(boss, id, "Drape", 6, scope: :only([fish]))
    expect lines(tab) == no_seats
    report(run.shows[5], "A1", [])
    expect lines(tab) == ["Nobody seen (1): A1", "Rarely seen: no seats"]
    report(run.shows[5], "A2", [])
    expect lines(tab) == ["Nobody seen (1): A1", "Rarely seen (1): A2"]

    boss.send(Server.scenes.add(id, Wording { title: "Umbrellas", reminder: "" }))
    expect lines(tab) == no_seats
    boss.send(Server.scenes.set_cut(id, 3, true))
    expect lines(tab) == ["Nobody seen (1): A1", "Rarely seen (1): A2"]
  })
}

test "a change to the sample's night flight recommends no seat until it's withdrawn"
    with test_tabs {
  set_time_limit(2m)
  play(() => {
    boss = manager()
    id = boss.send(Server.sample.load())
    tab = boss.open_tab("/crew/{id}")
    as_loaded: List<Text> = [
      "Nobody seen (4): A3, C1, D5, F4",
      "Rarely seen (6): A2, A6, B2, B5, E9, E12",
    ]
    expect lines(tab) == as_loaded
    expect tab.texts(css(".best-seats hgroup p"))
      == ["A seat is listed once it has reported on every scene as it's lit now."]

    // A8 spotted someone in that scene on 7 forms of 9.
    change = log_change(boss, id, "Drape", 1, clock: at(9), scope: :only([SampleScene.flight.id()]))
    expect lines(tab) == no_seats
    boss.send(Server.lighting.withdraw(id, change))
    expect lines(tab) == as_loaded
  })
}

test "a seat that's rarely seen waits for a form on a new lighting, and on a new scene"
    with test_tabs {
  play(() => {
    run = play_run([2], 6)
    (boss, id) = (manager(), run.production_id)
    run.report_all(1, in_fish: ["A1"], in_moon: ["A1"])
    for night in 2..=5 { run.report_all(night, in_fish: ["A1"]) }
    tab = boss.open_tab(run.address())
    expect lines(tab) == ["Nobody seen (1): A2", "Rarely seen: no seats"]

    _ = log_change(boss, id, "Drape", 6, scope: :only([fish]))
    expect lines(tab) == no_seats
    report(run.shows[5], "A1", [])
    expect lines(tab) == ["Nobody seen: no seats", "Rarely seen (1): A1"]

    boss.send(Server.scenes.add(id, Wording { title: "Umbrellas", reminder: "" }))
    expect lines(tab) == no_seats
    boss.send(Server.scenes.set_cut(id, 3, true))
    expect lines(tab) == ["Nobody seen: no seats", "Rarely seen (1): A1"]
  })
}

test "the largest house is listed in full, and wraps on a phone" with test_tabs {
  set_time_limit(3m)
  play(() => {
    run = play_run(List.filled(26, 40), 1)
    run.report_all(1)
    tab = manager().open_tab(run.address())
    tab.resize(390, 800)
    said = lines(tab)
    expect said[0].starts_with("Nobody seen (1040): A1, A2, ") and said[0].ends_with(", Z39, Z40")
    expect said == ["Nobody seen (1040): {run.seats.join(", ")}", "Rarely seen: no seats"]
    expect not tab.overflows_horizontally(css("html, .best-seats > p"))

    (cards, list) = (tab.bounding_box(css(".scene-cards")), tab.bounding_box(css(".best-seats")))
    expect cards.y + cards.height <= list.y
  })
}

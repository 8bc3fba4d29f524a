import test_tabs { BrowserTab, css }
import server/scenarios { TestClient, wait }
import ../share/seating { row_letter }
import ./account { manager }
import ./main { play }
import ./people { technician, usher }
import ./scenes { add_faust }
import ./shows { add_show }

with scenarios

// Adds Faust, which runs for an hour in a house of five seats: A1, A2, B1, B2 and B3.
pub fn add_production(boss: TestClient, title: Title = "Faust") -> Text {
  id = boss.send(Server.productions.add(Details { title, minutes: 60 }))
  seating = boss.send(Server.productions.seating_of(id))
  five_seats = Seating { rows: [2, 3], has_aisle: false }
  _ = boss.send(Server.productions.change_seating(id, Edit.of(seating, five_seats)))
  id
}

test "a stage manager adds productions, and the newest is listed first" with test_tabs {
  play(() => {
    tab = manager().open_tab("/crew")
    expect tab.has_text(css(".empty"), "There are no productions yet")
    for title in ["Faust", "Alice"] {
      tab.visit("/crew")
      tab.click("New production")
      tab.type("Title", title)
      tab.type("Running time in minutes", "80")
      tab.click("Add production")
    }

    tab.visit("/crew")
    expect tab.texts(css(".production h2")) == ["Alice", "Faust"]
    expect tab.texts(css(".production small")) == ["80 minutes · 76 seats", "80 minutes · 76 seats"]
  })
}

test "nobody else is offered a new production, or may add one" with test_tabs {
  play(() => {
    for member in [technician(), usher()] {
      expect not member.open_tab("/crew").is_visible("New production")
      expect member.send(Server.productions.add(Details { title: "Faust", minutes: 80 })) fails e
        and e.message == "Only a stage manager can do that."
    }
  })
}

test "the seating is drawn as it's edited, and the next production starts with it" with test_tabs {
  play(() => {
    boss = manager()
    tab = boss.open_tab("/crew/{add_production(boss)}/setup")
    tab.click("Add a row")
    tab.type("Seats in row A", "1")
    expect tab.texts(css(".seat")) == ["1", "1", "2", "3", "1", "2", "3"]
    tab.type("Seats in row C", "41")
    tab.click("Save seating")
    expect tab.is_visible("A row has from 1 to 40 seats.")
    tab.type("Seats in row C", "4")
    tab.click("Save seating")

    next = boss.send(Server.productions.add(Details { title: "Alice", minutes: 70 }))
    expect boss.send(Server.productions.seating_of(next)).rows == [1, 3, 4]
  })
}

test "a new title doesn't overwrite one that was saved meanwhile" {
  play(() => {
    boss = manager()
    id = add_production(boss)
    faust = Details { title: "Faust", minutes: 60 }
    _ = boss.send(Server.productions.change_details(id, Edit.of(faust, Details {
      ..faust,
      title: "Faust II",
    })))

    late = Edit.of(faust, Details { ..faust, title: "Mephisto" })
    expect boss.send(Server.productions.change_details(id, late)) fails e
      and e.code == "changed_elsewhere"
    expect boss.send(Server.productions.one(id)).details.title == "Faust II"
  })
}

test "a production is renamed, archived and brought back" with test_tabs {
  play(() => {
    boss = manager()
    tab = boss.open_tab("/crew/{add_production(boss)}/setup")
    tab.type("Title", "Mephisto")
    tab.click("Save details")
    tab.click("Archive")
    tab.click("Productions")
    expect tab.count(css("main > .cards li")) == 0
    tab.click("Archive")
    tab.click("Mephisto")
    tab.click("Set-up")
    tab.click("Take out of the archive")
    tab.click("Productions")
    expect tab.texts(css("main > .cards h2")) == ["Mephisto"]
  })
}

// ## Seating that hasn't been saved

const unsaved = "This seating hasn't been saved."

fn is_asking(tab: BrowserTab) -> Bool { tab.is_visible("Leave without saving the seating?") }

test "a stage manager who goes to schedule a show is asked, stays and saves the seating"
    with test_tabs {
  play(() => {
    boss = manager()
    faust = add_faust(boss)
    tab = boss.open_tab("/crew/{faust}/setup")
    expect not tab.is_visible(unsaved)
    tab.type("Seats in row A", "7")
    expect tab.is_visible(unsaved)
    tab.click("schedule a show")
    expect is_asking(tab)
    tab.click("Stay")
    expect tab.value("Seats in row A") == "7"

    tab.click("Save seating")
    expect not tab.is_visible(unsaved)
    tab.click("schedule a show")
    expect not is_asking(tab) and tab.address() == "/crew/{faust}/shows"
    expect boss.send(Server.shows.slips(add_show(boss, faust, 1))).slips.size == 10
  })
}

test "a seating that's typed back counts as saved, and leaving saves nothing" with test_tabs {
  play(() => {
    boss = manager()
    faust = add_faust(boss)
    tab = boss.open_tab("/crew/{faust}/setup")
    tab.type("Seats in row A", "7")
    tab.type("Seats in row A", "2")
    expect not tab.is_visible(unsaved)
    tab.click("Center aisle")
    tab.click("Lighting")
    expect is_asking(tab)
    tab.click("Leave")
    expect tab.address() == "/crew/{faust}/lighting"
    expect boss.send(Server.productions.seating_of(faust))
      == Seating { rows: [2, 3], has_aisle: false }
  })
}

// There are few sizes, so that steps often undo each other. A row of 0 can't be saved.
type TypedSize = Int where 0 <= it <= 3
type SeatingStep = first_row(TypedSize) | last_row(TypedSize) | add_row | remove_row | aisle | save
type SeatingSteps = List<SeatingStep> where it.size <= 6

data Typed { rows: List<Int>, has_aisle: Bool }

// Takes the step in the form, and in `typed`.
fn take_step(tab: BrowserTab, step: SeatingStep, edit typed: Typed) {
  last = typed.rows.size - 1
  match step {
    :first_row(size) | :last_row(size) => {
      index = if step is :first_row(_) { 0 } else { last }
      tab.type("Seats in row {row_letter(index + 1)}", "{size}")
      typed.rows[index] = size
    }
    :add_row => {
      tab.click("Add a row")
      typed.rows.push(if typed.rows[last] == 0 { 10 } else { typed.rows[last] })
    }
    :remove_row => if last > 0 {
      tab.click("Remove the last row")
      _ = typed.rows.pop()
    }
    :aisle => {
      tab.click("Center aisle")
      typed.has_aisle = not typed.has_aisle
    }
    :save => tab.click("Save seating")
  }
}

fn saved_seating(boss: TestClient, production_id: Str) -> Typed {
  saved = boss.send(Server.productions.seating_of(production_id))
  Typed { rows: saved.rows.map(size => Int(size)), has_aisle: saved.has_aisle }
}

// This takes the links from the screen, so it finds any that's added.
test "the screen warns, and every link asks, exactly when the seating differs from what's saved" (
  steps: SeatingSteps,
  link: u8,
) with test_tabs {
  set_time_limit(2m)
  play(() => {
    boss = manager()
    faust = add_faust(boss)
    tab = boss.open_tab("/crew/{faust}/setup")
    var typed = saved_seating(boss, faust)
    for step in steps {
      take_step(tab, step, edit typed)
      expect tab.is_visible(unsaved) == (typed != saved_seating(boss, faust))
    }

    (saved, address, screen) = (saved_seating(boss, faust), tab.address(), tab.screen())
    tab.click("Stage manager")
    links = tab.texts(css("a:not([aria-current][href$='/setup'])"))
    tab.press("escape")
    if typed != saved {
      for label in links {
        follow(tab, label)
        expect is_asking(tab)
        tab.click("Stay")
        expect (tab.address(), tab.screen()) == (address, screen)
      }
    }

    follow(tab, links[Int(link) % links.size])
    if typed != saved { tab.click("Leave") }
    expect not is_asking(tab) and tab.address() != address
    expect saved_seating(boss, faust) == saved
  })
}

// A link that isn't showing is in the account's menu.
fn follow(tab: BrowserTab, label: Str) {
  if not tab.is_visible(css("a", text: label)) { tab.click("Stage manager") }
  tab.click(css("a", text: label))
}

test "the warning follows what another stage manager saves, and goes with the form" with test_tabs {
  play(() => {
    boss = manager()
    faust = add_faust(boss)
    (tab, other) = (boss.open_tab("/crew/{faust}/setup"), boss.open_tab("/crew/{faust}/setup"))
    tab.type("Seats in row A", "7")
    other.type("Seats in row A", "7")
    other.click("Save seating")
    wait(3s)
    expect not tab.is_visible(unsaved)

    tab.type("Seats in row A", "")
    wait(3s)
    expect tab.is_visible(unsaved) and not other.is_visible(unsaved)
    tab.click("Lighting")
    expect is_asking(tab)
    _ = add_show(boss, faust, 1)
    wait(3s)
    expect not is_asking(tab) and not tab.is_visible(unsaved)
    tab.click("Lighting")
    expect tab.address() == "/crew/{faust}/lighting"
  })
}

test "Back asks too, and a seating that was left doesn't come back" with test_tabs {
  play(() => {
    boss = manager()
    faust = add_faust(boss)
    tab = boss.open_tab("/crew/{faust}/shows")
    tab.click("Set-up")
    tab.type("Seats in row A", "7")
    tab.back()
    tab.press("escape")
    expect tab.address() == "/crew/{faust}/setup" and tab.value("Seats in row A") == "7"
    tab.back()
    tab.click("Leave")
    expect tab.address() == "/crew/{faust}/shows"
    tab.click("Set-up")
    expect tab.value("Seats in row A") == "2" and not tab.is_visible(unsaved)
  })
}

import test_tabs { css }
import server/scenarios
import ./account { manager }
import ./main { play }
import ./people { technician, usher }

with scenarios

test "a stage manager adds productions, and the newest is listed first" with test_tabs {
  play(() => {
    tab = manager().open_tab("/crew")
    expect tab.has_text(css(".empty"), "There are no productions yet")
    for title in ["Faust", "Alice"] {
      tab.visit("/crew")
      tab.click("New production")
      tab.type("Title", title)
      tab.type("Running time in minutes", "80")
      tab.click("Add production")
    }

    tab.visit("/crew")
    expect tab.texts(css(".production h2")) == ["Alice", "Faust"]
    expect tab.texts(css(".production small")) == ["80 minutes · 76 seats", "80 minutes · 76 seats"]
  })
}

test "nobody else is offered a new production, or may add one" with test_tabs {
  play(() => {
    for member in [technician(), usher()] {
      expect not member.open_tab("/crew").is_visible("New production")
      expect member.send(Server.productions.add(Details { title: "Faust", minutes: 80 })) fails e
        and e.message == "Only a stage manager can do that."
    }
  })
}

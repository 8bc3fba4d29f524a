import test_tabs { css }
import server/scenarios { TestClient }
import ./account { manager }
import ./main { play }
import ./productions { add_production }

with scenarios

pub const fish = 1
pub const clock = 2
pub const moon = 3

// Adds Faust, with those three scenes.
pub fn add_faust(boss: TestClient) -> Text {
  id = add_production(boss)
  for title in ["Fish", "Clock", "Moon"] {
    boss.send(Server.scenes.add(id, Wording { title, reminder: "" }))
  }

  id
}

test "a scene is added, reworded, cut and brought back" with test_tabs {
  play(() => {
    boss = manager()
    tab = boss.open_tab("/crew/{add_faust(boss)}/setup")
    tab.type("New scene", "Umbrellas")
    tab.click("Add scene")
    tab.click("Edit Clock")
    tab.type("Scene title", "Astronomical clock")
    tab.click("Save scene")
    tab.click("Cut Fish")
    expect tab.texts(css(".running-order b")) == ["Astronomical clock", "Moon", "Umbrellas"]
    tab.click("Bring back Fish")
    expect tab.texts(css(".running-order b")) == ["Fish", "Astronomical clock", "Moon", "Umbrellas"]
  })
}

test "a scene moves to just before another, or to the end" {
  play(() => {
    boss = manager()
    id = add_faust(boss)
    boss.send(Server.scenes.move(id, moon, clock))
    expect boss.send(Server.scenes.list(id)).map(scene => scene.id) == [fish, moon, clock]
    boss.send(Server.scenes.move(id, fish, none))
    boss.send(Server.scenes.move(id, fish, fish))
    expect boss.send(Server.scenes.move(id, moon, 9)) fails e
      and e.message == "There's no such scene."
    expect boss.send(Server.scenes.list(id)).map(scene => scene.id) == [moon, clock, fish]
  })
}

test "the keys move a scene, and the new order is saved" with test_tabs {
  play(() => {
    boss = manager()
    id = add_faust(boss)
    tab = boss.open_tab("/crew/{id}/setup")
    tab.click("Move Fish")
    tab.press("down")
    tab.press("enter")
    expect boss.send(Server.scenes.list(id)).map(scene => scene.id) == [clock, fish, moon]
  })
}

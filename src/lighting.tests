import calls { Edit }
import test_tabs { BrowserTab, css }
import server/scenarios { TestClient, wait }
import ./account { manager }
import ./main { play }
import ./people { rename_by_form, technician, usher }
import ./scenes { add_faust, fish }
import ./shows { at, march }

with scenarios

// Logs a change that takes effect on that day of March, and returns its id.
pub fn log_change(
  author: TestClient,
  production_id: Str,
  summary: Title,
  day: Int,
  clock: time.TimeOfDay = at(12),
  scope: Scope = :only([fish]),
) -> Text {
  author.send(Server.lighting.add(production_id, scope, summary, "", march(day), clock))
  entries = author.send(Server.lighting.log(production_id))
  (entries.first_where(entry => entry.summary == summary) else panic("it was just logged")).id
}

test "a technician logs changes, which are listed by when they take effect" with test_tabs {
  play(() => {
    tab = technician().open_tab("/crew/{add_faust(manager())}/lighting")
    tab.type("What changed", "New tubes")
    tab.click("Log the change")
    expect tab.is_visible("Tick the scenes whose lighting changed.")
    tab.click("Every scene")
    tab.type("Date", "2027-03-05")
    tab.click("Log the change")

    tab.type("What changed", "Dimmed the left cannon")
    tab.click("Moon")
    tab.click("Fish")
    tab.click("Log the change")
    expect tab.texts(css(".log h3")) == ["New tubes", "Dimmed the left cannon"]
    expect tab.texts(css(".log time")) == ["Fri 5 Mar 2027, 10:00", "Mon 1 Mar 2027, 10:00"]
    expect tab.texts(css(".log .badge")) == ["Planned", "Every scene", "Fish", "Moon"]
    expect tab.texts(css(".log small"))
      == ["Logged by tom on 1 Mar 2027", "Logged by tom on 1 Mar 2027"]
  })
}

test "a change can be logged late for a scene that has since been cut" with test_tabs {
  play(() => {
    boss = manager()
    faust = add_faust(boss)
    boss.send(Server.scenes.set_cut(faust, fish, true))
    tab = technician().open_tab("/crew/{faust}/lighting")
    tab.type("What changed", "Drape")
    tab.click("Fish (cut)")
    tab.click("Log the change")
    expect tab.texts(css(".log .badge")) == ["Fish"]
  })
}

test "a change is logged for just the scenes that show as ticked, and any can be ticked" (
  is_ticked: [Bool; 3],
  is_cut: [Bool; 3],
) with test_tabs {
  play(() => {
    boss = manager()
    faust = add_faust(boss)
    titles: List<Text> = ["Fish", "Clock", "Moon"]
    boxes = titles.map(title => css("fieldset label", showing: title))
    tab = boss.open_tab("/crew/{faust}/lighting")
    tab.type("What changed", "Drape")
    for index, box in boxes {
      if is_ticked[index] { tab.click(box) }
      boss.send(Server.scenes.set_cut(faust, index + 1, is_cut[index]))
      wait(3s)
    }

    expect boxes.all(box => tab.is_visible(box))
    shown = titles.filter(title => tab.count(css("label:has(:checked)", showing: title)) == 1)
    expect titles.map(title => shown.has(title)) == is_ticked
    tab.click("Log the change")
    expect tab.texts(css(".log .badge")) == shown
  })
}

test "a change that's entered just before midnight keeps its date" with test_tabs {
  play(() => {
    faust = add_faust(manager())
    wait(13h + 55m)
    tab = technician().open_tab("/crew/{faust}/lighting")
    tab.type("Time in Prague", "17:00")
    wait(10m)
    tab.type("What changed", "Drape")
    tab.click("Fish")
    tab.click("Log the change")
    expect tab.texts(css(".log time")) == ["Mon 1 Mar 2027, 17:00"]
  })
}

fn date_and_time(tab: BrowserTab) -> (Text, Text) {
  (tab.value("Date"), tab.value("Time in Prague"))
}

test "a suggested date and time move on together, and stay once either is entered" with test_tabs {
  play(() => {
    boss = manager()
    faust = add_faust(boss)
    wait(13h + 55m)
    is_for_show = each(false, true)
    tab = boss.open_tab(if is_for_show { "/crew/{faust}/shows" } else { "/crew/{faust}/lighting" })
    if is_for_show { tab.click("Schedule a show") }
    suggested = date_and_time(tab)
    entry: (Text, Text)? = each(none, ("Date", "2027-03-20"), ("Time in Prague", "17:00"))
    if entry is some((field, text)) { tab.type(field, text) }
    entered = date_and_time(tab)

    // Midnight passes, and someone else schedules a show.
    _ = boss.send(Server.shows.schedule(faust, march(9), at(19)))
    wait(10m)
    if entry is none {
      expect date_and_time(tab).0 != suggested.0 and date_and_time(tab).1 != suggested.1
    } else {
      expect date_and_time(tab) == entered
    }
  })
}

test "once a change is logged, the form suggests the time now again" with test_tabs {
  play(() => {
    tab = technician().open_tab("/crew/{add_faust(manager())}/lighting")
    tab.type("What changed", "Drape")
    tab.click("Fish")
    tab.type("Time in Prague", "08:00")
    tab.click("Log the change")
    wait(24h + 30s)
    expect date_and_time(tab) == ("2027-03-02", "10:00")
  })
}

test "only its author or a stage manager can withdraw a change, and it stays in the log"
    with test_tabs {
  play(() => {
    (boss, tom, ida) = (manager(), technician(), technician("ida"))
    faust = add_faust(boss)
    (tubes, drape) = (log_change(tom, faust, "Tubes", 1), log_change(tom, faust, "Drape", 2))
    expect not ida.open_tab("/crew/{faust}/lighting").is_visible("Withdraw Tubes")
    expect ida.send(Server.lighting.withdraw(faust, tubes)) fails e
      and e.message == "Only its author or a stage manager can withdraw a change."

    tab = tom.open_tab("/crew/{faust}/lighting")
    tab.click("Withdraw Tubes")
    tab.click("Withdraw")
    for id in [drape, tubes] { boss.send(Server.lighting.withdraw(faust, id)) }
    wait(3s)
    expect tab.texts(css(".log .badge.danger"))
      == ["Withdrawn by Stage manager", "Withdrawn by tom"]
  })
}

test "a technician can't put their changes in a colleague's name" {
  play(() => {
    (faust, tom, _) = (add_faust(manager()), technician("Tom"), technician("Eva"))
    _ = log_change(tom, faust, "Raised the UV", 1)
    renaming = tom.post_call(Server.account.rename(Edit.of("Tom", "Eva")))
    expect tom.send(Server.lighting.log(faust)).map(entry => entry.author) == ["Tom"]
    expect renaming.status() == 403
  })
}

test "a stage manager's correction of a name shows on old entries and withdrawals" with test_tabs {
  play(() => {
    (boss, tom) = (manager(), technician("Tom"))
    faust = add_faust(boss)
    _ = log_change(tom, faust, "Raised the UV", 1)
    tom.send(Server.lighting.withdraw(faust, log_change(tom, faust, "Drape", 2)))
    expect tom.send(Server.account.rename(Edit.of("Tom", "Eva"))) fails e and e.kind is :forbidden
    expect tom.send(Server.lighting.log(faust)).map(entry => entry.author) == ["Tom", "Tom"]

    rename_by_form(boss.open_tab("/people"), "tom@example.com", "Tomáš")
    tab = tom.open_tab("/crew/{faust}/lighting")
    expect tab.texts(css(".log small"))
      == ["Logged by Tomáš on 1 Mar 2027", "Logged by Tomáš on 1 Mar 2027"]
    expect tab.texts(css(".log .badge.danger")) == ["Withdrawn by Tomáš"]
    tab.visit("/account")
    expect tab.texts(css(".card b")) == ["Tomáš"]
  })
}

test "a change needs a scene that exists, and front of house can't log or read one" with test_tabs {
  play(() => {
    (faust, una) = (add_faust(manager()), usher())
    expect log_change(technician(), faust, "Tubes", 1, scope: :only([9])) fails e
      and e.kind is :not_found
    expect log_change(una, faust, "Tubes", 1) fails e and e.kind is :forbidden
    tab = una.open_tab("/crew/{faust}/shows")
    expect not tab.is_visible("Lighting")
    tab.visit("/crew/{faust}/lighting")
    expect tab.is_visible("Only technicians and stage managers can see sightings and lighting.")
  })
}

test "a change can't fill the log by naming a scene again and again" {
  play(() => {
    (faust, tom) = (add_faust(manager()), technician())
    scope = Scope.only(List.filled(each(2, 1_000), fish))
    expect log_change(tom, faust, "Tubes", 1, scope: scope) fails e
      and e.message == "A scene can only be ticked once."
    expect tom.send(Server.lighting.log(faust)).is_empty()
  })
}

import tasks
import test_tabs { BrowserTab, css, open_tab }
import server/scenarios { TestClient, anonymous, checkpoint }
import ./account { mailed_code, manager, signed_in }
import ./main { play }
import ./people
import ./reset
import ./roles { Role }

// Returns someone whom the stage manager has invited, and their account's id.
pub fn invited(name: Str, role: Role) -> (TestClient, Text) {
  (admin, since) = (manager(), checkpoint())
  admin.send(Server.people.invite(name, "{name.lower_ascii()}@example.com", role))
  anonymous().send(Server.reset.set_password(mailed_code(name, since), "a-password"))
  (signed_in(name), id_of(admin, name))
}

pub fn technician(name: Str = "tom") -> TestClient { invited(name, :technician).0 }
pub fn usher(name: Str = "una") -> TestClient { invited(name, :front_of_house).0 }

fn id_of(staff: TestClient, name: Str) -> Text {
  everyone = staff.send(Server.people.list())
  copy (everyone.first_where(it => it.email == "{name.lower_ascii()}@example.com")
    else panic("not listed")).id
}

test "a stage manager invites another, demotes them, and disables them" with scenarios, test_tabs {
  play(() => {
    (office, since) = (manager().open_tab("/crew"), checkpoint())
    office.click("Crew")
    office.type("Their name", "ann")
    office.type("Their email", "ann@example.com")
    office.type("Their role", "Stage manager")
    office.click("Invite")
    anonymous().send(Server.reset.set_password(mailed_code("ann", since), "a-password"))

    ann = signed_in("ann")
    expect ann.send(Server.people.list()).size == 2
    office.click("Change ann@example.com")
    office.click("Make technician")
    expect ann.send(Server.people.list()) fails e and e.kind is :forbidden
    office.click("Change ann@example.com")
    office.click("Disable")
    expect ann.send(Server.people.list()) fails e and e.kind is :signed_out
  })
}

test "only a stage manager can invite someone, give a role or disable anyone" with scenarios {
  play(() => {
    ((ann, ann_id), (_, bo_id)) =
      (invited("ann", each(:technician, :front_of_house)), invited("bo", :front_of_house))
    inviting = Server.people.invite("cy", "cy@example.com", :front_of_house)
    expect ann.send(inviting) fails e and e.kind is :forbidden
    expect ann.send(Server.people.set_role(ann_id, :stage_manager)) fails e and e.kind is :forbidden
    expect ann.send(Server.people.set_disabled(bo_id, true)) fails e and e.kind is :forbidden
  })
}

test "a stage manager can disable another, even the first, but not themselves" with scenarios {
  play(() => {
    ((ann, ann_id), first) = (invited("ann", :stage_manager), manager())
    ann.send(Server.people.set_disabled(id_of(ann, "admin"), true))
    expect first.send(Server.people.list()) fails e and e.kind is :signed_out
    expect ann.send(Server.people.set_disabled(ann_id, true)) fails e and e.kind is :forbidden
  })
}

// Renames someone on the Crew screen.
pub fn rename_by_form(office: BrowserTab, email: Str, name: Str) {
  office.click("Change {email}")
  office.click("Change name")
  office.type("Name", name)
  office.click("Save name")
}

fn names_of_crew(staff: TestClient) -> List<Text> {
  staff.send(Server.people.list()).map(person => Text(person.name)).sorted()
}

test "a stage manager renames themselves, someone who's invited and someone who's disabled"
    with scenarios, test_tabs {
  play(() => {
    boss = manager()
    boss.send(Server.people.invite("Ann", "ann@example.com", :technician))
    boss.send(Server.people.set_disabled(invited("Bo", :front_of_house).1, true))
    office = boss.open_tab("/people")
    rename_by_form(office, "admin@example.com", "Věra")
    rename_by_form(office, "ann@example.com", "Anna")
    rename_by_form(office, "bo@example.com", "Bohumil")
    expect names_of_crew(boss) == ["Anna", "Bohumil", "Věra"]
    expect office.has_text(css(".shell > header"), "Věra")

    office.click("Change admin@example.com")
    expect office.texts(css("[role=menuitem]")) == ["Change name"]
  })
}

test "a name has 1 to 100 characters, and isn't blank" with scenarios, test_tabs {
  play(() => {
    boss = manager()
    office = boss.open_tab("/people")
    rename_by_form(office, "admin@example.com", each("  ", "ř".repeat(101)))
    expect office.is_visible("Enter a name of up to 100 characters.")
    id = id_of(boss, "admin")
    blank = "\{\"id\":\"{id}\",\"change\":\{\"was\":\"Stage manager\",\"now\":\"\"}}"
    expect boss.post("/_calls/people/rename", blank).contains("Enter a name")
    expect names_of_crew(boss) == ["Stage manager"]
    _ = boss.send(Server.people.rename(id, Edit.of("Stage manager", "ř".repeat(100))))
  })
}

test "a stage manager who has been made a technician can't rename anyone" with scenarios {
  play(() => {
    (boss, (ann, ann_id), (_, bo_id)) =
      (manager(), invited("Ann", :stage_manager), invited("Bo", :technician))
    _ = ann.send(Server.people.rename(bo_id, Edit.of("Bo", "Bob")))
    boss.send(Server.people.set_role(ann_id, :technician))
    for call in [
      Server.people.rename(bo_id, Edit.of("Bob", "Eva")),
      Server.people.rename(ann_id, Edit.of("Ann", "Eva")),
      Server.account.rename(Edit.of("Ann", "Eva")),
    ] {
      expect ann.send(call) fails e and e.kind is :forbidden
    }

    expect names_of_crew(boss) == ["Ann", "Bob", "Stage manager"]
  })
}

test "of two stage managers who rename someone at once, one succeeds" with scenarios {
  play(() => {
    (managers, (_, id)) =
      ([manager(), invited("Ann", :stage_manager).0], invited("Bo", :technician))
    names: List<UserName> = ["Bob", "Bohumil"]
    simulate(only: [], () => {
      replies = tasks.map_index(
        2,
        i => managers[i].post_call(Server.people.rename(id, Edit.of("Bo", names[i]))),
      )
      expect replies.count(reply => reply.contains("changed_elsewhere")) == 1
      winner = replies.find_where(reply => reply.status() == 200) else panic("neither succeeded")
      expect names_of_crew(managers[0]) == ["Ann", names[winner], "Stage manager"]
    })
  })
}

test "someone whose invitation has been withdrawn can't be renamed" with scenarios {
  play(() => {
    boss = manager()
    boss.send(Server.people.invite("Ann", "ann@example.com", :technician))
    id = id_of(boss, "ann")
    boss.send(Server.people.withdraw(id))
    expect boss.send(Server.people.rename(id, Edit.of(each("Ann", "Someone"), "Anna"))) fails e
      and e.kind is :not_found
  })
}

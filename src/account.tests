// Scenes get their users from `manager` and `signed_in`, and from people.tests.
import calls { Edit }
import test_tabs { BrowserTab, css, open_tab }
import server/scenarios { Checkpoint, TestClient, anonymous, as_user, becomes_true, last_as_reply }
import ./main { play }
import ./people { invited, technician }

// Returns the code in the newest mail to them, which starts with that or with a link that ends in
// it.
pub fn mailed_code(name: Str, since: Checkpoint) -> Text {
  to_them: Text = "MAIL {name.lower_ascii()}@example.com"
  expect becomes_true(20s, () => not since.outgoing_calls(to_them).is_empty())
  line = copy last_as_reply(since.outgoing_calls(to_them)).body.lines()[0]
  Text(line.cut('#').1 else line)
}

// The stage manager whom the settings in `play` add.
pub fn manager() -> TestClient { signed_in("admin") }

pub fn signed_in(name: Str) -> TestClient {
  signing_in = Server.account.sign_in("{name}@example.com", "a-password")
  as_user(name).with_login(anonymous().post_call(signing_in))
}

pub fn sign_in_by_form(tab: BrowserTab, name: Str, password: Str) {
  tab.type("Email", "{name}@example.com")
  tab.type("Password", password)
  tab.click("Sign in")
}

test "signing in takes the right password, which its owner can change" with scenarios, test_tabs {
  play(() => {
    (_, tab) = (technician("ann"), open_tab("/crew"))
    sign_in_by_form(tab, "ann", "a-wrong-one")
    expect tab.is_visible("Those details don't match an account.")
    sign_in_by_form(tab, "ann", "a-password")
    tab.visit("/account")
    tab.type("Current password", "a-password")
    tab.type("New password", "another-password")
    tab.click("Change password")
    expect tab.is_visible("Your password has been changed.")
  })
}

test "a stage manager changes their own name" with scenarios, test_tabs {
  play(() => {
    tab = manager().open_tab("/account")
    tab.type("Your name", "Věra")
    tab.click("Change name")
    expect tab.has_text(css(".shell > header"), "Věra")
  })
}

test "anyone else sees their name, and is told whom to ask" with scenarios, test_tabs {
  play(() => {
    (ann, _) = invited("Ann", each(:technician, :front_of_house))
    expect ann.send(Server.account.rename(Edit.of("Ann", "Eva"))) fails e
      and e.message == "Only a stage manager can do that."

    tab = ann.open_tab("/account")
    expect tab.texts(css(".card b")) == ["Ann"] and not tab.is_visible("Change name")
    expect tab.is_visible("Ask a stage manager to change your name.")
    expect tab.is_visible("Change password")
  })
}

test "a visitor who opens a crew screen is asked to sign in, and then gets there"
    with scenarios, test_tabs {
  play(() => {
    tab = open_tab("/people")
    expect tab.has_text(css(".foyer"), "Stage door")
    sign_in_by_form(tab, "admin", "a-password")
    expect tab.is_visible("Invite someone")
  })
}

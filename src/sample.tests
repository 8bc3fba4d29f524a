import test_tabs { css, open_tab }
import server/scenarios { anonymous }
import ./account { manager }
import ./main { play }
import ./people { technician, usher }
import ./productions
import ./questionnaire
import ./shows { show_has_ended }

with scenarios

test "a stage manager loads the sample once, and only its shows to come have a sheet"
    with test_tabs {
  set_time_limit(2m)
  play(() => {
    (boss, tom) = (manager(), technician())
    expect not tom.open_tab("/crew").is_visible("Load a sample production")
    expect tom.send(Server.sample.load()) fails e and e.kind is :forbidden
    tab = boss.open_tab("/crew")
    tab.click("Load a sample production")
    expect tab.texts(css("h1")) == ["Anna and the Golem (sample)"]
    expect boss.send(Server.sample.load()) fails e and e.message.contains("before there's any")

    listed = boss.send(Server.shows.list(boss.send(Server.productions.list())[0].id))
    expect listed.size == 20
    expect listed[..3].map(show => show.stage) == [:upcoming, :upcoming, :over]
    for member in [boss, usher()] {
      for show in listed[..2] {
        expect member.send(Server.shows.slips(show.booking.id)).slips.size == 88
      }

      for show in listed[2..] {
        expect member.send(Server.shows.slips(show.booking.id)) fails e
          and e.message == show_has_ended
      }
    }
  })
}

test "each code in README.md adds one form to the sample's last show" with test_tabs {
  set_time_limit(2m)
  play(() => {
    boss = manager()
    expect anonymous().send(Server.questionnaire.open("SAMPLE-0001")) fails e
      and e.message.starts_with("We don't know that code.")

    id = boss.send(Server.sample.load())
    var forms = boss.send(Server.shows.list(id)).map(show => show.forms)
    tab = open_tab("/")
    for (code, seat) in [("SAMPLE-0001", "G1"), ("SAMPLE-0002", "G2"), ("SAMPLE-0003", "G12")] {
      tab.type("The code on your program slip", code)
      tab.click("Continue")
      expect tab.is_visible("Sun 28 Feb 2027, 20:00") and tab.count(css(".ticks b")) == 6
      tab.click("Send: I saw nobody")
      expect tab.is_visible("Thank you, seat {seat}")
      forms[2] += 1
      expect boss.send(Server.shows.list(id)).map(show => show.forms) == forms
      tab.click("Enter another slip's code")
    }

    expect scenarios.stored_rows("slips").count(row => row.value.contains("SAMP1E")) == 3
  })
}

import test_tabs { css }
import server/scenarios { anonymous }
import ./account { manager }
import ./main { play }
import ./people { technician, usher }
import ./productions
import ./questionnaire
import ./shows { show_has_ended, slip_at }

with scenarios

test "a stage manager loads the sample once, and only its shows to come have a sheet"
    with test_tabs {
  set_time_limit(2m)
  play(() => {
    (boss, tom) = (manager(), technician())
    expect not tom.open_tab("/crew").is_visible("Load a sample production")
    expect tom.send(Server.sample.load()) fails e and e.kind is :forbidden
    tab = boss.open_tab("/crew")
    tab.click("Load a sample production")
    expect tab.texts(css("h1")) == ["Anna and the Golem (sample)"]
    expect boss.send(Server.sample.load()) fails e and e.message.contains("before there's any")

    listed = boss.send(Server.shows.list(boss.send(Server.productions.list())[0].id))
    expect listed.size == 20
    expect listed[..3].map(show => show.stage) == [:upcoming, :upcoming, :over]
    for member in [boss, usher()] {
      for show in listed[..2] {
        expect member.send(Server.shows.slips(show.booking.id)).slips.size == 88
      }

      for show in listed[2..] {
        expect member.send(Server.shows.slips(show.booking.id)) fails e
          and e.message == show_has_ended
      }
    }

    unused = slip_at(listed[2].booking.id, "G1")
    expect anonymous().send(Server.questionnaire.open(unused)).questions.size == 6
  })
}

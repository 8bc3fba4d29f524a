import test_tabs { css }
import server/scenarios { anonymous }
import ./account { manager }
import ./main { play }
import ./people { technician }
import ./productions
import ./questionnaire

with scenarios

test "a stage manager loads the sample once, and last night's unused slips work" with test_tabs {
  set_time_limit(2m)
  play(() => {
    (boss, tom) = (manager(), technician())
    expect not tom.open_tab("/crew").is_visible("Load a sample production")
    expect tom.send(Server.sample.load()) fails e and e.kind is :forbidden
    tab = boss.open_tab("/crew")
    tab.click("Load a sample production")
    expect tab.texts(css("h1")) == ["Anna and the Golem (sample)"]
    expect boss.send(Server.sample.load()) fails e and e.message.contains("before there's any")

    listed = boss.send(Server.shows.list(boss.send(Server.productions.list())[0].id))
    expect listed[..3].map(show => show.stage) == [:upcoming, :upcoming, :over]
    unused =
      boss.send(Server.shows.slips(listed[2].booking.id)).slips.filter(slip => not slip.is_used)
    expect anonymous().send(Server.questionnaire.open(unused[0].code)).questions.size == 6
  })
}

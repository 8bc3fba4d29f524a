// The dates that the screens and the refusals show.
import test_tabs { css, open_blank_tab }
import server/scenarios { anonymous, move_clock, TestClient, wait }
import ./account { manager, sign_in_by_form }
import ./main { play }
import ./people { technician }
import ./scenes { add_faust, fish }
import ./shows { at, slip_at }
import ./state { Sighting }
import ./questionnaire

with scenarios

fn on(date: Str) -> time.Date { time.Date.parse(date) else panic("that's a date") }

// Sets every clock to that time in Prague. A session may end, so sign in again afterward.
fn skip_to(date: time.Date, clock: time.TimeOfDay) {
  move_clock(moment_at(date, clock) - Clock.now())
}

fn send_note(show_id: Str, seat: Str) {
  ticks: List<Sighting> = [Sighting { scene_id: fish, note: "A glove" }]
  anonymous().send(Server.questionnaire.send(slip_at(show_id, seat), ticks))
}

test "a lighting's shows and the audience's notes are dated with their year" with test_tabs {
  play(() => {
    (dates, caption): (List<Text>, Text) = each(
      (["2027-02-05"], "1 show, 5 Feb 2027"),
      (["2027-02-05", "2027-02-14"], "2 shows, 5 Feb – 14 Feb 2027"),
      (["2027-02-05", "2028-02-14"], "2 shows, 5 Feb 2027 – 14 Feb 2028"),
    )

    skip_to(on("2027-02-01"), at(12))
    boss = manager()
    faust = add_faust(boss)
    shows = dates.map(date => boss.send(Server.shows.schedule(faust, on(date), at(20))))
    skip_to(on("2028-03-01"), at(12))
    send_note(shows[0], "A1")
    tab = manager().open_tab("/crew/{faust}/scenes/{fish}")
    expect tab.texts(css(".lightings small")) == [caption]
    expect tab.texts(css(".notes small")) == ["A1 · 5 Feb 2027"]
  })
}

// The dates that the screens and the refusals show.
import test_tabs { BrowserTab, css, open_blank_tab }
import server/scenarios { anonymous, move_clock }
import ./account { manager, sign_in_by_form }
import ./main { play }
import ./people { technician }
import ./scenes { add_faust, fish }
import ./shows { at, slip_at }
import ./state { Sighting }
import ./questionnaire
import ./lighting

with scenarios

fn on(date: Str) -> time.Date { time.Date.parse(date) else panic("that's a date") }

// Sets every clock to that time in Prague. A session may end, so sign in again afterward.
fn skip_to(date: time.Date, clock: time.TimeOfDay) {
  move_clock(moment_at(date, clock) - Clock.now())
}

// The stage manager signs in at that address, from abroad.
fn crew_tab(address: Str, reader: Reader) -> BrowserTab {
  tab = open_blank_tab()
  tab.set_time_zone(reader.zone)
  tab.visit(address)
  sign_in_by_form(tab, "admin", "a-password")
  tab
}

fn send_note(show_id: Str, seat: Str) {
  ticks: List<Sighting> = [Sighting { scene_id: fish, note: "A glove" }]
  anonymous().send(Server.questionnaire.send(slip_at(show_id, seat), ticks))
}

test "a lighting's shows and the audience's notes are dated with their year" with test_tabs {
  play(() => {
    (dates, caption): (List<Text>, Text) = each(
      (["2027-02-05"], "1 show, 5 Feb 2027"),
      (["2027-02-05", "2027-02-14"], "2 shows, 5 Feb – 14 Feb 2027"),
      (["2027-02-05", "2028-02-14"], "2 shows, 5 Feb 2027 – 14 Feb 2028"),
    )

    skip_to(on("2027-02-01"), at(12))
    boss = manager()
    faust = add_faust(boss)
    shows = dates.map(date => boss.send(Server.shows.schedule(faust, on(date), at(20))))
    skip_to(on("2028-03-01"), at(12))
    send_note(shows[0], "A1")
    tab = manager().open_tab("/crew/{faust}/scenes/{fish}")
    expect tab.texts(css(".lightings small")) == [caption]
    expect tab.texts(css(".notes small")) == ["A1 · 5 Feb 2027"]
  })
}

test "the longest dates stay on one line, inside their lighting's button or caption"
    with test_tabs {
  play(() => {
    boss = manager()
    faust = add_faust(boss)
    for date in ["2027-09-28", "2028-09-28"] {
      _ = boss.send(Server.shows.schedule(faust, on(date), at(20)))
    }

    boss.send(Server.lighting.add(faust, :every_scene, "Drape", "", on("2028-09-29"), at(12)))
    skip_to(on("2028-10-01"), at(12))
    tab = manager().open_tab("/crew/{faust}/scenes/{fish}?tab=compare")
    for width in [320, 900, 1280] {
      tab.resize(width, 800)
      for place in [".lightings li", ".pair .wording"] {
        one_line = tab.bounding_box(css("{place} .dates", text: "No shows yet")).height
        dates = tab.bounding_box(css("{place} .dates", showing: "2028"))
        around = tab.bounding_box(css(place, showing: "2028"))
        expect dates.height == one_line
        expect around.x <= dates.x and dates.x + dates.width <= around.x + around.width
      }
    }
  })
}

test "a show just after midnight on New Year's Eve is in the new year, even from London"
    with test_tabs {
  play(() => {
    skip_to(on("2027-12-31"), at(12))
    (boss, tom, new_year) = (manager(), technician("Tom"), on("2028-01-01"))
    faust = add_faust(boss)
    _ = boss.send(Server.shows.schedule(faust, new_year, at(0, 30)))
    expect boss.send(Server.shows.schedule(faust, new_year, at(0, 45))) fails e
      and e.message == "That overlaps the show at 00:30 on 1 January 2028."

    skip_to(new_year, at(0, 30))
    tom.send(Server.lighting.add(faust, :every_scene, "Drape", "", new_year, at(0, 30)))
    tab = crew_tab("/crew/{faust}/lighting", :in_london)
    expect tab.texts(css(".log small")) == ["Logged by Tom on 1 Jan 2028"]
    tab.visit("/crew/{faust}/scenes/{fish}")
    expect tab.texts(css(".lightings small")) == ["1 show, 1 Jan 2028"]
  })
}

// Around New Year, the reader's year can differ from Prague's.
table Day       | digits: Str | words: Str {
  new_year      | "01-01"     | "1 Jan"
  summer        | "07-15"     | "15 Jul"
  new_years_eve | "12-31"     | "31 Dec"
}

table Reader  | zone: Str {
  in_london   | "Europe/London"
  in_auckland | "Pacific/Auckland"
}

type Year = Int where 2028 <= it <= 2029
data Night { year: Year, day: Day, is_late: Bool }

fn Night.date(self) -> time.Date { on("{@year}-{@day.digits}") }

fn Night.clock(self) -> time.TimeOfDay {
  if @is_late { at(23, 30) } else { at(0, 30) }
}

fn Night.words(self) -> Text { "{@day.words} {@year}" }

// Each date in the text, as a reader takes it. The start of a span may share the year at its end.
fn dates_in(text: Str) -> List<Text> {
  words = text.words().list()
  var dates = Set<Text>()
  for i in 1..words.size {
    month = words[i].first_bytes(3)
    if month is not "Jan" | "Jul" | "Dec" { continue }
    year = words.get(if words.get(i + 1) == "–" { i + 4 } else { i + 1 }) else ""
    dates.add("{words[i - 1]} {month} {year.first_bytes(4)}")
  }

  dates.into_list().sorted()
}

test "every date on a screen or in a refusal is Prague's, with its year" (
  one: Night,
  another: Night,
  reader: Reader,
) with test_tabs {
  set_time_limit(5m)
  if one == another { return }
  [first, last] =
    [one, another].sorted_by(it => (it.year, Int(it.day), it.is_late)) else panic("that's two")
  both = Set.of([first.words(), last.words()]).into_list().sorted()
  play(() => {
    boss = manager()
    faust = add_faust(boss)
    scheduling = [first, last].map(it => Server.shows.schedule(faust, it.date(), it.clock()))
    shows = scheduling.map(call => boss.send(call))
    expect boss.send(scheduling[0]) fails e and dates_in(e.message) == [first.words()]
    office = crew_tab("/crew/{faust}/shows/{shows[0]}", reader)
    expect dates_in(office.screen()) == [first.words()]
    office.close()

    // The change is logged late, as the last show begins.
    skip_to(last.date(), last.clock())
    manager()
      .send(Server.lighting.add(faust, :every_scene, "Drape", "", first.date(), first.clock()))
    skip_to(on("2030-02-01"), at(12))
    for show in shows { send_note(show, "A1") }
    tab = crew_tab("/crew", reader)
    tab.visit("/")
    tab.type("The code on your program slip", slip_at(shows[1], "A2"))
    tab.click("Continue")
    expect dates_in(tab.screen()) == [last.words()]

    scene = "scenes/{fish}"
    for screen in ["shows", "lighting", scene, "{scene}?tab=compare", "{scene}?tab=seats"] {
      tab.visit("/crew/{faust}/{screen}")
      expect dates_in(tab.screen()) == both
    }
  })
}

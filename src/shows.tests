import calls { Edit }
import json { Json }
import test_tabs { css, open_blank_tab }
import server/scenarios { anonymous, TestClient, wait }
import ./account { manager, sign_in_by_form }
import ./main { play }
import ./people { technician, usher }
import ./productions { add_production, Details }
import ./questionnaire
import ./scenes { add_faust }
import ./state { Minutes }

with scenarios

// A scene begins on 1 March 2027, just after 10:00 in Prague.
pub fn march(day: Int) -> time.Date { time.Date.of(2027, 3, day) else panic("that's a date") }

pub fn at(hour: Int, minute: Int = 0) -> time.TimeOfDay {
  time.TimeOfDay.of(hour, minute, 0) else panic("that's a time")
}

// Schedules a show for 20:00 on that day of March.
pub fn add_show(boss: TestClient, production_id: Str, day: Int) -> Text {
  boss.send(Server.shows.schedule(production_id, march(day), at(20)))
}

// Reads a code off the show's sheet, as that member of the crew.
pub fn code_of(boss: TestClient, show_id: Str, label: Str) -> Text {
  sheet = boss.send(Server.shows.slips(show_id))
  (sheet.slips.first_where(slip => slip.seat.label() == label) else panic("no such seat")).code
}

// The code that whoever sat there took home. This reads the server's disk, so it needs no sheet.
pub fn slip_at(show_id: Str, label: Str) -> Text {
  key = "\"{show_id}\", {label[0] - 'A' + 1}, {label[1..]}"
  row = scenarios.stored_rows("slips").first_where(it => it.key == key) else panic("no such seat")
  codes.printed(json.try_decode<SavedSlip>(row.value)?.row else panic("that's a slip"))
}

data SavedSlip { row: Text, owner: Text }
SavedSlip is Json

pub fn latest(boss: TestClient, production_id: Str) -> Seen<Booking> {
  Seen.of(boss.send(Server.shows.list(production_id))[0].booking)
}

test "each seat at each show gets a code of its own" {
  play(() => {
    boss = manager()
    faust = add_faust(boss)
    (monday, tuesday) = (add_show(boss, faust, 1), add_show(boss, faust, 2))
    both =
      boss.send(Server.shows.slips(monday)).slips + boss.send(Server.shows.slips(tuesday)).slips
    expect both[..5].map(slip => slip.seat.label()) == ["A1", "A2", "B1", "B2", "B3"]
    expect Set.of(both.map(slip => slip.code)).size == 10
    expect both[..5].all(slip => slip.code == slip_at(monday, slip.seat.label()))
  })
}

test "front of house can read the codes, and a technician can't" {
  play(() => {
    boss = manager()
    show = add_show(boss, add_faust(boss), 1)
    expect code_of(usher(), show, "B2") == code_of(boss, show, "B2")
    expect technician().send(Server.shows.slips(show)) fails e
      and e.message == "Only front of house and stage managers can see the slips' codes."
  })
}

pub const show_has_ended = "That show has ended, so its slips can no longer be printed."

test "a show's sheet is given until it ends, and its printed slips work from then on"
    with test_tabs {
  play(() => {
    (boss, una) = (manager(), usher())
    faust = add_faust(boss)
    (show, _) = (add_show(boss, faust, 1), add_show(boss, faust, 2))
    wait(10h + 59m)
    tab = una.open_tab("/crew/{faust}/shows")
    expect tab.is_visible("Slips for Mon 1 Mar 2027, 20:00")
    expect una.send(Server.shows.slips(show)).slips.size == 5
    code = code_of(una, show, "A1")
    expect anonymous().send(Server.questionnaire.open(code)) fails e
      and e.message.starts_with("Enjoy the show first!")

    wait(1m)
    for member in [una, boss] {
      expect member.send(Server.shows.slips(show)) fails e and e.message == show_has_ended
    }

    expect anonymous().send(Server.questionnaire.open(code)).seat.label() == "A1"
    anonymous().send(Server.questionnaire.send(code, []))
    expect una.send(Server.shows.slips(show)) fails e and e.message == show_has_ended
    wait(3s)
    expect tab.texts(css(".forms-back")) == ["0 of 5", "1 of 5"]
    expect not tab.is_visible("Slips for Mon 1 Mar 2027, 20:00")
    expect tab.is_visible("Slips for Tue 2 Mar 2027, 20:00")
  })
}

test "a show that's put off keeps its sheet until its new end" {
  play(() => {
    (boss, una) = (manager(), usher())
    faust = add_faust(boss)
    show = add_show(boss, faust, 1)
    wait(10h + 30m)
    printed = una.send(Server.shows.slips(show)).slips
    boss.send(Server.shows.move(latest(boss, faust), march(1), at(22)))
    wait(1h)
    expect una.send(Server.shows.slips(show)).slips == printed
    wait(90m)
    expect una.send(Server.shows.slips(show)) fails e and e.message == show_has_ended
  })
}

test "a show needs scenes, and a time that's free and hasn't passed" {
  play(() => {
    boss = manager()
    expect add_show(boss, add_production(boss, "Empty"), 1) fails e
      and e.message.starts_with("Add the scenes first")

    faust = add_faust(boss)
    expect boss.send(Server.shows.schedule(faust, march(1), at(9, 59))) fails e
      and e.message == "That time has already passed."
    _ = add_show(boss, faust, 1)
    for clock in [at(19, 1), at(20), at(20, 59)] {
      expect boss.send(Server.shows.schedule(faust, march(1), clock)) fails e
        and e.message == "That overlaps the show at 20:00 on 1 March 2027."
    }

    _ = boss.send(Server.shows.schedule(faust, march(1), at(21)))
    _ = boss.send(Server.shows.schedule(faust, march(1), at(19)))
    wait(10h)
    expect boss.send(Server.shows.list(faust)).map(show => show.stage)
      == [:upcoming, :playing, :over]
  })
}

fn set_minutes(boss: TestClient, production_id: Str, minutes: Minutes) {
  was = boss.send(Server.productions.one(production_id)).details
  change = Edit.of(was, Details { ..was, minutes })
  _ = boss.send(Server.productions.change_details(production_id, change))
}

test "a longer running time can't run one show into the next" {
  play(() => {
    boss = manager()
    faust = add_faust(boss)
    _ = (add_show(boss, faust, 1), boss.send(Server.shows.schedule(faust, march(1), at(18, 30))))
    set_minutes(boss, faust, 90)
    expect set_minutes(boss, faust, 91) fails e
      and e.message.starts_with("The show at 18:30 on 1 March 2027 would then overlap the next.")
    expect boss.send(Server.productions.one(faust)).details.minutes == 90
  })
}

type HalfHours = Int where 1 <= it <= 8
type Planning = schedule(HalfHours) | move_latest(HalfHours) | run_for(HalfHours)

test "a change to the shows' times is made exactly when it leaves none overlapping" (
  steps: List<Planning>,
) {
  set_time_limit(2m)
  play(() => {
    boss = manager()
    faust = add_faust(boss)
    _ = [12, 15].map(hour => boss.send(Server.shows.schedule(faust, march(2), at(hour))))

    // These are in half hours, and the starts count from noon.
    var starts: List<Int> = [0, 6], length = 2
    for step in steps {
      var new_starts = copy starts, new_length = length
      is_made = {
        match step {
          :schedule(start) => {
            new_starts.push(start)
            _ = boss.send(Server.shows.schedule(faust, march(2), after_noon(start)))
          }
          :move_latest(start) => {
            new_starts[new_starts.size - 1] = start
            boss.send(Server.shows.move(latest(boss, faust), march(2), after_noon(start)))
          }
          :run_for(halves) => {
            new_length = halves
            set_minutes(boss, faust, 30 * halves)
          }
        }

        true
      } catch e {
        expect e.kind is :invalid
        false
      }

      new_starts.sort()
      expect is_made
        == every i in 1..new_starts.size { new_starts[i - 1] + new_length <= new_starts[i] }
      if is_made { (starts, length) = (new_starts, new_length) }
    }
  })
}

fn after_noon(halves: HalfHours) -> time.TimeOfDay {
  at(12 + halves / 2, minute: 30 * (halves % 2))
}

type Evening = wait_for(HalfHours) | move_to(HalfHours) | run_for(HalfHours)

test "whatever is done to a show's times, its sheet is given just until its codes first work" (
  steps: List<Evening>,
) {
  set_time_limit(2m)
  play(() => {
    (boss, una) = (manager(), usher())
    faust = add_faust(boss)
    show = boss.send(Server.shows.schedule(faust, march(1), at(12)))
    code = code_of(una, show, "A1")
    var has_worked = false
    wait(90m)
    for step in steps {
      match step {
        :wait_for(halves) => wait(30m * halves)
        :move_to(start) => {
          _ = boss.post_call(Server.shows.move(latest(boss, faust), march(1), after_noon(start)))
        }
        :run_for(halves) => set_minutes(boss, faust, 30 * halves)
      }

      if anonymous().post_call(Server.questionnaire.open(code)).status() == 200 {
        has_worked = true
      }

      for member in [boss, una] {
        expect member.post_call(Server.shows.slips(show)).contains(code) == not has_worked
      }
    }
  })
}

test "a show that's moved keeps its codes, and can't be canceled from a screen that's behind" {
  play(() => {
    boss = manager()
    faust = add_faust(boss)
    show = add_show(boss, faust, 1)
    (code, as_it_was) = (code_of(boss, show, "A1"), latest(boss, faust))
    expect boss.send(Server.shows.move(as_it_was, march(1), at(8))) fails e
      and e.message == "That time has already passed."
    boss.send(Server.shows.move(as_it_was, march(1), at(20, 30)))
    expect code_of(boss, show, "A1") == code
    expect boss.send(Server.questionnaire.open(code)) fails e and e.message.contains("from 21:30")
    expect boss.send(Server.shows.cancel(as_it_was)) fails e and e.code == "changed_elsewhere"
    boss.send(Server.shows.cancel(latest(boss, faust)))
    expect boss.send(Server.shows.list(faust)).is_empty()
    expect scenarios.stored_rows("slips").is_empty()
  })
}

test "the seating is fixed while there's a show" with test_tabs {
  play(() => {
    boss = manager()
    faust = add_faust(boss)
    _ = add_show(boss, faust, 1)
    expect not boss.open_tab("/crew/{faust}/setup").is_visible("Save seating")
    seating = boss.send(Server.productions.seating_of(faust))
    change = Server.productions.change_seating(faust, Edit.of(seating, seating.Seating {
      ..seating,
      rows: [4],
    }))

    expect boss.send(change) fails e and e.message.starts_with("The seating is fixed")
    boss.send(Server.shows.cancel(latest(boss, faust)))
    expect boss.send(change).rows == [4]
  })
}

// ## Through the page

test "a stage manager abroad schedules, moves and cancels shows by Prague's clock" with test_tabs {
  play(() => {
    tab = open_blank_tab()
    tab.set_time_zone("America/New_York")
    tab.visit("/crew/{add_faust(manager())}/shows")
    sign_in_by_form(tab, "admin", "a-password")
    expect tab.has_text(css("main"), "No shows have been scheduled.")
    tab.click("Schedule a show")
    tab.type("Date", "2027-03-27")
    tab.type("Time in Prague", "19:30")
    tab.click("Schedule")

    // The next day is suggested, at the same time although the clocks change that night.
    tab.click("Schedule a show")
    tab.click("Schedule")
    expect tab.texts(css("tbody tr > :first-child"))
      == ["Sun 28 Mar 2027, 19:30", "Sat 27 Mar 2027, 19:30"]

    tab.click("Change Sat 27 Mar 2027, 19:30")
    tab.click("Move to another time")
    tab.type("Time in Prague", "17:00")
    tab.click("Move")
    tab.click("Change Sun 28 Mar 2027, 19:30")
    tab.click("Cancel this show")
    tab.click("Cancel the show")
    expect tab.texts(css("tbody tr > :first-child")) == ["Sat 27 Mar 2027, 17:00"]
  })
}

test "a show can be moved until it has ended, and then only canceled" with test_tabs {
  play(() => {
    boss = manager()
    faust = add_faust(boss)
    _ = add_show(boss, faust, 1)
    wait(10h + 59m)
    tab = boss.open_tab("/crew/{faust}/shows")
    tab.click("Change Mon 1 Mar 2027, 20:00")
    expect tab.is_visible("Move to another time")
    wait(70s)
    expect not tab.is_visible("Move to another time")
    tab.click("Cancel this show")
    tab.click("Cancel the show")
    expect boss.send(Server.shows.list(faust)).is_empty()
  })
}

test "front of house print each seat's code on its slip, and can't change the show" with test_tabs {
  play(() => {
    boss = manager()
    faust = add_faust(boss)
    (show, una) = (add_show(boss, faust, 1), usher())
    tab = una.open_tab("/crew/{faust}/shows")
    expect not tab.is_visible("Schedule a show")
      and not tab.is_visible("Change Mon 1 Mar 2027, 20:00")
    expect add_show(una, faust, 2) fails e and e.kind is :forbidden
    expect una.send(Server.shows.move(latest(una, faust), march(2), at(20))) fails e
      and e.kind is :forbidden
    expect una.send(Server.shows.cancel(latest(una, faust))) fails e and e.kind is :forbidden

    tab.click("Slips for Mon 1 Mar 2027, 20:00")
    seats: List<Text> = ["A1", "A2", "B1", "B2", "B3"]
    expect tab.texts(css(".slips strong")) == seats
    expect tab.texts(css(".slips address")).all(address => not address.is_empty())
    expect tab.texts(css(".slips code")) == seats.map(seat => code_of(boss, show, seat))
    expect not technician()
      .open_tab("/crew/{faust}/shows")
      .is_visible("Slips for Mon 1 Mar 2027, 20:00")
  })
}

type LeftOpen = in_view | hidden | offline | behind_back_button

test "a sheet that's left open loses its codes within a minute of the show's end" with test_tabs {
  set_time_limit(2m)
  play(() => {
    boss = manager()
    faust = add_faust(boss)
    (show, una) = (add_show(boss, faust, 1), usher())
    wait(10h + 30m)
    tab = una.open_tab("/crew/{faust}/shows/{show}")
    wait(29m)
    expect tab.count(css(".slips code")) == 5
    left: LeftOpen = each(:in_view, :hidden, :offline, :behind_back_button)
    if left is :hidden { tab.hide() }
    if left is :behind_back_button { tab.click("Shows") }
    if left is :offline | :behind_back_button { tab.set_network(:offline) }
    wait(110s)
    if left is :behind_back_button { tab.back() }
    expect not tab.screen().contains(slip_at(show, "A1")) and tab.is_visible(show_has_ended)
  })
}

test "an open sheet stays if its show is put off, even in a tab that hasn't heard" with test_tabs {
  play(() => {
    boss = manager()
    faust = add_faust(boss)
    (show, una) = (add_show(boss, faust, 1), usher())
    wait(10h + 58m)
    tab = una.open_tab("/crew/{faust}/shows/{show}")
    if each(false, true) { tab.hide() }
    boss.send(Server.shows.move(latest(boss, faust), march(1), at(22)))
    wait(4m)
    expect tab.count(css(".slips code")) == 5
  })
}

import calls { Edit, ExportCall }
import tasks
import test_server { every_time, NetworkMode }
import test_tabs { becomes_true, BrowserTab, css, open_tab }
import server/scenarios { anonymous, kill, Reply, start, stored_rows, TestClient, wait }
import ../share/tally { Tally }
import ./account { manager }
import ./main { play }
import ./productions { Details }
import ./scenes { add_faust, clock, fish, moon }
import ./shows { add_show, at, code_of, latest, march, slip_at }
import ./sightings

with scenarios

pub fn spotted_in(scene_ids: [Int]) -> List<Sighting> {
  scene_ids.map(scene_id => Sighting { scene_id, note: "" })
}

// Returns the form from that seat, with those scenes ticked.
pub fn report(show_id: Str, seat: Str, scene_ids: [Int]) {
  anonymous().send(Server.questionnaire.send(slip_at(show_id, seat), spotted_in(scene_ids)))
}

// Returns the code for B2 at a show of Faust that has ended.
fn usable_code() -> Text {
  boss = manager()
  code = code_of(boss, add_show(boss, add_faust(boss), 1), "B2")
  wait(11h)
  code
}

const used = "That code has already been used. Each slip works once."

test "a code opens the form for its own seat and show, once that has ended" {
  play(() => {
    boss = manager()
    faust = add_faust(boss)
    (monday, tuesday) = (add_show(boss, faust, 1), add_show(boss, faust, 2))
    code = code_of(boss, monday, "B2")
    wait(10h + 59m)
    too_soon = "Enjoy the show first! That code works from 21:00 (1. 3. 2027)."
    expect anonymous().send(Server.questionnaire.open(code)) fails e and e.message == too_soon
    expect report(monday, "B2", []) fails e and e.message == too_soon

    wait(1m)
    form = anonymous().send(Server.questionnaire.open(code))
    expect form.seat.label() == "B2" and prague.describe(form.starts) == "20:00 on 1 March 2027"
    expect report(tuesday, "B2", []) fails e and e.message.contains("21:00 (2. 3. 2027)")
  })
}

test "a new running time applies to the shows that haven't begun" {
  play(() => {
    boss = manager()
    faust = add_faust(boss)
    (monday, tuesday) = (add_show(boss, faust, 1), add_show(boss, faust, 2))
    wait(11h)
    longer =
      Edit.of(Details { title: "Faust", minutes: 60 }, Details { title: "Faust", minutes: 90 })
    _ = boss.send(Server.productions.change_details(faust, longer))
    report(monday, "A1", [])
    expect report(tuesday, "A1", []) fails e and e.message.contains("21:30 (2. 3. 2027)")
  })
}

test "a show that's put off after it began takes the running time as it is now" {
  play(() => {
    boss = manager()
    faust = add_faust(boss)
    show = add_show(boss, faust, 1)
    wait(10h + 59m)
    longer =
      Edit.of(Details { title: "Faust", minutes: 60 }, Details { title: "Faust", minutes: 90 })
    _ = boss.send(Server.productions.change_details(faust, longer))
    boss.send(Server.shows.move(latest(boss, faust), march(2), at(20)))
    wait(24h + 30m)
    expect report(show, "A1", []) fails e and e.message.contains("21:30 (2. 3. 2027)")
    wait(1m)
    report(show, "A1", [])
  })
}

test "a code is still used after a restart" {
  play(() => {
    code = usable_code()
    anonymous().send(Server.questionnaire.send(code, spotted_in([fish])))
    kill()
    start([])
    expect anonymous().send(Server.questionnaire.open(code)) fails e and e.message == used
    expect anonymous().send(Server.questionnaire.send(code.lower_ascii(), [])) fails e
      and e.message == used
  })
}

test "of five people who send the same code at once, one succeeds" {
  play(() => {
    code = usable_code()
    simulate(only: [], () => {
      replies = tasks.map_index(5, _ => anonymous().post_call(Server.questionnaire.send(code, [])))
      expect replies.count(reply => reply.status() == 200) == 1
      expect replies.count(reply => reply.contains(used)) == 4
    })
  })
}

test "of two different forms for one code, the one that's accepted is the one that counts" {
  play(() => {
    (code, boss) = (usable_code(), manager())
    faust = boss.send(Server.productions.list())[0].id
    calls = [fish, moon].map(id => Server.questionnaire.send(code, spotted_in([id])))
    simulate(only: [], () => {
      replies = tasks.map_index(2, index => anonymous().post_call(calls[index]))
      expect replies.count(reply => reply.contains(used)) == 1
      counted = [fish, moon].map(
        id => boss.send(Server.sightings.of_scene(faust, id, "")).lightings[0].total
      )
      expect counted == replies.map(reply => Tally {
        returned: 1,
        spotted: if reply.status() == 200 { 1 } else { 0 },
      })
    })
  })
}

// Sends a form for a show that has just ended, while a stage manager changes that show.
fn race_a_form(boss: TestClient, code: Str, change: ExportCall<()>) -> (Reply, Reply) {
  [sent, changed] = tasks.map_index(2, index => {
    if index == 0 {
      anonymous().post_call(Server.questionnaire.send(code, []))
    } else {
      boss.post_call(change)
    }
  }) else panic("that's two")

  (sent, changed)
}

test "if a form comes in as its show is being canceled, just one of them goes through" {
  play(() => {
    (code, boss) = (usable_code(), manager())
    seen = latest(boss, boss.send(Server.productions.list())[0].id)
    simulate(only: [], () => {
      (sent, canceled) = race_a_form(boss, code, Server.shows.cancel(seen))
      if sent.status() == 200 {
        expect canceled.contains("Forms have come back") and stored_rows("forms").size == 1
      } else {
        expect sent.contains("We don't know that code")
        expect canceled.status() == 200 and stored_rows("forms").is_empty()
      }
    })
  })
}

test "if a form comes in as its show is being moved, the form goes through" {
  play(() => {
    (code, boss) = (usable_code(), manager())
    seen = latest(boss, boss.send(Server.productions.list())[0].id)
    simulate(only: [], () => {
      (sent, moved) = race_a_form(boss, code, Server.shows.move(seen, march(9), at(20)))
      expect sent.status() == 200 and stored_rows("forms").size == 1
      expect moved.contains("Forms have come back") or moved.contains("That show has ended")
    })
  })
}

test "a form is saved once, even if the server crashes or its disk fails" {
  play(() => {
    sending = Server.questionnaire.send(usable_code(), spotted_in([fish]))
    same_call = anonymous().with_header("idempotency-key", "0f8c1e52-7d3a-4b6e-9a41-c2d5e8f7a913")
    _ = simulate(() => same_call.post_call(sending))
    same_call.send(sending)
    expect stored_rows("forms").size == 1
  })
}

test "a form asks about the scenes that were played at its show, and takes no others" {
  play(() => {
    boss = manager()
    faust = add_faust(boss)
    code = code_of(boss, add_show(boss, faust, 1), "A1")
    boss.send(Server.scenes.set_cut(faust, clock, true))
    wait(11h)
    boss.send(Server.scenes.set_cut(faust, fish, true))
    boss.send(Server.scenes.set_cut(faust, clock, false))
    boss.send(Server.scenes.add(faust, Wording { title: "Umbrellas", reminder: "" }))

    expect anonymous().send(Server.questionnaire.open(code)).questions.map(it => it.scene_id)
      == [fish, moon]
    for scene_id in [clock, 4, 99] {
      expect anonymous().send(Server.questionnaire.send(code, spotted_in([scene_id]))) fails e
        and e.message == "One of those scenes wasn't played at your show."
    }

    expect anonymous().send(Server.questionnaire.send(code, spotted_in([fish, fish]))) fails e
      and e.message == "A scene can only be ticked once."
    anonymous().send(Server.questionnaire.send(code, spotted_in([fish, moon])))
  })
}

test "a canceled show's codes stop working, and a show with a form back stays as it is" {
  play(() => {
    boss = manager()
    faust = add_faust(boss)
    monday = add_show(boss, faust, 1)
    code = code_of(boss, add_show(boss, faust, 2), "A1")
    boss.send(Server.shows.cancel(latest(boss, faust)))
    wait(48h)
    expect anonymous().send(Server.questionnaire.open(code)) fails e
      and e.message.starts_with("We don't know that code.")

    seen = latest(boss, faust)
    report(monday, "A1", [])
    for call in [Server.shows.cancel(seen), Server.shows.move(seen, march(9), at(20))] {
      expect boss.send(call) fails e and e.message.starts_with("Forms have come back")
    }
  })
}

// ## Through the page

fn enter(tab: BrowserTab, code: Str) {
  tab.type("The code on your program slip", code)
  tab.click("Continue")
}

test "a visitor mistypes their code, corrects it and ticks two scenes" with test_tabs {
  play(() => {
    (code, tab) = (usable_code(), open_tab("/"))
    enter(tab, "ABC")
    expect tab.is_visible("A code has ten letters and digits. Check your slip.")
    enter(tab, "AAAAA-AAAAA")
    expect tab.is_visible("We don't know that code. Check it against your slip.")
    enter(tab, code.lower_ascii().replace("-", " "))
    expect tab.texts(css(".ticket b")) == ["Faust", "B2"]
    expect tab.is_visible("Mon 1 Mar 2027, 20:00")
    expect tab.texts(css(".ticks b")) == ["Fish", "Clock", "Moon"]

    for scene in ["Fish", "Clock", "Moon", "Clock"] { tab.click(scene) }
    tab.click("Send 2 sightings")
    expect tab.is_visible("Thank you, seat B2")
    tab.click("Enter another slip's code")
    enter(tab, code)
    expect tab.is_visible(used)
  })
}

test "Enter after a note doesn't send a form that's half filled in" with test_tabs {
  play(() => {
    (code, tab) = (usable_code(), open_tab("/"))
    enter(tab, code)
    tab.click("Fish")
    tab.type("What gave them away in Fish?", "A white wrist")
    tab.press("enter")
    expect stored_rows("forms").is_empty()
    tab.click("Moon")
    tab.click("Send 2 sightings")
    expect tab.is_visible("Thank you, seat B2")
  })
}

// A form can't be taken back. This goes through the controls by Tab, so it finds any that's added.
test "a key sends the form exactly when it presses the Send button" with test_tabs {
  play(() => {
    (code, tab) = (usable_code(), open_tab("/"))
    enter(tab, code)
    for scene in ["Fish", "Moon"] { tab.click(scene) }
    tab.focus("Fish")
    key = each("enter", "shift+enter", "space", "escape", "down")
    for _ in 0..20 {
      if tab.is_focused(css("button.glow")) { break }
      tab.press(key)
      expect stored_rows("forms").is_empty()
      tab.press("tab")
    }

    tab.press(key)
    expect stored_rows("forms").size == Int(key is "enter" | "shift+enter" | "space")
  })
}

test "a visitor answers in Czech, and is refused in Czech" with test_tabs {
  play(() => {
    (code, tab) = (usable_code(), open_tab("/"))
    tab.click("Česky")
    tab.type("Kód z lístku ve vašem programu", code)
    tab.click("Pokračovat")
    for scene in ["Fish", "Moon"] { tab.click(scene) }
    tab.click("Odeslat 2 scény")
    expect tab.is_visible("Vaše odpovědi pomohou našim technikům, aby herci zůstali skrytí.")
    tab.click("Zadat kód z dalšího lístku")
    tab.type("Kód z lístku ve vašem programu", code)
    tab.click("Pokračovat")
    expect tab.is_visible("Tento kód už byl použit. Každý lístek platí jen jednou.")
  })
}

test "a visitor is thanked, and their form counts once, whatever the network does" with test_tabs {
  play(() => {
    (code, tab) = (usable_code(), open_tab("/"))
    enter(tab, code)
    tab.set_network(each(:lost_request(1), :lost_reply(1), :repeat(5s)))
    tab.click("Send: I saw nobody")
    wait(45s)
    expect tab.is_visible("Thank you, seat B2") and stored_rows("forms").size == 1
  })
}

test "a visitor whose code was used meanwhile is told so" with test_tabs {
  play(() => {
    (code, tab) = (usable_code(), open_tab("/"))
    enter(tab, code)
    anonymous().send(Server.questionnaire.send(code, []))
    tab.click("Send: I saw nobody")
    expect tab.is_visible(used)
  })
}

test "the next visitor at a shared device finds nothing of the last one's" with test_tabs {
  play(() => {
    (code, tab) = (usable_code(), open_tab("/"))
    enter(tab, code)
    tab.click("Fish")
    tab.type("What gave them away in Fish?", "A white wrist")
    tab.reload()
    expect tab.value("The code on your program slip") == "" and not tab.screen().contains("wrist")
    enter(tab, code)
    expect not tab.is_checked("Fish") and not tab.screen().contains("wrist")
  })
}

test "someone who's handed the device for their own slip isn't told what the last visitor saw"
    with test_tabs {
  play(() => {
    (code, tab) = (usable_code(), open_tab("/"))
    enter(tab, code)
    tab.click("Send: I saw nobody")
    expect tab.is_visible("Enter another slip's code") and not tab.screen().contains("nobody")
  })
}

// What the next person can read once a form is sent, up to their own form for `next_code`.
fn left_on_device(code: Str, ticked: [Text], next_code: Str, device: Str) -> List<Text> {
  tab = open_tab("/", browser: device)
  enter(tab, code)
  for scene in ticked {
    tab.click(scene)
    tab.type("What gave them away in {scene}?", "A white wrist")
  }

  tab.click(css("button.glow"))
  thanks = tab.screen()
  tab.click("Enter another slip's code")
  start = tab.screen()
  enter(tab, next_code)
  [thanks, start, tab.screen()]
}

test "what's left on a shared device is the same, whatever the last visitor sent" with test_tabs {
  play(() => {
    boss = manager()
    faust = add_faust(boss)
    (monday, tuesday) = (add_show(boss, faust, 1), add_show(boss, faust, 2))
    wait(48h)
    next_code = slip_at(monday, "A1")
    ticked: List<Text> = each(["Fish"], ["Moon", "Clock"], ["Fish", "Clock", "Moon"])
    expect left_on_device(slip_at(monday, "B2"), ticked, next_code, "phone")
      == left_on_device(slip_at(tuesday, "B2"), [], next_code, "tablet")
  })
}

test "the crew watch the forms come back, and are offered only the slips of shows to come"
    with test_tabs {
  play(() => {
    boss = manager()
    faust = add_faust(boss)
    (monday, _) = (add_show(boss, faust, 1), add_show(boss, faust, 2))
    wait(11h)
    tab = boss.open_tab("/crew/{faust}/shows")
    report(monday, "A2", [])
    report(monday, "B3", [fish])
    wait(3s)
    expect tab.texts(css(".forms-back")) == ["0 of 5", "2 of 5"]
    expect tab.texts(css("tbody .status")) == ["Opens after the show", "Open"]
    expect tab.is_disabled("Change Mon 1 Mar 2027, 20:00")
    expect not tab.is_visible("Slips for Mon 1 Mar 2027, 20:00")
    expect tab.is_visible("Slips for Tue 2 Mar 2027, 20:00")
  })
}

// ## A send that's slow

// Returns Faust and a show of it that has ended.
pub fn ended_show() -> (Text, Text) {
  boss = manager()
  faust = add_faust(boss)
  show = add_show(boss, faust, 1)
  wait(11h)
  (faust, show)
}

// Goes back to the code's field if the page allows it, and says whether that's showing.
fn go_back(tab: BrowserTab) -> Bool {
  for button in ["This isn't my seat", "Enter another slip's code"] {
    if tab.is_visible(button) and tab.is_enabled(button) { tab.click(button) }
  }

  tab.is_visible("The code on your program slip")
}

// Presses Send in an outage, and enters the next code as soon as the page and the network allow.
fn send_and_move_on(tab: BrowserTab, fault: NetworkMode, outage: Duration, next_code: Str) {
  tab.set_network(fault)
  tab.click("Send 1 sighting")
  wait(6s)
  _ = go_back(tab)
  wait(outage - 6s)
  tab.set_network(:ok)
  expect becomes_true(1m, () => go_back(tab))
  expect not tab.screen().contains(used)
  enter(tab, next_code)
  expect becomes_true(1m, () => tab.texts(css(".stub b")) == ["A2"])
}

fn seats_that_spotted(production_id: Str, scene_id: Int) -> List<Text> {
  seats = manager().send(Server.sightings.of_scene(production_id, scene_id, "")).seats
  seats.filter(it => it.tally.spotted > 0).map(it => it.seat.label())
}

const outages: List<(NetworkMode, Duration)> = [
  (:late_request(10s), 6s),
  (:lost_request(every_time), 10s),
  (:offline, 6s),
]

test "a visitor who sent the wrong seat's form in an outage still gets their own" with test_tabs {
  play(() => {
    ((faust, show), tab) = (ended_show(), open_tab("/"))
    enter(tab, slip_at(show, "A1"))
    tab.click("Fish")
    (fault, outage) = outages[each(0..outages.size)]
    send_and_move_on(tab, fault, outage, slip_at(show, "A2"))
    tab.click("Moon")
    wait(1m)
    expect tab.texts(css(".stub b")) == ["A2"] and tab.is_checked("Moon")
    tab.click("Send 1 sighting")
    expect tab.is_visible("Thank you, seat A2") and stored_rows("forms").size == 2
    expect seats_that_spotted(faust, fish) == ["A1"] and seats_that_spotted(faust, moon) == ["A2"]
  })
}

test "a late refusal of one code isn't shown on the next code's form" with test_tabs {
  play(() => {
    ((_, show), tab) = (ended_show(), open_tab("/"))
    enter(tab, slip_at(show, "A1"))
    tab.click("Fish")
    report(show, "A1", [])
    (fault, outage) = outages[each(0..outages.size)]
    send_and_move_on(tab, fault, outage, slip_at(show, "A2"))
    wait(1m)
    expect not tab.screen().contains(used)
    tab.click("Send: I saw nobody")
    expect tab.is_visible("Thank you, seat A2") and not tab.screen().contains(used)
  })
}

pub type Trouble =
  | late_request
  | late_reply
  | lost_sends
  | lost_answers
  | no_calls
  | no_replies
  | offline

pub type OutageSeconds = Int where 6 <= it <= 70

pub fn cause(tab: BrowserTab, trouble: Trouble, outage: Duration) {
  match trouble {
    :late_request => tab.set_network(:late_request(outage))
    :late_reply => tab.set_network(:late_reply(outage))
    :lost_sends => tab.set_network(:lost_request(every_time))
    :lost_answers => tab.set_network(:lost_reply(every_time))
    :no_calls => tab.set_network(:lost_request(every_time), only: "/_calls/")
    :no_replies => tab.set_network(:lost_reply(every_time), only: "/_calls/")
    :offline => tab.set_network(:offline)
  }
}

// What a visitor may do while they wait.
type Fidget = nothing | wrong_seat | dismiss | home_link | browser_back | reload

fn fidget(tab: BrowserTab, how: Fidget) {
  match how {
    :nothing => {}
    :wrong_seat => _ = go_back(tab)
    :dismiss => if tab.count("Dismiss") == 1 { tab.click("Dismiss") }
    :home_link => tab.click("Seen From Your Seat")
    :browser_back => tab.back()
    :reload => tab.reload()
  }
}

// All that's shown for that code, with its seat's name left out: the form, and then the thanks.
fn screens_for(tab: BrowserTab, code: Str, seat: Str, pause: Duration) -> List<Text> {
  enter(tab, code)
  expect becomes_true(1m, () => tab.texts(css(".stub b")) == [seat])
  wait(pause)
  form = tab.screen()
  tab.click("Send: I saw nobody")
  wait(1m)
  expect tab.is_visible("Thank you, seat {seat}")
  [form, tab.screen()].map(screen => screen.replace(seat, ""))
}

fn check_next_code(
  trouble: Trouble,
  outage: Duration,
  how: Fidget,
  is_used: Bool,
  pause: Duration,
) {
  play(() => {
    // This gives Back another screen to go to.
    ((_, show), tab) = (ended_show(), open_tab("/forgot-password"))
    tab.click("Seen From Your Seat")
    enter(tab, slip_at(show, "A1"))
    tab.click("Fish")
    if is_used { report(show, "A1", []) }
    cause(tab, trouble, outage)
    tab.click("Send 1 sighting")
    wait(6s)
    fidget(tab, how)
    wait(outage - 6s)
    tab.set_network(:ok)
    expect becomes_true(1m, () => {
      if tab.address() != "/" { tab.click("Seen From Your Seat") }
      go_back(tab)
    })

    expect not tab.screen().contains(used)
    expect screens_for(tab, slip_at(show, "A2"), "A2", pause)
      == screens_for(open_tab("/", browser: "new phone"), slip_at(show, "B1"), "B1", 0s)
  })
}

test "the next code gets just what a new phone would show, whatever became of the last form" (
  trouble: Trouble,
  seconds: OutageSeconds,
  how: Fidget,
  is_used: Bool,
  is_hurried: Bool,
) with test_tabs {
  set_time_limit(2m)
  check_next_code(trouble, 1s * seconds, how, is_used, if is_hurried { 0s } else { 1m })
}

test "no way of leaving a form brings its late answer along" with test_tabs {
  check_next_code(:lost_sends, 6s, Fidget.all[each(0..Fidget.all.size)], true, 0s)
}

test "the news that a form was saved after all isn't shown for the next code" with test_tabs {
  check_next_code(:no_replies, 40s, :nothing, false, 0s)
}

test "a send that fails says so within sight, and can be tried again" with test_tabs {
  play(() => {
    (code, tab) = (usable_code(), open_tab("/"))
    tab.resize(390, 400)
    enter(tab, code)
    tab.click("Fish")
    tab.set_network(:offline)

    // The button is at the very foot of the window, so what follows it is out of sight.
    tab.focus("Send 1 sighting")
    tab.scroll_by(css("button.glow"), 0.0, tab.bounding_box(css("button.glow")).y + 48.0 - 400.0)
    tab.press("enter")
    expect tab.is_disabled("This isn't my seat")
    wait(40s)
    expect tab.texts(css(".form-error")) == ["The server can't be reached. Please try again."]
    message = tab.bounding_box(css(".form-error"))
    expect message.y + message.height <= 401.0 and tab.is_enabled("This isn't my seat")

    tab.set_network(:ok)
    tab.click("Send 1 sighting")
    expect tab.is_visible("Thank you, seat B2") and stored_rows("forms").size == 1
  })
}

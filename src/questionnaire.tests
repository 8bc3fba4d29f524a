import tasks
import server/scenarios { anonymous, kill, start, stored_rows, TestClient, wait }
import ./account { manager }
import ./main { play }
import ./scenes { add_faust, clock, fish, moon }
import ./shows { add_show, at, code_of, latest, march }

with scenarios

pub fn spotted_in(scene_ids: [Int]) -> List<Sighting> {
  scene_ids.map(scene_id => Sighting { scene_id, note: "" })
}

// Returns the form from that seat, with those scenes ticked.
pub fn report(boss: TestClient, show_id: Str, seat: Str, scene_ids: [Int]) {
  anonymous().send(Server.questionnaire.send(code_of(boss, show_id, seat), spotted_in(scene_ids)))
}

// Returns the code for B2 at a show of Faust that has ended.
fn usable_code() -> Text {
  boss = manager()
  code = code_of(boss, add_show(boss, add_faust(boss), 1), "B2")
  wait(11h)
  code
}

const used = "That code has already been used. Each slip works once."

test "a code opens the form for its own seat and show, once that has ended" {
  play(() => {
    boss = manager()
    faust = add_faust(boss)
    (monday, tuesday) = (add_show(boss, faust, 1), add_show(boss, faust, 2))
    code = code_of(boss, monday, "B2")
    wait(10h + 59m)
    too_soon = "Enjoy the show first! That code works from 21:00 on 1 March."
    expect anonymous().send(Server.questionnaire.open(code)) fails e and e.message == too_soon
    expect report(boss, monday, "B2", []) fails e and e.message == too_soon

    wait(1m)
    form = anonymous().send(Server.questionnaire.open(code))
    expect form.seat.label() == "B2" and prague.describe(form.starts) == "20:00 on 1 March"
    expect report(boss, tuesday, "B2", []) fails e and e.message.contains("21:00 on 2 March")
  })
}

test "a code is still used after a restart" {
  play(() => {
    code = usable_code()
    anonymous().send(Server.questionnaire.send(code, spotted_in([fish])))
    kill()
    start([])
    expect anonymous().send(Server.questionnaire.open(code)) fails e and e.message == used
    expect anonymous().send(Server.questionnaire.send(code.lower_ascii(), [])) fails e
      and e.message == used
  })
}

test "of five people who send the same code at once, one succeeds" {
  play(() => {
    code = usable_code()
    simulate(only: [], () => {
      replies = tasks.map_index(5, _ => anonymous().post_call(Server.questionnaire.send(code, [])))
      expect replies.count(reply => reply.status() == 200) == 1
      expect replies.count(reply => reply.contains(used)) == 4
    })
  })
}

test "a form is saved once, even if the server crashes or its disk fails" {
  play(() => {
    sending = Server.questionnaire.send(usable_code(), spotted_in([fish]))
    same_call = anonymous().with_header("idempotency-key", "0f8c1e52-7d3a-4b6e-9a41-c2d5e8f7a913")
    _ = simulate(() => same_call.post_call(sending))
    same_call.send(sending)
    expect stored_rows("forms").size == 1
  })
}

test "a form asks about the scenes that were played at its show, and takes no others" {
  play(() => {
    boss = manager()
    faust = add_faust(boss)
    code = code_of(boss, add_show(boss, faust, 1), "A1")
    boss.send(Server.scenes.set_cut(faust, clock, true))
    wait(11h)
    boss.send(Server.scenes.set_cut(faust, fish, true))
    boss.send(Server.scenes.set_cut(faust, clock, false))
    boss.send(Server.scenes.add(faust, Wording { title: "Umbrellas", reminder: "" }))

    expect anonymous().send(Server.questionnaire.open(code)).questions.map(it => it.scene_id)
      == [fish, moon]
    for scene_id in [clock, 4, 99] {
      expect anonymous().send(Server.questionnaire.send(code, spotted_in([scene_id]))) fails e
        and e.message == "One of those scenes wasn't played at your show."
    }

    expect anonymous().send(Server.questionnaire.send(code, spotted_in([fish, fish]))) fails e
      and e.message == "A scene can only be ticked once."
    anonymous().send(Server.questionnaire.send(code, spotted_in([fish, moon])))
  })
}

test "a canceled show's codes stop working, and a show with a form back stays as it is" {
  play(() => {
    boss = manager()
    faust = add_faust(boss)
    monday = add_show(boss, faust, 1)
    code = code_of(boss, add_show(boss, faust, 2), "A1")
    boss.send(Server.shows.cancel(latest(boss, faust)))
    wait(48h)
    expect anonymous().send(Server.questionnaire.open(code)) fails e
      and e.message.starts_with("We don't know that code.")

    seen = latest(boss, faust)
    report(boss, monday, "A1", [])
    for call in [Server.shows.cancel(seen), Server.shows.move(seen, march(9), at(20))] {
      expect boss.send(call) fails e and e.message.starts_with("Forms have come back")
    }
  })
}

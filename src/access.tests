import calls { Edit }
import server/access_test { Customer }
import server/request_search
import server/scenarios { anonymous, wait }
import server/two_worlds
import ./account { manager }
import ./lighting { log_change }
import ./main { play }
import ./people { invited, technician, usher }
import ./questionnaire { report, spotted_in }
import ./scenes { add_faust, fish, moon }
import ./shows { add_show, at, code_of, latest, march }
import ./state { Sighting }
import ./sightings
import ./sample

// The crew all work on the same data, so this tests what each role is refused. It finds each export
// by itself, including any that's added later.
test "each role is refused whatever it isn't listed for" with scenarios {
  set_time_limit(5m)
  access_test.run(play, set_up_crew, [:shared("/*")])
}

test "no request breaks a rule or panics" (seed: request_search.Seed) with scenarios {
  set_time_limit(5m)
  request_search.run(play, seed, set_up_crew)
}

const for_anyone = """
  /_calls/account/sign_in /_calls/reset/* /_calls/questionnaire/* /_calls/session /_calls/sign_out
  """

const for_all_crew = """
  {for_anyone} /_calls/account/me /_calls/account/change_password /_calls/productions/list
  /_calls/productions/one /_calls/scenes/list /_calls/shows/list
  """

const for_ushers = "{for_all_crew} /_calls/shows/slips"
const for_technicians = "{for_all_crew} /_calls/lighting/* /_calls/sightings/*"

fn set_up_crew(name: Str) -> Customer {
  (boss, tom, una) = (manager(), technician("tom-{name}"), usher("una-{name}"))
  (leaver, leaver_id) = invited("left-{name}", :stage_manager)
  boss.send(Server.people.set_disabled(leaver_id, true))
  _ = boss.send(Server.people.rename(leaver_id, Edit.of("left-{name}", "gone-{name}")))
  faust = add_faust(boss)
  day = if name == access_test.names[0] { 1 } else { 2 }
  (show, _) = (add_show(boss, faust, day), add_show(boss, faust, 20))
  code = code_of(una, show, "A1")
  wait(24h)
  _ = una.send(Server.questionnaire.open(code))
  report(show, "B1", [fish])
  _ = log_change(tom, faust, "Tubes for {name}", 1)
  Customer {
    people: [boss, copy tom, copy una],
    refused: [
      (leaver, "/_calls/* except {for_anyone}"),
      (una, "/_calls/* except {for_ushers}"),
      (tom, "/_calls/* except {for_technicians}"),
    ],
  }
}

// Each test below plays a scene twice, changing only a secret, and fails if any export then sends
// an outsider something different.

test "only a stage manager can tell what someone's email address is" with scenarios {
  set_time_limit(5m)
  two_worlds.run(play, worlds => {
    (boss, tom, visitor) = (manager(), technician(), anonymous())
    faust = add_faust(boss)
    code = code_of(boss, add_show(boss, faust, 1), "A1")
    wait(12h)
    _ = worlds.secretly_either(
      owner: boss,
      outsiders: [copy tom, copy visitor],
      () => boss.post_call(Server.people.invite("Ann", "ann@example.com", :technician)),
      () => boss.post_call(Server.people.invite("Ann", "amy@example.com", :technician)),
    )

    // It can't make up arguments for these.
    for outsider in [tom, visitor] {
      _ = outsider.post_call(Server.questionnaire.open(code))
      _ = outsider.post_call(Server.questionnaire.send(code, []))
      _ = outsider.post_call(
        Server.lighting.add(faust, :every_scene, "Tubes", "", march(1), at(12))
      )
      _ = outsider.post_call(Server.sightings.of_scene(faust, fish, ""))
      _ = outsider.post_call(Server.shows.schedule(faust, march(2), at(20)))
      _ = outsider.post_call(Server.shows.move(latest(boss, faust), march(3), at(20)))
      _ = outsider.post_call(Server.sample.load())
    }
  })
}

test "neither a visitor nor front of house can tell what a form says" with scenarios {
  set_time_limit(5m)
  two_worlds.run(play, worlds => {
    (boss, una, visitor) = (manager(), usher(), anonymous())
    faust = add_faust(boss)
    show = add_show(boss, faust, 1)
    (secret_code, own_code) = (code_of(una, show, "A1"), code_of(una, show, "A2"))
    wait(12h)
    sightings: List<Sighting> = [Sighting { scene_id: fish, note: "A white wrist" }]
    _ = worlds.secretly_either(
      owner: boss,
      outsiders: [copy una, copy visitor],
      () => boss.post_call(Server.questionnaire.send(secret_code, sightings)),
      () => boss.post_call(Server.questionnaire.send(secret_code, [])),
    )

    for outsider in [una, visitor] {
      _ = outsider.post_call(Server.sightings.of_scene(faust, fish, ""))
      _ = outsider.post_call(Server.sample.load())
    }

    // They've found the used slip on the floor, and have one of their own.
    for code in [secret_code, own_code] {
      _ = visitor.post_call(Server.questionnaire.open(code))
      _ = visitor.post_call(Server.questionnaire.send(code, spotted_in([moon])))
    }
  })
}

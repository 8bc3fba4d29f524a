// These tests break each rule in `State.rules` on purpose. The mutations never do, so nothing else
// would notice if a rule were weakened or removed.

import ./scene { Switch, Wording }

// Scene 1 has been played all week, scene 2 was cut yesterday, and scene 3 is an hour old.
fn faust() -> Production {
  scenes = [scene_switched(1, [-168h]), scene_switched(2, [-168h, -24h]), scene_switched(3, [-1h])]
  seating = Seating { rows: [2, 3], has_aisle: false }
  Production { title: "Faust", minutes: 80, seating, scenes }
}

// It's put in and cut by turns, at these times from the change that's being tested.
fn scene_switched(id: Int, times: [Duration]) -> Scene {
  history =
    List.filled_by(times.size, i => Switch { at: Moment.epoch() + times[i], is_in: i % 2 == 0 })
  Scene { id, wording: Wording { title: "A scene", reminder: "" }, history }
}

fn starting_state() -> State {
  var start = State {}
  start.names.insert("ann", "Ann")
  start.names.insert("bo", "Bo")
  start.productions.insert("faust", faust())
  start.productions.insert("golem", Production { ..faust(), title: "The Golem" })
  start.shows.insert("monday", monday())
  start.slips.insert(("monday", 1, 1), slip("CODE-A1"))
  start.slips.insert(("monday", 2, 1), slip("CODE-B1"))
  start.forms.insert(("monday", 2, 1), form([1]))
  start.shows.insert("playing", show_at(Moment.epoch() - 80m + 1ms))
  start.slips.insert(("playing", 1, 1), slip("CODE-LATER"))
  start.shows.insert("just over", show_at(Moment.epoch() - 80m))
  start.shows.insert("soon", soon())
  start.lighting.insert(("faust", "anns"), change_by("ann"))
  start.lighting.insert(("faust", "bos"), change_by("bo"))
  start.lighting.insert(("faust", "withdrawn"), LightingChange {
    ..change_by("ann"),
    withdrawn_by: "bo",
  })

  start
}

fn change_by(author_id: Str) -> LightingChange {
  now = Moment.epoch()
  LightingChange {
    summary: "Tubes",
    detail: "",
    scope: :every_scene,
    effective: now,
    author_id,
    logged: now,
  }
}

fn show_at(starts: Moment) -> Show { Show { production_id: "faust", starts, ends: starts + 80m } }

// This ended before the change that's being tested.
fn monday() -> Show { show_at(Moment.epoch() - 2h) }

fn soon() -> Show { show_at(Moment.epoch() + 1ms) }

// No other show is in the way of this one.
fn next_day() -> Show { show_at(Moment.epoch() + 24h) }

fn form(asked: List<Int>, ticked: [Int] = []) -> Private<Form> {
  Private(crew, Form { asked, sightings: ticked.map(scene_id => Sighting { scene_id, note: "" }) })
}

fn slip(code: Str) -> Private<Text> { Private(crew, Text(code)) }

fn is_allowed(role: Role?, make_edit: fn(edit State)) -> Bool {
  broken_rule(role, make_edit) is none
}

// The first rule that stops Ann from making this edit in that role. With no role, it's a visitor's.
fn broken_rule(role: Role?, make_edit: fn(edit State)) -> Text? {
  before = starting_state()
  var after = copy before
  var tx =
    saved_state.fake_tx(if role is none { "" } else { "ann" }, Moment.epoch(), role?.rank() else 0)
  make_edit(edit after)
  saved_state.run_rules(before, after, edit tx)
  tx.broken_rule.map(error => "{error.text()}")
}

test "only a stage manager sets, changes or removes a name, their own included" {
  role: Role? = each(none, :front_of_house, :technician, :stage_manager)
  is_manager = role == :stage_manager
  expect is_allowed(role, db => db.names.put(each("ann", "bo", "new"), "Eva")) == is_manager
  expect is_allowed(role, db => db.names.remove(each("ann", "bo"))) == is_manager
}

test "only a stage manager sets up productions and shows" {
  role: Role? = each(none, :front_of_house, :technician, :stage_manager)
  is_manager = role == :stage_manager
  renamed = Production { ..faust(), title: "Faustus" }
  expect is_allowed(role, db => db.productions.put(each("faust", "new"), renamed)) == is_manager
  expect is_allowed(role, db => db.shows.put("tuesday", next_day())) == is_manager
  expect is_allowed(role, db => db.slips.put(("monday", 2, 3), slip("CODE-B3"))) == is_manager
}

test "the seating doesn't change while there's a show" {
  rearranged = Production { ..faust(), seating: Seating { rows: [3, 2], has_aisle: false } }
  expect not is_allowed(:stage_manager, db => db.productions.put("faust", rearranged))
  expect not is_allowed(:stage_manager, db => db.productions.remove("faust"))
}

fn broken_by_scenes(make_edit: fn(edit List<Scene>)) -> Text? {
  var production = faust()
  make_edit(edit production.scenes)
  broken_rule(:stage_manager, db => db.productions.put("faust", production))
}

test "scenes can be added, cut, brought back, reworded and reordered" {
  expect broken_by_scenes(scenes => {
    scenes.push(scene_switched(4, [0h]))
    scenes[0].set_cut(true, Moment.epoch())
    scenes[1].set_cut(false, Moment.epoch())
    scenes[2].wording.title = "Umbrellas"
    scenes.reverse()
  }) is none
}

test "a scene is never removed, and its id means no other" {
  expect broken_by_scenes(scenes => { _ = scenes.remove(each(0..3)) }) == "a scene is never removed"
  shared_id = "no two scenes of a production have the same id"
  expect broken_by_scenes(scenes => scenes.push(copy scenes[0])) == shared_id
  doubled = Production { ..faust(), scenes: faust().scenes + faust().scenes }
  expect broken_rule(:stage_manager, db => db.productions.put("new", doubled)) == shared_id
}

test "a scene is only put in or cut from now on" {
  rewritten = each(
    scene_switched(2, []),
    scene_switched(2, [-168h]),
    scene_switched(2, [-168h, -23h]),
    scene_switched(2, [-168h, -24h, -1ms]),
    scene_switched(2, [-168h, -24h, 1ms]),
    Scene { ..faust().scenes[0], id: 2 },
  )

  rule = "a scene is only put in or cut from now on"
  expect broken_by_scenes(scenes => { scenes[1] = rewritten }) == rule
  expect broken_by_scenes(scenes => { scenes[1].history[1].is_in = true }) == rule
  expect broken_by_scenes(scenes => scenes.push(scene_switched(4, [-1ms]))) == rule
}

test "a slip is for a seat at a show" {
  key: SlipKey = each(("monday", 1, 3), ("monday", 3, 1), ("tuesday", 1, 1))
  expect not is_allowed(:stage_manager, db => db.slips.put(key, slip("NEW")))
}

test "a show is of a production, which is never removed" {
  expect broken_rule(:stage_manager, db => db.productions.remove("golem"))
    == "a production is never removed"
  lost = Show { ..monday(), production_id: "nothing" }
  expect broken_rule(:stage_manager, db => db.shows.put(each("playing", "new"), lost))
    == "a show is of a production"
}

test "a show that has slips stays, with its production" {
  expect not is_allowed(:stage_manager, db => db.shows.remove("playing"))
  expect not is_allowed(:stage_manager, db => db.shows.put("playing", Show {
    ..monday(),
    production_id: "golem",
  }))

  expect is_allowed(:stage_manager, db => {
    db.shows.remove("playing")
    db.slips.remove(("playing", 1, 1))
  })
}

fn broken_by_entry(entry: LightingChange) -> Text? {
  broken_rule(:stage_manager, db => db.lighting.put(("faust", "new"), entry))
}

test "a new change is logged now, and isn't withdrawn" {
  entry = change_by("ann")
  expect broken_by_entry(LightingChange { ..entry, effective: entry.logged + each(-24h, 24h) })
    is none

  rule = "a new change is logged now, and isn't withdrawn"
  expect broken_by_entry(LightingChange { ..entry, logged: entry.logged + each(-1ms, 1ms) }) == rule
  expect broken_by_entry(LightingChange { ..entry, withdrawn_by: each("ann", "bo") }) == rule
}

test "a lighting change is to scenes of its production" {
  expect broken_by_entry(LightingChange { ..change_by("ann"), scope: :only([1, 2]) }) is none
  stray = LightingChange { ..change_by("ann"), scope: each(:only([]), :only([1, 4])) }
  expect broken_by_entry(stray) == "a lighting change is to scenes of its production"
  expect not is_allowed(:technician, db => db.lighting.put(("nothing", "new"), change_by("ann")))
}

test "a new change names each of its scenes once" {
  repeated = LightingChange { ..change_by("ann"), scope: :only([1, 2, each(1, 2)]) }
  expect broken_by_entry(repeated) == "a new change names each of its scenes once"
}

test "a slip keeps its code until its show is canceled" {
  expect not is_allowed(:stage_manager, db => db.slips.put(("monday", 1, 1), slip("NEW")))
  expect not is_allowed(:stage_manager, db => db.slips.remove(("monday", 1, 1)))
}

test "no two slips have the same code" {
  expect starting_state().slips.has_conflict(("monday", 1, 2), slip("CODE-A1"))
  expect not starting_state().slips.has_conflict(("monday", 1, 2), slip("NEW"))
}

test "a returned form is never changed or removed" {
  role: Role? = each(none, :stage_manager)
  expect not is_allowed(role, db => db.forms.put(("monday", 2, 1), form([1], ticked: [1])))
  expect not is_allowed(role, db => db.forms.remove(("monday", 2, 1)))
}

test "a form needs a slip, for a show that has ended" {
  expect is_allowed(none, db => db.forms.put(("monday", 1, 1), form([1])))
  expect not is_allowed(none, db => db.forms.put(("monday", 1, 2), form([1])))
  expect not is_allowed(none, db => db.forms.put(("playing", 1, 1), form([1])))
}

fn broken_by_form(returned: Private<Form>) -> Text? {
  broken_rule(none, db => db.forms.put(("monday", 1, 1), returned))
}

test "a form asks about the scenes of its show, and ticks only those, once each" {
  expect broken_by_form(form([1], ticked: [1])) is none

  rule = "a form asks about the scenes of its show, and ticks only those, once each"
  expect broken_by_form(form([])) == rule
  expect broken_by_form(Private("ann", Form { asked: [1], sightings: [] })) == rule
  expect broken_by_form(form([1, each(2, 3, 4)])) == rule
  expect broken_by_form(form([1], ticked: [each(2, 3, 4)])) == rule
  expect broken_by_form(form([1], ticked: [1, 1])) == rule
}

test "a show isn't moved or canceled once a form is back" {
  rule = "a show isn't moved or canceled once a form is back"
  expect is_allowed(:stage_manager, db => db.shows.put("playing", next_day()))
  expect broken_rule(:stage_manager, db => db.shows.put("monday", next_day())) == rule
  expect not is_allowed(:stage_manager, db => db.shows.remove("monday"))
}

test "a show keeps its curtain-up once its codes work" {
  moved = show_at(Moment.epoch() + each(-24h, 24h))
  expect broken_rule(:stage_manager, db => db.shows.put("just over", moved))
    == "a show keeps its curtain-up once its codes work"
  expect is_allowed(:stage_manager, db => db.shows.put("playing", moved))
  expect is_allowed(:stage_manager, db => db.shows.remove("just over"))
}

test "a show that has ended stays ended" {
  id = each("just over", "playing")
  broken = broken_rule(:stage_manager, db => {
    starts = db.shows.get(id)?.starts else panic("it's there")
    db.shows.put(id, Show { ..show_at(starts), ends: Moment.epoch() + 1ms })
  })

  expect (broken == "a show that has ended stays ended") == (id == "just over")
}

test "a show only takes time that its production has free" {
  rule = "a show only takes time that its production has free"
  id = each("playing", "new")
  expect is_allowed(:stage_manager, db => db.shows.put(id, show_at(soon().ends)))
  expect broken_rule(:stage_manager, db => db.shows.put(id, show_at(soon().ends - 1ms))) == rule
  expect is_allowed(:stage_manager, db => db.shows.put("new", Show {
    ..soon(),
    production_id: "golem",
  }))

  // Monday's show already overlaps this one, which doesn't stop it from being made shorter.
  shorter = Show { ..show_at(Moment.epoch() - 80m), ends: Moment.epoch() - 10m }
  expect is_allowed(:stage_manager, db => {
    db.productions.put("faust", Production { ..faust(), minutes: 70 })
    db.shows.put("soon", Show { ..soon(), ends: soon().starts + 70m })
    db.shows.put("just over", shorter)
  })
}

test "a show is saved with its production's running time" {
  wrong = Show { ..next_day(), ends: next_day().starts + each(-80m, 79m, 81m) }
  expect not is_allowed(:stage_manager, db => db.shows.put(each("playing", "new"), wrong))
}

test "a new running time reaches the shows to come" {
  longer = Production { ..faust(), minutes: 90 }
  expect broken_rule(:stage_manager, db => db.productions.put("faust", longer))
    == "a new running time reaches the shows to come"
  expect is_allowed(:stage_manager, db => {
    db.productions.put("faust", longer)
    db.shows.put("soon", Show { ..soon(), ends: soon().starts + 90m })
  })
}

test "a technician or a stage manager logs a change in their own name" {
  expect is_allowed(:technician, db => db.lighting.put(("faust", "new"), change_by("ann")))
  expect not is_allowed(:stage_manager, db => db.lighting.put(("faust", "new"), change_by("bo")))
  expect not is_allowed(:front_of_house, db => db.lighting.put(("faust", "new"), change_by("ann")))
  expect not is_allowed(none, db => db.lighting.put(("faust", "new"), change_by("")))
}

test "a change can only be withdrawn, by its author or a stage manager" {
  anns = LightingChange { ..change_by("ann"), withdrawn_by: "ann" }
  bos = LightingChange { ..change_by("bo"), withdrawn_by: "ann" }
  expect is_allowed(:technician, db => db.lighting.put(("faust", "anns"), anns))
  expect not is_allowed(:front_of_house, db => db.lighting.put(("faust", "anns"), anns))
  expect is_allowed(:stage_manager, db => db.lighting.put(("faust", "bos"), bos))
  expect not is_allowed(:technician, db => db.lighting.put(("faust", "bos"), bos))
  expect not is_allowed(:stage_manager, db => db.lighting.put(("faust", "withdrawn"), anns))
  expect not is_allowed(:stage_manager, db => db.lighting.remove(("faust", "anns")))

  backdated = LightingChange { ..anns, effective: Moment.epoch() - 1h }
  expect not is_allowed(:stage_manager, db => db.lighting.put(("faust", "anns"), backdated))
}

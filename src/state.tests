// These tests break each rule in `State.rules` on purpose. The mutations never do, so nothing else
// would notice if a rule were weakened or removed.

fn faust() -> Production {
  Production { title: "Faust", minutes: 80, seating: Seating { rows: [2, 3], has_aisle: false } }
}

fn starting_state() -> State {
  var start = State {}
  start.productions.insert("faust", faust())
  start
}

// Returns whether the rules let Ann make this edit in that role. With no role, it's a visitor's.
fn is_allowed(role: Role?, make_edit: fn(edit State)) -> Bool {
  before = starting_state()
  var after = copy before
  var tx =
    saved_state.fake_tx(if role is none { "" } else { "ann" }, Moment.epoch(), role?.rank() else 0)
  make_edit(edit after)
  saved_state.run_rules(before, after, edit tx)
  tx.broken_rule is none
}

test "only a stage manager can set someone else's name" {
  expect is_allowed(:technician, db => db.names.put("ann", "Ann"))
  expect not is_allowed(:technician, db => db.names.put("bo", "Bo"))
  expect is_allowed(:stage_manager, db => db.names.put("bo", "Bo"))
}

test "only a stage manager sets up productions" {
  role: Role? = each(none, :front_of_house, :technician, :stage_manager)
  expect is_allowed(role, db => db.productions.put(each("faust", "new"), Production {
    ..faust(),
    minutes: 90,
  })) == (role == :stage_manager)
}

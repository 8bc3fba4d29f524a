// Who may see and do what. Queries and mutations get their rows from these functions, and don't
// test the user themselves.
import calls
import server/backend { Now, User }
import server/private_rows { Private }
import ../share/seating { Seat }
import ../share/theater { slips_are_gone }
import ./codes
import ./roles
import ./roles { Action }
import ./state { Form, LightingChange, Production, seat_of, Show, slip_key, SlipKey, State }

// The page asks for this too, so that it offers only what the server would allow.
pub fn allowed(user: User) -> List<Action> {
  Action.all.filter(action => roles.with_rank(user.role).may(action))
}

pub fn permit(user: User, action: Action) {
  if not roles.with_rank(user.role).may(action) { fail calls.forbidden(refusal(action)) }
}

table refusal(action: Action) -> Str {
  :see_shows     => "Only the crew can see the shows."
  :print_slips   => "Only front of house and stage managers can see the slips' codes."
  :see_sightings => "Only technicians and stage managers can see sightings and lighting."
  :log_lighting  => "Only technicians and stage managers can change the lighting log."
  :manage        => "Only a stage manager can do that."
}

pub fn productions(db: State, user: User) -> List<(Text, Production)> {
  permit(user, :see_shows)
  db.productions.all().to_list()
}

pub fn production(db: State, user: User, id: Str, action: Action) -> Production {
  permit(user, action)
  db.productions.get(id) else fail calls.not_found("There's no such production.")
}

// A production's shows, earliest first.
pub fn shows(db: State, user: User, production_id: Str) -> List<(Text, Show)> {
  claim succeeds == db.productions.has(production_id)
  claim if succeeds {
    is_permutation(
      result,
      db.shows.entries().filter(((_, it)) => it.production_id == production_id),
    )
  }

  claim if succeeds {
    every j in 0..result.size {
      every i in 0..j { result[i].1.starts <= result[j].1.starts }
    }
  }

  _ = production(db, user, production_id, :see_shows)
  all = db.shows.all_with_key(it => it.production, production_id).to_list()
  spec its_rows = db.shows.entries().filter(((_, it)) => it.production_id == production_id)
  prove every row in all { its_rows.has(row) }
  prove every row in its_rows { all.has(row) }
  prove all.strictly_sorted((a, b) => a.0 < b.0)
  prove its_rows.strictly_sorted((a, b) => a.0 < b.0)
  proof same_members_sorted(all, its_rows, (a, b) => a.0 < b.0)
  all.sorted_by(((_, saved)) => saved.starts)
}

pub fn show(db: State, user: User, id: Str, action: Action) -> Show {
  permit(user, action)
  db.shows.get(id) else fail calls.not_found("That show has been canceled.")
}

pub fn slip_codes(db: State, user: User, now: Now, show_id: Str) -> List<(Seat, Text)> {
  // Whoever was given a code that works could answer for the person who sat there.
  claim if succeeds {
    every (seat, _) in result { not db.may_have_form(slip_key(show_id, seat), now) }
  }

  // A technician who had the codes could fill in forms about their own work.
  claim succeeds
    == (roles.with_rank(user.role) is not :technician
      and db.shows.row(show_id) is some(saved)
      and now < saved.ends)
  claim if succeeds {
    every (seat, code) in result { db.is_code_of(slip_key(show_id, seat), code) }
  }

  if show(db, user, show_id, :print_slips).ends <= now { fail calls.forbidden(slips_are_gone) }

  db.slips.all().under(show_id).to_list().map(((key, code)) => (seat_of(key), unwrapped(code)))
}

pub fn forms(db: State, user: User, show_id: Str) -> List<(Seat, Form)> {
  claim succeeds == (roles.with_rank(user.role) is :technician | :stage_manager)
  claim if succeeds { are_forms_of(db, show_id, result) }

  permit(user, :see_sightings)
  db.forms.all().under(show_id).to_list().map(((key, form)) => (seat_of(key), unwrapped(form)))
}

// `forms` has each form that came back from the show, once, beside its own seat.
pub spec fn are_forms_of(db: State, show_id: Str, forms: [(Seat, Form)]) -> Bool {
  are_saved = every (seat, form) in forms {
    db.forms.row((show_id, seat.row, seat.number)) is some(saved) and state.opened(saved) == form
  }

  are_all = every seat: Seat {
    if db.forms.row((show_id, seat.row, seat.number)) is not none {
      any it in forms { it.0 == seat }
    }
  }

  are_once = every j in 0..forms.size {
    every i in 0..j { forms[i].0 != forms[j].0 }
  }

  are_saved and are_all and are_once
}

// A production's changes, in the order that they take effect. It includes those that are withdrawn.
pub fn lighting_log(db: State, user: User, production_id: Str) -> List<(Text, LightingChange)> {
  claim succeeds == (roles.with_rank(user.role) is :technician | :stage_manager)
  claim if succeeds { is_log_of(db, production_id, result) }

  permit(user, :see_sightings)
  all = db.lighting.all().under(production_id).to_list().map(((key, change)) => (key.1, change))
  all.sorted_by(((_, change)) => change.effective)
}

pub spec fn is_log_of(db: State, production_id: Str, log: [(Text, LightingChange)]) -> Bool {
  are_saved = every (id, change) in log { db.lighting.row((production_id, id)) == change }
  are_all = every id: Text {
    if db.lighting.row((production_id, id)) is not none {
      any it in log { it.0 == id }
    }
  }

  are_saved and are_all
}

pub fn may_withdraw(user: User, change: LightingChange) -> Bool {
  change.author_id == user.id or roles.with_rank(user.role).may(:manage)
}

pub fn change_to_withdraw(db: State, user: User, production_id: Str, id: Str) -> LightingChange {
  permit(user, :log_lighting)
  change = db.lighting.get((production_id, id)) else fail calls.not_found("There's no such change.")
  if not may_withdraw(user, change) {
    fail calls.forbidden("Only its author or a stage manager can withdraw a change.")
  }

  change
}

pub data HeldSlip { key: SlipKey, show: Show, production: Production }

// This is all that a visitor can get at, and only for a code that they hold.
pub fn slip_with_code(db: State, typed: Str) -> HeldSlip {
  claim every key: SlipKey { db.has_code(key, typed) == (succeeds and key == result.key) }

  code = codes.parse(typed)
    else fail calls.invalid("A code has ten letters and digits. Check your slip.", field: "code")
  (key, _) = db.slips.find(it => it.code, codes.fingerprint(code))
    else fail calls.invalid("We don't know that code. Check it against your slip.", field: "code")
  its_show = db.shows.get(key.0) else panic("a show's slips are removed with it")
  its_production = db.productions.get(its_show.production_id) else panic("productions are kept")
  HeldSlip { key, show: its_show, production: its_production }
}

fn unwrapped<T: Copy + Owned>(stored: Private<T>) -> T {
  stored.read(private_rows.read_as(state.crew)) else panic("the crew own every private row")
}

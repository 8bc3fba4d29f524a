// Loads a made-up production with a few weeks of forms, for trying the app out.
import calls
import random
import time
import server/backend { After, Tx, User }
import server/private_rows { Private }
import ../share/seating { Seat }
import ./access
import ./codes
import ./prague
import ./sample_story {
  house, SampleChange, SampleScene, show_days, trial_day, trial_slips, turnout, visibility,
}
import ./scene { Scene, Switch, Wording }
import ./shows
import ./state { Form, LightingChange, Production, Show, Sighting, slip_key, SlipKey, State }

const minutes = 75

// Returns the production's id.
export mutation load(user: User) -> After<Sample, Text> {
  access.permit(user, :manage)
  After(Sample { maker: codes.Maker() })
}

data Sample { maker: codes.Maker }

Sample is backend.Change {
  fn save(self, user: User, edit db: State, edit tx: Tx) -> Text {
    access.permit(user, :manage)
    if db.productions.size() > 0 {
      fail calls.invalid("The sample can only be loaded before there's any production.")
    }

    id = tx.new_id()
    db.productions.insert(id, production(on_day(tx.now, show_days[0], hour: 9)))
    add_shows(edit db, id, tx.now, @maker)
    for change in SampleChange.all {
      db.lighting.insert((id, change.name), log_entry(change, tx.user_id, tx.now))
    }

    add_forms(edit db, made_up_forms(id), tx.now)
    id
  }
}

fn show_id(production_id: Str, day: Int) -> Text { "{production_id}_{day}" }

fn add_shows(edit db: State, production_id: Str, now: Moment, take maker: codes.Maker) {
  for day in show_days {
    invariant db.only_adds_shows_to(old db)

    starts = on_day(now, day, hour: 20)
    show = Show { production_id, starts, ends: starts + 1m * minutes }
    chosen = if day == trial_day { trial_codes() } else { Map() }
    shows.add_with_slips(edit db, show_id(production_id, day), show, edit maker, chosen)
  }
}

fn trial_codes() -> Map<Seat, Text> {
  Map.of(trial_slips, ((seat, typed)) => (seat, codes.parse(typed) else panic("that's a code")))
}

// This leaves out the forms for shows that are still to come.
fn add_forms(edit db: State, forms: [(SlipKey, Form)], now: Moment) {
  claim only_adds_forms(old db, db, now)

  for (key, form) in forms {
    invariant only_adds_forms(old db, db, now)

    if not db.may_have_form(key, now) { continue }
    if not db.fits_its_show(key, form) { panic("the sample's scenes are played at every show") }
    db.forms.insert(key, Private(state.crew, form))
  }
}

// Every earlier form stays, and each new one is such as the store's rules allow.
spec fn only_adds_forms(earlier: State, later: State, now: Moment) -> Bool {
  every key: SlipKey {
    identical(later.forms.row(key), earlier.forms.row(key))
      or (earlier.forms.row(key) is none
        and later.may_have_form(key, now)
        and later.forms.row(key) is some(form)
        and form.owner == state.crew
        and later.fits_its_show(key, state.opened(form)))
  }
}

fn on_day(now: Moment, day: Int, hour: time.Hour) -> Moment {
  date = prague.date_at(now).plus_days(day) else panic("that's only weeks away")
  prague.moment_at(date, time.TimeOfDay { hour, minute: 0, second: 0, ms: 0 })
}

fn production(opened: Moment) -> Production {
  scenes = SampleScene.all.map(scene => Scene {
    id: scene.id(),
    wording: Wording { title: scene.title, reminder: scene.reminder },
    history: [Switch { at: opened, is_in: true }],
  })

  Production { title: "Anna and the Golem (sample)", minutes, seating: house, scenes }
}

fn made_up_forms(production_id: Str) -> List<(SlipKey, Form)> {
  var forms = List<(SlipKey, Form)>(), rng = random.new(7)
  for day in show_days {
    for seat in house.seats() {
      if not rng.chance(turnout(seat)) { continue }
      forms.push((slip_key(show_id(production_id, day), seat), made_up_form(seat, day, edit rng)))
    }
  }

  forms
}

fn made_up_form(seat: Seat, day: Int, edit rng: random.Rng) -> Form {
  var sightings = List<Sighting>()
  for scene in SampleScene.all {
    if rng.float() < visibility(scene, seat, day) {
      sightings.push(Sighting {
        scene_id: scene.id(),
        note: if rng.chance(0.08) { scene.giveaway } else { "" },
      })
    }
  }

  Form { asked: SampleScene.all.map(scene => scene.id()), sightings }
}

fn log_entry(change: SampleChange, author_id: Str, now: Moment) -> LightingChange {
  LightingChange {
    summary: change.summary,
    detail: change.detail,
    scope: :only([change.scene.id()]),
    effective: on_day(now, change.day, hour: 15),
    author_id,
    logged: now,
  }
}

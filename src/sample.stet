// Loads a made-up production with a few weeks of forms, for trying the app out.
import calls
import random
import time
import server/backend { After, Tx, User }
import server/private_rows { Private }
import ../share/seating { Seat }
import ./access
import ./codes
import ./prague
import ./sample_story { house, SampleChange, SampleScene, show_days, turnout, visibility }
import ./scene { Scene, Switch, Wording }
import ./shows
import ./state { Form, LightingChange, Production, Show, Sighting, slip_key, State }

const minutes = 75

// Returns the production's id.
export mutation load(user: User) -> After<Sample, Text> {
  access.permit(user, :manage)
  After(Sample { maker: codes.Maker() })
}

data Sample { maker: codes.Maker }

Sample is backend.Change {
  fn save(self, user: User, edit db: State, edit tx: Tx) -> Text {
    access.permit(user, :manage)
    if db.productions.size() > 0 {
      fail calls.invalid("The sample can only be loaded before there's any production.")
    }

    id = tx.new_id()
    db.productions.insert(id, production(on_day(tx.now, show_days[0], hour: 9)))
    var maker = copy @maker, rng = random.new(7)
    for day in show_days { add_show(edit db, edit tx, id, day, edit maker, edit rng) }
    for change in SampleChange.all { log_change(edit db, edit tx, id, change) }
    id
  }
}

fn on_day(now: Moment, day: Int, hour: time.Hour) -> Moment {
  date = prague.date_at(now).plus_days(day) else panic("that's only weeks away")
  prague.moment_at(date, time.TimeOfDay { hour, minute: 0, second: 0, ms: 0 })
}

fn production(opened: Moment) -> Production {
  scenes = SampleScene.all.map(scene => Scene {
    id: scene.id(),
    wording: Wording { title: scene.title, reminder: scene.reminder },
    history: [Switch { at: opened, is_in: true }],
  })

  Production { title: "Anna and the Golem (sample)", minutes, seating: house, scenes }
}

fn add_show(
  edit db: State,
  edit tx: Tx,
  production_id: Str,
  day: Int,
  edit maker: codes.Maker,
  edit rng: random.Rng,
) {
  (id, starts) = (tx.new_id(), on_day(tx.now, day, hour: 20))
  show = Show { production_id, starts, ends: starts + 1m * minutes }
  shows.add_with_slips(edit db, id, show, house, edit maker)
  if show.ends > tx.now { return }

  for seat in house.seats() {
    if rng.chance(turnout(seat)) {
      db.forms.insert(slip_key(id, seat), Private(state.crew, made_up_form(seat, day, edit rng)))
    }
  }
}

fn made_up_form(seat: Seat, day: Int, edit rng: random.Rng) -> Form {
  var sightings = List<Sighting>()
  for scene in SampleScene.all {
    if rng.float() < visibility(scene, seat, day) {
      sightings.push(Sighting {
        scene_id: scene.id(),
        note: if rng.chance(0.08) { scene.giveaway } else { "" },
      })
    }
  }

  Form { asked: SampleScene.all.map(scene => scene.id()), sightings }
}

fn log_change(edit db: State, edit tx: Tx, production_id: Str, change: SampleChange) {
  entry = LightingChange {
    summary: change.summary,
    detail: change.detail,
    scope: :only([change.scene.id()]),
    effective: on_day(tx.now, change.day, hour: 15),
    author_id: tx.user_id,
    logged: tx.now,
  }

  db.lighting.insert((production_id, tx.new_id()), entry)
}

// What the audience calls. A visitor has no account, and their slip's code is all that lets them
// in.
import calls
import server/backend { Now, Tx, User }
import server/private_rows { Private }
import ../share/seating { Seat }
import ./access
import ./prague
import ./scene { Scene, Wording }
import ./state { Form, Production, seat_of, Show, Sighting, SlipKey, State }

pub data Question { key scene_id: Int, wording: Wording }

pub data Questionnaire { title: Text, starts: Moment, seat: Seat, questions: List<Question> }

export query open(_user: User?, db: State, now: Now, code: Text) -> Questionnaire by anyone {
  // Neither of the audience's calls can look inside a saved form, or read another slip's code.
  claim never uses private_rows.read_as

  // A code opens its own seat's form whenever it can be used, and nothing else opens one.
  claim if succeeds {
    any key: SlipKey { db.has_code(key, code) }
  }

  claim every key: SlipKey {
    if db.has_code(key, code) {
      succeeds == is_usable(db, key, now) and if succeeds { is_form_of(db, key, result) }
    }
  }

  slip = access.slip_with_code(db, code)
  check_usable(db, slip.key, slip.show, now)
  Questionnaire {
    title: slip.production.title,
    starts: slip.show.starts,
    seat: seat_of(slip.key),
    questions: scenes_played(slip.production, slip.show)
      .map(scene => Question { scene_id: scene.id, wording: scene.wording }),
  }
}

// `sightings` has the scenes that were ticked, and is empty if nobody was seen.
export mutation send(
  _user: User?,
  edit db: State,
  edit tx: Tx,
  code: Text,
  sightings: List<Sighting>,
) by anyone {
  claim never uses private_rows.read_as

  // A form is taken exactly when its code can be used and its ticks make sense.
  claim if succeeds {
    any key: SlipKey { (old db).has_code(key, code) }
  }

  claim every key: SlipKey {
    if (old db).has_code(key, code) {
      succeeds == (is_usable(old db, key, old tx.now) and are_fair_ticks(old db, key, sightings))
    }
  }

  // What's ticked and written is saved for that code's seat, and no other seat gets a form.
  claim every key: SlipKey {
    if succeeds and (old db).has_code(key, code) {
      db.forms.differs_only_at(old db.forms, key)
        and db.forms.row(key) is some(form)
        and state.opened(form).sightings == sightings
    }
  }

  slip = access.slip_with_code(db, code)
  check_usable(db, slip.key, slip.show, tx.now)
  asked = scenes_played(slip.production, slip.show).map(scene => scene.id)
  if not sightings.all(sighting => asked.has(sighting.scene_id)) {
    fail calls.invalid("One of those scenes wasn't played at your show.")
  }

  if Set.of(sightings.map(sighting => sighting.scene_id)).size < sightings.size {
    fail calls.invalid("A scene can only be ticked once.")
  }

  db.forms.insert(slip.key, Private(state.crew, Form { asked, sightings }))
}

fn check_usable(db: State, key: SlipKey, show: Show, now: Moment) {
  // The store's rules would all hold if every form were refused, so this says when one isn't.
  claim succeeds == (db.forms.row(key) is none and now >= show.ends)

  if db.forms.has(key) {
    fail calls.invalid("That code has already been used. Each slip works once.")
  }

  if now < show.ends {
    fail calls.invalid("Enjoy the show first! That code works from \{time}.")
      .with_value("time", prague.in_digits(show.ends))
  }
}

fn scenes_played(production: Production, show: Show) -> List<Scene> {
  production.scenes.filter(scene => scene.is_played_at(show.starts))
}

// ## What the claims mean

spec fn is_usable(db: State, key: SlipKey, now: Moment) -> Bool {
  db.forms.row(key) is none and db.shows.row(key.0) is some(show) and show.ends <= now
}

spec fn is_form_of(db: State, key: SlipKey, form: Questionnaire) -> Bool {
  show = db.shows.row(key.0) else return false
  production = db.productions.row(show.production_id) else return false
  (form.seat.row, form.seat.number) == (key.1, key.2)
    and (form.title, form.starts) == (production.title, show.starts)
    and form.questions
      == production.scenes
        .filter(scene => scene.is_played_at(show.starts))
        .map(scene => Question { scene_id: scene.id, wording: scene.wording })
}

spec fn are_fair_ticks(db: State, key: SlipKey, ticks: [Sighting]) -> Bool {
  show = db.shows.row(key.0) else return false
  production = db.productions.row(show.production_id) else return false
  every i, tick in ticks {
    production.scenes.any(scene => scene.id == tick.scene_id and scene.is_played_at(show.starts))
      and every j in 0..i { ticks[j].scene_id != tick.scene_id }
  }
}

// What the audience saw, scene by scene and seat by seat.
import server/backend { Now, User }
import ../share/seating { Seat, Seating }
import ../share/tally { Tally, total }
import ./access
import ./record { Note, Period, PlayedShow, Record }
import ./scenes { ListedScene }
import ./state { State }

// A seat's forms under one lighting, and under the lighting that came just before it.
pub data SeatResult { key seat: Seat, tally: Tally, before: Tally }

pub data Lighting { period: Period, total: Tally }

// `lightings` is oldest first. `seats` and `notes` are for the one at `position`.
pub data SceneReport {
  scene: ListedScene,
  seating: Seating,
  lightings: List<Lighting>,
  position: Int,
  seats: List<SeatResult>,
  notes: List<Note>,
}

// `lighting` is the id of a period or of a change, or "" for the lighting that's in force.
export query of_scene(
  user: User,
  db: State,
  now: Now,
  production_id: Text,
  scene_id: Int,
  lighting: Text,
) -> SceneReport {
  production = access.production(db, user, production_id, :see_sightings)
  scene = production.scenes[scenes.position_of(production, scene_id)]
  log = access.lighting_log(db, user, production_id)
  record = Record(scene, played_shows(db, user, now, production_id), log, now)
  position = record.position_of(lighting)
  SceneReport {
    scene: scenes.listed(scene),
    seating: production.seating,
    lightings: record.periods.map(period => Lighting {
      period,
      total: total(record.tallies(period).values()),
    }),
    position,
    seats: seat_results(record, position, production.seating),
    notes: record.notes_in(record.periods[position]),
  }
}

pub data SceneSummary { scene: ListedScene, seats: List<SeatResult> }
pub data Overview { seating: Seating, scenes: List<SceneSummary> }

// Each scene under the lighting that's in force. One that's cut comes last, if it was ever played.
export query overview(user: User, db: State, now: Now, production_id: Text) -> Overview {
  production = access.production(db, user, production_id, :see_sightings)
  shows = played_shows(db, user, now, production_id)
  log = access.lighting_log(db, user, production_id)
  summaries = production.scenes
    .filter(scene => not scene.is_cut() or shows.any(show => scene.is_played_at(show.starts)))
    .sorted_by(scene => scene.is_cut())
    .map(scene => {
      record = Record(scene, shows, log, now)
      seats = seat_results(record, record.periods.size - 1, production.seating)
      SceneSummary { scene: scenes.listed(scene), seats }
    })

  Overview { seating: production.seating, scenes: summaries }
}

fn played_shows(db: State, user: User, now: Moment, production_id: Str) -> List<PlayedShow> {
  access.shows(db, user, production_id)
    .filter(((_, show)) => show.starts <= now)
    .map(((id, show)) => PlayedShow { starts: show.starts, forms: access.forms(db, user, id) })
}

// This lists every seat, including those that nobody has reported from.
fn seat_results(record: Record, position: Int, seating: Seating) -> List<SeatResult> {
  tallies = record.tallies(record.periods[position])
  earlier = if position > 0 { record.tallies(record.periods[position - 1]) } else { Map() }
  seating.seats().map(seat => SeatResult {
    seat,
    tally: tallies.get(seat) else Tally {},
    before: earlier.get(seat) else Tally {},
  })
}

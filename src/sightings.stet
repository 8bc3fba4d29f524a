// What the audience saw, scene by scene and seat by seat.
import server/backend { Now, User }
import ../share/seating { Seat, Seating }
import ../share/tally { Tally, total }
import ./access
import ./reckoning { Subject }
import ./record { are_shows_of, Note, Period, PlayedShow, Record }
import ./roles
import ./scenes { ListedScene }
import ./state { State }
import ./verdict { judge, Verdict }

// A seat's forms under one lighting, and under the earlier one that it's compared with.
pub data SeatResult { key seat: Seat, tally: Tally, before: Tally }

pub data Lighting { period: Period, total: Tally }

// `lightings` is oldest first. `seats`, `verdict` and `notes` are for the one at `position`, which
// is compared with the one at `earlier`, if any came before it.
pub data SceneReport {
  scene: ListedScene,
  seating: Seating,
  lightings: List<Lighting>,
  position: Int,
  earlier: Int?,
  seats: List<SeatResult>,
  verdict: Verdict,
  notes: List<Note>,
}

// `lighting` is the id of a period or of a change, or "" for the lighting that's in force.
// `compare_with` is another such id, or "" for the lighting just before that one.
export query of_scene(
  user: User,
  db: State,
  now: Now,
  production_id: Text,
  scene_id: Int,
  lighting: Text,
  compare_with: Text = "",
) -> SceneReport {
  claim succeeds
    == (may_see(user) and db.productions.row(production_id) is some(it) and it.has_scene(scene_id))
  claim if succeeds {
    db.productions.row(production_id) is some(production)
      and production.scenes.first_where(it => it.id == scene_id) is some(scene)
      and is_report(
        Subject { db, production_id, scene, now },
        production.seating,
        lighting,
        compare_with,
        result,
      )
  }

  production = access.production(db, user, production_id, :see_sightings)
  scene = production.scenes[scenes.position_of(production, scene_id)]
  log = access.lighting_log(db, user, production_id)
  shows = played_shows(db, user, now, production_id)
  record = Record(scene, shows, log, now)
  spec subject = Subject { db, production_id, scene, now }
  proof record.agrees(subject, shows, log)
  proof record.position_agrees(subject, shows, log, lighting)
  proof record.position_agrees(subject, shows, log, compare_with)
  position = record.position_of(lighting)
  earlier = record.position_before(position, compare_with)
  seats = seat_results(record, position, earlier, production.seating)
  report = SceneReport {
    scene: scenes.listed(scene),
    seating: production.seating,
    lightings: record.periods.map(period => Lighting {
      period,
      total: total(record.tallies(period).values()),
    }),
    position,
    earlier,
    seats,
    verdict: judge(seats),
    notes: record.notes_in(record.periods[position]),
  }

  spec moments = record.periods.map(period => period.moment)
  prove identical(report.lightings.map(it => it.period.moment), moments)
  prove are_results(subject, report.seating, moments, position, earlier, report.seats)
  report
}

// There's no `verdict` if there's no earlier lighting to compare with.
pub data SceneSummary { scene: ListedScene, seats: List<SeatResult>, verdict: Verdict? }
pub data Overview { seating: Seating, scenes: List<SceneSummary> }

// Each scene under the lighting that's in force. One that's cut comes last, if it was ever played.
export query overview(user: User, db: State, now: Now, production_id: Text) -> Overview {
  claim succeeds == (may_see(user) and db.productions.has(production_id))
  claim if succeeds {
    db.productions.row(production_id) is some(production) and every summary in result.scenes {
      any scene in production.scenes {
        is_summary(Subject { db, production_id, scene, now }, production.seating, summary)
      }
    }
  }

  claim if succeeds { db.productions.row(production_id)?.seating == result.seating }

  // No scene that's in the running order is left out.
  claim if succeeds {
    db.productions.row(production_id) is some(production) and every scene in production.scenes {
      scene.is_cut() or any summary in result.scenes { summary.scene.id == scene.id }
    }
  }

  production = access.production(db, user, production_id, :see_sightings)
  shows = played_shows(db, user, now, production_id)
  log = access.lighting_log(db, user, production_id)
  summaries = production.scenes
    .filter(scene => not scene.is_cut() or shows.any(show => scene.is_played_at(show.starts)))
    .sorted_by(scene => scene.is_cut())
    .map(scene => {
      record = Record(scene, shows, log, now)
      position = record.periods.size - 1
      earlier: Int? = if position > 0 { position - 1 } else { none }
      seats = seat_results(record, position, earlier, production.seating)
      summary = SceneSummary {
        scene: scenes.listed(scene),
        seats,
        verdict: if earlier is none { none } else { judge(seats) },
      }

      spec subject = Subject { db, production_id, scene, now }
      proof record.agrees(subject, shows, log)
      prove are_results(
        subject,
        production.seating,
        record.periods.map(period => period.moment),
        position,
        earlier,
        summary.seats,
      )
      prove is_summary(subject, production.seating, summary)
      summary
    })

  Overview { seating: production.seating, scenes: summaries }
}

fn played_shows(db: State, user: User, now: Moment, production_id: Str) -> List<PlayedShow> {
  claim if may_see(user) and db.productions.has(production_id) { succeeds }
  claim if succeeds { are_shows_of(db, production_id, now, result) }

  access.shows(db, user, production_id)
    .filter(((_, show)) => show.starts <= now)
    .map(((id, show)) => PlayedShow { starts: show.starts, forms: access.forms(db, user, id) })
}

// This lists every seat, including those that nobody has reported from.
fn seat_results(
  record: Record,
  position: Int,
  earlier: Int?,
  seating: Seating,
) -> List<SeatResult> {
  claim result.map(it => it.seat) == seating.seats()
  claim every it in result {
    record.is_tally(it.tally, it.seat, record.periods[position].moment)
      and if earlier is some(index) {
        record.is_tally(it.before, it.seat, record.periods[index].moment)
      } else {
        it.before == Tally {}
      }
  }

  tallies = record.tallies(record.periods[position])
  before = if earlier is some(index) { record.tallies(record.periods[index]) } else { Map() }
  seating.seats().map(seat => SeatResult {
    seat,
    tally: tallies.get(seat) else Tally {},
    before: before.get(seat) else Tally {},
  })
}

// ## What the claims mean

spec fn may_see(user: User) -> Bool { roles.with_rank(user.role) is :technician | :stage_manager }

spec fn is_report(
  subject: Subject,
  seating: Seating,
  lighting: Text,
  compare_with: Text,
  report: SceneReport,
) -> Bool {
  moments = report.lightings.map(it => it.period.moment)
  (report.scene.id, report.seating) == (subject.scene.id, seating)
    and subject.are_lightings(moments)
    and subject.leads_to(lighting, moments, report.position)
    and subject.compares_with(compare_with, moments, report.position, report.earlier)
    and are_results(subject, seating, moments, report.position, report.earlier, report.seats)
    and report.verdict == judge(report.seats)
}

spec fn is_summary(subject: Subject, seating: Seating, summary: SceneSummary) -> Bool {
  is_its_scene =
    summary.scene.id == subject.scene.id and summary.scene.is_cut == subject.scene.is_cut()
  is_its_scene and any periods: List<Period> {
    moments = periods.map(period => period.moment)
    earlier: Int? = if moments.size > 1 { moments.size - 2 } else { none }
    subject.are_lightings(moments)
      and are_results(subject, seating, moments, moments.size - 1, earlier, summary.seats)
      and if earlier is none {
        summary.verdict is none
      } else {
        summary.verdict == judge(summary.seats)
      }
  }
}

// Each seat has its forms under the lighting at `position`, and under the one at `earlier`.
spec fn are_results(
  subject: Subject,
  seating: Seating,
  moments: [Moment],
  position: Int,
  earlier: Int?,
  results: [SeatResult],
) -> Bool {
  0 <= position < moments.size
    and results.map(it => it.seat) == seating.seats()
    and every it in results {
      subject.is_tally(it.tally, it.seat, moments[position])
        and if earlier is some(index) {
          0 <= index < position and subject.is_tally(it.before, it.seat, moments[index])
        } else {
          it.before == Tally {}
        }
    }
}

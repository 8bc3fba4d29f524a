// What has happened in one scene: its shows, its lighting and what the audience reported.
part record_proof

import ../share/seating { Seat }
import ../share/tally { Tally }
import ./access
import ./judging { is_same_lighting, Report, span_at, tally_seats }
import ./reckoning { relights, Subject, Wanted }
import ./scene { Scene }
import ./state { Form, LightingChange, Show, State }

// A show that has begun, with the forms that have come back from it.
pub data PlayedShow { starts: Moment, forms: List<(Seat, Form)> }

pub data Change { key id: Text, summary: Text, effective: Moment }

// One state of the scene's lighting, and the shows that were played in it. `changes` has those that
// led to it from the period before, which is several if no show came between them. `moment` is a
// time at which it was in force.
pub data Period { key id: Text, moment: Moment, changes: List<Change>, shows: List<Moment> }

pub data Note { seat: Seat, curtain_up: Moment, text: Text }

pub type Record {
  // These are oldest first, and the last is in force now.
  pub readonly periods: List<Period>,
  change_times: List<Moment>,
  reports: List<Report>,
  notes: List<Note>,
}

// `shows` and `log` are both earliest first.
pub fn Record.new(
  scene: Scene,
  shows: [PlayedShow],
  log: [(Text, LightingChange)],
  now: Moment,
) -> Record {
  proved require is_in_order(shows.map(show => show.starts) + [now])
  claim result.is_of(scene, shows, log, now)

  changes = changes_to(scene.id, log)
  curtains = shows.map(show => show.starts).filter(starts => scene.is_played_at(starts))
  var record = Record {
    periods: periods_of(changes, curtains, now),
    change_times: changes.map(change => change.effective),
    reports: [],
    notes: [],
  }

  for show in shows { record.add_forms(scene.id, show) }

  record
}

fn Record.add_forms(edit self, scene_id: Int, show: PlayedShow) {
  claim @reports == old @reports + reports_from(show, scene_id)
  claim identical(@periods, old @periods) and identical(@change_times, old @change_times)

  for (seat, form) in show.forms {
    if not form.asked.has(scene_id) { continue }
    sighting = form.sightings.first_where(it => it.scene_id == scene_id)
    @reports.push(Report { seat, curtain_up: show.starts, is_spotted: sighting is not none })
    if sighting?.note is some(text) and not text.is_blank() {
      @notes.push(Note { seat, curtain_up: show.starts, text })
    }
  }
}

fn changes_to(scene_id: Int, log: [(Text, LightingChange)]) -> List<Change> {
  claim result == changes_in(log, scene_id)

  log
    .filter(((_, change)) => change.withdrawn_by is none and change.scope.has(scene_id))
    .map(((id, change)) => Change { id, summary: change.summary, effective: change.effective })
}

fn periods_of(changes: [Change], curtains: [Moment], now: Moment) -> List<Period> {
  proved require is_in_order(curtains + [now])
  claim are_periods(result, changes, curtains + [now])

  times = changes.map(change => change.effective)
  moments = curtains + [now]
  var periods = List<Period>()
  for done, moment in moments {
    invariant are_periods(periods, changes, moments[..done])

    since = periods.last()?.moment
    new_changes = changes.filter(
      change => change.effective <= moment
        and (since is not some(earlier) or earlier < change.effective)
    )
    if since is not none and new_changes.is_empty() { continue }

    span = span_at(times, moment)
    periods.push(Period {
      id: new_changes.first()?.id else "original",
      moment,
      changes: new_changes,
      shows: curtains.filter(curtain => span.has(curtain)),
    })
  }

  periods
}

// The position of the period that a change led to. For any other id, it's the one that's in force.
pub fn Record.position_of(self, id: Str) -> Int {
  @periods.find_where(period => period.id == id or period.changes.any(change => change.id == id))
    else @periods.size - 1
}

// The position of the period to compare the one at `position` with. That's where `id` leads if it's
// earlier, and otherwise the one just before. An unknown id leads to the last, so it never is.
pub fn Record.position_before(self, position: Int, id: Str) -> Int? {
  if position == 0 { return none }
  chosen = @position_of(id)
  if chosen < position { chosen } else { position - 1 }
}

pub fn Record.tallies(self, period: Period) -> Map<Seat, Tally> {
  claim every seat: Seat {
    @is_tally(result.get(seat) else Tally {}, seat, period.moment)
  }

  tally_seats(@reports, @change_times, period.moment)
}

// The latest show's come first.
pub fn Record.notes_in(self, period: Period) -> List<Note> {
  span = span_at(@change_times, period.moment)
  @notes.filter(note => span.has(note.curtain_up)).sorted_by(note => -note.curtain_up.ms())
}

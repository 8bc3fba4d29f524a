// Proves that a Record agrees with reckoning.stet. None of this runs.
part of record

// ## What a Record makes of the shows and the log that it's given

pub spec fn is_in_order(moments: [Moment]) -> Bool {
  every j in 0..moments.size {
    every i in 0..j { moments[i] <= moments[j] }
  }
}

// Each period begins at one of `moments`, and has the changes since the period before. Between
// them, they have the lighting of every moment.
spec fn are_periods(periods: [Period], changes: [Change], moments: [Moment]) -> Bool {
  begin_at_moments = every period in periods { moments.has(period.moment) }
  are_in_order = every j in 0..periods.size {
    every i in 0..j { periods[i].moment < periods[j].moment }
  }

  have_their_changes = every i, period in periods {
    period.changes == changes.filter(
      change => change.effective <= period.moment
        and (i == 0 or periods[i - 1].moment < change.effective)
    )
      and (i == 0 or period.changes.size > 0)
      and period.id == (period.changes.first()?.id else "original")
  }

  times = changes.map(change => change.effective)
  miss_nothing = every moment in moments {
    any period in periods { is_same_lighting(times, moment, period.moment) }
  }

  end_at_last = if moments.last() is some(moment) {
    periods.last() is some(period)
      and period.moment <= moment
      and is_same_lighting(times, moment, period.moment)
  }

  begin_at_moments and are_in_order and have_their_changes and miss_nothing and end_at_last
}

spec fn changes_in(log: [(Text, LightingChange)], scene_id: Int) -> [Change] {
  log
    .filter(((_, change)) => relights(change, scene_id))
    .map(((id, change)) => Change { id, summary: change.summary, effective: change.effective })
}

spec fn reports_from(show: PlayedShow, scene_id: Int) -> [Report] {
  show.forms.filter(((_, form)) => form.asked.has(scene_id)).map(((seat, form)) => Report {
    seat,
    curtain_up: show.starts,
    is_spotted: form.sightings.any(it => it.scene_id == scene_id),
  })
}

pub spec fn Record.is_of(
  self,
  scene: Scene,
  shows: [PlayedShow],
  log: [(Text, LightingChange)],
  now: Moment,
) -> Bool {
  changes = changes_in(log, scene.id)
  curtains = shows.map(show => show.starts).filter(starts => scene.is_played_at(starts))
  @change_times == changes.map(change => change.effective)
    and @reports == shows.flat_map(show => reports_from(show, scene.id))
    and are_periods(@periods, changes, curtains + [now])
}

spec fn Record.wants(self, wanted: Wanted, report: Report) -> Bool {
  report.seat == wanted.seat
    and (report.is_spotted or not wanted.only_spotted)
    and is_same_lighting(@change_times, report.curtain_up, wanted.moment)
}

spec fn Record.count(self, wanted: Wanted) -> Int { @reports.count(it => @wants(wanted, it)) }

pub spec fn Record.is_tally(self, tally: Tally, seat: Seat, moment: Moment) -> Bool {
  tally.returned == @count(Wanted { seat, moment, only_spotted: false })
    and tally.spotted == @count(Wanted { seat, moment, only_spotted: true })
}

// ## If those came from the saved rows, the Record agrees with them

// `shows` has the production's shows that have begun, earliest first, each with its forms.
pub spec fn are_shows_of(db: State, production_id: Str, now: Moment, shows: [PlayedShow]) -> Bool {
  is_in_order(shows.map(show => show.starts) + [now]) and any rows: List<(Text, Show)> {
    is_permutation(rows, shows_begun(db, production_id, now)) and are_made_from(db, rows, shows)
  }
}

spec fn shows_begun(db: State, production_id: Str, now: Moment) -> [(Text, Show)] {
  db.shows.entries().filter(((_, it)) => it.production_id == production_id and it.starts <= now)
}

spec fn are_made_from(db: State, rows: [(Text, Show)], shows: [PlayedShow]) -> Bool {
  shows.size == rows.size and every i, show in shows {
    show.starts == rows[i].1.starts and access.are_forms_of(db, rows[i].0, show.forms)
  }
}

pub proof fn Record.agrees(
  self,
  subject: Subject,
  shows: [PlayedShow],
  log: [(Text, LightingChange)],
) {
  require are_shows_of(subject.db, subject.production_id, subject.now, shows)
  require access.is_log_of(subject.db, subject.production_id, log)
  require @is_of(subject.scene, shows, log, subject.now)
  claim subject.are_lightings(@periods.map(period => period.moment))
  claim every wanted: Wanted { @count(wanted) == subject.count(wanted) }

  @lightings_agree(subject, log)
  prove every rows: List<(Text, Show)> {
    if is_permutation(rows, shows_begun(subject.db, subject.production_id, subject.now))
        and are_made_from(subject.db, rows, shows) {
      subject.are_lightings(@periods.map(period => period.moment))
        and every wanted: Wanted { @count(wanted) == subject.count(wanted) }
    }
  } by {
    @periods_agree(subject, rows, shows, log)
    prove every wanted: Wanted { @count(wanted) == subject.count(wanted) } by {
      @counts_agree(subject, rows, shows, wanted)
    }
  }
}

spec fn Record.has_lightings_of(self, subject: Subject) -> Bool {
  every one: Moment {
    every other: Moment {
      is_same_lighting(@change_times, one, other) == subject.is_same_lighting(one, other)
    }
  }
}

proof fn Record.lightings_agree(self, subject: Subject, log: [(Text, LightingChange)]) {
  require access.is_log_of(subject.db, subject.production_id, log)
  require @change_times == changes_in(log, subject.scene.id).map(change => change.effective)
  claim @has_lightings_of(subject)
}

proof fn Record.counts_agree(
  self,
  subject: Subject,
  rows: [(Text, Show)],
  shows: [PlayedShow],
  wanted: Wanted,
) {
  require is_permutation(rows, shows_begun(subject.db, subject.production_id, subject.now))
  require are_made_from(subject.db, rows, shows) and @has_lightings_of(subject)
  require @reports == shows.flat_map(show => reports_from(show, subject.scene.id))
  claim @count(wanted) == subject.count(wanted)

  // This goes a show at a time.
  prove every n in 0..=shows.size {
    shows[..n]
        .flat_map(show => reports_from(show, subject.scene.id))
        .count(it => @wants(wanted, it))
      == rows[..n].count(((id, show)) => subject.has_form(id, show, wanted))
  } by {
    if n > 0 { @one_show_agrees(subject, rows[n - 1], shows[n - 1], wanted) }
  }

  begun = shows_begun(subject.db, subject.production_id, subject.now)
  prove identical(shows[..shows.size], shows) and identical(rows[..shows.size], rows)
  prove @count(wanted)
    == shows.flat_map(show => reports_from(show, subject.scene.id)).count(it => @wants(wanted, it))
  prove @count(wanted) == rows.count(((id, show)) => subject.has_form(id, show, wanted))
  prove rows.count(((id, show)) => subject.has_form(id, show, wanted))
    == begun.count(((id, show)) => subject.has_form(id, show, wanted))
  prove begun.count(((id, show)) => subject.has_form(id, show, wanted)) == subject.count(wanted)
}

proof fn Record.one_show_agrees(
  self,
  subject: Subject,
  row: (Text, Show),
  show: PlayedShow,
  wanted: Wanted,
) {
  require subject.has_begun(row.1) and show.starts == row.1.starts
  require access.are_forms_of(subject.db, row.0, show.forms) and @has_lightings_of(subject)
  claim reports_from(show, subject.scene.id).count(it => @wants(wanted, it))
    == Int(subject.has_form(row.0, row.1, wanted))
}

proof fn Record.periods_agree(
  self,
  subject: Subject,
  rows: [(Text, Show)],
  shows: [PlayedShow],
  log: [(Text, LightingChange)],
) {
  require is_permutation(rows, shows_begun(subject.db, subject.production_id, subject.now))
  require are_made_from(subject.db, rows, shows) and @has_lightings_of(subject)
  require @is_of(subject.scene, shows, log, subject.now)
  claim subject.are_lightings(@periods.map(period => period.moment))

  curtains = shows.map(show => show.starts).filter(starts => subject.scene.is_played_at(starts))
  prove every id: Text {
    if subject.db.shows.row(id) is some(show) and subject.has_begun(show) { rows.has((id, show)) }
  }

  prove every row in rows { shows.map(show => show.starts).has(row.1.starts) }
  prove every curtain_up: Moment {
    curtains.has(curtain_up) == subject.was_played_at(curtain_up)
  }

  moments = @periods.map(period => period.moment)
  prove every i in 1..moments.size {
    moments[i - 1] < moments[i] and not is_same_lighting(@change_times, moments[i - 1], moments[i])
  } by {
    prove @change_times.has(@periods[i].changes[0].effective)
  }

  prove every period in @periods { moments.has(period.moment) }
  prove every curtain_up in curtains {
    any period in @periods { is_same_lighting(@change_times, curtain_up, period.moment) }
  } by {
    prove (curtains + [subject.now]).has(curtain_up)
  }

  prove every curtain_up in curtains {
    any moment in moments { subject.is_same_lighting(curtain_up, moment) }
  }
}

pub proof fn Record.position_agrees(
  self,
  subject: Subject,
  shows: [PlayedShow],
  log: [(Text, LightingChange)],
  id: Text,
) {
  require access.is_log_of(subject.db, subject.production_id, log)
  require @is_of(subject.scene, shows, log, subject.now)
  claim subject.leads_to(id, @periods.map(period => period.moment), @position_of(id))

  (periods, changes) = (@periods, changes_in(log, subject.scene.id))
  entry = subject.db.lighting.row((subject.production_id, id))
  prove every it in changes {
    if it.id == id {
      entry is some(change)
        and relights(change, subject.scene.id)
        and change.effective == it.effective
    }
  }

  prove every period in periods { period.moment <= subject.now }
  prove every i, period in periods {
    if id != "original" and (period.id == id or period.changes.any(it => it.id == id)) {
      entry is some(change)
        and relights(change, subject.scene.id)
        and change.effective <= period.moment
        and (i == 0 or periods[i - 1].moment < change.effective)
    }
  }

  if entry is some(change)
      and relights(change, subject.scene.id)
      and change.effective <= subject.now {
    listed = Change { id, summary: change.summary, effective: change.effective }
    prove changes.has(listed)
    prove @change_times.has(change.effective)
    prove periods.last() is some(last) and change.effective <= last.moment
    if periods.find_where(period => change.effective <= period.moment) is some(first) {
      prove periods[first].changes.has(listed)
    }
  }
}

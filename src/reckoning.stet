// What a report has to say, worked out from the saved rows in the plainest way. None of this runs.
// sightings.stet claims that its replies agree with it, so don't have either one call the other.
import ../share/seating { Seat }
import ../share/tally { Tally }
import ./scene { Scene }
import ./state { LightingChange, Show, State }

// One scene, as things stand at `now`.
pub data Subject { db: State, production_id: Text, scene: Scene, now: Moment }

pub spec fn relights(change: LightingChange, scene_id: Int) -> Bool {
  change.withdrawn_by is none and (change.scope is not :only(scene_ids) or scene_ids.has(scene_id))
}

// No change to the scene's lighting took effect between the two times.
pub spec fn Subject.is_same_lighting(self, one: Moment, other: Moment) -> Bool {
  every id: Text {
    if @db.lighting.row((@production_id, id)) is some(change) and relights(change, @scene.id) {
      (change.effective <= one) == (change.effective <= other)
    }
  }
}

pub spec fn Subject.has_begun(self, show: Show) -> Bool {
  show.production_id == @production_id and show.starts <= @now
}

// Which forms to count: those from `seat`, under the lighting that was in force at `moment`.
pub data Wanted { seat: Seat, moment: Moment, only_spotted: Bool }

// A form that was never returned, or wasn't asked about the scene, says nothing.
pub spec fn Subject.has_form(self, show_id: Str, show: Show, wanted: Wanted) -> Bool {
  saved = @db.forms.row((show_id, wanted.seat.row, wanted.seat.number)) else return false
  form = state.opened(saved)
  @has_begun(show)
    and @is_same_lighting(show.starts, wanted.moment)
    and form.asked.has(@scene.id)
    and (form.sightings.any(it => it.scene_id == @scene.id) or not wanted.only_spotted)
}

pub spec fn Subject.count(self, wanted: Wanted) -> Int {
  @db.shows.entries().count(((id, show)) => @has_form(id, show, wanted))
}

pub spec fn Subject.is_tally(self, tally: Tally, seat: Seat, moment: Moment) -> Bool {
  tally.returned == @count(Wanted { seat, moment, only_spotted: false })
    and tally.spotted == @count(Wanted { seat, moment, only_spotted: true })
}

pub spec fn Subject.was_played_at(self, curtain_up: Moment) -> Bool {
  @scene.is_played_at(curtain_up) and any id: Text {
    @db.shows.row(id) is some(show) and @has_begun(show) and show.starts == curtain_up
  }
}

// `moments` has one time for each lighting that the scene was played under, oldest first, and ends
// with the one that's in force.
pub spec fn Subject.are_lightings(self, moments: [Moment]) -> Bool {
  ends_now = moments.last() is some(last) and last <= @now and @is_same_lighting(last, @now)
  were_played = every i in 1..moments.size { @was_played_at(moments[i - 1]) }
  differ = every i in 1..moments.size {
    moments[i - 1] < moments[i] and not @is_same_lighting(moments[i - 1], moments[i])
  }

  miss_none = every curtain_up: Moment {
    if @was_played_at(curtain_up) {
      any moment in moments { @is_same_lighting(curtain_up, moment) }
    }
  }

  ends_now and were_played and differ and miss_none
}

// A change leads to the first lighting that had it. One that's withdrawn, still to come or to
// another scene leads to the one that's in force, as does an id that means nothing. Where
// "original" leads is left to the tests.
pub spec fn Subject.leads_to(self, id: Text, moments: [Moment], position: Int) -> Bool {
  if position < 0 or position >= moments.size { return false }
  if id == "original" { return true }
  if @db.lighting.row((@production_id, id)) is some(change)
      and relights(change, @scene.id)
      and change.effective <= @now {
    change.effective <= moments[position]
      and (position == 0 or moments[position - 1] < change.effective)
  } else {
    position == moments.size - 1
  }
}

// The lighting at `position` is compared with the one that `id` leads to, if that's earlier, and
// otherwise with the one just before. The first lighting is compared with none.
pub spec fn Subject.compares_with(
  self,
  id: Text,
  moments: [Moment],
  position: Int,
  earlier: Int?,
) -> Bool {
  if position == 0 { return earlier is none }
  any chosen in 0..moments.size {
    @leads_to(id, moments, chosen)
      and earlier == if chosen < position { chosen } else { position - 1 }
  }
}

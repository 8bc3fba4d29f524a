// A production's shows, and the slips that are printed for each.
import calls { Seen }
import time
import server/backend { After, Now, Tx, User }
import server/private_rows { Private }
import ../share/seating { Seat }
import ./access
import ./codes
import ./prague
import ./state { Show, slip_key, State }

// A show as someone saw it when they chose to move or cancel it.
pub data Booking { key id: Text, starts: Moment }

pub type Stage = upcoming | playing | over

pub data ListedShow { booking: Booking, stage: Stage, slips: Int, forms: Int }

fn stage_of(show: Show, now: Moment) -> Stage {
  if now < show.starts { :upcoming } else if now < show.ends { :playing } else { :over }
}

// The latest comes first.
export query list(user: User, db: State, now: Now, production_id: Text) -> List<ListedShow> {
  access.shows(db, user, production_id).reversed().map(((id, show)) => ListedShow {
    booking: Booking { id, starts: show.starts },
    stage: stage_of(show, now),
    slips: db.slips.count_under(id),
    forms: db.forms.count_under(id),
  })
}

export mutation schedule(
  user: User,
  production_id: Text,
  date: time.Date,
  clock: time.TimeOfDay,
) -> After<NewShow, Text> {
  access.permit(user, :manage)
  After(NewShow { production_id, starts: prague.moment_at(date, clock), maker: codes.Maker() })
}

data NewShow { production_id: Text, starts: Moment, maker: codes.Maker }

NewShow is backend.Change {
  fn save(self, user: User, edit db: State, edit tx: Tx) -> Text {
    production = access.production(db, user, @production_id, :manage)
    if production.scenes.all(scene => scene.is_cut()) {
      fail calls.invalid("Add the scenes first, so that the audience has something to tick.")
    }

    id = tx.new_id()
    show = Show {
      production_id: @production_id,
      starts: @starts,
      ends: @starts + 1m * production.minutes,
    }

    check_time(db, tx.now, id, show)
    var maker = copy @maker
    add_with_slips(edit db, id, show, edit maker)
    id
  }
}

// Each seat gets a new code, unless it has one in `chosen`.
pub fn add_with_slips(
  edit db: State,
  id: Str,
  show: Show,
  edit maker: codes.Maker,
  chosen: Map<Seat, Text> = Map(),
) {
  claim if succeeds { db.only_adds_shows_to(old db) }

  seating = db.productions.get(show.production_id)?.seating else panic("productions are kept")
  db.shows.insert(id, show)
  for seat in seating.seats() {
    invariant db.only_adds_shows_to(old db)

    code = chosen.get(seat) else unused_code(db, edit maker)
    db.slips.insert(slip_key(id, seat), Private(state.crew, code))
  }
}

fn unused_code(db: State, edit maker: codes.Maker) -> Text {
  loop {
    code = maker.next()
    if db.slips.find(it => it.code, codes.fingerprint(code)) is none { return code }
  }
}

fn check_time(db: State, now: Moment, id: Str, show: Show) {
  if show.starts <= now {
    fail calls.invalid("That time has already passed.", field: "date")
  }

  if db.show_in_the_way(id, show) is some(other) {
    fail calls.invalid("That overlaps the show at {prague.describe(other.starts)}.", field: "clock")
  }
}

fn show_to_change(db: State, user: User, seen: Seen<Booking>) -> Show {
  id = seen.value.id
  show = access.show(db, user, id, :manage)
  seen.check_unchanged(Booking { id, starts: show.starts })
  if db.forms.count_under(id) > 0 {
    fail calls.invalid("Forms have come back from that show, so it can't be moved or canceled.")
  }

  show
}

// The slips keep their codes. The running time may have changed since the show began.
export mutation move(
  user: User,
  edit db: State,
  edit tx: Tx,
  seen: Seen<Booking>,
  date: time.Date,
  clock: time.TimeOfDay,
) {
  show = show_to_change(db, user, seen)
  if show.ends <= tx.now {
    fail calls.invalid(
      "That show has ended, so it can't be moved. If it wasn't played, cancel it and schedule another."
    )
  }

  starts = prague.moment_at(date, clock)
  minutes = access.production(db, user, show.production_id, :manage).minutes
  moved = Show { ..show, starts, ends: starts + 1m * minutes }
  check_time(db, tx.now, seen.value.id, moved)
  db.shows.put(seen.value.id, moved)
}

export mutation cancel(user: User, edit db: State, seen: Seen<Booking>) {
  _ = show_to_change(db, user, seen)
  _ = db.slips.remove_range(:under(seen.value.id))
  db.shows.remove(seen.value.id)
}

pub data Slip { seat: Seat, code: Text }
pub data Sheet { title: Text, starts: Moment, ends: Moment, slips: List<Slip> }

export query slips(user: User, db: State, now: Now, show_id: Text) -> Sheet {
  // None of its codes works yet.
  claim if succeeds {
    every slip in result.slips { not db.may_have_form(slip_key(show_id, slip.seat), now) }
  }

  // A code that's printed beside the wrong seat would put its sightings there.
  claim if succeeds {
    every slip in result.slips {
      any code: Text {
        db.is_code_of(slip_key(show_id, slip.seat), code) and slip.code == codes.printed(code)
      }
    }
  }

  show = access.show(db, user, show_id, :print_slips)
  Sheet {
    title: access.production(db, user, show.production_id, :print_slips).title,
    starts: show.starts,
    ends: show.ends,
    slips: access.slip_codes(db, user, now, show_id)
      .map(((seat, code)) => Slip { seat, code: codes.printed(code) }),
  }
}

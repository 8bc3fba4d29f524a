// The productions in the theater's repertory.
import calls { Edit }
import server/backend { Tx, User }
import ../share/seating { Seating }
import ./access
import ./prague
import ./scene { Title }
import ./state { Minutes, Production, Show, State }

pub data Details { title: Title, minutes: Minutes }

pub data Listed {
  key id: Text,
  details: Details,
  is_archived: Bool,
  capacity: Int,
  shows: Int,
  forms: Int,
}

fn details_of(saved: Production) -> Details {
  Details { title: saved.title, minutes: saved.minutes }
}

fn listed(db: State, user: User, id: Str, saved: Production) -> Listed {
  shows = access.shows(db, user, id)
  Listed {
    id,
    details: details_of(saved),
    is_archived: saved.is_archived,
    capacity: saved.seating.capacity(),
    shows: shows.size,
    forms: shows.sum(((show_id, _)) => db.forms.count_under(show_id)),
  }
}

// The newest comes first.
export query list(user: User, db: State) -> List<Listed> {
  access.productions(db, user).reversed().map(((id, saved)) => listed(db, user, id, saved))
}

export query one(user: User, db: State, id: Text) -> Listed {
  listed(db, user, id, access.production(db, user, id, :see_shows))
}

const small_house = Seating { rows: [10, 12, 12, 14, 14, 14], has_aisle: true }

// A theater seldom moves its seats, so a new production starts with those of the one before it.
export mutation add(user: User, edit db: State, edit tx: Tx, details: Details) -> Text {
  access.permit(user, :manage)
  seating =
    access.productions(db, user).last().map(((_, newest)) => newest.seating) else small_house
  id = tx.new_id()
  db.productions.insert(id, Production { title: details.title, minutes: details.minutes, seating })
  id
}

export mutation change_details(
  user: User,
  edit db: State,
  edit tx: Tx,
  id: Text,
  change: Edit<Details>,
) -> Details {
  saved = access.production(db, user, id, :manage)
  details = change.over(details_of(saved))
  db.productions.put(id, Production { ..saved, title: details.title, minutes: details.minutes })

  // The running time says when a show's codes start to work, so shows that are to come follow it.
  shows = access.shows(db, user, id)
  for done, (show_id, show) in shows {
    invariant every key: Text {
      if db.shows.row(key) is some(saved_show) and saved_show.production_id == id {
        db.follows(key, saved_show, details.minutes, tx.now)
          or any i in done..shows.size { shows[i] == (key, saved_show) }
      }
    }

    if show.starts > tx.now and db.forms.count_under(show_id) == 0 {
      retimed = Show { ..show, ends: show.starts + 1m * details.minutes }
      if retimed.ends > show.ends { check_room(db, show_id, retimed) }
      db.shows.put(show_id, retimed)
    }
  }

  details
}

fn check_room(db: State, show_id: Str, longer: Show) {
  if db.show_in_the_way(show_id, longer) is not none {
    when = prague.describe(longer.starts)
    fail calls.invalid("The show at {when} would then overlap the next. Move one of them first.")
  }
}

// Archiving only tidies the list. The production's codes go on working.
export mutation set_archived(user: User, edit db: State, id: Text, is_archived: Bool) {
  db.productions.put(id, Production { ..access.production(db, user, id, :manage), is_archived })
}

export query seating_of(user: User, db: State, id: Text) -> Seating {
  access.production(db, user, id, :manage).seating
}

export mutation change_seating(
  user: User,
  edit db: State,
  id: Text,
  change: Edit<Seating>,
) -> Seating {
  saved = access.production(db, user, id, :manage)
  if db.has_shows(id) {
    fail calls.invalid("The seating is fixed, since slips have been made for these seats.")
  }

  seating = change.over(saved.seating)
  db.productions.put(id, Production { ..saved, seating })
  seating
}

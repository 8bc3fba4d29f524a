// The productions in the theater's repertory.
import server/backend { Tx, User }
import ../share/seating { Seating }
import ./access
import ./state { Minutes, Production, State, Title }

pub data Details { title: Title, minutes: Minutes }

pub data Listed { key id: Text, details: Details, capacity: Int, is_archived: Bool }

fn listed(id: Str, saved: Production) -> Listed {
  Listed {
    id,
    details: Details { title: saved.title, minutes: saved.minutes },
    capacity: saved.seating.capacity(),
    is_archived: saved.is_archived,
  }
}

// The newest comes first.
export query list(user: User, db: State) -> List<Listed> {
  access.productions(db, user).reversed().map(((id, saved)) => listed(id, saved))
}

const small_house = Seating { rows: [10, 12, 12, 14, 14, 14], has_aisle: true }

// A theater seldom moves its seats, so a new production starts with those of the one before it.
export mutation add(user: User, edit db: State, edit tx: Tx, details: Details) -> Text {
  access.permit(user, :manage)
  seating =
    access.productions(db, user).last().map(((_, newest)) => newest.seating) else small_house
  id = tx.new_id()
  db.productions.insert(id, Production { title: details.title, minutes: details.minutes, seating })
  id
}

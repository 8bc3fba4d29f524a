// Signing in, and a crew member's own account.
import calls { Edit }
import server/backend { Password, Session, User }
import ./access
import ./roles
import ./roles { Action, Role }
import ./state { database, State }

pub type UserName = state.UserName

pub fn name_of(db: State, user_id: Str) -> UserName { db.names.get(user_id) else "Someone" }

pub data Me { name: UserName, role: Role, allowed: List<Action> }

export query me(user: User, db: State) -> Me {
  Me { name: name_of(db, user.id), role: roles.with_rank(user.role), allowed: access.allowed(user) }
}

export mutation rename(user: User, edit db: State, change: Edit<UserName>) -> UserName {
  change_name(edit db, user, user.id, change)
}

pub fn change_name(edit db: State, user: User, member_id: Str, change: Edit<UserName>) -> UserName {
  access.permit(user, :manage)
  name = change.over(name_of(db, member_id))
  db.names.put(member_id, name)
  name
}

export mutation sign_in(edit session: Session, email: Text, password: Password) by anyone {
  safe to repeat

  backend.sign_in(edit session, email, password, database)
}

export mutation change_password(
  edit session: Session,
  user: User,
  old_password: Password,
  new_password: Password,
) {
  backend.change_password(edit session, user, old_password, new_password, database, (_, _) => {})
}

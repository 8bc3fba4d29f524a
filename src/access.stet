// Who may see and do what. Queries and mutations get their rows from these functions, and don't
// test the user themselves.
import calls
import server/backend { User }
import ./roles
import ./roles { Action }
import ./state { Production, State }

// The page asks for this too, so that it offers only what the server would allow.
pub fn allowed(user: User) -> List<Action> {
  Action.all.filter(action => roles.with_rank(user.role).may(action))
}

pub fn permit(user: User, action: Action) {
  if not roles.with_rank(user.role).may(action) { fail calls.forbidden(refusal(action)) }
}

table refusal(action: Action) -> Str {
  :see_shows     => "Only the crew can see the shows."
  :print_slips   => "Only front of house and stage managers can see the slips' codes."
  :see_sightings => "Only technicians and stage managers can see sightings and lighting."
  :log_lighting  => "Only technicians and stage managers can change the lighting log."
  :manage        => "Only a stage manager can do that."
}

pub fn productions(db: State, user: User) -> List<(Text, Production)> {
  permit(user, :see_shows)
  db.productions.all().to_list()
}

pub fn production(db: State, user: User, id: Str, action: Action) -> Production {
  permit(user, action)
  db.productions.get(id) else fail calls.not_found("There's no such production.")
}

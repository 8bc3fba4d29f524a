// What the server saves, and the rules that it follows. Rows are held in memory, and each change is
// synced to a log on disk before the reply is sent.
import server/members
import server/saved_state
import server/store
import ../share/seating { Seating }
import ./roles
import ./roles { Action, Role }
import ./scene { Scene, Title }

// A form shows the message that follows each `where`.
pub type UserName = Text
  where not it.is_blank() and it.char_count() <= 100, "Enter a name of up to 100 characters."

pub type Minutes = Int where 1 <= it <= 600, "Enter a running time of 1 to 600 minutes."

// `scenes` is in running order, and includes those that are cut.
pub data Production {
  title: Title,
  minutes: Minutes,
  seating: Seating,
  scenes: List<Scene> = [],
  is_archived: Bool = false,
}

pub type State {
  // By user id. Show these to others, and not email addresses.
  pub names: store.Table<Text, UserName> = store.Table(),
  pub productions: store.Table<Text, Production> = store.Table(),  // by id
}

pub State is store.Tables

pub const database = saved_state.Database<State>.new()

// Users sign in with an email address that they've shown is theirs. Their session is in a cookie.
pub const store_options: saved_state.Options = saved_state.Options {
  members: members.Options {
    token_transport: :cookie,
    names: :confirmed_emails,
    // So that a stage manager who leaves can be removed by another.
    top_role: Role.stage_manager.rank(),
  },
}

pub State is saved_state.Stored {
  keeps_members = true
  keeps_jobs = true
  staff_role = Role.stage_manager.rank()  // The lowest rank for an export that takes `Staff`.

  // This runs after every change, whichever mutation made it. If a rule is broken, nothing is
  // saved.
  fn rules(before: State, after: State, edit tx: saved_state.Tx) {
    State { names, productions } = after
    is_manager = may(tx, :manage)

    only_own_name = names.all_changes(before.names, (member_id, _, _) => member_id == tx.user_id)
    tx.guard_rule("only a stage manager can set someone else's name", only_own_name or is_manager)

    manager_sets_up = productions.all_changes(before.productions, (_, _, _) => is_manager)
    tx.guard_rule("only a stage manager sets up productions", manager_sets_up)
  }
}

// A visitor's change has the lowest rank too, so it's told apart by having no user.
fn may(tx: saved_state.Tx, action: Action) -> Bool {
  tx.user_id != "" and roles.with_rank(tx.role).may(action)
}

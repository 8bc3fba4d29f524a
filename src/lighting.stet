// The technicians' log of lighting changes.
import calls
import time
import server/backend { Now, Tx, User }
import ./access
import ./account
import ./prague
import ./scene { Title }
import ./scenes
import ./state { Detail, LightingChange, Production, Scope, State }

pub data SceneName { key id: Int, title: Text }

pub data Entry {
  key id: Text,
  summary: Text,
  detail: Text,
  effective: Moment,
  is_planned: Bool,
  is_for_every_scene: Bool,
  scenes: List<SceneName>,
  author: Text,
  logged: Moment,
  withdrawn_by: Text?,
  may_withdraw: Bool,
}

// The latest to take effect comes first.
export query log(user: User, db: State, now: Now, production_id: Text) -> List<Entry> {
  production = access.production(db, user, production_id, :see_sightings)
  access.lighting_log(db, user, production_id).reversed().map(((id, change)) => Entry {
    id,
    summary: change.summary,
    detail: change.detail,
    effective: change.effective,
    is_planned: change.effective > now,
    is_for_every_scene: change.scope is :every_scene,
    scenes: scenes_in(production, change.scope),
    author: account.name_of(db, change.author_id),
    logged: change.logged,
    withdrawn_by: change.withdrawn_by.map(user_id => account.name_of(db, user_id)),
    may_withdraw: change.withdrawn_by is none and access.may_withdraw(user, change),
  })
}

fn scenes_in(production: Production, scope: Scope) -> List<SceneName> {
  production.scenes
    .filter(scene => scope.has(scene.id))
    .map(scene => SceneName { id: scene.id, title: scene.wording.title })
}

export mutation add(
  user: User,
  edit db: State,
  edit tx: Tx,
  production_id: Text,
  scope: Scope,
  summary: Title,
  detail: Detail,
  date: time.Date,
  clock: time.TimeOfDay,
) {
  production = access.production(db, user, production_id, :log_lighting)
  if scope.has_repeats() { fail calls.invalid("A scene can only be ticked once.") }
  if scope is :only(scene_ids) {
    if scene_ids.is_empty() {
      fail calls.invalid("Tick the scenes whose lighting changed.")
    }

    for id in scene_ids { _ = scenes.position_of(production, id) }
  }

  effective = prague.moment_at(date, clock)
  change = LightingChange {
    summary,
    detail,
    scope,
    effective,
    author_id: tx.user_id,
    logged: tx.now,
  }

  db.lighting.insert((production_id, tx.new_id()), change)
}

// For an entry that was a mistake. The forms are then judged as if it had never been logged.
export mutation withdraw(user: User, edit db: State, edit tx: Tx, production_id: Text, id: Text) {
  change = access.change_to_withdraw(db, user, production_id, id)
  if change.withdrawn_by is none {
    db.lighting.put((production_id, id), LightingChange { ..change, withdrawn_by: tx.user_id })
  }
}

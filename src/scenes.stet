// A production's running order.
import calls { Edit }
import server/backend { Tx, User }
import ./access
import ./scene { Scene, Switch, Wording }
import ./state { Production, State }

pub data ListedScene { key id: Int, wording: Wording, is_cut: Bool }

pub fn listed(scene: Scene) -> ListedScene {
  ListedScene { id: scene.id, wording: scene.wording, is_cut: scene.is_cut() }
}

export query list(user: User, db: State, production_id: Text) -> List<ListedScene> {
  access.production(db, user, production_id, :see_shows).scenes.map(listed)
}

pub fn position_of(production: Production, scene_id: Int) -> Size {
  production.scenes.find_where(scene => scene.id == scene_id)
    else fail calls.not_found("There's no such scene.")
}

export mutation add(
  user: User,
  edit db: State,
  edit tx: Tx,
  production_id: Text,
  wording: Wording,
) {
  var production = access.production(db, user, production_id, :manage)
  history: List<Switch> = [Switch { at: tx.now, is_in: true }]
  last_id = production.scenes.map(scene => scene.id).max() else 0
  production.scenes.push(Scene { id: last_id + 1, wording, history })
  db.productions.put(production_id, production)
}

export mutation reword(
  user: User,
  edit db: State,
  production_id: Text,
  scene_id: Int,
  change: Edit<Wording>,
) -> Wording {
  var production = access.production(db, user, production_id, :manage)
  position = position_of(production, scene_id)
  wording = change.over(production.scenes[position].wording)
  production.scenes[position].wording = wording
  db.productions.put(production_id, production)
  wording
}

export mutation set_cut(
  user: User,
  edit db: State,
  edit tx: Tx,
  production_id: Text,
  scene_id: Int,
  is_cut: Bool,
) {
  var production = access.production(db, user, production_id, :manage)
  position = position_of(production, scene_id)
  production.scenes[position].set_cut(is_cut, tx.now)
  db.productions.put(production_id, production)
}

// Puts a scene just before another, or last if `before_id` is none.
export mutation move(
  user: User,
  edit db: State,
  production_id: Text,
  scene_id: Int,
  before_id: Int?,
) {
  var production = access.production(db, user, production_id, :manage)
  if before_id == scene_id { return }
  put_before(edit production, scene_id, before_id)
  db.productions.put(production_id, production)
}

fn put_before(edit production: Production, scene_id: Int, before_id: Int?) {
  claim if succeeds { production.has_scenes_of(old production) }

  scene = production.scenes.remove(position_of(production, scene_id))
  position = if before_id is some(id) {
    position_of(production, id)
  } else {
    production.scenes.size
  }

  production.scenes.insert(position, scene)
}

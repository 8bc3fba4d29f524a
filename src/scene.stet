// A scene of a production, and when it was in the running order.

pub type Title = Text
  where not it.is_blank() and it.char_count() <= 80, "Enter a title of up to 80 characters."

pub type Reminder = Text where it.char_count() <= 160, "Keep the reminder to 160 characters."

// The audience doesn't know the scenes by name, so `reminder` says what happened on stage.
pub data Wording { title: Title, reminder: Reminder }

pub data Switch { at: Moment, is_in: Bool }

// A scene is never removed, since forms name it by its id. `history` has each time that it was put
// in the running order or cut, oldest first.
pub data Scene { id: Int, wording: Wording, history: List<Switch> }

pub fn Scene.is_played_at(self, curtain_up: Moment) -> Bool {
  @history.last_where(switch => switch.at <= curtain_up)?.is_in else false
}

pub fn Scene.is_cut(self) -> Bool { @history.last()?.is_in != true }

pub fn Scene.set_cut(edit self, is_cut: Bool, now: Moment) {
  // The rules and the claims all ask `is_played_at`, so this ties it to what a stage manager did.
  claim every curtain_up: Moment {
    if curtain_up < now {
      @is_played_at(curtain_up) == (old self).is_played_at(curtain_up)
    } else if (old @history).all(switch => switch.at <= now) {
      @is_played_at(curtain_up) == not is_cut
    }
  }

  if is_cut != @is_cut() { @history.push(Switch { at: now, is_in: not is_cut }) }
}

pub fn ids_differ(scenes: [Scene]) -> Bool {
  claim result == every i, one in scenes {
    every j, other in scenes { i == j or one.id != other.id }
  }

  for index, scene in scenes {
    if scenes[..index].any(other => other.id == scene.id) { return false }
  }

  true
}

// Whether the scene has the history that it had among `earlier`, and has only been switched `now`.
pub fn Scene.goes_on_from(self, earlier: [Scene], now: Moment) -> Bool {
  if earlier.all(was => was.id != @id) { return @history.all(switch => switch.at == now) }
  earlier.any(was => {
    was.id == @id
      and was.history.size <= @history.size
      and @history[..was.history.size] == was.history
      and @history[was.history.size..].all(switch => switch.at == now)
  })
}

// Such a change makes no difference to a show that has already begun.
pub proof fn earlier_shows_keep_their_scenes(
  scene: Scene,
  earlier: [Scene],
  now: Moment,
  curtain_up: Moment,
) {
  require ids_differ(earlier) and scene.goes_on_from(earlier, now) and curtain_up < now
  claim scene.is_played_at(curtain_up)
    == earlier.any(was => was.id == scene.id and was.is_played_at(curtain_up))
}

test "a scene is played only between being put in and being cut" {
  start = Moment.epoch()
  var scene = Scene { id: 1, wording: Wording { title: "Fish", reminder: "" }, history: [] }
  scene.set_cut(false, start + 1h)
  scene.set_cut(true, start + 3h)
  expect scene.is_cut()
  scene.set_cut(false, start + 5h)
  expect [0, 1, 2, 3, 4, 5, 6].map(hour => scene.is_played_at(start + 1h * hour))
    == [false, true, true, false, false, true, true]
}

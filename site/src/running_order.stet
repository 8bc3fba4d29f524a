// The stage manager's list of a production's scenes.
import editing { Draft }
import icons { Icon }
import extra/sortable { Sortable }
import widgets/dialog
import ../../src/scenes { ListedScene }
import ./layout { Field }

pub view RunningOrder(production_id: Text, all: List<ListedScene>) {
  var editing_id: Int? = none

  // A scene that has been dropped stays there while its move is being saved.
  live played = {
    var order = all.filter(scene => not scene.is_cut)
    for call in Server.scenes.move.pending {
      from = order.find_where(scene => scene.id == call.args.scene_id) else continue
      scene = order.remove(from)
      order.insert(order.find_where(it => it.id == call.args.before_id) else order.size, scene)
    }

    order
  }

  <section class="card stack">
    <hgroup>
      <h2>"Running order"</h2>
      <p>"The audience ticks these. Adding or cutting one counts from the next show."</p>
    </hgroup>
    if @played.is_empty() {
      <p class="empty">"Add each scene that has hidden performers."</p>
    }
    <Sortable
      class="running-order"
      items={@played}
      id={scene => scene.id}
      name={scene => scene.wording.title}
      label="Scenes"
      on.move={Server.scenes.move(production_id, value.id, value.before)}
    >
      view row(scene) {
        <SceneRow production_id={production_id} scene={scene} on.edit={@editing_id = scene.id}/>
      }
    </Sortable>
    <CutScenes production_id={production_id} cut={all.filter(scene => scene.is_cut)}/>
    <NewSceneForm production_id={production_id}/>
  </section>
  if all.first_where(scene => scene.id == @editing_id) is some(scene) {
    <SceneEditor production_id={production_id} scene={scene} on.close={@editing_id = none}/>
  }
}

view SceneRow(production_id: Text, scene: ListedScene, on.edit) {
  live title = scene.wording.title

  <div class="wording"><b>{@title}</b><small class="muted">{scene.wording.reminder}</small></div>
  <button class="ghost icon" aria-label="Edit {@title}" title="Edit" on.click={on.edit()}>
    <Icon name={icons.pencil}/>
  </button>
  <button
    class="ghost icon"
    aria-label="Cut {@title}"
    title="Cut"
    on.click={await Server.scenes.set_cut(production_id, scene.id, true)}
  >
    <Icon name={icons.scissors}/>
  </button>
}

view CutScenes(production_id: Text, cut: List<ListedScene>) {
  for scene in cut {
    <p class="row muted">
      <s>{scene.wording.title}</s>
      <button
        class="small end"
        aria-label="Bring back {scene.wording.title}"
        on.click={await Server.scenes.set_cut(production_id, scene.id, false)}
      >
        "Bring back"
      </button>
    </p>
  }
}

view NewSceneForm(production_id: Text) {
  <form
    on.submit={
      await Server.scenes.add(production_id, form)
      form.reset()
      Window.focus("new-scene")
    }
  >
    <Field id="new-scene" label="New scene" name="title" required autocomplete="off"/>
    <Field
      label="How the audience will remember it"
      name="reminder"
      placeholder="Green fish circle a sinking piano"
      autocomplete="off"
    />
    <footer><button class="primary">"Add scene"</button></footer>
  </form>
}

view SceneEditor(production_id: Text, scene: ListedScene, on.close) {
  var draft = Draft.of(scene.wording)

  <dialog.Dialog aria-label="Edit scene" on.close={on.close()}>
    <h2>"Edit scene"</h2>
    <form
      edits={edit @draft}
      key={scene.id}
      on.submit={
        await Server.scenes.reword(production_id, scene.id, form)
        on.close()
      }
    >
      <Field label="Scene title" value={edit @draft.title} required autofocus/>
      <Field label="Reminder for the audience" value={edit @draft.reminder}/>
      <footer>
        <button type="button" on.click={on.close()}>"Cancel"</button>
        <button class="primary">"Save scene"</button>
      </footer>
    </form>
  </dialog.Dialog>
}

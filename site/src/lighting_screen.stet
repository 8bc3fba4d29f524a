// The lighting log, and the form that adds to it.
import icons { Icon }
import widgets/dialog
import ../../src/lighting { Entry }
import ../../src/scenes { ListedScene }
import ../../src/state { Scope }
import ./layout { Field }
import ./prague_time { clock_at, date_at, day, day_and_time, TimeFields }
import ./production_layout { InProduction }

view LightingScreen(production_id: Text) at "/crew/{production_id}/lighting" in InProduction {
  live entries = await Server.lighting.log(production_id)
  live all_scenes = await Server.scenes.list(production_id)

  <div class="columns top">
    <div class="wide stack">
      <hgroup>
        <h2>"Lighting log"</h2>
        <p>
          "Each form is judged under the lighting at its show's curtain-up, even if you log a change later."
        </p>
      </hgroup>
      <button class="narrow-only" on.click={Window.focus("summary")}>"Log a change"</button>
      if @entries.is_empty() {
        <p class="empty">
          "Nothing has been logged. Log a change to compare sightings before and after it."
        </p>
      }
      <ol class="log">
        for entry in @entries { <LogEntry production_id={production_id} entry={entry}/> }
      </ol>
    </div>
    <ChangeForm production_id={production_id} choices={@all_scenes}/>
  </div>
}

view LogEntry(production_id: Text, entry: Entry) {
  fn withdraw() {
    is_sure = await dialog.confirm(
      "Withdraw “{entry.summary}”?",
      detail: "Do this if it was logged by mistake. Forms will be judged as if it had never happened. If you've undone it on stage, log that as a new change.",
      accept: "Withdraw",
      is_destructive: true,
    )
    if is_sure { await Server.lighting.withdraw(production_id, entry.id) }
  }

  <li class.withdrawn={entry.withdrawn_by is not none} class.planned={entry.is_planned}>
    <div class="row">
      <time class="muted">{day_and_time(entry.effective)}</time>
      if entry.withdrawn_by is some(name) {
        <span class="badge danger">"Withdrawn by {name}"</span>
      } else if entry.is_planned {
        <span class="badge warning">"Planned"</span>
      }
      if entry.may_withdraw {
        <button
          class="ghost small end"
          aria-label="Withdraw {entry.summary}"
          on.click={await withdraw()}
        >
          "Withdraw…"
        </button>
      }
    </div>
    <h3>{entry.summary}</h3>
    if not entry.detail.is_blank() { <p>{entry.detail}</p> }
    <div class="row">
      if entry.is_for_every_scene { <span class="badge">"Every scene"</span> }
      for scene in entry.scenes {
        if entry.withdrawn_by is none and not entry.is_planned {
          <a
            class="badge primary"
            href="/crew/{production_id}/scenes/{scene.id}?lighting={entry.id}&tab=compare"
            aria-label="{scene.title}, before and after {entry.summary}"
          >
            {scene.title}<Icon name={icons.arrow_right}/>
          </a>
        } else if not entry.is_for_every_scene {
          <span class="badge">{scene.title}</span>
        }
      }
      <small class="muted">"Logged by {entry.author} on {day(entry.logged)}"</small>
    </div>
  </li>
}

view ChangeForm(production_id: Text, choices: List<ListedScene>) {
  var is_for_every_scene = false
  var ticked: List<Int> = []
  var now = Clock.now()
  live scope: Scope = if @is_for_every_scene { :every_scene } else { :only(@ticked) }

  // The form may be open for hours, and the time that it suggests shouldn't fall behind a show.
  task clock {
    loop {
      await sleep(20s)
      @now = Clock.now()
    }
  }

  // allow(unchecked-edit): This only adds an entry, and its fields start from the time now.
  <form
    class="card"
    on.submit={
      await Server.lighting.add(production_id, @scope, form)
      form.reset()
      (@is_for_every_scene, @ticked) = (false, [])
    }
  >
    <h2>"Log a change"</h2>
    <Field
      id="summary"
      label="What changed"
      name="summary"
      placeholder="Dimmed the left UV cannon"
      required
      autocomplete="off"
    />
    <label>"Details (optional)" <textarea name="detail"></textarea></label>
    <fieldset>
      <legend>"In which scenes"</legend>
      <label>
        <input type="checkbox" role="switch" checked={edit @is_for_every_scene}/>"Every scene"
      </label>
      for scene in choices if not @is_for_every_scene {
        <label>
          <input
            type="checkbox"
            checked={@ticked.has(scene.id)}
            on.change={
              if checked { @ticked.push(scene.id) } else { @ticked.retain(id => id != scene.id) }
            }
          />
          {scene.wording.title} if scene.is_cut { " (cut)" }
        </label>
      }
    </fieldset>
    <fieldset>
      <legend>"In force from"</legend>
      <TimeFields date={date_at(@now)} clock={clock_at(@now)}/>
    </fieldset>
    <footer><button class="primary">"Log the change"</button></footer>
  </form>
}

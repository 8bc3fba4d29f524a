// Where a stage manager sets up a production.
import editing { Draft }
import widgets/toasts
import ../../src/productions { Listed }
import ../../src/scenes
import ../../src/shows
import ./layout { Field }
import ./production_layout { InProduction }
import ./running_order { RunningOrder }
import ./seating_form { SeatingForm, SeatingPlan }

view SetupScreen(production_id: Text) at "/crew/{production_id}/setup" in InProduction {
  live production = await Server.productions.one(production_id)
  live seating = await Server.productions.seating_of(production_id)
  live all_scenes = await Server.scenes.list(production_id)
  live all_shows = await Server.shows.list(production_id)

  <div class="columns top">
    <div class="stack">
      <RunningOrder production_id={production_id} all={@all_scenes}/>
      <DetailsForm production={@production}/>
    </div>
    <section class="card stack">
      <h2>"Seating"</h2>
      if @all_shows.is_empty() {
        <SeatingForm production_id={production_id} saved={@seating}/>
        <p class="muted">
          "Check this before you " <a href="/crew/{production_id}/shows">"schedule a show"</a>
          ", since it's fixed from then on."
        </p>
      } else {
        <SeatingPlan seating={@seating}/>
        <p class="muted">"The seating is fixed, since slips have been made for these seats."</p>
      }
    </section>
  </div>
}

view DetailsForm(production: Listed) {
  var draft = Draft.of(production.details)

  <form
    class="card"
    edits={edit @draft}
    key={production.id}
    on.submit={
      await Server.productions.change_details(production.id, form)
      toasts.show("The details have been saved.", kind: :success)
    }
  >
    <h2>"Details"</h2>
    <Field label="Title" value={edit @draft.title} required/>
    <Field
      label="Running time in minutes"
      value={edit @draft.minutes}
      inputmode="numeric"
      required
    />
    <footer>
      <button
        type="button"
        class="ghost"
        on.click={await Server.productions.set_archived(production.id, not production.is_archived)}
      >
        if production.is_archived { "Take out of the archive" } else { "Archive" }
      </button>
      <button>"Save details"</button>
    </footer>
  </form>
}

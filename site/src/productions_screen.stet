// The crew's first screen, which lists the productions.
import icons { Icon }
import router
import widgets/dialog
import ../../src/account
import ../../src/productions { Listed }
import ../../src/sample
import ./layout { Backstage, Field }

view ProductionsScreen() at "/crew" in Backstage {
  live me = await Server.account.me()
  live all = await Server.productions.list()
  var is_adding = false

  <title>"Productions"</title>
  <header>
    <h1>"Productions"</h1>
    if @me.allowed.has(:manage) {
      <button class="primary" on.click={@is_adding = true}>
        <Icon name={icons.plus}/>"New production"
      </button>
    }
  </header>
  if @all.is_empty() {
    <div class="empty">
      <p>"There are no productions yet. A stage manager adds them here."</p>
      if @me.allowed.has(:manage) {
        <button
          on.click={
            id = await Server.sample.load()
            router.push("/crew/{id}")
          }
        >
          "Load a sample production"
        </button>
      }
    </div>
  }
  <ul class="cards">
    for production in @all if not production.is_archived {
      <ProductionCard production={production} me={@me}/>
    }
  </ul>
  if @all.any(production => production.is_archived) {
    <details>
      <summary>"Archive"</summary>
      <ul class="cards">
        for production in @all if production.is_archived {
          <ProductionCard production={production} me={@me}/>
        }
      </ul>
    </details>
  }
  if @is_adding { <NewProduction on.close={@is_adding = false}/> }
}

view ProductionCard(production: Listed, me: account.Me) {
  live first_screen: Href = if me.allowed.has(:see_sightings) {
    "/crew/{production.id}"
  } else {
    "/crew/{production.id}/shows"
  }

  <li class="card production">
    <h2><a href={@first_screen}>{production.details.title}</a></h2>
    <small class="muted">
      "{production.details.minutes} minutes · {production.capacity} seats"
    </small>
    <p>
      "{production.shows.with_noun("show", "shows")}, {production.forms.with_noun("form", "forms")} back"
    </p>
  </li>
}

view NewProduction(on.close) {
  <dialog.Dialog aria-label="New production" on.close={on.close()}>
    <h2>"New production"</h2>
    <form
      on.submit={
        id = await Server.productions.add(form)
        router.push("/crew/{id}/setup")
      }
    >
      <Field label="Title" name="title" required autofocus autocomplete="off"/>
      <Field label="Running time in minutes" name="minutes" inputmode="numeric" required/>
      <footer>
        <button type="button" on.click={on.close()}>"Cancel"</button>
        <button class="primary">"Add production"</button>
      </footer>
    </form>
  </dialog.Dialog>
}

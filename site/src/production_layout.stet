// The heading and the links that a production's screens share.
import icons { Icon }
import router
import ../../src/account
import ../../src/productions
import ./layout { Backstage }

pub view InProduction(
  production_id: Text,
  children: view(),
) at "/crew/{production_id}" in Backstage {
  live me = await Server.account.me()
  live production = await Server.productions.one(production_id)
  live part = router.segments().get(2) else "scenes"

  <title>{@production.details.title}</title>
  <header class="production-bar">
    <h1>
      {@production.details.title}
      if @production.is_archived { <span class="badge">"Archived"</span> }
    </h1>
    <nav aria-label="This production">
      if @me.allowed.has(:see_sightings) {
        <a href="/crew/{production_id}" aria-current={if @part == "scenes" { "page" }}>
          <Icon name={icons.armchair}/>"Scenes"
        </a>
        <a href="/crew/{production_id}/lighting" aria-current={if @part == "lighting" { "page" }}>
          <Icon name={icons.lightbulb}/>"Lighting"
        </a>
      }
      <a href="/crew/{production_id}/shows" aria-current={if @part == "shows" { "page" }}>
        <Icon name={icons.calendar_days}/>"Shows"
      </a>
      if @me.allowed.has(:manage) {
        <a href="/crew/{production_id}/setup" aria-current={if @part == "setup" { "page" }}>
          <Icon name={icons.settings_2}/>"Set-up"
        </a>
      }
    </nav>
  </header>
  children()
}

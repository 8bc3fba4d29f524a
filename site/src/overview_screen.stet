// Every scene of a production at a glance, under the lighting that's in force.
import ../../share/seating { Seating }
import ../../share/tally { house_shift, Tally, total }
import ../../src/account
import ../../src/sightings { SceneSummary }
import ./production_layout { InProduction }
import ./rates { forms_text, heat, RateLegend, rate_text }
import ./seat_map { SeatMap, SeatShape }

view OverviewScreen(production_id: Text) at "/crew/{production_id}" in InProduction {
  live me = await Server.account.me()
  live overview = await Server.sightings.overview(production_id)

  if @overview.scenes.is_empty() {
    <div class="empty">
      <p>"This production has no scenes yet."</p>
      if @me.allowed.has(:manage) {
        <a class="button" href="/crew/{production_id}/setup">"Add the scenes"</a>
      }
    </div>
    return
  }

  <header>
    <hgroup>
      <h2>"Where the performers were seen"</h2>
      <p>"The share of returned forms that spotted someone, under the lighting in force now."</p>
    </hgroup>
    <RateLegend/>
  </header>
  <ul class="cards scene-cards">
    for summary in @overview.scenes key summary.scene.id {
      <SceneCard production_id={production_id} seating={@overview.seating} summary={summary}/>
    }
  </ul>
}

view SceneCard(production_id: Text, seating: Seating, summary: SceneSummary) {
  live tallies = Map.of(summary.seats, result => (result.seat, result.tally))
  live overall = total(@tallies.values())
  live silent = summary.seats.count(it => it.tally.returned == 0)

  <li class="card">
    <div class="row">
      <div class="wording">
        <h2>
          <a href="/crew/{production_id}/scenes/{summary.scene.id}">
            {summary.scene.wording.title}
          </a>
          if summary.scene.is_cut { " (cut)" }
        </h2>
        <small class="muted">
          if @overall.returned == 0 {
            "No reports under this lighting yet"
          } else {
            "{forms_text(@overall)} · {@silent.with_noun("seat", "seats")} unreported"
          }
        </small>
      </div>
      <span class="rate-chip {heat(@overall).name}">{rate_text(@overall)}</span>
    </div>
    <div aria-hidden="true">
      <SeatMap seating={seating} label="">
        view seat(place) {
          <g class="seat {heat(@tallies.get(place) else Tally {}).name}"><SeatShape/></g>
        }
      </SeatMap>
    </div>
    <Trend before={total(summary.seats.map(it => it.before))} after={@overall}/>
  </li>
}

view Trend(before: Tally, after: Tally) {
  live was = "{rate_text(before)} before the last lighting change"

  <p class="trend">
    match house_shift(before, after) {
      :seen_less => <span class="success">"▼ Down from {@was}"</span>
      :seen_more => <span class="danger">"▲ Up from {@was}"</span>
      :seen_as_often | :never_seen | :unreported_since => <span class="muted">"It was {@was}"</span>
      :unreported_before | :unreported => <span class="muted">"No before and after yet"</span>
    }
  </p>
}

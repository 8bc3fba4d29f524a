// Every scene of a production at a glance, under the lighting that's in force.
import ../../share/seating { Seating }
import ../../share/tally { Tally, total }
import ../../src/account
import ../../src/sightings { SceneSummary }
import ../../src/verdict { Verdict }
import ./best_seats { BestSeats }
import ./production_layout { InProduction }
import ./rates { forms_text, heat, RateLegend, rate_text }
import ./seat_map { SeatMap, SeatShape }
import ./verdicts { headline, whole_house }

view OverviewScreen(production_id: Text) at "/crew/{production_id}" in InProduction {
  live me = await Server.account.me()
  live overview = await Server.sightings.overview(production_id)

  if @overview.scenes.is_empty() {
    <div class="empty">
      <p>"This production has no scenes yet."</p>
      if @me.allowed.has(:manage) {
        <a class="button" href="/crew/{production_id}/setup">"Add the scenes"</a>
      }
    </div>
    return
  }

  <header>
    <hgroup>
      <h2>"Where the performers were seen"</h2>
      <p>"The share of returned forms that spotted someone, under the lighting in force now."</p>
    </hgroup>
    <RateLegend/>
  </header>
  <ul class="cards scene-cards">
    for summary in @overview.scenes key summary.scene.id {
      <SceneCard production_id={production_id} seating={@overview.seating} summary={summary}/>
    }
  </ul>
  <BestSeats overview={@overview}/>
}

view SceneCard(production_id: Text, seating: Seating, summary: SceneSummary) {
  live tallies = Map.of(summary.seats, result => (result.seat, result.tally))
  live overall = total(@tallies.values())
  live silent = summary.seats.count(it => it.tally.returned == 0)

  <li class="card">
    <div class="row">
      <div class="wording">
        <h2>
          <a href="/crew/{production_id}/scenes/{summary.scene.id}">
            {summary.scene.wording.title}
          </a>
          if summary.scene.is_cut { " (cut)" }
        </h2>
        <small class="muted">
          if @overall.returned == 0 {
            "No reports under this lighting yet"
          } else {
            "{forms_text(@overall)} · {@silent.with_noun("seat", "seats")} unreported"
          }
        </small>
      </div>
      <span class="rate-chip {heat(@overall).name}">{rate_text(@overall)}</span>
    </div>
    <div aria-hidden="true">
      <SeatMap seating={seating} label="">
        view seat(place) {
          <g class="seat {heat(@tallies.get(place) else Tally {}).name}"><SeatShape/></g>
        }
      </SeatMap>
    </div>
    <Trend
      verdict={summary.verdict}
      before={total(summary.seats.map(it => it.before))}
      after={@overall}
    />
  </li>
}

view Trend(verdict: Verdict?, before: Tally, after: Tally) {
  <div class="trend">
    match verdict {
      none => <p class="muted">"No before and after yet"</p>
      some(found) if found is :seen_less(_) => <p class="success">"▼ {headline(found)}"</p>
      some(found) if found is :seen_more(_) => <p class="danger">"▲ {headline(found)}"</p>
      some(found) => <p class="muted">{headline(found)}</p>
    }
    if whole_house(before, after) is some(rates) {
      <p class="muted">{rates}</p>
    } else if before.returned > 0 {
      <p class="muted">"It was {rate_text(before)} before the last lighting change."</p>
    }
  </div>
}

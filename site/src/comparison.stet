// A scene's sightings before and after a lighting change.
import extra/zoomable { Zoomable }
import ../../share/seating { Seat, Seating }
import ../../share/tally { shift, Tally }
import ../../src/sightings { Lighting, SceneReport, SeatResult }
import ../../src/verdict { Verdict }
import ./area_table { AreaTable }
import ./lighting_picker { period_title, Shows }
import ./prague_time { day }
import ./rates { forms_text, RateLegend, RateSeat }
import ./shifts { ShiftLegend, ShiftSeat }
import ./seat_map { SeatMap }
import ./verdicts { explanation, headline, whole_house }

pub view Comparison(report: SceneReport) {
  if report.earlier is none {
    <p class="empty">
      "No show was played under an earlier lighting, so there's nothing to compare this one with."
    </p>
  }

  earlier = report.earlier else return
  (before, after) = (report.lightings[earlier], report.lightings[report.position])

  <Finding verdict={report.verdict} before={before.total} after={after.total}/>
  <Changes since={report.lightings[earlier + 1..=report.position]}/>
  <figure class="house">
    <div class="pair">
      <Side
        title="Before"
        lighting={before}
        seating={report.seating}
        tallies={Map.of(report.seats, it => (it.seat, it.before))}
      />
      <Side
        title="After"
        lighting={after}
        seating={report.seating}
        tallies={Map.of(report.seats, it => (it.seat, it.tally))}
      />
    </div>
    <RateLegend/>
  </figure>
  <AreaTable seating={report.seating} seats={report.seats}/>
  <ShiftMap seating={report.seating} seats={report.seats}/>
}

view Finding(verdict: Verdict, before: Tally, after: Tally) {
  <div class="verdict">
    <h3>{headline(verdict)}</h3>
    if verdict is :unclear(_) { <p>"Any difference may be chance."</p> }
    if verdict is :seen_less(evidence) | :seen_more(evidence) | :unclear(evidence) {
      <p>{explanation(evidence)}</p>
    }
    if whole_house(before, after) is some(rates) { <p class="muted">{rates}</p> }
  </div>
}

// `since` has each lighting after the earlier of the two, up to and including the later.
view Changes(since: List<Lighting>) {
  live changes = since.flat_map(lighting => lighting.period.changes)

  <div class="changes">
    <h3>"What was changed"</h3>
    <ol>
      for change in @changes {
        <li>
          <span>{change.summary}</span>" "<small class="muted">{day(change.effective)}</small>
        </li>
      }
    </ol>
    if since.size > 1 {
      <p class="muted">"The shows that came between these changes count on neither side."</p>
    } else if @changes.size > 1 {
      <p class="muted">
        "No show came between these {@changes.size} changes, so they're judged together."
      </p>
    }
  </div>
}

view Side(title: Str, lighting: Lighting, seating: Seating, tallies: Map<Seat, Tally>) {
  <div class="stack">
    <div class="wording">
      <b>"{title}: {forms_text(lighting.total)}"</b>
      <small class="muted">{period_title(lighting.period)}</small>
      <Shows period={lighting.period}/>
    </div>
    <SeatMap seating={seating} label={title}>
      view seat(place) {
        <RateSeat seat={place} tally={tallies.get(place) else Tally {}}/>
      }
    </SeatMap>
  </div>
}

// Only two lightings are counted, so this says nothing of any that came between them or later.
view ShiftMap(seating: Seating, seats: List<SeatResult>) {
  live by_seat = Map.of(seats, result => (result.seat, result))
  live unchecked = seats.filter(it => it.before.spotted > 0 and it.tally.returned == 0)

  <h3>"Seat by seat"</h3>
  <figure class="house shifts">
    <Zoomable label="What changed from each seat" most={4.0}>
      <SeatMap seating={seating} label="Changes" is_numbered={true}>
        view seat(place) {
          result = @by_seat.get(place) else return
          <ShiftSeat seat={place} before={result.before} after={result.tally}/>
        }
      </SeatMap>
    </Zoomable>
    <ShiftLegend shifts={seats.map(it => shift(it.before, it.tally))}/>
  </figure>
  if not @unchecked.is_empty() {
    <p class="alert warning">
      "Someone was seen from these seats before, and they have no reports under this lighting: {@unchecked.map(it => it.seat.label()).join(", ")}."
    </p>
  }
}

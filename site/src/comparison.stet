// A scene's sightings before and after a lighting change.
import extra/zoomable { Zoomable }
import ../../share/seating { Seat, Seating }
import ../../share/tally { house_shift, Shift, shift, Tally, total }
import ../../src/sightings { Lighting, SceneReport, SeatResult }
import ./lighting_picker { period_title, shows_text }
import ./rates { forms_text, RateLegend, RateSeat, rate_text }
import ./shifts { ShiftLegend, ShiftSeat }
import ./seat_map { SeatMap }

// With fewer forms than this on either side, the verdict comes with a warning.
const enough_forms = 20

pub view Comparison(report: SceneReport) {
  if report.position == 0 {
    <p class="empty">
      "No show was played under an earlier lighting, so there's nothing to compare this one with."
    </p>
    return
  }

  (before, after) = (report.lightings[report.position - 1], report.lightings[report.position])

  <Verdict before={before.total} after={after} seats={report.seats}/>
  <figure class="house">
    <div class="pair">
      <Side
        title="Before"
        lighting={before}
        seating={report.seating}
        tallies={Map.of(report.seats, it => (it.seat, it.before))}
      />
      <Side
        title="After"
        lighting={after}
        seating={report.seating}
        tallies={Map.of(report.seats, it => (it.seat, it.tally))}
      />
    </div>
    <RateLegend/>
  </figure>
  <ShiftMap seating={report.seating} seats={report.seats}/>
}

view Verdict(before: Tally, after: Lighting, seats: List<SeatResult>) {
  live overall = house_shift(before, after.total)
  live fewest = min(before.returned, after.total.returned)

  <div class="verdict">
    <h3>{headline(@overall, rate_text(before), rate_text(after.total))}</h3>
    if @fewest > 0 { <SameSeats seats={seats}/> }
    if 0 < @fewest < enough_forms {
      <p class="warning">
        "There are under {enough_forms} forms on one side, so this may be chance."
      </p>
    }
    if after.period.changes.size > 1 {
      <p class="muted">
        "No show came between these {after.period.changes.size} changes, so they're judged together."
      </p>
    }
  </div>
}

fn headline(overall: Shift, was: Str, is_now: Str) -> Text {
  match overall {
    :seen_less => "Sightings fell from {was} to {is_now}"
    :seen_more => "Sightings rose from {was} to {is_now}"
    :seen_as_often => "Sightings stayed at about {is_now}"
    :never_seen => "Nobody was seen, before or after"
    :unreported_since => "No forms have come back since this change"
    :unreported_before => "No forms came back under the lighting before this change"
    :unreported => "No forms have come back, before or after"
  }
}

expect headline(:seen_more, "5%", "9%") == "Sightings rose from 5% to 9%"
expect headline(:seen_as_often, "18%", "18%") == "Sightings stayed at about 18%"

// The overall rate can move just because forms came from other seats, so this leaves those out.
view SameSeats(seats: List<SeatResult>) {
  live both = seats.filter(it => it.before.returned > 0 and it.tally.returned > 0)
  live was = rate_text(total(@both.map(it => it.before)))
  live is_now = rate_text(total(@both.map(it => it.tally)))

  <p class="muted">
    if @both.is_empty() {
      "No seat has reported both before and after, so the difference may come from where people sat."
    } else {
      "Counting just the {@both.size.with_noun("seat", "seats")} that reported both times: {@was} before, and {@is_now} after."
    }
  </p>
}

view Side(title: Str, lighting: Lighting, seating: Seating, tallies: Map<Seat, Tally>) {
  <div class="stack">
    <div class="wording">
      <b>"{title}: {forms_text(lighting.total)}"</b>
      <small class="muted">"{period_title(lighting.period)} · {shows_text(lighting.period)}"</small>
    </div>
    <SeatMap seating={seating} label={title}>
      view seat(place) {
        <RateSeat seat={place} tally={tallies.get(place) else Tally {}}/>
      }
    </SeatMap>
  </div>
}

view ShiftMap(seating: Seating, seats: List<SeatResult>) {
  live by_seat = Map.of(seats, result => (result.seat, result))
  live unchecked = seats.filter(it => it.before.spotted > 0 and it.tally.returned == 0)

  <h3>"Seat by seat"</h3>
  <figure class="house shifts">
    <Zoomable label="What changed from each seat" most={4.0}>
      <SeatMap seating={seating} label="Changes">
        view seat(place) {
          result = @by_seat.get(place) else return
          <ShiftSeat seat={place} before={result.before} after={result.tally}/>
        }
      </SeatMap>
    </Zoomable>
    <ShiftLegend shifts={seats.map(it => shift(it.before, it.tally))}/>
  </figure>
  if not @unchecked.is_empty() {
    <p class="alert warning">
      "Someone was seen from these seats before, and nobody has reported from them since: {@unchecked.map(it => it.seat.label()).join(", ")}."
    </p>
  }
}

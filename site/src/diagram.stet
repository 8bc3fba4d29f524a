// A scene's seating diagram under one lighting.
import extra/zoomable { Zoomable }
import ../../share/tally { Tally, total }
import ../../src/sightings { SceneReport }
import ./prague_time { day }
import ./rates { forms_text, RateLegend, RateSeat, rate_text }
import ./seat_map { SeatMap }

// `chosen` is the label of the seat that's being looked at, or "" for all of them.
pub view Diagram(report: SceneReport, edit chosen: Text) {
  live tallies = Map.of(report.seats, result => (result.seat, result.tally))
  live overall = total(@tallies.values())

  <dl class="stats">
    <div>
      <dt>"Spotted someone"</dt>
      <dd>{rate_text(@overall)}</dd>
      <dd>{forms_text(@overall)}</dd>
    </div>
    <div>
      <dt>"Seats with a sighting"</dt>
      <dd>"{report.seats.count(it => it.tally.spotted > 0)}"</dd>
      <dd>"of {report.seats.count(it => it.tally.returned > 0)} that reported"</dd>
    </div>
    <div>
      <dt>"Seats with no reports"</dt>
      <dd>"{report.seats.count(it => it.tally.returned == 0)}"</dd>
      <dd>"of {report.seats.size} in the house"</dd>
    </div>
  </dl>
  <figure class="house">
    <Zoomable label="Seating diagram" most={4.0}>
      <SeatMap seating={report.seating} label="Sightings from each seat" is_numbered={true}>
        view seat(place) {
          // The keyboard chooses a seat from the list below, which saves a tab stop for each.
          <g
            role="presentation"
            class.chosen={place.label() == @chosen}
            on.click={@chosen = if @chosen == place.label() { "" } else { place.label() }}
          >
            <RateSeat seat={place} tally={@tallies.get(place) else Tally {}}/>
          </g>
        }
      </SeatMap>
    </Zoomable>
    <RateLegend/>
  </figure>
  <Notes report={report} chosen={edit @chosen}/>
}

const notes_at_first = 6

view Notes(report: SceneReport, edit chosen: Text) {
  live result = report.seats.first_where(it => it.seat.label() == @chosen)
  live notes = report.notes.filter(note => @result is none or note.seat == @result?.seat)
  var shows_all = false

  <div class="row">
    <h3>
      if @result is some(found) {
        "Seat {found.seat.label()}: {forms_text(found.tally)}"
      } else {
        "What gave the performers away"
      }
    </h3>
    <select class="end" aria-label="Seat" value={edit @chosen}>
      <option value="">"All seats"</option>
      for each_seat in report.seats {
        <option value={each_seat.seat.label()}>{each_seat.seat.label()}</option>
      }
    </select>
  </div>
  if @notes.is_empty() {
    <p class="muted">"None of these forms came with a note."</p>
  }
  <ul class="list notes">
    for index, note in @notes if @shows_all or index < notes_at_first key index {
      <li>
        <q>{note.text}</q>
        <small class="muted">"{note.seat.label()} · {day(note.curtain_up)}"</small>
      </li>
    }
  </ul>
  if @notes.size > notes_at_first and not @shows_all {
    <button class="link" on.click={@shows_all = true}>"Show all {@notes.size} notes"</button>
  }
}

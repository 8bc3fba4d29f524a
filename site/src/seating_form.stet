// The stage manager's editor for a production's rows of seats.
import editing { Draft }
import router
import widgets/dialog
import widgets/toasts
import ../../share/seating { max_rows, row_letter, Seating }
import ../../src/productions
import ./seat_map { SeatMap, SeatShape }

const leave_question = "Leave without saving the seating?"

pub view SeatingForm(production_id: Text, saved: Seating) {
  var draft = Draft.of(saved)

  // The plan redraws as they type, so it looks saved, and the first show fixes whatever is.
  live is_unsaved = @draft.value() != saved
  live leaving = router.hold_before_leaving(@is_unsaved, leave_question)

  task ask {
    run while @leaving.is_held

    is_sure =
      await dialog.confirm(leave_question, accept: "Leave", decline: "Stay", is_destructive: true)
    if is_sure { @leaving.go_on() } else { @leaving.cancel() }
  }

  fn add_row() {
    size = @draft.rows.last()?.value() else 10
    @draft.rows.add().set(size)
  }

  <form
    edits={edit @draft}
    key={production_id}
    on.submit={
      await Server.productions.change_seating(production_id, form)
      toasts.show("The seating has been saved.", kind: :success)
    }
  >
    <SeatingPlan seating={@draft.value() else saved}/>
    <div class="row-sizes">
      for index in 0..@draft.rows.size {
        letter = row_letter(index + 1)
        <div>
          <label>
            "Row {letter}"
            <input
              type="number"
              aria-label="Seats in row {letter}"
              value={edit @draft.rows[index]}
            />
          </label>
        </div>
      }
    </div>
    <div class="row">
      <button type="button" disabled={@draft.rows.size >= max_rows} on.click={add_row()}>
        "Add a row"
      </button>
      <button type="button" disabled={@draft.rows.size <= 1} on.click={_ = @draft.rows.pop()}>
        "Remove the last row"
      </button>
      <label><input type="checkbox" checked={edit @draft.has_aisle}/>"Center aisle"</label>
    </div>
    if @is_unsaved {
      <p class="alert warning" role="status">"This seating hasn't been saved."</p>
    }
    <footer><button>"Save seating"</button></footer>
  </form>
}

pub view SeatingPlan(seating: Seating) {
  <SeatMap seating={seating} label="{seating.capacity()} seats">
    view seat(place) {
      <g class="seat"><SeatShape/><text>"{place.number}"</text></g>
    }
  </SeatMap>
}

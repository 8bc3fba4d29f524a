// A production's shows, past and to come.
import calls
import fields
import icons { Icon }
import extra/data_table
import widgets/dialog
import widgets/menus
import ../../src/account
import ../../src/shows { Booking, ListedShow, Stage }
import ./prague_time { clock_at, date_at, day_and_time, TimeFields }
import ./production_layout { InProduction }

data Row { id: Text, starts: Moment, stage: Stage, slips: Int, forms: Int }
Row is fields.Fields

fn Row.new(show: ListedShow) -> Row {
  Row {
    id: show.booking.id,
    starts: show.booking.starts,
    stage: show.stage,
    slips: show.slips,
    forms: show.forms,
  }
}

fn Row.booking(self) -> Booking { Booking { id: @id, starts: @starts } }

view ShowsScreen(production_id: Text) at "/crew/{production_id}/shows" in InProduction {
  live me = await Server.account.me()
  live all = await Server.shows.list(production_id)
  live columns = [
    data_table.column("starts", "Show"),
    data_table.column("stage", "Questionnaire"),
    data_table.column("forms", "Forms back"),
    data_table.actions_column("Actions", width: 190),
  ]
  live table =
    data_table.table(@all.map(show => Row(show)), row => row.id, @columns, default_sort: "-starts")
  var is_scheduling = false

  <header>
    <hgroup>
      <h2>"Shows"</h2>
      <p>
        "Each seat gets a slip with its own code. Once the show has ended, the code works and can no longer be printed."
      </p>
    </hgroup>
    if @me.allowed.has(:manage) {
      <button class="primary" on.click={@is_scheduling = true}>
        <Icon name={icons.plus}/>"Schedule a show"
      </button>
    }
  </header>
  <data_table.Table table={@table} label="Shows" empty="No shows have been scheduled.">
    view cell(row, field) {
      match field {
        "starts" => "{day_and_time(row.starts)}"
        "stage" => <StageBadge stage={row.stage}/>
        "forms" => <FormsBack row={row}/>
        else => <ShowActions production_id={production_id} row={row} me={@me}/>
      }
    }
  </data_table.Table>
  <data_table.Footer table={@table}/>
  if @is_scheduling {
    <NewShow
      production_id={production_id}
      latest={@all.first()?.booking.starts}
      on.close={@is_scheduling = false}
    />
  }
}

view StageBadge(stage: Stage) {
  match stage {
    :upcoming => <span class="status">"Opens after the show"</span>
    :playing => <span class="status warning">"On stage now"</span>
    :over => <span class="status success">"Open"</span>
  }
}

view FormsBack(row: Row) {
  <span class="forms-back">
    <progress value={row.forms} max={row.slips} aria-hidden="true"></progress>
    <span>"{row.forms} of {row.slips}"</span>
  </span>
}

view ShowActions(production_id: Text, row: Row, me: account.Me) {
  live when = day_and_time(row.starts)
  live decision = calls.deciding_on(row.booking())
  var is_moving = false

  fn cancel() {
    is_sure = await dialog.confirm(
      "Cancel the show on {@when}?",
      detail: "Any slips that have been printed for it will stop working.",
      accept: "Cancel the show",
      decline: "Keep it",
      is_destructive: true,
    )
    if is_sure { await Server.shows.cancel(@decision.seen) }
  }

  <div class="row show-actions">
    if me.allowed.has(:print_slips) and row.stage is not :over {
      <a
        class="button small"
        href="/crew/{production_id}/shows/{row.id}"
        aria-label="Slips for {@when}"
      >
        <Icon name={icons.ticket}/>"Slips"
      </a>
    }
    if me.allowed.has(:manage) {
      <menus.Menu class="ghost icon small" aria-label="Change {@when}" disabled={row.forms > 0}>
        view label() { <Icon name={icons.ellipsis}/> }
        if row.stage is not :over {
          <menus.MenuItem on.click={@is_moving = true}>"Move to another time"</menus.MenuItem>
        }
        <menus.MenuItem on.click={await cancel()}>"Cancel this show"</menus.MenuItem>
      </menus.Menu>
    }
  </div>
  if @is_moving {
    <MoveShow booking={row.booking()} on.close={@is_moving = false}/>
  }
}

// This suggests the day after the latest show, at the same time, so that a run is quick to enter.
view NewShow(production_id: Text, latest: Moment?, on.close) {
  var now = Clock.now()
  live next_day = latest.map(starts => date_at(starts).plus_days(1)) else none

  <dialog.Dialog aria-label="Schedule a show" on.close={on.close()}>
    <h2>"Schedule a show"</h2>
    // allow(unchecked-edit): This only adds a show, and its fields start from a suggestion.
    <form
      on.submit={
        _ = await Server.shows.schedule(production_id, form)
        on.close()
      }
    >
      <TimeFields
        date={max(@next_day else date_at(@now), date_at(@now))}
        clock={latest.map(clock_at) else "20:00"}
      />
      <footer>
        <button type="button" on.click={on.close()}>"Cancel"</button>
        <button class="primary">"Schedule"</button>
      </footer>
    </form>
  </dialog.Dialog>
}

view MoveShow(booking: Booking, on.close) {
  live decision = calls.deciding_on(booking)

  <dialog.Dialog aria-label="Move the show" on.close={on.close()}>
    <hgroup>
      <h2>"Move the show"</h2>
      <p>"It's now on {day_and_time(booking.starts)}. Its slips will keep their codes."</p>
    </hgroup>
    <form
      on.submit={
        await Server.shows.move(@decision.seen, form)
        on.close()
      }
    >
      <TimeFields date={date_at(booking.starts)} clock={clock_at(booking.starts)}/>
      <footer>
        <button type="button" on.click={on.close()}>"Cancel"</button>
        <button class="primary">"Move"</button>
      </footer>
    </form>
  </dialog.Dialog>
}

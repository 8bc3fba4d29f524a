// A show's slips, laid out to be printed, cut up and put in the programs.
import browser
import icons { Icon }
import ../../share/theater { slips_are_gone }
import ../../src/shows { Sheet, Slip }
import ./prague_time { day_and_time }
import ./production_layout { InProduction }

view SlipsScreen(
  production_id: Text,
  show_id: Text,
) at "/crew/{production_id}/shows/{show_id}" in InProduction {
  live sheet = await Server.shows.slips(show_id)
  var address = ""
  var has_ended = Clock.now() >= @sheet.ends

  // The server draws this screen first, and doesn't know the address that people reach it by.
  task read_address { @address = window.location.host }

  // A tab that's hidden or offline doesn't hear that its query is now refused. The show may have
  // been put off, or the device's clock be fast, so the codes stay while the server gives them.
  task watch_for_end {
    loop {
      @has_ended = Clock.now() >= @sheet.ends and not await is_still_given(show_id)
      await sleep(10s)
    }
  }

  if @has_ended {
    <p class="empty">{slips_are_gone}</p>
    return
  }

  <header class="screen-only">
    <hgroup>
      <h2>"Slips for {day_and_time(@sheet.starts)}"</h2>
      <p>
        "Put each in the program on its own seat. A slip on the wrong seat gives a wrong diagram."
      </p>
    </hgroup>
    <button class="primary" on.click={Window.print()}>
      <Icon name={icons.printer}/>"Print {@sheet.slips.size.with_noun("slip", "slips")}"
    </button>
  </header>
  <ul class="slips light">
    for slip in @sheet.slips key slip.code {
      <PrintedSlip sheet={@sheet} slip={slip} address={@address}/>
    }
  </ul>
}

fn is_still_given(show_id: Str) -> Bool {
  _ = await Server.shows.slips(show_id) catch _ { return false }
  true
}

view PrintedSlip(sheet: Sheet, slip: Slip, address: Str) {
  <li>
    <header>
      <div><b>{sheet.title}</b><small>{day_and_time(sheet.starts)}</small></div>
      <strong>{slip.seat.label()}</strong>
    </header>
    <p>"Did you spot anyone in the dark? Tell us after the show."</p>
    <p lang="cs">"Zahlédli jste někoho ve tmě? Dejte nám po představení vědět."</p>
    <address>{address}</address>
    <code>{slip.code}</code>
  </li>
}

// A show's slips, laid out to be printed, cut up and put in the programs.
import browser
import icons { Icon }
import ../../src/shows { Sheet, Slip }
import ./prague_time { day_and_time }
import ./production_layout { InProduction }

view SlipsScreen(
  production_id: Text,
  show_id: Text,
) at "/crew/{production_id}/shows/{show_id}" in InProduction {
  live sheet = await Server.shows.slips(show_id)
  var address = ""

  // The server draws this screen first, and doesn't know the address that people reach it by.
  task read_address { @address = window.location.host }

  <header class="screen-only">
    <hgroup>
      <h2>"Slips for {day_and_time(@sheet.starts)}"</h2>
      <p>
        "Put each in the program on its own seat. A slip on the wrong seat gives a wrong diagram."
      </p>
    </hgroup>
    <button class="primary" on.click={Window.print()}>
      <Icon name={icons.printer}/>"Print {@sheet.slips.size.with_noun("slip", "slips")}"
    </button>
  </header>
  <ul class="slips light">
    for slip in @sheet.slips key slip.code {
      <PrintedSlip sheet={@sheet} slip={slip} address={@address}/>
    }
  </ul>
}

view PrintedSlip(sheet: Sheet, slip: Slip, address: Str) {
  <li>
    <header>
      <div><b>{sheet.title}</b><small>{day_and_time(sheet.starts)}</small></div>
      <strong>{slip.seat.label()}</strong>
    </header>
    <p>"Did you spot anyone in the dark? Tell us after the show."</p>
    <p lang="cs">"Zahlédli jste někoho ve tmě? Dejte nám po představení vědět."</p>
    <address>{address}</address>
    <code>{slip.code}</code>
  </li>
}

// How a rate of sightings is worded and colored, the same way on every screen.
import ../../share/seating { Seat }
import ../../share/tally { Tally }
import ./seat_map { SeatShape }

pub table Heat | label: Str {
  clear        | "Nobody seen"
  faint        | "1–24%"
  warm         | "25–49%"
  hot          | "50–74%"
  glaring      | "75–100%"
  unreported   | "No reports"
}

pub fn heat(tally: Tally) -> Heat {
  // A seat that nobody has reported from never looks like one from which nobody was seen.
  claim (result is :unreported) == (tally.returned == 0)
  claim (result is :clear) == (tally.returned > 0 and tally.spotted == 0)

  match (tally.percent() else return :unreported) {
    0 => :clear
    1..=24 => :faint
    25..=49 => :warm
    50..=74 => :hot
    else => :glaring
  }
}

pub fn rate_text(tally: Tally) -> Text { tally.percent().map(rate => "{rate}%") else "–" }

pub fn forms_text(tally: Tally) -> Text {
  if tally.returned == 0 { return "no reports" }
  "{tally.spotted} of {tally.returned.with_noun("form", "forms")}"
}

pub view RateSeat(seat: Seat, tally: Tally) {
  live description = "{seat.label()}: {forms_text(tally)}"

  <g class="seat {heat(tally).name}" role="img" aria-label={@description} data-tip={@description}>
    <SeatShape/>
    if tally.returned == 0 {
      <text>"?"</text>
    } else {
      <text class="rate" y="-5">{rate_text(tally)}</text>
      <text class="fraction" y="8">"{tally.spotted}/{tally.returned}"</text>
    }
  </g>
}

pub view RateLegend() {
  <ul class="legend" aria-label="Colors">
    for level in Heat.all { <li><i class="swatch {level.name}"></i>{level.label}</li> }
  </ul>
}

expect [0, 1, 24, 25, 49, 50, 74, 75, 100].map(spotted => heat(Tally { returned: 100, spotted }))
  == [:clear, :faint, :faint, :warm, :warm, :hot, :hot, :glaring, :glaring]

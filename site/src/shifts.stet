// How the effect of a lighting change on one seat is worded and drawn.
import ../../share/seating { Seat }
import ../../share/tally { Shift, shift, Tally }
import ./rates { forms_text }
import ./seat_map { SeatShape }

pub table shift_label(effect: Shift) -> Str {
  :seen_less         => "Seen less"
  :seen_more         => "Seen more"
  :seen_as_often     => "Seen as often"
  :never_seen        => "Not seen either time"
  :unreported_since  => "No reports under this lighting"
  :unreported_before => "No reports before"
  :unreported        => "No reports either time"
}

// Each has a sign of its own, so that the map can be read without its colors.
table sign(effect: Shift) -> Str {
  :seen_less         => "▼"
  :seen_more         => "▲"
  :seen_as_often     => "="
  :never_seen        => "·"
  :unreported_since  => "→?"
  :unreported_before => "?→"
  :unreported        => "?"
}

pub view ShiftSeat(seat: Seat, before: Tally, after: Tally) {
  live effect = shift(before, after)
  live description = "{seat.label()}: {forms_text(before)} before, {forms_text(after)} after"

  <g class="seat {@effect.name}" role="img" aria-label={@description} data-tip={@description}>
    <SeatShape/>
    <text>{sign(@effect)}</text>
  </g>
}

// `shifts` has one for each seat.
pub view ShiftLegend(shifts: List<Shift>) {
  <ul class="legend" aria-label="Signs">
    for effect in Shift.all if shifts.has(effect) {
      <li>
        <i class="swatch {effect.name}" aria-hidden="true">{sign(effect)}</i>
        <span>"{shift_label(effect)}: {shifts.count(it => it == effect)}"</span>
      </li>
    }
  </ul>
}

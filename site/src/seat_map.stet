// Draws an auditorium from above, with the stage at the top.
import ../../share/seating { row_letter, Seat, Seating }

// Lengths are in the drawing's own units, and x is 0 at the middle of the stage.
const seat_pitch = 40.0
const row_pitch = 44.0
const numbered_row_pitch = 52.0
const aisle_width = 28.0
const first_row_y = 92.0
const curve_depth = 26.0

// `seat` draws one seat, around the point (0, 0). If `is_numbered`, each has its name above it.
pub view SeatMap(seating: Seating, label: Str, is_numbered: Bool = false, seat: view(Seat)) {
  live pitch = if is_numbered { numbered_row_pitch } else { row_pitch }
  live reach = half_width(seating)
  live height = first_row_y + F64(seating.rows.size - 1) * @pitch + 28.0

  <svg
    class="seat-map"
    viewBox="{-@reach} 0 {2.0 * @reach} {@height}"
    style.max-width="{3.0 * @reach}px"
    role="group"
    aria-label={label}
  >
    <Stage half_width={@reach * 0.62}/>
    for index, size in seating.rows key index {
      row = index + 1
      for x in [across(seating, size, 0), across(seating, size, size + 1)] key x < 0.0 {
        <text class="row-letter" x={x} y={down(row, x, @reach, @pitch)} aria-hidden="true">
          {row_letter(row)}
        </text>
      }
      for number in 1..=size {
        x = across(seating, size, number)
        place = Seat { row, number }
        <g transform="translate({x} {down(row, x, @reach, @pitch)})">
          seat(place)
          if is_numbered {
            <text class="seat-name" y="-24" aria-hidden="true">{place.label()}</text>
          }
        </g>
      }
    }
  </svg>
}

view Stage(half_width: F64) {
  <path class="stage" d="M {-half_width} 4 H {half_width} V 26 Q 0 62 {-half_width} 26 Z"/>
  <text class="stage-label" y="23" aria-hidden="true">"STAGE"</text>
}

pub view SeatShape() { <rect x="-17" y="-17" width="34" height="34" rx="9"/> }

// The x of a place in a row of `size` seats. Places 0 and `size + 1` have the row's letter.
fn across(seating: Seating, size: Int, place: Int) -> F64 {
  if not seating.has_aisle { return (F64(place) - F64(size + 1) / 2.0) * seat_pitch }

  // An odd seat goes on the left, so that the aisle stays straight.
  from_aisle = (F64(place - size.ceil_div(2)) - 0.5) * seat_pitch
  if from_aisle < 0.0 { from_aisle - aisle_width / 2.0 } else { from_aisle + aisle_width / 2.0 }
}

// The ends of each row bend toward the stage.
fn down(row: Int, x: F64, reach: F64, pitch: F64) -> F64 {
  first_row_y + F64(row - 1) * pitch - curve_depth * (x / reach) * (x / reach)
}

fn half_width(seating: Seating) -> F64 {
  widest = max(seating.rows.max() else 0, 6)
  seat_pitch / 2.0 - across(seating, widest, 0)
}

expect [1, 2, 3].map(place => across(Seating { rows: [3], has_aisle: false }, 3, place))
  == [-40.0, 0.0, 40.0]

expect [1, 2, 3].map(place => across(Seating { rows: [3], has_aisle: true }, 3, place))
  == [-74.0, -34.0, 34.0]

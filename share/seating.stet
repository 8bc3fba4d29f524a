// The seats of an auditorium.

pub const max_rows = 26
pub const max_row_size = 40

pub type RowNumber = Int where 1 <= it <= max_rows
pub type SeatNumber = Int where 1 <= it <= max_row_size, "A row has from 1 to 40 seats."

// Row 1 is nearest the stage, and seat 1 is on the left as you face it.
pub data Seat { row: RowNumber, number: SeatNumber }

pub type Rows = List<SeatNumber> where 1 <= it.size <= max_rows, "There can be from 1 to 26 rows."

// `rows` has the number of seats in each row, from the front.
pub data Seating { rows: Rows, has_aisle: Bool }

pub fn row_letter(row: RowNumber) -> Text { "{Char(u8(64 + row))}" }

pub fn Seat.label(self) -> Text { "{row_letter(@row)}{@number}" }

pub fn Seating.has(self, seat: Seat) -> Bool {
  @rows.get(seat.row - 1) is some(size) and seat.number <= size
}

// An odd row's middle seat is on the left.
pub fn Seating.is_on_left(self, seat: Seat) -> Bool {
  seat.number <= Int(@rows[seat.row - 1]).ceil_div(2)
}

pub fn Seating.seats(self) -> List<Seat> {
  claim every seat: Seat { result.has(seat) == @has(seat) }

  var seats = List<Seat>()
  for index, size in @rows {
    invariant every seat: Seat { seats.has(seat) == (@has(seat) and seat.row <= index) }

    for before in 0..size {
      invariant every seat: Seat {
        seats.has(seat) == (@has(seat) and (seat.row, seat.number) <= (index + 1, before))
      }

      seats.push(Seat { row: index + 1, number: before + 1 })
    }
  }

  seats
}

pub fn Seating.capacity(self) -> Int { @rows.sum(size => Int(size)) }

expect Seating { rows: [1, 2], has_aisle: false }.seats().map(seat => seat.label())
  == ["A1", "B1", "B2"]

expect Seat { row: 26, number: 40 }.label() == "Z40"

test "each seat of the seating is listed once, and no other is" (seating: Seating, seat: Seat) {
  expect seating.seats().count(it => it == seat) == if seating.has(seat) { 1 } else { 0 }
  expect seating.seats().size == seating.capacity()
}

test "each row is halved by its own size, and a middle seat is on the left" {
  seating = Seating { rows: [1, 4, 5], has_aisle: each(false, true) }
  expect seating.seats().filter(seat => seating.is_on_left(seat)).map(seat => seat.label())
    == ["A1", "B1", "B2", "C1", "C2", "C3"]
}

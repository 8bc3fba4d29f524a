const a1 = Seat { row: 1, number: 1 }
const a2 = Seat { row: 1, number: 2 }

fn hour(number: Int) -> Moment { Moment.epoch() + 1h * number }

test "a change counts from the very moment that it takes effect" {
  changes = [hour(30), hour(10), hour(20), hour(10)]
  expect span_at(changes, hour(10) - 1ms) == Span { from: none, until: hour(10) }
  expect span_at(changes, hour(10)) == Span { from: hour(10), until: hour(20) }
  expect span_at(changes, hour(9_000_000)) == Span { from: hour(30), until: none }
  expect span_at([], hour(1)) == Span { from: none, until: none }
}

test "a seat's tally has just its own reports under that lighting" {
  reports = [
    Report { seat: a1, curtain_up: hour(12), is_spotted: false },
    Report { seat: a1, curtain_up: hour(5), is_spotted: true },
    Report { seat: a2, curtain_up: hour(5), is_spotted: true },
    Report { seat: a1, curtain_up: hour(10), is_spotted: true },
  ]

  after = tally_seats(reports, [hour(10)], hour(11))
  expect after.get(a1) == Tally { returned: 2, spotted: 1 } and not after.has(a2)
  expect tally_seats(reports, [hour(10)], hour(9)).get(a1) == Tally { returned: 1, spotted: 1 }
  expect tally_seats([], [hour(10)], hour(11)).size == 0
}

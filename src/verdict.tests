import random
import ../share/seating { Seat }
import ./sample_story

fn of(spotted: Size, returned: Size) -> Tally { Tally { returned, spotted } }

// That many seats with the same forms. Where they are plays no part.
fn alike(count: Size, before: Tally, after: Tally) -> List<SeatResult> {
  List.filled(count, SeatResult { seat: Seat { row: 1, number: 1 }, tally: after, before })
}

fn about(expected: Int, after: Tally) -> Evidence { Evidence { after, expected } }

test "a side with no forms comes first, then too few forms, and then no sightings" {
  expect judge([]) is :unreported and judge(alike(30, of(0, 0), of(0, 0))) is :unreported
  expect judge(alike(30, of(0, 0), of(1, 1))) is :unreported_before
  expect judge(alike(30, of(1, 1), of(0, 0))) is :unreported_after
  expect judge(alike(1, of(0, 19), of(0, 20))) is :too_few
  expect judge(alike(1, of(0, 20), of(0, 19))) is :too_few
  expect judge(alike(1, of(0, 20), of(0, 20))) is :never_seen
}

test "a seat that reported just once adds no forms, but its sighting rules out that nobody was seen" {
  once = each(alike(1, of(1, 1), of(0, 0)), alike(1, of(0, 0), of(1, 1)))
  expect judge(alike(19, of(0, 1), of(0, 1)) + once) is :too_few
  expect judge(alike(20, of(0, 1), of(0, 1)) + once) == :unclear(about(0, of(0, 20)))
}

test "five sightings that stop may be chance and six aren't, and the same goes for those that start" {
  (quiet, seen) = (of(0, 1), of(1, 1))
  expect judge(alike(5, seen, quiet) + alike(15, quiet, quiet)) == :unclear(about(3, of(0, 20)))
  expect judge(alike(6, seen, quiet) + alike(15, quiet, quiet)) == :seen_less(about(3, of(0, 21)))
  expect judge(alike(5, quiet, seen) + alike(15, quiet, quiet)) == :unclear(about(3, of(5, 20)))
  expect judge(alike(6, quiet, seen) + alike(15, quiet, quiet)) == :seen_more(about(3, of(6, 21)))
}

test "selling more of the seats that see most is no rise, though every seat is matched" {
  seats = alike(10, of(1, 2), of(10, 20)) + alike(10, of(0, 20), of(0, 1))
  expect judge(seats) == :unclear(about(100, of(100, 210)))
}

test "the largest house, after far more shows than a server could hold" {
  shows = 100_000
  expect judge(alike(1_040, of(shows, shows), of(0, shows)))
    == :seen_less(about(520 * shows, of(0, 1_040 * shows)))
  expect judge(alike(1_040, of(1, shows), of(1, shows)))
    == :unclear(about(1_040, of(1_040, 1_040 * shows)))
}

// ## Against the ticket's formulas, in floating point

// Every verdict that's right, which is more than one within a thousandth of a boundary.
fn right_verdicts(seats: [SeatResult]) -> List<Verdict> {
  has_before = seats.any(it => it.before.returned > 0)
  has_after = seats.any(it => it.tally.returned > 0)
  if not has_before and not has_after { return [:unreported] }
  if not has_before { return [:unreported_before] }
  if not has_after { return [:unreported_after] }

  var e = 0.0, v = 0.0, o = 0, forms_before = 0, forms_after = 0
  for seat in seats {
    if seat.before.returned == 0 or seat.tally.returned == 0 { continue }
    (b, a) = (F64(seat.before.returned), F64(seat.tally.returned))
    (n, s) = (a + b, F64(seat.before.spotted + seat.tally.spotted))
    e += s * a / n
    v += a * b * s * (n - s) / (n * n * (n - 1.0))
    o += seat.tally.spotted
    forms_before += seat.before.returned
    forms_after += seat.tally.returned
  }

  if forms_before < 20 or forms_after < 20 { return [:too_few] }
  if seats.all(it => it.before.spotted == 0 and it.tally.spotted == 0) { return [:never_seen] }

  var verdicts = List<Verdict>()
  for nudge in [-0.001, 0.001] {
    evidence = about((e + nudge).round().to_int() else panic("that's small"), of(o, forms_after))
    for margin in [0.499 + 2.0 * v.sqrt(), 0.501 + 2.0 * v.sqrt()] {
      if F64(o) < e - margin {
        verdicts.push(:seen_less(evidence))
      } else if F64(o) > e + margin {
        verdicts.push(:seen_more(evidence))
      } else {
        verdicts.push(:unclear(evidence))
      }
    }
  }

  verdicts
}

// A seat's forms from that many shows.
fn drawn(edit rng: random.Rng, shows: Int, turnout: F64, visibility: F64) -> Tally {
  var tally = Tally {}
  for _ in 0..shows {
    if rng.chance(turnout) { tally = tally.plus(of(Int(rng.chance(visibility)), 1)) }
  }

  tally
}

test "the verdict follows the formulas, in houses of any size and with effects of any strength" (
  seed: u64,
) {
  var rng = random.new(seed)
  for _ in 0..20 {
    (shows_before, shows_after) = (rng.below(9), rng.below(9))
    (was, is_now) = (rng.float(), rng.float())
    var seats = List<SeatResult>()
    for _ in 0..rng.below(60) {
      (turnout, view) = (rng.float(), rng.float())
      before = drawn(edit rng, shows_before, turnout, was * view)
      seats += alike(1, before, drawn(edit rng, shows_after, turnout, is_now * view))
    }

    expect right_verdicts(seats).has(judge(seats))
  }
}

test "a change that did nothing is seldom announced, even if only the front rows are sold after it" {
  (rows_sold, house) = (each(7, 3), sample_story.house)
  var rng = random.new(1), announced = 0
  for _ in 0..200 {
    var seats = List<SeatResult>()
    for seat in house.seats() {
      (turnout, view) = (sample_story.turnout(seat), sample_story.visibility(:fish, seat, -10))
      before = drawn(edit rng, 6, turnout, view)
      seats += alike(
        1,
        before,
        drawn(edit rng, if seat.row <= rows_sold { 6 } else { 0 }, turnout, view),
      )
    }

    announced += Int(judge(seats) is :seen_less(_) | :seen_more(_))
  }

  expect announced <= 10  // That's one in twenty.
}

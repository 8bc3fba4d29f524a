// Which lighting a form is judged under, and what the forms add up to. All of this is about one
// scene, and `changes` has the times at which its lighting was changed, in any order.
import ../share/seating { Seat }
import ../share/tally { Tally }

// A stretch of time in which the lighting stays the same. It includes `from`, but not `until`.
pub data Span { from: Moment?, until: Moment? }

pub fn Span.has(self, moment: Moment) -> Bool {
  (@from else moment) <= moment and (@until is not some(until) or moment < until)
}

// The same changes had taken effect at both times.
pub spec fn is_same_lighting(changes: [Moment], one: Moment, other: Moment) -> Bool {
  every change in changes { (change <= one) == (change <= other) }
}

pub fn span_at(changes: [Moment], moment: Moment) -> Span {
  claim every other: Moment {
    result.has(other) == is_same_lighting(changes, other, moment)
  }

  Span {
    from: changes.filter(change => change <= moment).max(),
    until: changes.filter(change => change > moment).min(),
  }
}

// What one returned form says about the scene. When it was returned plays no part.
pub data Report { seat: Seat, curtain_up: Moment, is_spotted: Bool }

// Adds up each seat's reports under the lighting that was in force at `moment`. A seat with none is
// left out.
pub fn tally_seats(reports: [Report], changes: [Moment], moment: Moment) -> Map<Seat, Tally> {
  claim every seat: Seat {
    (result.get(seat)?.returned else 0)
      == reports.count(it => it.seat == seat and is_same_lighting(changes, it.curtain_up, moment))
  }

  claim every seat: Seat {
    (result.get(seat)?.spotted else 0) == reports.count(
      it => it.seat == seat and it.is_spotted and is_same_lighting(changes, it.curtain_up, moment)
    )
  }

  span = span_at(changes, moment)
  var tallies = Map<Seat, Tally>()
  for report in reports {
    if not span.has(report.curtain_up) { continue }
    one_form = Tally { returned: 1, spotted: if report.is_spotted { 1 } else { 0 } }
    tallies[report.seat] = (tallies.get(report.seat) else Tally {}).plus(one_form)
  }

  tallies
}

// A change is never credited with a show that came before it, or excused one that came after.
pub proof fn a_change_parts_the_shows(
  changes: [Moment],
  change: Moment,
  earlier: Moment,
  later: Moment,
) {
  require changes.has(change) and earlier < change <= later
  claim not span_at(changes, later).has(earlier) and not span_at(changes, earlier).has(later)
}

// Whether the change between two lightings had an effect, or what differs may be chance. Each seat
// is only compared with itself, so selling other seats can't pass for an effect.
import ../share/tally { Tally, total }
import ./sightings { SeatResult }

// `after` has the forms under the later lighting from the matched seats, which are those that
// reported under both. Had nothing changed, about `expected` of them would have spotted someone.
pub data Evidence { after: Tally, expected: Int }

pub type Verdict =
  | unreported
  | unreported_before
  | unreported_after
  | too_few
  | never_seen
  | seen_less(Evidence)
  | seen_more(Evidence)
  | unclear(Evidence)

const enough_forms = 20

// Fractions are whole numbers of parts, since the prover can follow those. With this many parts to
// a sighting, rounding moves a boundary by under a thousandth, even in the largest house.
const parts: i128 = 10_000_000_000

pub fn judge(seats: [SeatResult]) -> Verdict {
  // A fall is never announced unless some matched seat's own rate fell, or a rise unless one rose.
  claim if result is :seen_less(_) {
    any it in seats { is_lower(it.tally, it.before) }
  }

  claim if result is :seen_more(_) {
    any it in seats { is_lower(it.before, it.tally) }
  }

  spec none_before = every it in seats { it.before.returned == 0 }
  spec none_after = every it in seats { it.tally.returned == 0 }
  claim (result is :unreported | :unreported_before) == none_before
  claim (result is :unreported | :unreported_after) == none_after

  spec both = in_both(seats)
  spec has_enough =
    both.sum(it => it.before.returned) >= 20 and both.sum(it => it.tally.returned) >= 20
  spec has_sighting = any it in seats { it.before.spotted > 0 or it.tally.spotted > 0 }
  claim (result is :too_few) == not (none_before or none_after or has_enough)
  claim (result is :never_seen) == (has_enough and not has_sighting)

  has_before = seats.any(it => it.before.returned > 0)
  has_after = seats.any(it => it.tally.returned > 0)
  if not has_before {
    return if has_after { :unreported_before } else { :unreported }
  }

  if not has_after { return :unreported_after }

  matched = seats.filter(it => it.before.returned > 0 and it.tally.returned > 0)
  fewest = min(matched.sum(it => it.before.returned), matched.sum(it => it.tally.returned))
  if fewest < enough_forms { return :too_few }
  if seats.all(it => it.before.spotted == 0 and it.tally.spotted == 0) { return :never_seen }
  weigh(matched)
}

// Both have forms, and `one` has the lower rate of sightings.
spec fn is_lower(one: Tally, other: Tally) -> Bool {
  one.returned > 0
    and other.returned > 0
    and one.spotted * other.returned < other.spotted * one.returned
}

spec fn in_both(seats: [SeatResult]) -> [SeatResult] {
  seats.filter(it => it.before.returned > 0 and it.tally.returned > 0)
}

// Seats that reported just once can't make a fall or a rise, stop one or change its figures.
pub proof fn only_matched_seats_count(seats: [SeatResult], others: [SeatResult]) {
  require identical(in_both(seats), in_both(others))
  claim if judge(seats) is :seen_less(_) | :seen_more(_) { judge(others) == judge(seats) }
}

fn weigh(matched: [SeatResult]) -> Verdict {
  claim result is :seen_less(_) | :seen_more(_) | :unclear(_)
  claim if result is :seen_less(_) {
    any it in matched { is_lower(it.tally, it.before) }
  }

  claim if result is :seen_more(_) {
    any it in matched { is_lower(it.before, it.tally) }
  }

  excess = matched.sum(it => excess_at(it.before, it.tally))
  variance = matched.sum(it => variance_at(it.before, it.tally))
  after = total(matched.map(it => it.tally))
  expected = Int((parts * after.spotted - excess + parts / 2) / parts)
  evidence = Evidence { after, expected }
  if is_beyond_chance(-excess, variance) { return :seen_less(evidence) }
  if is_beyond_chance(excess, variance) { return :seen_more(evidence) }
  :unclear(evidence)
}

// How many more sightings a matched seat had after than if nothing had changed, in parts. This
// rounds toward 0, so it never has another sign than the change in the seat's own rate.
fn excess_at(before: Tally, after: Tally) -> i128 {
  claim if result < 0 { is_lower(after, before) }
  claim if result > 0 { is_lower(before, after) }

  (forms, sightings) =
    (i128(before.returned) + after.returned, i128(before.spotted) + after.spotted)
  parts * (forms * after.spotted - sightings * after.returned) / forms
}

// The variance of that number if nothing had changed, in parts.
fn variance_at(before: Tally, after: Tally) -> i128 {
  (forms, sightings) =
    (i128(before.returned) + after.returned, i128(before.spotted) + after.spotted)
  parts * before.returned * after.returned * sightings * (forms - sightings)
    / (forms * forms * (forms - 1))
}

// Whether `gap` is more than ½ + 2√variance. Both are in parts.
fn is_beyond_chance(gap: i128, variance: i128) -> Bool {
  beyond = gap - parts / 2
  beyond > 0 and beyond * beyond > 4 * variance * parts
}

// Whether the change between two lightings had an effect, or what differs may be chance. Each seat
// is only compared with itself, so it makes no difference which seats happened to be sold.
import ../share/tally { Tally, total }
import ./sightings { SeatResult }

// `after` has the forms under the later lighting from the matched seats, which are those that
// reported under both. Had nothing changed, about `expected` of them would have spotted someone.
pub data Evidence { after: Tally, expected: Int }

pub type Verdict =
  | unreported
  | unreported_before
  | unreported_after
  | too_few
  | never_seen
  | seen_less(Evidence)
  | seen_more(Evidence)
  | unclear(Evidence)

const enough_forms = 20

// Fractions are whole numbers of parts, since the prover can follow those. With this many parts to
// a sighting, rounding moves a boundary by under a thousandth, even in the largest house.
const parts: i128 = 10_000_000_000

pub fn judge(seats: [SeatResult]) -> Verdict {
  (before, after) = (total(seats.map(it => it.before)), total(seats.map(it => it.tally)))
  if before.returned == 0 {
    return if after.returned == 0 { :unreported } else { :unreported_before }
  }

  if after.returned == 0 { return :unreported_after }

  matched = seats.filter(it => it.before.returned > 0 and it.tally.returned > 0)
  (was, is_now) = (total(matched.map(it => it.before)), total(matched.map(it => it.tally)))
  if min(was.returned, is_now.returned) < enough_forms { return :too_few }
  if before.spotted == 0 and after.spotted == 0 { return :never_seen }

  excess = matched.sum(it => excess_at(it.before, it.tally))
  variance = matched.sum(it => variance_at(it.before, it.tally))
  expected = Int((parts * is_now.spotted - excess + parts / 2) / parts)
  evidence = Evidence { after: is_now, expected }
  if is_beyond_chance(-excess, variance) { return :seen_less(evidence) }
  if is_beyond_chance(excess, variance) { return :seen_more(evidence) }
  :unclear(evidence)
}

// How many more sightings a matched seat had after than if nothing had changed, in parts. This
// rounds toward 0, so it never has another sign than the change in the seat's own rate.
fn excess_at(before: Tally, after: Tally) -> i128 {
  (forms, sightings) =
    (i128(before.returned) + after.returned, i128(before.spotted) + after.spotted)
  parts * (forms * after.spotted - sightings * after.returned) / forms
}

// The variance of that number if nothing had changed, in parts.
fn variance_at(before: Tally, after: Tally) -> i128 {
  (forms, sightings) =
    (i128(before.returned) + after.returned, i128(before.spotted) + after.spotted)
  parts * before.returned * after.returned * sightings * (forms - sightings)
    / (forms * forms * (forms - 1))
}

// Whether `gap` is more than ½ + 2√variance. Both are in parts.
fn is_beyond_chance(gap: i128, variance: i128) -> Bool {
  beyond = gap - parts / 2
  beyond > 0 and beyond * beyond > 4 * variance * parts
}

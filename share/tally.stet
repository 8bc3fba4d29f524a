// How many forms came back, and how many of them spotted someone.

pub data Tally { returned: Size = 0, spotted: Size = 0 } where spotted <= returned

pub fn Tally.plus(self, other: Tally) -> Tally {
  Tally { returned: @returned + other.returned, spotted: @spotted + other.spotted }
}

pub fn total(tallies: [Tally]) -> Tally {
  var sum = Tally {}
  for tally in tallies { sum = sum.plus(tally) }
  sum
}

// The rate of sightings, to the nearest percent, except that it's never rounded to 0 or 100.
pub fn Tally.percent(self) -> Int? {
  // With no forms there's no rate, and otherwise it's within a point of the exact one.
  claim (result is none) == (@returned == 0)
  claim if result is some(rate) {
    (rate - 1) * @returned < 100 * @spotted < (rate + 1) * @returned
  }

  // A sighting is never hidden by rounding, and nor is a form that saw nobody.
  claim (result == 0) == (@returned > 0 and @spotted == 0)
  claim (result == 100) == (@returned > 0 and @spotted == @returned)

  if @returned == 0 { return none }
  if @spotted == 0 { return 0 }
  if @spotted == @returned { return 100 }
  nearest = (200 * @spotted + @returned) / (2 * @returned)
  nearest.clamp(1, 99)
}

// What a lighting change did to one seat's rate of sightings.
pub type Shift =
  | seen_less
  | seen_more
  | seen_as_often
  | never_seen
  | unreported_since
  | unreported_before
  | unreported

pub fn shift(before: Tally, after: Tally) -> Shift {
  spec has_both = before.returned > 0 and after.returned > 0
  spec rise = after.spotted * before.returned - before.spotted * after.returned
  claim (result is :seen_less) == (has_both and rise < 0)
  claim (result is :seen_more) == (has_both and rise > 0)

  // Silence never passes for good news.
  claim (result is :unreported_since | :unreported) == (after.returned == 0)
  claim (result is :unreported_before | :unreported) == (before.returned == 0)
  claim (result is :never_seen) == (has_both and before.spotted == 0 and after.spotted == 0)

  if after.returned == 0 {
    return if before.returned == 0 { :unreported } else { :unreported_since }
  }

  if before.returned == 0 { return :unreported_before }
  if before.spotted == 0 and after.spotted == 0 { return :never_seen }

  // This compares the exact rates, which may round to the same percent.
  (was, is_now) = (before.spotted * after.returned, after.spotted * before.returned)
  if is_now < was { :seen_less } else if is_now > was { :seen_more } else { :seen_as_often }
}

fn of(spotted: Size, returned: Size) -> Tally { Tally { returned, spotted } }

expect [of(0, 0), of(0, 4), of(1, 3), of(2, 3), of(1, 8)].map(tally => tally.percent())
  == [none, 0, 33, 67, 13]

expect of(1, 1_000).percent() == 1 and of(999, 1_000).percent() == 99
expect total([of(1, 1), of(0, 3), of(0, 0)]) == of(1, 4)

// More sightings can still be a lower rate.
expect shift(of(1, 2), of(2, 9)) is :seen_less
expect shift(of(1, 2), of(2, 4)) is :seen_as_often
expect shift(of(0, 2), of(0, 1)) is :never_seen
expect shift(of(2, 2), of(0, 0)) is :unreported_since
expect shift(of(0, 0), of(0, 3)) is :unreported_before
expect shift(of(0, 0), of(0, 0)) is :unreported

// How a verdict is worded, the same way in a comparison and on the overview.
import ../../share/tally { Tally }
import ../../src/verdict { Evidence, Verdict }
import ./rates { rate_text }

pub fn headline(verdict: Verdict) -> Str {
  match verdict {
    :unreported => "No forms have come back, before or after"
    :unreported_before => "No forms came back under the earlier lighting"
    :unreported_after => "No forms have come back under this lighting"
    :too_few => "Too few forms to tell"
    :never_seen => "Nobody was seen, before or after"
    :seen_less(_) => "Seen less often"
    :seen_more(_) => "Seen more often"
    :unclear(_) => "No clear change"
  }
}

pub fn explanation(evidence: Evidence) -> Text {
  "Had nothing changed, about {evidence.expected} of the {evidence.after.returned} forms from seats that reported both times would have spotted someone. {evidence.after.spotted} did."
}

// These count every form, so they move with where people sat, and may go against the verdict.
pub fn whole_house(before: Tally, after: Tally) -> Text? {
  if before.returned == 0 or after.returned == 0 { return none }
  "Whole house: {rate_text(before)} before, {rate_text(after)} after."
}

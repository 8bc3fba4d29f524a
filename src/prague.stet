// The theater's clock. The crew type dates and times as it shows them.
import calls
import time
import tzdata
import zone
import ../share/theater { time_zone }

fn theater_zone() -> zone.Zone { tzdata.load(time_zone) else panic("tzdata has Prague") }

// In the hour that comes twice each autumn, this gives the first.
pub fn moment_at(date: time.Date, clock: time.TimeOfDay) -> Moment {
  if not (2000 <= date.year <= 2200) { fail calls.invalid("Check the year.", field: "date") }
  match theater_zone().to_moment(zone.LocalTime { date, time: clock }) {
    :unique(moment) | :ambiguous(moment, _) => moment
    :skipped(_, _) => fail calls.invalid("The clocks skip that time in Prague.", field: "clock")
  }
}

pub fn date_at(moment: Moment) -> time.Date { theater_zone().to_local(moment).date }

pub fn describe(moment: Moment) -> Text { theater_zone().format("%H:%M on %-d %B %Y", moment) }

// For a message that's read in several languages.
pub fn in_digits(moment: Moment) -> Text { theater_zone().format("%H:%M (%-d. %-m. %Y)", moment) }

fn in_utc(date: Str, clock: Str) -> Text {
  day = time.Date.parse(date) else panic("that's a date")
  "{moment_at(day, time.TimeOfDay.parse(clock) else panic("that's a time"))}"
}

expect in_utc("2027-03-27", "20:00").starts_with("2027-03-27T19:00")
expect in_utc("2027-03-28", "20:00").starts_with("2027-03-28T18:00")
expect in_utc("2027-10-31", "02:30").starts_with("2027-10-31T00:30")
expect in_utc("2027-03-28", "02:30") fails e and e.message == "The clocks skip that time in Prague."
expect in_utc(each("0027-03-01", "9999-12-31"), "20:00") fails e and e.message == "Check the year."

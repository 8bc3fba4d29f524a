// Dates and times as the theater's clock shows them, wherever the reader is.
import locale
import time
import ../../share/theater { time_zone }
import ./layout { Field }

pub fn day(moment: Moment) -> Text { locale.moment_date(moment, zone: time_zone) }

// A span within one year gives the year once, at its end.
pub fn span(first: Moment, last: Moment) -> Text {
  if date_at(first).year != date_at(last).year { return "{day(first)} – {day(last)}" }
  "{locale.moment_date(first, :month_and_day, zone: time_zone)} – {day(last)}"
}

pub fn day_and_time(moment: Moment) -> Text {
  weekday = locale.moment_date(moment, :short_weekday, zone: time_zone)
  "{weekday} {day(moment)}, {locale.moment_time(moment, zone: time_zone)}"
}

pub fn date_at(moment: Moment) -> time.Date {
  locale.local_date(moment, zone: time_zone) else time.date(moment)
}

// As a time field takes it, such as 20:00.
pub fn clock_at(moment: Moment) -> Text {
  clock = time.time_of_day(moment + (locale.utc_offset(moment, zone: time_zone) else 0s))
  "{clock.hour.zero_pad(2)}:{clock.minute.zero_pad(2)}"
}

// The fields for a mutation's `date` and `clock`. They follow what's suggested until either is
// entered, and then both stay, so that midnight can't put a typed time on another day.
pub view TimeFields(date: time.Date, clock: Str) {
  var kept: (time.Date, Text)? = none
  live suggested = @kept else (date, Text(clock))

  <div class="field-pair" on.input={@kept = @suggested}>
    <Field
      label="Date"
      name="date"
      type="date"
      value="{@suggested.0}"
      required
      on.reset={@kept = none}
    />
    <Field label="Time in Prague" name="clock" type="time" value={@suggested.1} required/>
  </div>
}

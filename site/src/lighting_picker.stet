// The states that a scene's lighting has been in, to choose one from.
import ../../src/record { Period }
import ../../src/sightings { Lighting }
import ./prague_time { day, span }
import ./rates { heat, rate_text }

pub view LightingPicker(lightings: List<Lighting>, position: Int, on.pick: Text) {
  <ol class="lightings" aria-label="Lighting">
    for index, lighting in reverse lightings key lighting.period.id {
      is_in_force = index == lightings.size - 1
      <li>
        <button
          class="plain"
          aria-label={period_title(lighting.period)}
          aria-pressed={index == position}
          on.click={on.pick(if is_in_force { "" } else { lighting.period.id })}
        >
          <span class="wording">
            if is_in_force { <em>"In force now"</em> }
            <b>{period_title(lighting.period)}</b>
          </span>
          <span class="rate-chip {heat(lighting.total).name}">{rate_text(lighting.total)}</span>
          <Shows period={lighting.period}/>
        </button>
      </li>
    }
  </ol>
}

// Chooses which of the lightings before the one at `position` to compare it with.
pub view EarlierPicker(lightings: List<Lighting>, position: Int, earlier: Int, on.pick: Text) {
  live periods = lightings[..position].map(lighting => lighting.period)
  live titles = @periods.map(period => period_title(period))

  <label class="compare-with">
    "Compare with"
    <select value={lightings[earlier].period.id} on.change={on.pick(value)}>
      for index, period in reverse @periods {
        title = @titles[index]
        is_shared = @titles.count(other => other == title) > 1
        <option value={period.id}>
          {if is_shared { "{title} ({dates_text(period)})" } else { title }}
        </option>
      }
    </select>
  </label>
}

pub fn period_title(period: Period) -> Text {
  if period.changes.is_empty() { return "Original lighting" }
  period.changes.map(change => change.summary).join(" + ")
}

pub view Shows(period: Period) {
  <small class="muted">
    if period.shows.size > 0 { "{period.shows.size.with_noun("show", "shows")}, " }
    <span class="dates">{dates_text(period)}</span>
  </small>
}

fn dates_text(period: Period) -> Text {
  match period.shows {
    [] => "No shows yet"
    [only] => day(only)
    [first, .., last] => span(first, last)
  }
}

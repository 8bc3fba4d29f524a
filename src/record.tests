import ./scene { Switch, Wording }
import ./season { busy_season, Season, seats, today }
import ./state { Scope, Sighting }

fn hour(number: Int) -> Moment { Moment.epoch() + 1h * number }

fn fish() -> Scene {
  history: List<Switch> = [Switch { at: hour(0), is_in: true }]
  Scene { id: 1, wording: Wording { title: "Fish", reminder: "" }, history }
}

fn logged(
  id: Str,
  at: Int,
  scope: Scope = :every_scene,
  is_withdrawn: Bool = false,
) -> (Text, LightingChange) {
  (
    id,
    LightingChange {
      summary: "A change",
      detail: "",
      scope,
      effective: hour(at),
      author_id: "tom",
      logged: hour(0),
      withdrawn_by: if is_withdrawn { "tom" } else { none },
    },
  )
}

fn outline(record: Record) -> List<Text> {
  record.periods.map(period => "{period.changes.map(it => it.id).join("+")}: {period.shows.size}")
}

fn shows_at(hours: [Int]) -> List<PlayedShow> {
  hours.map(at => PlayedShow { starts: hour(at), forms: [] })
}

test "changes with no show between them are one period, and a planned one is in none" {
  log = [logged("a", 15), logged("b", 16), logged("c", 35), logged("planned", 99)]
  record = Record(fish(), shows_at([10, 20, 30]), log, hour(40))
  expect outline(record) == [": 1", "a+b: 2", "c: 0"]
  expect ["original", "a", "b", "c", "planned", ""].map(id => record.position_of(id))
    == [0, 1, 1, 2, 2, 2]
}

test "another scene's change, or a withdrawn one, starts no period" {
  log = [logged("a", 15, scope: :only([2])), logged("b", 16, is_withdrawn: true)]
  expect outline(Record(fish(), shows_at([10, 20]), log, hour(40))) == [": 2"]
}

test "a period is compared with any earlier one, by its own id or by any of its changes" {
  log = [logged("a", 5), logged("b", 15), logged("c", 16), logged("d", 25), logged("e", 35)]
  record = Record(fish(), shows_at([10, 20, 30]), log, hour(40))
  expect outline(record) == ["a: 1", "b+c: 1", "d: 1", "e: 0"]

  // No show was played under the original lighting, so it can't be chosen.
  expect ["a", "b", "c", "d", "e", "original", ""].map(id => record.position_before(3, id))
    == [0, 1, 1, 2, 2, 2, 2]
  expect ["a", "b", "d"].map(id => record.position_before(1, id)) == [0, 0, 0]
  expect record.position_before(0, "a") is none
}

test "a scene that has never been played has just the lighting that's in force" {
  expect outline(Record(fish(), [], [], hour(40))) == [": 0"]
  expect outline(Record(fish(), shows_at([-5]), [logged("a", 15)], hour(40))) == ["a: 0"]
}

type Hour = Int where 1 <= it <= 12
type Answer = not_returned | not_asked | saw_nobody | spotted

fn form_with(answer: Answer) -> Form? {
  sighting = Sighting { scene_id: if answer is :spotted { 1 } else { 2 }, note: "" }
  match answer {
    :not_returned => none
    :not_asked => Form { asked: [2], sightings: [sighting] }
    :saw_nobody | :spotted => Form { asked: [1, 2], sightings: [sighting] }
  }
}

// The model knows a lighting by how many changes have taken effect. Hours are few, so ties are
// common.
test "each form is counted once, under its show's lighting" (
  answers: List<(Hour, Answer)>,
  change_hours: List<Hour>,
) {
  seat = Seat { row: 1, number: 1 }
  shows = answers.sorted_by(it => it.0).map(((at, answer)) => PlayedShow {
    starts: hour(at),
    forms: if form_with(answer) is some(form) { [(seat, form)] } else { [] },
  })

  record = Record(fish(), shows, change_hours.sorted().map(at => logged("{at}", at)), hour(12))

  var expected = List<(Int, Int)>()
  for lighting in 0..=change_hours.size {
    under_it = answers.filter(((at, _)) => change_hours.count(change => change <= at) == lighting)
    if under_it.is_empty() and lighting < change_hours.size { continue }
    spotted = under_it.count(it => it.1 is :spotted)
    expected.push((spotted, spotted + under_it.count(it => it.1 is :saw_nobody)))
  }

  found = record.periods.map(period => record.tallies(period).get(seat) else Tally {})
  expect found.map(tally => (Int(tally.spotted), Int(tally.returned))) == expected
}

// An hour stands for each of the season's days, and a change's id is its place in the season.
fn record_of(season: Season) -> Record {
  var scene = fish(), shows = List<PlayedShow>()
  for day in season.switches.sorted() { scene.set_cut(not scene.is_cut(), hour(day)) }
  for show in season.shows.filter(it => it.day <= today).sorted_by(it => it.day) {
    var forms = List<(Seat, Form)>()
    for place, answer in show.answers {
      sightings = season.ticks(show.day, answer else continue)
      forms.push((seats[place], Form { asked: season.asked_on(show.day), sightings }))
    }

    shows.push(PlayedShow { starts: hour(show.day), forms })
  }

  log = List.filled_by(season.changes.size, index => {
    change = season.changes[index]
    logged("{index}", change.day, scope: change.scope(), is_withdrawn: change.is_withdrawn)
  })

  Record(scene, shows, log.sorted_by(((_, change)) => change.effective), hour(today))
}

test "a record agrees with the model, with several seats, cuts and every kind of change" (
  season: Season,
) {
  compare_with_model(season)
}

test "a busy season's record agrees with the model" { compare_with_model(busy_season()) }

fn compare_with_model(season: Season) {
  (record, expected) = (record_of(season), season.expected())
  expect record.periods.size == expected.size
  for position, period in record.periods {
    tallies = record.tallies(period)
    expect seats.map(seat => tallies.get(seat) else Tally {}) == expected[position].tallies
    expect period.shows == expected[position].days.map(hour)
    expect record.notes_in(period).map(note => note.text) == expected[position].notes
    expect record.position_of(period.id) == position
    expect record.position_before(position, "original") == season.compared_with(position, none)
    for index, change in season.changes {
      expect record.position_before(position, "{index}") == season.compared_with(position, change)
    }
  }

  for index, change in season.changes {
    expect record.position_of("{index}") == season.position_after(change)
  }
}

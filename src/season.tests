// A plain model of what the reports should say about one scene, Faust's fish. It calls none of the
// code that it's compared with, and knows a lighting by how many changes have taken effect.
import ../share/seating { Seat }
import ../share/tally { Tally }
import ./state { Scope, Sighting }

// Days are few, so ties are common. The reports are asked for once the tenth day's show is over, so
// some shows and changes are still to come.
pub const today = 10
pub type Day = Int where 1 <= it <= 12
pub type PastDay = Int where 1 <= it <= today

// The fish is scene 1 of each production, and scene 2 is never cut.
pub type Scenes = neither | fish | other | both
pub type Answer = Scenes?

pub const seats = [
  Seat { row: 1, number: 1 },
  Seat { row: 1, number: 2 },
  Seat { row: 2, number: 1 },
]

// `answers` has the scenes in which each of `seats` saw someone, or none if it returned no form.
pub data SeasonShow { day: Day, answers: [Answer; 3] }

// A change is made at curtain-up. If it's to `neither` scene, then it's logged for every scene.
pub data SeasonChange { day: Day, scenes: Scenes, is_withdrawn: Bool }

// None of these is in order. On each day in `switches`, the fish is cut or brought back.
pub data Season { shows: List<SeasonShow>, changes: List<SeasonChange>, switches: List<PastDay> }

// A quick run draws few seasons, so this one has a little of everything. Its lightings begin on
// days 1, 3, 8 and 10, and the fish was never played under the one that began on day 5.
pub fn busy_season() -> Season {
  Season {
    shows: [
      SeasonShow { day: 8, answers: [:neither, none, :both] },
      SeasonShow { day: 1, answers: [:fish, :other, none] },
      SeasonShow { day: 2, answers: [:both, :fish, none] },
      SeasonShow { day: 3, answers: [:other, none, :fish] },
      SeasonShow { day: 4, answers: [:fish, :neither, :neither] },
      SeasonShow { day: 6, answers: [:both, :both, :both] },
      SeasonShow { day: 9, answers: [:fish, none, :other] },
      SeasonShow { day: 11, answers: [none, none, none] },
    ],
    changes: [
      SeasonChange { day: 8, scenes: :both, is_withdrawn: false },
      SeasonChange { day: 2, scenes: :other, is_withdrawn: false },
      SeasonChange { day: 3, scenes: :neither, is_withdrawn: false },
      SeasonChange { day: 4, scenes: :fish, is_withdrawn: true },
      SeasonChange { day: 12, scenes: :fish, is_withdrawn: false },
      SeasonChange { day: 10, scenes: :fish, is_withdrawn: false },
      SeasonChange { day: 5, scenes: :fish, is_withdrawn: false },
    ],
    switches: [7, 6],
  }
}

fn Scenes.ids(self) -> List<Int> {
  match self {
    :neither => []
    :fish => [1]
    :other => [2]
    :both => [2, 1]
  }
}

pub fn SeasonChange.scope(self) -> Scope {
  if @scenes is :neither { :every_scene } else { :only(@scenes.ids()) }
}

pub fn Season.asked_on(self, day: Int) -> List<Int> {
  if @switches.count(switch => switch <= day) % 2 == 0 { [1, 2] } else { [2] }
}

pub fn Season.ticks(self, day: Int, seen: Scenes) -> List<Sighting> {
  seen.ids()
    .filter(id => @asked_on(day).has(id))
    .map(id => Sighting { scene_id: id, note: "scene {id}, day {day}" })
}

// ## What the reports should say

fn SeasonChange.relights_fish(self) -> Bool { @scenes is not :other and not @is_withdrawn }

fn Season.lighting_on(self, day: Int) -> Int {
  @changes.count(change => change.relights_fish() and change.day <= day)
}

fn Season.shows_under(self, lighting: Int) -> List<SeasonShow> {
  @shows
    .filter(show => show.day <= today and @asked_on(show.day).has(1))
    .filter(show => @lighting_on(show.day) == lighting)
    .sorted_by(show => show.day)
}

// Those that the fish was played under, and the one that's in force.
fn Season.lightings(self) -> List<Int> {
  List
    .filled_by(@changes.size + 1, lighting => Int(lighting))
    .filter(lighting => lighting == @lighting_on(today) or not @shows_under(lighting).is_empty())
}

// `tallies` has one for each of `seats`, and `notes` has the latest first.
pub data Expected { days: List<Int>, tallies: List<Tally>, notes: List<Text> }

// There's one for each lighting, oldest first.
pub fn Season.expected(self) -> List<Expected> {
  @lightings().map(lighting => {
    shows = @shows_under(lighting)
    Expected {
      days: shows.map(show => Int(show.day)),
      tallies: List.filled_by(seats.size, place => Tally {
        returned: shows.count(show => show.answers[place] is not none),
        spotted: shows.count(show => show.answers[place] is some(:fish | :both)),
      }),
      notes: shows.reversed().flat_map(show => {
        show.answers.filter(it => it is some(:fish | :both)).map(_ => "scene 1, day {show.day}")
      }),
    }
  })
}

// A change is judged by the first lighting that had it. Any other leads to the one that's in force.
pub fn Season.position_after(self, change: SeasonChange) -> Int {
  lightings = @lightings()
  first = lightings.find_where(lighting => lighting >= @lighting_on(change.day))
  if change.relights_fish() and first is some(position) { position } else { lightings.size - 1 }
}

// What the lighting at `position` is compared with, if the address names that change, or else the
// original lighting. The one just before stands in for any that's unknown, withdrawn or not
// earlier.
pub fn Season.compared_with(self, position: Int, change: SeasonChange?) -> Int? {
  if position == 0 { return none }
  earlier = @lightings()[..position]
  named = match change {
    none => earlier.find(0)
    some(it) if it.relights_fish() =>
      earlier.find_where(lighting => lighting >= @lighting_on(it.day))
    else => none
  }

  named else position - 1
}

expect busy_season().expected().map(it => it.days) == [[1, 2], [3, 4], [8, 9], []]
expect busy_season().changes.map(it => busy_season().position_after(it)) == [2, 3, 1, 3, 3, 3, 2]
expect busy_season().changes.map(it => busy_season().compared_with(3, it)) == [2, 2, 1, 2, 2, 2, 2]
expect [0, 1, 3].map(position => busy_season().compared_with(position, none)) == [none, 0, 0]

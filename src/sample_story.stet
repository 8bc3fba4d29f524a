// What happens in the sample production. Days count from today, so -1 is yesterday.
import ../share/seating { Seat, Seating }
import ./scene { Reminder, Title }
import ./state { Detail, Remark }

pub const house = Seating { rows: [10, 12, 12, 14, 14, 14, 12], has_aisle: true }

pub const show_days = [
  -24, -23, -22, -20, -19, -17, -16, -15, -13, -12, -10, -9, -8, -6, -5, -3, -2, -1, 1, 2,
]

// README.md gives these codes away, so that a newcomer can try the audience's page. They're for
// last night's show, in seats that have no made-up form.
pub const trial_day = -1

pub const trial_slips: List<(Seat, Text)> = [
  (Seat { row: 7, number: 1 }, "SAMPLE-0001"),
  (Seat { row: 7, number: 2 }, "SAMPLE-0002"),
  (Seat { row: 7, number: 12 }, "SAMPLE-0003"),
]

pub table SampleScene | title: Title       | reminder: Reminder                          | giveaway: Remark {
  clock               | "The clock wakes"  | "The astronomical clock's figures step out" | "A hand behind the skeleton"
  fish                | "Under the Vltava" | "Green fish circle a sinking piano"         | "Someone's shoulder, on the left"
  umbrellas           | "Umbrella waltz"   | "Six umbrellas dance by themselves"         | "Feet under the pink umbrella"
  golem               | "The Golem"        | "Clay blocks pile up into a giant"          | "An outline against the back curtain"
  flight              | "Night flight"     | "Anna floats over the rooftops"             | "The pole that holds her up"
  moon                | "Paper moon"       | "The moon folds into a boat"                | "A sleeve, just for a second"
}

pub fn SampleScene.id(self) -> Int { Int(self) + 1 }

pub table SampleChange | day: Int | scene: SampleScene | summary: Title                         | detail: Detail {
  cannon               | -14      | :fish              | "Dimmed the left UV cannon to 60%"     | "It was catching the piano carriers as they came on."
  footlights           | -11      | :umbrellas         | "Masked the footlights"                | "Black wrap along the front edge."
  backlight            | -7       | :golem             | "Added a blue backlight"               | "The director wants more depth behind the Golem."
  barn_doors           | -4       | :fish              | "Fitted barn doors to the left cannon" | "Row A could still see a shoulder."
}

// The chance that someone in this seat spots a performer on that day.
pub fn visibility(scene: SampleScene, seat: Seat, day: Int) -> F64 {
  front = 1.0 - F64(seat.row - 1) / F64(house.rows.size)
  right = F64(seat.number) / F64(house.rows[seat.row - 1])
  left = 1.0 - right
  match scene {
    :clock => 0.1 * front * front
    :fish if day < SampleChange.cannon.day => 1.5 * front * left
    :fish if day < SampleChange.barn_doors.day => 0.9 * front * front * left
    :fish => 0.5 * front * front * front * left * left
    :umbrellas if day < SampleChange.footlights.day => 0.9 * front * front
    :umbrellas => 0.08 * front
    :golem if day < SampleChange.backlight.day => 0.05
    :golem => 0.2 + 0.5 * (1.0 - front)
    :flight => 1.2 * right * right * right * front
    :moon => 0.01
  }
}

// The chance that a seat's form comes back. None comes from the far corners of the last row.
pub fn turnout(seat: Seat) -> F64 {
  if seat.row < house.rows.size {
    0.6 - 0.04 * F64(seat.row)
  } else if 3 <= seat.number <= 10 {
    0.2
  } else {
    0.0
  }
}

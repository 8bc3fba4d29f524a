// What the audience reads. site/catalogs/cs.json has it in Czech.
import messages

pub table Say             | text: Literal? {
  welcome                 | `Did you see <em>anyone</em> in the dark?`
  introduction            | `Everything that flew tonight was carried by someone in black. You weren't meant to see them, so tell us if you did.`
  code_label              | `The code on your program slip`
  open_form               | `Continue`
  reassurance             | `It takes a minute, and we don't ask who you are.`
  crew_sign_in            | `Crew sign-in`
  seat                    | `Seat`
  question                | `In which scenes did you spot someone?`
  what_counts             | `A hand, a hood or a moving shadow all count. If you saw nobody, that helps us just as much.`
  note_label(scene: Text) | `What gave them away in {scene}?`
  note_hint               | `What gave them away? (optional)`
  send(count: Int)        | `{count, plural, =0 {Send: I saw nobody} one {Send # sighting} other {Send # sightings}}`
  works_once              | `Your code works once, so you can't change your answers afterward.`
  wrong_seat              | `This isn't my seat`
  thanks(seat: Text)      | `Thank you, seat {seat}`
  how_it_helps            | `Your answers help our technicians to keep the performers hidden.`
  another_code            | `Enter another slip's code`
}

pub Say is translated

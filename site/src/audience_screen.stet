// The open page, where someone from the audience enters their code and ticks what they saw.
import icons { Icon }
import ../../src/questionnaire { Question, Questionnaire }
import ../../src/state { Sighting }
import ./layout { Field, Foyer }
import ./prague_time { day_and_time }

// The code stays out of the address, so that it isn't left in a shared device's history.
data Opened { code: Text, questionnaire: Questionnaire }

type Step = entering_code | ticking(Opened) | thanked(seat: Text, ticked: Int)

view AudienceScreen() at "/" in Foyer {
  var step = Step.entering_code

  match @step {
    :entering_code => <CodeForm on.open={@step = :ticking(value)}/>
    :ticking(opened) => <SceneTicks
      opened={opened}
      on.sent={@step = :thanked(opened.questionnaire.seat.label(), value)}
      on.back={@step = :entering_code}
    />
    :thanked(seat, ticked) => <Thanks
      seat={seat}
      ticked={ticked}
      on.another={@step = :entering_code}
    />
  }
}

view CodeForm(on.open: Opened) {
  fn open(code: Text) {
    on.open(Opened { code, questionnaire: await Server.questionnaire.open(code) })
  }

  <hgroup class="welcome">
    <h1>"Did you see " <em>"anyone"</em> " in the dark?"</h1>
    <p>
      "Everything that flew tonight was carried by someone in black. You weren't meant to see them, so tell us if you did."
    </p>
  </hgroup>
  <form class="card" data-never-store="" on.submit={await open(form)}>
    <Field
      class="slip-code"
      label="The code on your program slip"
      name="code"
      placeholder="XXXXX-XXXXX"
      required
      autocomplete="off"
      autocapitalize="characters"
      spellcheck="false"
    />
    <button class="glow">"Continue"</button>
  </form>
  <p class="footnote">
    "It takes a minute, and we don't ask who you are. " <a href="/crew">"Crew sign-in"</a>
  </p>
}

view SceneTicks(opened: Opened, on.sent: Int, on.back) {
  live asked = opened.questionnaire
  var ticks = Map<Int, Text>()

  fn send() {
    sightings = @ticks.map((scene_id, note) => Sighting { scene_id, note: note.trim() })
    await Server.questionnaire.send(opened.code, sightings)
    await on.sent(sightings.size)
  }

  <div class="ticket">
    <div><b>{@asked.title}</b><small>{day_and_time(@asked.starts)}</small></div>
    <div class="stub"><small>"Seat"</small><b>{@asked.seat.label()}</b></div>
  </div>
  <hgroup>
    <h1 tabindex="-1" autofocus>"In which scenes did you spot someone?"</h1>
    <p>
      "A hand, a hood or a moving shadow all count. If you saw nobody, that helps us just as much."
    </p>
  </hgroup>
  <form data-never-store="" on.submit={await send()}>
    <ul class="ticks">
      for question in @asked.questions { <SceneTick question={question} ticks={edit @ticks}/> }
    </ul>
    <button class="glow">
      if @ticks.size == 0 {
        "Send: I saw nobody"
      } else {
        "Send {@ticks.size.with_noun("sighting", "sightings")}"
      }
    </button>
  </form>
  <p class="footnote">
    "Your code works once, so you can't change your answers afterward. "
    <button class="link" on.click={on.back()}>"This isn't my seat"</button>
  </p>
}

// `ticks` has the note for each scene that's ticked.
view SceneTick(question: Question, edit ticks: Map<Int, Text>) {
  live id = question.scene_id
  live title = question.wording.title

  <li>
    <label>
      <input
        type="checkbox"
        aria-label={@title}
        checked={@ticks.has(@id)}
        on.change={if checked { @ticks[@id] = "" } else { _ = @ticks.swap_remove(@id) }}
      />
      <span class="wording"><b>{@title}</b><small>{question.wording.reminder}</small></span>
    </label>
    if @ticks.get(@id) is some(note) {
      <input
        aria-label="What gave them away in {@title}?"
        placeholder="What gave them away? (optional)"
        maxlength="200"
        autocomplete="off"
        value={note}
        on.input={@ticks[@id] = value}
      />
    }
  </li>
}

view Thanks(seat: Str, ticked: Int, on.another) {
  <div class="welcome stack">
    <Icon name={icons.sparkles}/>
    <h1 tabindex="-1" autofocus>"Thank you, seat {seat}"</h1>
    <p>
      if ticked == 0 {
        "You saw nobody, which is just what our performers hoped to hear."
      } else {
        "You spotted someone in {ticked.with_noun("scene", "scenes")}. That tells our technicians where to look."
      }
    </p>
    <button on.click={on.another()}>"Enter another slip's code"</button>
  </div>
}

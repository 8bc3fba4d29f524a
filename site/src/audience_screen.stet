// The open page, where someone from the audience enters their code and ticks what they saw.
import icons { Icon }
import notices
import router
import ../../src/questionnaire { Question, Questionnaire }
import ../../src/state { Sighting }
import ./audience_words { say, say_parts }
import ./layout { Field, Foyer }
import ./prague_time { day_and_time }

// The code stays out of the address, so that it isn't left in a shared device's history.
data Opened { code: Text, questionnaire: Questionnaire }

type Step = entering_code | ticking(Opened) | thanked(seat: Text)

view AudienceScreen() at "/" in Foyer {
  var step = Step.entering_code

  // Stet's notices name no seat and outlast their form, so they'd pass for the next code's.
  fn start_afresh(take next: Step) {
    for notice in notices.all { notice.choose(:dismiss) }
    @step = next
  }

  // After a reload, Stet may be late in saying that the last page's form wasn't saved.
  task drop_news_of_last_page {
    run while @step is not :entering_code
    restart on notices.all

    for notice in notices.all {
      if notice.kind is :unsaved_work and notice.quote.is_empty() { notice.choose(:dismiss) }
    }
  }

  match @step {
    :entering_code => <CodeForm on.open={start_afresh(:ticking(value))}/>
    :ticking(opened) => <SceneTicks
      opened={opened}
      on.sent={@step = :thanked(opened.questionnaire.seat.label())}
      on.back={start_afresh(:entering_code)}
    />
    :thanked(seat) => <Thanks seat={seat} on.another={start_afresh(:entering_code)}/>
  }
}

view CodeForm(on.open: Opened) {
  fn open(code: Text) {
    on.open(Opened { code, questionnaire: await Server.questionnaire.open(code) })
  }

  <hgroup class="welcome">
    <h1>
      for index, part in say_parts(:welcome) key index {
        if part.tag == "em" { <em>{part.text}</em> } else { {part.text} }
      }
    </h1>
    <p>{say(:introduction)}</p>
  </hgroup>
  <form class="card" data-never-store="" on.submit={await open(form)}>
    <Field
      class="slip-code"
      label={say(:code_label)}
      name="code"
      placeholder="XXXXX-XXXXX"
      required
      autocomplete="off"
      autocapitalize="characters"
      spellcheck="false"
    />
    <button class="glow">{say(:open_form)}</button>
  </form>
  <p class="footnote">{say(:reassurance)}</p>
  <p class="footnote links">
    <a href="?lang=en-GB" lang="en">"English"</a>
    <a href="?lang=cs" lang="cs">"Česky"</a>
    <a href="/crew">{say(:crew_sign_in)}</a>
  </p>
}

view SceneTicks(opened: Opened, on.sent, on.back) {
  live asked = opened.questionnaire
  var ticks = Map<Int, Text>()

  // This is shown here so that it goes with the form. Stet would carry it over to the next screen.
  var failure: Text? = none

  // The form can't be left until its send has ended, so the answer has no other screen to land on.
  live is_sending = not Server.questionnaire.send.pending.is_empty()
  live leaving = router.hold_before_leaving(@is_sending, question: "")

  task stay {
    run while @leaving.is_held

    @leaving.cancel()
  }

  fn send() {
    @failure = none
    sightings = @ticks.map((scene_id, note) => Sighting { scene_id, note: note.trim() })
    await Server.questionnaire.send(opened.code, sightings) catch e {
      @failure = e.message
      Window.scroll_into_view("failure")
      return
    }

    await on.sent()
  }

  <div class="ticket">
    <div><b>{@asked.title}</b><small>{day_and_time(@asked.starts)}</small></div>
    <div class="stub"><small>{say(:seat)}</small><b>{@asked.seat.label()}</b></div>
  </div>
  <hgroup>
    <h1 tabindex="-1" autofocus>{say(:question)}</h1>
    <p>{say(:what_counts)}</p>
  </hgroup>
  <form data-never-store="" on.submit={await send()}>
    // A form can't be taken back, so Enter in a field mustn't send it, even with Shift held.
    <ul class="ticks" on.keydown={if event.key == "Enter" { event.prevent_default() }}>
      for question in @asked.questions { <SceneTick question={question} ticks={edit @ticks}/> }
    </ul>
    <button class="glow">{say(:send(@ticks.size))}</button>
    if @failure is some(message) {
      <p id="failure" class="form-error" role="alert">{message}</p>
    }
  </form>
  <p class="footnote">
    "{say(:works_once)} "
    <button class="link" disabled={@is_sending} on.click={on.back()}>{say(:wrong_seat)}</button>
  </p>
}

// `ticks` has the note for each scene that's ticked.
view SceneTick(question: Question, edit ticks: Map<Int, Text>) {
  live id = question.scene_id
  live title = question.wording.title

  <li>
    <label>
      <input
        type="checkbox"
        aria-label={@title}
        checked={@ticks.has(@id)}
        on.change={if checked { @ticks[@id] = "" } else { _ = @ticks.swap_remove(@id) }}
      />
      <span class="wording"><b>{@title}</b><small>{question.wording.reminder}</small></span>
    </label>
    if @ticks.get(@id) is some(note) {
      <input
        aria-label={say(:note_label(@title))}
        placeholder={say(:note_hint)}
        maxlength="200"
        autocomplete="off"
        enterkeyhint="done"
        value={note}
        on.input={@ticks[@id] = value}
      />
    }
  </li>
}

// The next visitor may be handed this screen, so it isn't told what was ticked.
view Thanks(seat: Str, on.another) {
  <div class="welcome stack">
    <Icon name={icons.sparkles}/>
    <h1 tabindex="-1" autofocus>{say(:thanks(seat))}</h1>
    <p>{say(:how_it_helps)}</p>
    <button on.click={on.another()}>{say(:another_code)}</button>
  </div>
}

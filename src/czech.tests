// What the audience's page says in Czech when things go wrong.
import test_tabs { BrowserTab, css, open_tab }
import server/scenarios { wait }
import ./account { manager }
import ./main { play }
import ./questionnaire { cause, ended_show, OutageSeconds, report, Trouble }
import ./shows { latest, slip_at }

with scenarios

// Each language gets a browser of its own, with that code typed in.
fn visitor(language: Str, code: Str) -> BrowserTab {
  tab = open_tab("/?lang={language}", browser: language)
  tab.type(css(".slip-code"), code)
  tab
}

// That's Continue, or else Send.
fn press(tab: BrowserTab) { tab.click(css("button.glow")) }

const waiting = "Čekáme na server. Nechte prosím tuto stránku otevřenou."

test "a visitor whose replies are lost for 40 seconds is warned and thanked in Czech"
    with test_tabs {
  play(() => {
    tab = visitor("cs", slip_at(ended_show().1, "A1"))
    press(tab)
    cause(tab, :no_replies, 40s)
    press(tab)
    wait(6s)
    expect tab.is_visible(waiting) and tab.is_visible("Zavřít")
    wait(30s)
    expect tab.is_visible(
      "Server neodpovídá, takže se vaše změna možná neuložila. Stránka to bude dál zjišťovat."
    )
    wait(4s)
    tab.set_network(:ok)
    wait(30s)
    expect tab.is_visible("Děkujeme, sedadlo A1")
    expect tab.is_visible("Změna, kterou stránka ověřovala, se nakonec uložila.")
  })
}

test "a send that never arrives, and a code that can't be checked, are explained in Czech"
    with test_tabs {
  play(() => {
    tab = visitor("cs", slip_at(ended_show().1, "A1"))
    for button in ["Pokračovat", "Odeslat: nikdo nebyl vidět"] {
      tab.set_network(:offline)
      tab.click(button)
      wait(40s)
      expect tab.is_visible("Server není dostupný. Zkuste to prosím znovu.")
      tab.set_network(:ok)
      tab.click(button)
    }

    expect tab.is_visible("Děkujeme, sedadlo A1")
  })
}

test "the warnings follow a switch of language, in either direction" with test_tabs {
  play(() => {
    (start, link, warning) = each(
      ("en-GB", "Česky", waiting),
      ("cs", "English", "Waiting for the server. Please keep this page open."),
    )
    tab = visitor(start, slip_at(ended_show().1, "A1"))
    tab.click(link)
    press(tab)
    tab.set_network(:offline)
    press(tab)
    wait(6s)
    expect tab.is_visible(warning)
  })
}

// ## Whatever happens

// Names, the few words that both languages have, and those of `screen`'s own notation.
const same_in_both =
  "seen from your seat faust fish clock moon english česky a i to server at lang on disabled"

fn words_of(tab: BrowserTab) -> List<Text> {
  var text = tab.screen().lower_ascii()
  for sign in "[]<>:,.!?/=\"“”„()".chars { text = text.replace("{sign}", " ") }
  text.words().list().filter(word => word[0] is 'a'..='z').map(word => Text(word))
}

type Mishap = nothing | code_is_used | show_is_canceled
type Reaction = waits | presses_again | ticks_and_presses | types | reloads

// The same things happen to two visitors, so the English page says which words to look for.
test "the Czech page has no word of the English one, whatever goes wrong" (
  is_sending: Bool,
  trouble: Trouble,
  seconds: OutageSeconds,
  mishap: Mishap,
  reaction: Reaction,
) with test_tabs {
  set_time_limit(2m)
  play(() => {
    (faust, show) = ended_show()
    tabs = [visitor("en-GB", slip_at(show, "A1")), visitor("cs", slip_at(show, "A2"))]
    if is_sending {
      for tab in tabs {
        press(tab)
        tab.click("Fish")
      }
    }

    match mishap {
      :nothing => {}
      :code_is_used => for seat in ["A1", "A2"] { report(show, seat, []) }
      :show_is_canceled => manager().send(Server.shows.cancel(latest(manager(), faust)))
    }

    for tab in tabs {
      cause(tab, trouble, 1s * seconds)
      press(tab)
    }

    watch(tabs, 1s * seconds)
    for tab in tabs {
      tab.set_network(:ok)
      react(tab, reaction)
    }

    watch(tabs, 30s)
  })
}

fn react(tab: BrowserTab, reaction: Reaction) {
  match reaction {
    :waits => {}
    :presses_again => if tab.is_visible(css("button.glow")) { press(tab) }
    :ticks_and_presses => if tab.is_visible("Moon") {
      tab.click("Moon")
      press(tab)
    }
    :types => if tab.is_visible(css("input[autocomplete]")) {
      tab.press_in(css("input[autocomplete]"), "7")
    }
    :reloads => tab.reload()
  }
}

// Compares the English tab with the Czech one every few seconds.
fn watch(tabs: [BrowserTab], time: Duration) {
  shared = same_in_both.words().list()
  for _ in 0..time.ms() / 3_000 {
    wait(3s)
    english = words_of(tabs[0]).filter(word => not shared.has(word))
    expect words_of(tabs[1]).filter(word => english.has(word)) == []
  }
}

// What the audience's page says in Czech when things go wrong.
import test_tabs { BrowserTab, css, open_tab }
import server/scenarios { wait }
import ./main { play }
import ./questionnaire { cause, ended_show }
import ./shows { slip_at }

with scenarios

// Each language gets a browser of its own, with that code typed in.
fn visitor(language: Str, code: Str) -> BrowserTab {
  tab = open_tab("/?lang={language}", browser: language)
  tab.type(css(".slip-code"), code)
  tab
}

// That's Continue, or else Send.
fn press(tab: BrowserTab) { tab.click(css("button.glow")) }

const waiting = "Čekáme na server. Nechte prosím tuto stránku otevřenou."

test "a visitor whose replies are lost for 40 seconds is warned and thanked in Czech"
    with test_tabs {
  play(() => {
    tab = visitor("cs", slip_at(ended_show().1, "A1"))
    press(tab)
    cause(tab, :no_replies, 40s)
    press(tab)
    wait(6s)
    expect tab.is_visible(waiting) and tab.is_visible("Zavřít")
    wait(30s)
    expect tab.is_visible(
      "Server neodpovídá, takže se vaše změna možná neuložila. Stránka to bude dál zjišťovat."
    )
    wait(4s)
    tab.set_network(:ok)
    wait(30s)
    expect tab.is_visible("Děkujeme, sedadlo A1")
    expect tab.is_visible("Změna, kterou stránka ověřovala, se nakonec uložila.")
  })
}

test "a send that never arrives, and a code that can't be checked, are explained in Czech"
    with test_tabs {
  play(() => {
    tab = visitor("cs", slip_at(ended_show().1, "A1"))
    for button in ["Pokračovat", "Odeslat: nikdo nebyl vidět"] {
      tab.set_network(:offline)
      tab.click(button)
      wait(40s)
      expect tab.is_visible("Server není dostupný. Zkuste to prosím znovu.")
      tab.set_network(:ok)
      tab.click(button)
    }

    expect tab.is_visible("Děkujeme, sedadlo A1")
  })
}

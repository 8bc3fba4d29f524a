{
  "site/src/audience_words.Say.welcome: Did you see <em>anyone</em> in the dark?": "Viděli jste ve tmě <em>někoho</em>?",
  "site/src/audience_words.Say.introduction: Everything that flew tonight was carried by someone in black. You weren't meant to see them, so tell us if you did.": "Všechno, co dnes létalo, nesl někdo v černém. Vidět jste ho neměli, a tak nám řekněte, jestli se to přece stalo.",
  "site/src/audience_words.Say.code_label: The code on your program slip": "Kód z lístku ve vašem programu",
  "site/src/audience_words.Say.open_form: Continue": "Pokračovat",
  "site/src/audience_words.Say.reassurance: It takes a minute, and we don't ask who you are.": "Zabere to minutu a neptáme se, kdo jste.",
  "site/src/audience_words.Say.crew_sign_in: Crew sign-in": "Přihlášení pro divadlo",
  "site/src/audience_words.Say.seat: Seat": "Sedadlo",
  "site/src/audience_words.Say.question: In which scenes did you spot someone?": "Ve kterých scénách jste někoho zahlédli?",
  "site/src/audience_words.Say.what_counts: A hand, a hood or a moving shadow all count. If you saw nobody, that helps us just as much.": "Počítá se ruka, kapuce i pohyblivý stín. Pokud jste nikoho neviděli, pomůže nám to stejně.",
  "site/src/audience_words.Say.note_label: What gave them away in {scene}?": "Co ho prozradilo ve scéně {scene}?",
  "site/src/audience_words.Say.note_hint: What gave them away? (optional)": "Co ho prozradilo? (nepovinné)",
  "site/src/audience_words.Say.send: {count, plural, =0 {Send: I saw nobody} one {Send # sighting} other {Send # sightings}}": "{count, plural, =0 {Odeslat: nikdo nebyl vidět} one {Odeslat # scénu} few {Odeslat # scény} many {Odeslat # scény} other {Odeslat # scén}}",
  "site/src/audience_words.Say.works_once: Your code works once, so you can't change your answers afterward.": "Kód platí jen jednou, takže odpovědi už potom nepůjde změnit.",
  "site/src/audience_words.Say.wrong_seat: This isn't my seat": "To není moje sedadlo",
  "site/src/audience_words.Say.thanks: Thank you, seat {seat}": "Děkujeme, sedadlo {seat}",
  "site/src/audience_words.Say.how_it_helps: Your answers help our technicians to keep the performers hidden.": "Vaše odpovědi pomohou našim technikům, aby herci zůstali skrytí.",
  "site/src/audience_words.Say.another_code: Enter another slip's code": "Zadat kód z dalšího lístku",
  "document: Seen From Your Seat": "Seen From Your Seat",
  "text: A code has ten letters and digits. Check your slip.": "Kód má deset písmen a číslic. Zkontrolujte prosím lístek.",
  "text: We don't know that code. Check it against your slip.": "Tento kód neznáme. Porovnejte ho prosím s lístkem.",
  "text: That code has already been used. Each slip works once.": "Tento kód už byl použit. Každý lístek platí jen jednou.",
  "text: Enjoy the show first! That code works from {time}.": "Nejdřív si užijte představení! Kód platí od {time}.",
  "text: This is required.": "Toto pole je povinné.",
  "text: Something went wrong.": "Něco se pokazilo.",
  "text: The server can't be reached. Please try again.": "Server není dostupný. Zkuste to prosím znovu.",
  "text: That wasn't saved, because the server can't be reached. Please try again.": "Nic se neuložilo, protože server není dostupný. Zkuste to prosím znovu.",
  "text: That didn't get through, and wasn't saved. Please try again.": "Odeslání se nezdařilo a nic se neuložilo. Zkuste to prosím znovu.",
  "text: Dismiss": "Zavřít",
  "text: Done": "Hotovo",
  "text: Reload": "Načíst znovu",
  "text: Notifications": "Oznámení",
  "text: One of those scenes wasn't played at your show.": "Jedna z těchto scén se na vašem představení nehrála.",
  "text: A scene can only be ticked once.": "Každou scénu lze zaškrtnout jen jednou.",
  "text: This isn't valid.": "Tento údaj není platný.",
  "text: Waiting for the server. Please keep this page open.": "Čekáme na server. Nechte prosím tuto stránku otevřenou.",
  "text: The server isn't answering, so your change may not have been saved. This page will keep checking.": "Server neodpovídá, takže se vaše změna možná neuložila. Stránka to bude dál zjišťovat.",
  "text: The change that this page was checking on was saved after all.": "Změna, kterou stránka ověřovala, se nakonec uložila.",
  "text: The server didn't answer. Please try again.": "Server neodpověděl. Zkuste to prosím znovu.",
  "text: The server refused that.": "Server to odmítl.",
  "text: This may or may not have been saved. Please check.": "Není jisté, zda se to uložilo. Zkontrolujte to prosím.",
  "text: Part of it may have been done, so please check.": "Část se možná provedla, proto to prosím zkontrolujte.",
  "text: {reason} An earlier try may have been saved, so please check.": "{reason} Dřívější pokus se možná uložil, proto to prosím zkontrolujte.",
  "text: Your earlier try was saved, so this one wasn't sent. Please check.": "Váš dřívější pokus se uložil, a tak se tento neodeslal. Zkontrolujte to prosím.",
  "text: Your earlier try may have been saved, so this one wasn't sent. Please check, and try again if you still need to.": "Váš dřívější pokus se možná uložil, a tak se tento neodeslal. Zkontrolujte to prosím a v případě potřeby to zkuste znovu.",
  "text: That was the same as your earlier try, so it's been saved only once.": "Bylo to stejné jako váš dřívější pokus, takže se to uložilo jen jednou.",
  "text: Your last change may not have been saved before you left. Please check.": "Vaše poslední změna se před odchodem ze stránky možná neuložila. Zkontrolujte to prosím.",
  "text: Your last change wasn't saved before you left.": "Vaše poslední změna se před odchodem ze stránky neuložila.",
  "text: That was saved, but the server's reply was lost. Please reload the page.": "Uložilo se to, ale odpověď serveru se ztratila. Načtěte prosím stránku znovu.",
  "text: That was saved, but this page couldn't be brought up to date. {reason}": "Uložilo se to, ale stránku se nepodařilo aktualizovat. {reason}",
  "text: That was saved, but this page is out of date. Please reload it.": "Uložilo se to, ale tato stránka je zastaralá. Načtěte ji prosím znovu.",
  "text: This page is out of date. Please reload it.": "Tato stránka je zastaralá. Načtěte ji prosím znovu.",
  "text: This page couldn't be brought up to date. It will keep trying.": "Stránku se nepodařilo aktualizovat. Bude to zkoušet dál.",
  "text: It will keep trying.": "Stránka to bude zkoušet dál.",
  "text: There have been too many tries. Please wait a while, and try again.": "Pokusů bylo příliš mnoho. Chvíli prosím počkejte a zkuste to znovu.",
  "text: There have been too many attempts. Try again later.": "Pokusů bylo příliš mnoho. Zkuste to později.",
  "text: A service that this site needs isn't available. Please try again.": "Služba, kterou tento web potřebuje, není dostupná. Zkuste to prosím znovu.",
  "text: This site has no room to save that. Please try again later.": "Tento web nemá místo, kam by to uložil. Zkuste to prosím později.",
  "text: You don't have enough storage left for that.": "Na to už nemáte dost místa v úložišti.",
  "text: There's nothing at this address.": "Na této adrese nic není.",
  "text: The form was busy, so it didn't take what you typed: “{text}”": "Formulář se právě odesílal, a proto nepřijal, co jste napsali: „{text}“",
  "text: The form was busy, so your last press didn't count.": "Formulář se právě odesílal, a proto se vaše poslední stisknutí nezapočítalo.",
  "text: Some of what you typed was missed while the form was busy. Please check the form before you send it.": "Část toho, co jste napsali, se během odesílání nezaznamenala. Než formulář odešlete, zkontrolujte ho prosím.",
  "text: This page has changed, and your text may not have been saved. You had typed: “{text}”": "Stránka se změnila a váš text se možná neuložil. Napsali jste: „{text}“",
  "text: This page changed before you could answer “{text}”": "Stránka se změnila dřív, než jste stihli odpovědět na „{text}“",
  "text: This page changed as it loaded, so nothing was done. Please try again.": "Stránka se během načítání změnila, takže se nic neprovedlo. Zkuste to prosím znovu.",
  "text: That changed just as you pressed it, so nothing was done. Please check it and press again.": "Změnilo se to právě ve chvíli stisknutí, takže se nic neprovedlo. Zkontrolujte to prosím a stiskněte znovu.",
  "text: What you had typed here has been put back.": "To, co jste sem napsali, jsme obnovili.",
  "text: This page did not load fully.": "Stránka se nenačetla celá.",
  "text: (what you haven't saved will be lost)": "(co jste neuložili, se ztratí)",
  "text: Part of this form may not have loaded. Continue anyway?": "Část formuláře se možná nenačetla. Chcete přesto pokračovat?",
  "text: This form hasn't finished loading. Please try again.": "Formulář se ještě nenačetl. Zkuste to prosím znovu.",
  "text: This browser is too old for this page, so parts of it may not work.": "Tento prohlížeč je pro tuto stránku příliš starý, takže některé její části nemusí fungovat.",
  "text: Something wasn't saved, because you were being signed in or out. Please try again.": "Něco se neuložilo, protože právě probíhalo přihlášení nebo odhlášení. Zkuste to prosím znovu.",
  "text: A change made by the previous account may or may not have been saved.": "Není jisté, zda se uložila změna provedená z předchozího účtu.",
  "text: Signing out. Please keep this page open while your changes are sent.": "Probíhá odhlášení. Nechte prosím stránku otevřenou, dokud se vaše změny neodešlou.",
  "text: You're signed out on this device. Waiting for the server.": "Na tomto zařízení jste odhlášeni. Čekáme na server.",
  "text: Please sign in.": "Přihlaste se prosím."
}

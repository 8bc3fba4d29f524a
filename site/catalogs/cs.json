{
  "site/src/audience_words.Say.welcome: Did you see <em>anyone</em> in the dark?": "Viděli jste ve tmě <em>někoho</em>?",
  "site/src/audience_words.Say.introduction: Everything that flew tonight was carried by someone in black. You weren't meant to see them, so tell us if you did.": "Všechno, co dnes létalo, nesl někdo v černém. Vidět jste ho neměli, a tak nám řekněte, jestli se to přece stalo.",
  "site/src/audience_words.Say.code_label: The code on your program slip": "Kód z lístku ve vašem programu",
  "site/src/audience_words.Say.open_form: Continue": "Pokračovat",
  "site/src/audience_words.Say.reassurance: It takes a minute, and we don't ask who you are.": "Zabere to minutu a neptáme se, kdo jste.",
  "site/src/audience_words.Say.crew_sign_in: Crew sign-in": "Přihlášení pro divadlo",
  "site/src/audience_words.Say.seat: Seat": "Sedadlo",
  "site/src/audience_words.Say.question: In which scenes did you spot someone?": "Ve kterých scénách jste někoho zahlédli?",
  "site/src/audience_words.Say.what_counts: A hand, a hood or a moving shadow all count. If you saw nobody, that helps us just as much.": "Počítá se ruka, kapuce i pohyblivý stín. Pokud jste nikoho neviděli, pomůže nám to stejně.",
  "site/src/audience_words.Say.note_label: What gave them away in {scene}?": "Co ho prozradilo ve scéně {scene}?",
  "site/src/audience_words.Say.note_hint: What gave them away? (optional)": "Co ho prozradilo? (nepovinné)",
  "site/src/audience_words.Say.send: {count, plural, =0 {Send: I saw nobody} one {Send # sighting} other {Send # sightings}}": "{count, plural, =0 {Odeslat: nikdo nebyl vidět} one {Odeslat # scénu} few {Odeslat # scény} many {Odeslat # scény} other {Odeslat # scén}}",
  "site/src/audience_words.Say.works_once: Your code works once, so you can't change your answers afterward.": "Kód platí jen jednou, takže odpovědi už potom nepůjde změnit.",
  "site/src/audience_words.Say.wrong_seat: This isn't my seat": "To není moje sedadlo",
  "site/src/audience_words.Say.thanks: Thank you, seat {seat}": "Děkujeme, sedadlo {seat}",
  "site/src/audience_words.Say.how_it_helps: Your answers help our technicians to keep the performers hidden.": "Vaše odpovědi pomohou našim technikům, aby herci zůstali skrytí.",
  "site/src/audience_words.Say.another_code: Enter another slip's code": "Zadat kód z dalšího lístku",
  "document: Seen From Your Seat": "Seen From Your Seat",
  "text: A code has ten letters and digits. Check your slip.": "Kód má deset písmen a číslic. Zkontrolujte prosím lístek.",
  "text: We don't know that code. Check it against your slip.": "Tento kód neznáme. Porovnejte ho prosím s lístkem.",
  "text: That code has already been used. Each slip works once.": "Tento kód už byl použit. Každý lístek platí jen jednou.",
  "text: Enjoy the show first! That code works from {time}.": "Nejdřív si užijte představení! Kód platí od {time}.",
  "text: This is required.": "Toto pole je povinné.",
  "text: Something went wrong.": "Něco se pokazilo.",
  "text: The server can't be reached. Please try again.": "Server není dostupný. Zkuste to prosím znovu.",
  "text: That wasn't saved, because the server can't be reached. Please try again.": "Nic se neuložilo, protože server není dostupný. Zkuste to prosím znovu.",
  "text: That didn't get through, and wasn't saved. Please try again.": "Odeslání se nezdařilo a nic se neuložilo. Zkuste to prosím znovu."
}

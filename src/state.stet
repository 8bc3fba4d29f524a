// What the server saves, and the rules that it follows. Rows are held in memory, and each change is
// synced to a log on disk before the reply is sent.
import server/members
import server/private_rows { Private }
import server/saved_state
import server/store
import ../share/seating { RowNumber, Seat, Seating, SeatNumber }
import ./codes
import ./roles
import ./roles { Action, Role }
import ./scene
import ./scene { Scene, Title }

// A form shows the message that follows each `where`.
pub type UserName = Text
  where not it.is_blank() and it.char_count() <= 100, "Enter a name of up to 100 characters."

pub type Minutes = Int where 1 <= it <= 600, "Enter a running time of 1 to 600 minutes."

// `scenes` is in running order, and includes those that are cut.
pub data Production {
  title: Title,
  minutes: Minutes,
  seating: Seating,
  scenes: List<Scene> = [],
  is_archived: Bool = false,
}

pub fn Production.has_scene(self, id: Int) -> Bool { @scenes.any(scene => scene.id == id) }

pub fn Production.has_scenes_of(self, earlier: Production) -> Bool {
  claim if result {
    every id: Int {
      if earlier.has_scene(id) { @has_scene(id) }
    }
  }

  earlier.scenes.all(scene => @has_scene(scene.id))
}

pub data Show { production_id: Text, starts: Moment, ends: Moment }

pub data ShowIndexes { production: store.Index<Text> }

pub ShowIndexes is store.Indexes<Text, Show> {
  fn add_keys(edit self, _id: Text, show: Show) { @production.add(show.production_id) }
}

// One seat at one show.
pub type SlipKey = (Text, RowNumber, SeatNumber)

pub fn slip_key(show_id: Str, seat: Seat) -> SlipKey { (show_id, seat.row, seat.number) }
pub fn seat_of(key: SlipKey) -> Seat { Seat { row: key.1, number: key.2 } }

// The unique index keeps a code from belonging to two slips.
pub data SlipIndexes { code: store.Index<[u8; 32]> }

pub SlipIndexes is store.Indexes<SlipKey, Private<Text>> {
  fn add_keys(edit self, _key: SlipKey, slip: Private<Text>) {
    @code.add_unique(codes.fingerprint(slip.read_for_index(@code)))
  }
}

pub type Remark = Text where it.char_count() <= 200, "Keep it to 200 characters."

pub data Sighting { scene_id: Int, note: Remark }

// `asked` has the scenes that were played at the form's show. It says nothing about any other.
pub data Form { asked: List<Int>, sightings: List<Sighting> }

pub type Detail = Text where it.char_count() <= 1_000, "Keep the details to 1,000 characters."

pub type Scope = every_scene | only(List<Int>)

pub fn Scope.has(self, scene_id: Int) -> Bool {
  match self {
    :every_scene => true
    :only(scene_ids) => scene_ids.has(scene_id)
  }
}

pub fn Scope.has_repeats(self) -> Bool {
  claim result
    == (self is :only(ids) and any j in 0..ids.size {
      any i in 0..j { ids[i] == ids[j] }
    })

  self is :only(scene_ids) and Set.of(scene_ids).size < scene_ids.size
}

// `effective` is when the lights were changed, which may be before or after it was `logged`.
pub data LightingChange {
  summary: Title,
  detail: Detail,
  scope: Scope,
  effective: Moment,
  author_id: Text,
  logged: Moment,
  withdrawn_by: Text? = none,
}

// The owner of every private row. access.stet says which of the crew may look inside.
pub const crew = "crew"

pub type State {
  // By user id. Show these to others, and not email addresses.
  pub names: store.Table<Text, UserName> = store.Table(),
  pub productions: store.Table<Text, Production> = store.Table(),                   // by id
  pub shows: store.Table<Text, Show, store.InMemory, ShowIndexes> = store.Table(),  // by id

  // Each slip's code.
  pub slips: store.Table<SlipKey, Private<Text>, store.InMemory, SlipIndexes> = store.Table(),

  // A form has its slip's key, so there's only room for one from each.
  pub forms: store.Table<SlipKey, Private<Form>> = store.Table(),

  // By production and id.
  pub lighting: store.Table<(Text, Text), LightingChange> = store.Table(),
}

pub State is store.Tables

pub const database = saved_state.Database<State>.new()

// Users sign in with an email address that they've shown is theirs. Their session is in a cookie.
pub const store_options: saved_state.Options = saved_state.Options {
  members: members.Options {
    token_transport: :cookie,
    names: :confirmed_emails,
    // So that a stage manager who leaves can be removed by another.
    top_role: Role.stage_manager.rank(),
  },
}

pub State is saved_state.Stored {
  keeps_members = true
  keeps_jobs = true
  staff_role = Role.stage_manager.rank()  // The lowest rank for an export that takes `Staff`.

  // This runs after every change, whichever mutation made it. If a rule is broken, nothing is
  // saved.
  fn rules(before: State, after: State, edit tx: saved_state.Tx) {
    State { names, productions, shows, slips, forms, lighting } = after
    is_manager = may(tx, :manage)

    // The lighting log shows its authors' names as they are now.
    manager_names = names.all_changes(before.names, (_, _, _) => is_manager)
    kept_names =
      tx.keeps_rule("only a stage manager sets, changes or removes a name", manager_names)
    proved require kept_names

    manager_sets_up = productions.all_changes(before.productions, (_, _, _) => is_manager)
      and shows.all_changes(before.shows, (_, _, _) => is_manager)
      and slips.all_changes(before.slips, (_, _, _) => is_manager)
    kept_set_up =
      tx.keeps_rule("only a stage manager sets up productions and shows", manager_sets_up)
    proved require kept_set_up

    past_stays = productions.all_changes(before.productions, (_, was, is_now) => {
      earlier = was else return true
      later = is_now else return true
      later.scenes.all(scene => scene.goes_on_from(earlier.scenes, tx.now))
    })

    kept_past = tx.keeps_rule("a scene is only put in or cut from now on", past_stays)
    proved require kept_past

    code_stays = slips.all_changes(before.slips, (key, was, is_now) => {
      was is none or (is_now is none and not shows.has(key.0))
    })

    kept_codes = tx.keeps_rule("a slip keeps its code until its show is canceled", code_stays)
    proved require kept_codes

    forms_stay = forms.all_old_rows(before.forms, _ => false)
    kept_forms = tx.keeps_rule("a returned form is never changed or removed", forms_stay)
    proved require kept_forms

    is_after_show = forms.all_changes(before.forms, (key, _, _) => after.may_have_form(key, tx.now))
    kept_timing = tx.keeps_rule("a form needs a slip, for a show that has ended", is_after_show)
    proved require kept_timing

    asks_about_show = forms.all_changes(before.forms, (key, _, is_now) => {
      is_now is some(form) and form.owner == crew and after.fits_its_show(key, opened(form))
    })

    kept_questions = tx.keeps_rule(
      "a form asks about the scenes of its show, and ticks only those, once each",
      asks_about_show,
    )
    proved require kept_questions

    show_stays = shows.all_changes(
      before.shows,
      (id, was, _) => was is none or before.forms.count_under(id) == 0,
    )
    kept_shows = tx.keeps_rule("a show isn't moved or canceled once a form is back", show_stays)
    proved require kept_shows

    // Its audience may have gone home with the slips, and their forms are judged by that time.
    played_stays = shows.all_changes(before.shows, (_, was, is_now) => {
      earlier = was else return true
      later = is_now else return true
      later.starts == earlier.starts or tx.now < earlier.ends
    })

    kept_curtains = tx.keeps_rule("a show keeps its curtain-up once its codes work", played_stays)
    proved require kept_curtains

    // Otherwise its codes, which have worked, would be back on its sheet.
    stays_ended = shows.all_changes(before.shows, (_, was, is_now) => {
      earlier = was else return true
      later = is_now else return true
      tx.now < earlier.starts or tx.now < earlier.ends or later.ends <= tx.now
    })

    kept_ended = tx.keeps_rule("a show that has ended stays ended", stays_ended)
    proved require kept_ended

    // This isn't an invariant, since an earlier release may have saved shows that overlap.
    takes_free_time = shows.all_changes(before.shows, (id, was, is_now) => {
      show = is_now else return true
      (was is some(earlier) and earlier.starts <= show.starts and show.ends <= earlier.ends)
        or after.show_in_the_way(id, show) is none
    })

    tx.guard_rule("a show only takes time that its production has free", takes_free_time)

    ends_on_time = shows.all_changes(before.shows, (_, _, is_now) => {
      show = is_now else return true
      production = productions.get(show.production_id) else return true
      show.ends == show.starts + 1m * production.minutes
    })

    kept_ends = tx.keeps_rule("a show is saved with its production's running time", ends_on_time)
    proved require kept_ends

    shows_follow = productions.all_changes(before.productions, (id, was, is_now) => {
      minutes = is_now?.minutes else return true
      was is none or was?.minutes == minutes or after.shows_follow(id, minutes, tx.now)
    })

    kept_later_ends = tx.keeps_rule("a new running time reaches the shows to come", shows_follow)
    proved require kept_later_ends

    is_own_entry = lighting.all_changes(before.lighting, (_, was, is_now) => {
      was is not none or (is_now?.author_id == tx.user_id and may(tx, :log_lighting))
    })

    kept_authors =
      tx.keeps_rule("a technician or a stage manager logs a change in their own name", is_own_entry)
    proved require kept_authors

    starts_fresh = lighting.all_changes(before.lighting, (_, was, is_now) => {
      was is not none
        or (is_now is some(entry) and entry.logged == tx.now and entry.withdrawn_by is none)
    })

    kept_fresh = tx.keeps_rule("a new change is logged now, and isn't withdrawn", starts_fresh)
    proved require kept_fresh

    // The log is never cleared, and every report reads it. This bounds an entry's size, along with
    // the invariant that its scenes exist and the limits on its texts.
    names_scenes_once = lighting.all_changes(before.lighting, (_, was, is_now) => {
      was is not none or is_now is not some(entry) or not entry.scope.has_repeats()
    })

    kept_size = tx.keeps_rule("a new change names each of its scenes once", names_scenes_once)
    proved require kept_size

    is_only_withdrawn = lighting.all_changes(before.lighting, (_, was, is_now) => {
      entry = was else return true
      entry.withdrawn_by is none
        and is_now == LightingChange { ..entry, withdrawn_by: tx.user_id }
        and may(tx, :log_lighting)
        and (is_manager or entry.author_id == tx.user_id)
    })

    kept_log = tx.keeps_rule(
      "a change can only be withdrawn, by its author or a stage manager",
      is_only_withdrawn,
    )
    proved require kept_log
  }

  // These keep the rows in agreement, and a new release also tests them on the rows that it finds.
  // A reference can be broken from either end, so each has a rule for both.
  fn invariants(before: State, after: State, edit checks: saved_state.Checks) {
    State { productions, shows, slips, forms, lighting, .. } = after

    is_kept = productions.all_changes(before.productions, (_, _, is_now) => is_now is not none)
    kept_productions = checks.keeps_rule("a production is never removed", is_kept)
    proved require kept_productions

    scenes_stay = productions.all_changes(before.productions, (_, was, is_now) => {
      earlier = was else return true
      later = is_now else return true
      later.has_scenes_of(earlier)
    })

    kept_scenes = checks.keeps_rule("a scene is never removed", scenes_stay)
    proved require kept_scenes

    ids_differ = productions.all_changes(before.productions, (_, was, is_now) => {
      later = is_now else return true

      // This rule's proof starts from any rows at all. `is_valid` rules out the second case.
      scene.ids_differ(later.scenes)
        or (was is some(earlier) and not scene.ids_differ(earlier.scenes))
    })

    kept_ids = checks.keeps_rule("no two scenes of a production have the same id", ids_differ)
    proved require kept_ids

    has_production =
      shows.all_new_values(before.shows, show => show.production_id, id => productions.has(id))
    kept_production_ids = checks.keeps_rule("a show is of a production", has_production)
    proved require kept_production_ids

    seating_stays = productions.all_changes(before.productions, (id, was, is_now) => {
      was is none or was?.seating == is_now?.seating or not after.has_shows(id)
    })

    kept_seating =
      checks.keeps_rule("the seating doesn't change while there's a show", seating_stays)
    proved require kept_seating

    is_for_a_seat =
      slips.all_changes(before.slips, (key, _, is_now) => is_now is none or after.has_seat(key))
    kept_seats = checks.keeps_rule("a slip is for a seat at a show", is_for_a_seat)
    proved require kept_seats

    no_slip_left = shows.all_changes(before.shows, (id, was, is_now) => {
      was is none or was?.production_id == is_now?.production_id or slips.count_under(id) == 0
    })

    kept_slips = checks.keeps_rule("a show that has slips stays, with its production", no_slip_left)
    proved require kept_slips

    has_slip = forms.all_changes(before.forms, (key, _, is_now) => is_now is none or slips.has(key))
      and slips.all_changes(
        before.slips,
        (key, _, is_now) => is_now is not none or not forms.has(key),
      )
    kept_form_slips = checks.keeps_rule("a form has a slip", has_slip)
    proved require kept_form_slips

    is_to_scenes = lighting.all_changes(before.lighting, (key, was, is_now) => {
      entry = is_now else return true
      was?.scope == entry.scope or after.has_scope(key.0, entry.scope)
    })

    kept_logs = checks.keeps_rule("a lighting change is to scenes of its production", is_to_scenes)
    proved require kept_logs

    proved require if before.is_valid() and checks.have_passed() { after.is_valid() }
  }
}

// What the invariants add up to, said of every row and not just of those that a change touches.
pub spec fn State.is_valid(self) -> Bool {
  scenes_fit = every id: Text {
    if @productions.row(id) is some(production) { scene.ids_differ(production.scenes) }
  }

  shows_fit = every id: Text {
    if @shows.row(id) is some(show) { @productions.has(show.production_id) }
  }

  slips_fit = every key: SlipKey {
    if @slips.has(key) { @has_seat(key) }
  }

  forms_fit = every key: SlipKey {
    if @forms.has(key) { @slips.has(key) }
  }

  log_fits = every key: (Text, Text) {
    if @lighting.row(key) is some(entry) { @has_scope(key.0, entry.scope) }
  }

  scenes_fit and shows_fit and slips_fit and forms_fit and log_fits
}

pub proof fn new_state_is_valid() { claim State {}.is_valid() }

// A visitor's change has the lowest rank, which may do nothing that the rules ask about.
fn may(tx: saved_state.Tx, action: Action) -> Bool { roles.with_rank(tx.role).may(action) }

pub fn State.has_shows(self, production_id: Str) -> Bool {
  @shows.count_by(it => it.production, production_id) > 0
}

// Another show of the same production that would be on stage at the same time.
pub fn State.show_in_the_way(self, id: Str, show: Show) -> Show? {
  for row in @shows.all_with_key(it => it.production, show.production_id) {
    other = row.value()
    if other.starts < show.ends and show.starts < other.ends and row.key() != id { return other }
  }

  none
}

fn State.shows_follow(self, production_id: Str, minutes: Minutes, now: Moment) -> Bool {
  @shows
    .all_with_key(it => it.production, production_id)
    .to_list()
    .all(((id, show)) => @follows(id, show, minutes, now))
}

// A show keeps the running time that it began with. It can have a form before it has begun only if
// the clock has gone back.
pub fn State.follows(self, id: Str, show: Show, minutes: Minutes, now: Moment) -> Bool {
  show.starts <= now or @forms.count_under(id) > 0 or show.ends == show.starts + 1m * minutes
}

pub fn State.has_seat(self, key: SlipKey) -> Bool {
  @shows.get(key.0) is some(show)
    and @productions.get(show.production_id) is some(production)
    and production.seating.has(seat_of(key))
}

pub fn State.has_scope(self, production_id: Str, scope: Scope) -> Bool {
  production = @productions.get(production_id) else return false
  match scope {
    :every_scene => true
    :only(scene_ids) => not scene_ids.is_empty() and scene_ids.all(id => production.has_scene(id))
  }
}

pub fn State.fits_its_show(self, key: SlipKey, form: Form) -> Bool {
  show = @shows.get(key.0) else return false
  scenes = (@productions.get(show.production_id) else return false).scenes
  form.asked.all(id => scenes.any(scene => scene.id == id and scene.is_played_at(show.starts)))
    and scenes.all(scene => form.asked.has(scene.id) or not scene.is_played_at(show.starts))
    and form.sightings.all(tick => form.asked.has(tick.scene_id))
    and Set.of(form.sightings.map(tick => tick.scene_id)).size == form.sightings.size
}

// Only the rules can run this, since main.stet lists who may look inside a private row.
pub fn opened(form: Private<Form>) -> Form {
  form.read(private_rows.read_as(form.owner)) else panic("its owner can read it")
}

pub fn State.may_have_form(self, key: SlipKey, now: Moment) -> Bool {
  @slips.has(key) and @shows.get(key.0) is some(show) and show.ends <= now
}

pub spec fn State.is_code_of(self, key: SlipKey, code: Text) -> Bool {
  @slips.row(key) is some(slip) and slip.read(private_rows.read_as(slip.owner)) == code
}

// Whether that slip's code is the one that was typed. Codes are compared by their fingerprints.
pub spec fn State.has_code(self, key: SlipKey, typed: Str) -> Bool {
  codes.parse(typed) is some(code)
    and @slips.row(key) is some(slip)
    and slip.read(private_rows.read_as(slip.owner)) is some(saved)
    and codes.fingerprint(saved) == codes.fingerprint(code)
}

// For the proofs of loops that add shows. Every earlier row stays, and each new slip has a seat.
pub spec fn State.only_adds_shows_to(self, earlier: State) -> Bool {
  shows_stay = every id: Text {
    identical(@shows.row(id), earlier.shows.row(id)) or earlier.shows.row(id) is none
  }

  shows_stay and every key: SlipKey {
    identical(@slips.row(key), earlier.slips.row(key))
      or (earlier.slips.row(key) is none and @has_seat(key))
  }
}

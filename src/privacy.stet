// Proves that what a form says makes no difference to what a visitor or front of house is told.
// `Private` alone doesn't show that, since any code can compare a private row with a guess. Nothing
// calls this code. main.stet imports it, so that `stet prove` proves it.
import server/backend { Now, Tx, User }
import server/private_rows { Private }
import ./productions
import ./questionnaire
import ./scenes
import ./shows
import ./state { Form, Sighting, SlipKey, State }

type Outcome<T, E> = replied(T) | refused(E)

// A refusal could give a secret away too, so it's compared like any other reply.
fn outcome<T, E>(call: fn() -> T fails E) -> Outcome<T, E> {
  :replied(call() catch failure { return :refused(failure) })
}

// The form that came back from `key` could have said this instead.
pub data Secret { key: SlipKey, form: Form }

fn with_secret(take db: State, secret: Secret) -> State {
  if db.forms.has(secret.key) { db.forms.put(secret.key, Private(state.crew, secret.form)) }
  db
}

// Whether `call` is answered in the same way whichever the form says.
fn is_kept<T, E>(secret: Secret, db: State, call: fn(State) -> T fails E) -> ProofOnly<Bool> {
  other = with_secret(copy db, secret)
  (one, another) = (outcome(() => call(db)), outcome(() => call(other)))
  proof_only(identical(one, another))
}

// ## A visitor's two calls

pub fn by_opening(secret: Secret, db: State, user: User?, now: Now, code: Text) -> ProofOnly<Bool>
    fails nothing {
  claim result

  is_kept(secret, db, rows => questionnaire.open(user, rows, now, code))
}

pub fn by_sending(
  secret: Secret,
  db: State,
  user: User?,
  edit tx: Tx,
  code: Text,
  ticks: List<Sighting>,
) -> ProofOnly<Bool> fails nothing {
  claim result

  is_kept(secret, db, rows => {
    var trial = copy rows

    // allow(lost-edit): only the reply matters here.
    questionnaire.send(user, edit trial, edit tx, code, ticks)
  })
}

// ## Front of house's queries
// The prover gets stuck on productions.list, so that's left to access.tests. Each of its rows is
// made by the same function as productions.one's.

pub fn by_production(secret: Secret, db: State, user: User, id: Text) -> ProofOnly<Bool>
    fails nothing {
  claim result

  is_kept(secret, db, rows => productions.one(user, rows, id))
}

pub fn by_scenes(secret: Secret, db: State, user: User, id: Text) -> ProofOnly<Bool> fails nothing {
  claim result

  is_kept(secret, db, rows => scenes.list(user, rows, id))
}

pub fn by_shows(secret: Secret, db: State, user: User, now: Now, id: Text) -> ProofOnly<Bool>
    fails nothing {
  claim result

  is_kept(secret, db, rows => shows.list(user, rows, now, id))
}

pub fn by_slips(secret: Secret, db: State, user: User, now: Now, id: Text) -> ProofOnly<Bool>
    fails nothing {
  claim result

  is_kept(secret, db, rows => shows.slips(user, rows, now, id))
}

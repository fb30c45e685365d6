// Proves that no query about a race depends on a secret of that race which its caller may not know.
// Nothing calls this code. A proof of secrecy changes the secret, and shows that a query gives the
// same reply or the same refusal as before.
import server/backend { Now, Tx, User }
import server/private_rows { Private }
import ./access
import ./desk
import ./entering
import ./organizing
import ./race { Race }
import ./race_day
import ./races
import ./results
import ./rules
import ./starts
import ./state { Prediction, Removal, StartChange, State, TimeChange }
import ./timekeepers
import ./timing { Passing }

// Every query that reads a race. Add a case for each new one.
pub type Query =
  | races
  | overview
  | details
  | start_list
  | my_plan
  | timekeepers
  | desk(checkpoint: Int)
  | to_come
  | history(checkpoint: Int, bib: Int)
  | starts
  | start_history
  | standings
  | runner(bib: Int)
  | outcome
  | people(member_id: Text)

// Until the start is saved, and for good if the race is called off, nobody else can tell what a
// runner has predicted.
pub fn prediction_is_sealed(
  edit db: State,
  user: User,
  now: Now,
  race_id: Text,
  query: Query,
  runner_id: Text,
  other: Prediction,
) -> ProofOnly<Bool> fails nothing {
  claim result

  // This doesn't call `phase`, or a mistake there would change the rule along with the code.
  race = db.races.get(race_id) else return proof_only(true)
  is_sealed = race.status is :on | :called_off
  if user.id == runner_id or not is_sealed { return proof_only(true) }

  before = copy db
  db.predictions.put((race_id, runner_id), Private(runner_id, other))
  replies_agree(before, db, user, now, race_id, query)
}

// Once anyone can be shown a prediction, the rules allow no change to it, and its race can't be
// moved or called off. The change may be made at any time, since a clock can be set back, and a
// change can be saved long after it was decided.
pub fn shown_is_for_good(
  edit db: State,
  tx: Tx,
  race_id: Text,
  runner_id: Text,
  new_race: Race,
  new_prediction: Prediction?,
) -> ProofOnly<Bool> fails nothing {
  claim result

  was = db.races.get(race_id) else return proof_only(true)
  shown = access.revealed_prediction(db, race_id, runner_id) catch _ { return proof_only(true) }

  before = copy db
  db.races.put(race_id, new_race)
  if new_prediction is some(prediction) {
    db.predictions.put((race_id, runner_id), Private(runner_id, prediction))
  } else {
    db.predictions.remove((race_id, runner_id))
  }

  is_allowed = rules.sealed_predictions(before, db, tx) and rules.start_is_for_good(before, db, tx)
  is_kept = new_prediction == shown
    and new_race.starts_at == was.starts_at
    and new_race.phase(tx.now).has_started()
  proof_only(is_kept or not is_allowed)
}

// Someone who may not time a race can't tell what's in its log, such as who made a change.
pub fn log_is_hidden(
  edit db: State,
  user: User,
  now: Now,
  race_id: Text,
  query: Query,
  runner_id: Text,
  change_id: Text,
  other: TimeChange,
) -> ProofOnly<Bool> fails nothing {
  claim result

  if access.may_time(db, user.id, user.role, race_id) { return proof_only(true) }

  before = copy db
  db.time_log.put((race_id, runner_id, change_id), other)
  replies_agree(before, db, user, now, race_id, query)
}

// Nor can they tell what's in its log of starts.
pub fn start_log_is_hidden(
  edit db: State,
  user: User,
  now: Now,
  race_id: Text,
  query: Query,
  change_id: Text,
  other: StartChange,
) -> ProofOnly<Bool> fails nothing {
  claim result

  if access.may_time(db, user.id, user.role, race_id) { return proof_only(true) }

  before = copy db
  db.start_log.put((race_id, change_id), other)
  replies_agree(before, db, user, now, race_id, query)
}

// Nobody else can tell why a runner was removed.
pub fn removal_is_hidden(
  edit db: State,
  user: User,
  now: Now,
  race_id: Text,
  query: Query,
  runner_id: Text,
  other: Removal,
) -> ProofOnly<Bool> fails nothing {
  claim result

  if user.id == runner_id { return proof_only(true) }

  before = copy db
  db.removals.put((race_id, runner_id), other)
  replies_agree(before, db, user, now, race_id, query)
}

fn replies_agree(
  one: State,
  other: State,
  user: User,
  now: Now,
  id: Text,
  query: Query,
) -> ProofOnly<Bool> {
  match query {
    :races => agree(one, other, db => races.list(user, db, now))
    :overview => agree(one, other, db => races.overview(user, db, now, id))
    :details => agree(one, other, db => organizing.details_of(user, db, id))
    :start_list => agree(one, other, db => entering.start_list(user, db, id))
    :my_plan => agree(one, other, db => entering.my_plan(user, db, id))
    :timekeepers => agree(one, other, db => timekeepers.list(user, db, id))
    :desk(checkpoint) => agree(one, other, db => desk.at(user, db, id, checkpoint))
    :to_come => agree(one, other, db => desk.to_come(user, db, id))
    :history(checkpoint, bib) =>
      agree(one, other, db => desk.history(user, db, Passing { race_id: id, checkpoint, bib }))
    :starts => agree(one, other, db => starts.list(user, db, id))
    :start_history => agree(one, other, db => starts.history(user, db, id))
    :standings => agree(one, other, db => results.standings(db, id))
    :runner(bib) => agree(one, other, db => results.runner(db, id, bib))
    :outcome => agree(one, other, db => race_day.outcome(user, db, id))

    // The list of people reads the accounts through a port, so this is just its part about races.
    :people(member_id) => agree(
      one,
      other,
      db => access.crewed_race(db, access.unfinished_races(db, user.id), member_id),
    )
  }
}

type Outcome<T, E> = replied(T) | refused(E)

fn agree<T, E>(one: State, other: State, ask: fn(State) -> T fails E) -> ProofOnly<Bool> {
  (first, second) = (outcome_of(() => ask(one)), outcome_of(() => ask(other)))
  proof_only(identical(first, second))
}

fn outcome_of<T, E>(call: fn() -> T fails E) -> Outcome<T, E> {
  :replied(call() catch refusal { return :refused(refusal) })
}

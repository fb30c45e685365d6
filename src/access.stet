// Who may see and do what. Queries and mutations get their rows from these functions, and don't
// test the user themselves. A mutation passes its transaction's `user_id` and `role`, since those
// are what the rules are proved against.
import calls
import server/backend { User }
import server/private_rows
import ../share/clock { Seconds }
import ./race { Race }
import ./roles { Role }
import ./state { Entry, Prediction, Removal, StartChange, State, TimeChange }

// ## Races
// Every member may see every race.

pub fn races(db: State) -> List<(Text, Race)> { db.races.all().to_list() }

pub fn race(db: State, id: Str) -> Race {
  db.races.get(id) else fail calls.not_found("There's no such race.")
}

pub fn may_manage(db: State, user_id: Str, role: Int, race_id: Str) -> Bool {
  // The rules and the mutations both call this, so only these claims would notice a mistake in it.
  claim if result { db.entries.row((race_id, user_id)) is none }
  claim if result { role >= Role.organizer.rank() }
  claim if result and role < Role.admin.rank() { db.races.row(race_id)?.organizer_id == user_id }
  claim if db.races.row(race_id) is some(saved) and db.entries.row((race_id, user_id)) is none {
    if role >= Role.admin.rank()
        or (role >= Role.organizer.rank() and saved.organizer_id == user_id) {
      result
    }
  }

  saved = db.races.get(race_id) else return false
  if db.entries.has((race_id, user_id)) { return false }
  role >= Role.admin.rank() or (role >= Role.organizer.rank() and saved.organizer_id == user_id)
}

pub fn race_to_manage(db: State, user_id: Str, role: Int, id: Str) -> Race {
  saved = race(db, id)
  if db.entries.has((id, user_id)) {
    fail calls.forbidden("You can't manage a race that you're running in.")
  }

  if not may_manage(db, user_id, role, id) {
    fail calls.forbidden("Only this race's organizer can do that.")
  }

  saved
}

// ## Entries
// Every member may see who has entered.

pub fn entry(db: State, race_id: Str, runner_id: Str) -> Entry? {
  db.entries.get((race_id, runner_id))
}

// Returns each runner's id and entry, in the order of their bibs.
pub fn entries(db: State, race_id: Str) -> List<(Text, Entry)> {
  claim every (runner_id, found) in result { db.entries.row((race_id, runner_id)) == found }
  claim every runner_id: Text {
    if db.entries.row((race_id, runner_id)) is some(found) { result.has((runner_id, found)) }
  }

  claim result.size == db.entries.count_in(:under(race_id))

  // A proof can't count the rows of an index, so this walks the table and sorts them.
  rows = db.entries.all().under(race_id).to_list()
  prove every runner_id: Text {
    if db.entries.row((race_id, runner_id)) is some(found) {
      rows.has(((race_id, runner_id), found))
    }
  }

  rows.map(((key, found)) => (key.1, found)).sorted_by(((_, found)) => found.bib)
}

pub fn runner_with_bib(db: State, race_id: Str, bib: Int) -> (Text, Entry) {
  claim if succeeds {
    db.entries.row((race_id, result.0)) == result.1 and result.1.bib == bib
  }

  claim every runner_id: Text {
    if db.entries.row((race_id, runner_id))?.bib == bib { succeeds and result.0 == runner_id }
  }

  (key, found) = db.entries.find(it => it.bib, (race_id, bib))
    else fail calls.not_found("Nobody in this race has bib {bib}.")
  (key.1, found)
}

// Only the runner who was removed may see why.
pub fn own_removal(db: State, user: User, race_id: Str) -> Removal? {
  db.removals.get((race_id, user.id))
}

pub fn entrant_count(db: State, race_id: Str) -> Int { db.entries.count_under(race_id) }

pub fn wave_size(db: State, race_id: Str, wave_id: Int) -> Int {
  db.entries.count_by(it => it.wave, (race_id, wave_id))
}

pub fn is_official(db: State, user_id: Str, race_id: Str) -> Bool {
  claim if db.races.row(race_id)?.organizer_id == user_id { result }
  claim if db.timekeepers.row((race_id, user_id)) is not none { result }
  claim if result {
    db.races.row(race_id)?.organizer_id == user_id
      or db.timekeepers.row((race_id, user_id)) is not none
  }

  db.races.get(race_id)?.organizer_id == user_id or db.timekeepers.has((race_id, user_id))
}

pub fn timekeeper_ids(db: State, user: User, race_id: Str) -> List<Text> {
  _ = race_to_manage(db, user.id, user.role, race_id)
  db.timekeepers.all().under(race_id).map(row => row.key().1)
}

pub fn race_to_enter(db: State, user_id: Str, id: Str) -> Race {
  if is_official(db, user_id, id) {
    fail calls.forbidden("You can't run in a race that you organize or time.")
  }

  race(db, id)
}

// ## Accounts

// The member organizes or times a race that the runner is entered in, and it's neither final nor
// called off.
pub spec fn is_own_crew(db: State, runner_id: Str, member_id: Str) -> Bool {
  any race_id: Text {
    db.entries.row((race_id, runner_id)) is not none
      and db.races.row(race_id) is some(saved)
      and saved.status is not :final | :called_off
      and (saved.organizer_id == member_id or db.timekeepers.row((race_id, member_id)) is not none)
  }
}

// Returns the races that someone is entered in, unless they're final or called off.
pub fn unfinished_races(db: State, runner_id: Str) -> List<(Text, Race)> {
  races(db).filter(((id, saved)) => {
    saved.status is :on | :started and db.entries.has((id, runner_id))
  })
}

// Returns the name of one of these races that the member organizes or times.
pub fn crewed_race(db: State, among: [(Text, Race)], member_id: Str) -> Text? {
  (_, saved) = try among.first_where(((id, _)) => is_official(db, member_id, id))
  saved.name
}

pub fn check_not_own_crew(db: State, user_id: Str, member_id: Str) {
  claim fails == is_own_crew(db, user_id, member_id)

  name = crewed_race(db, unfinished_races(db, user_id), member_id) else return
  fail calls.forbidden(
    "You're running in {name}, so you can't disable its organizer or timekeepers, change their roles or delete their invitations."
  )
}

// ## Starts
// Every member may see when each wave and each runner starts, which start_times.stet works out.

pub fn has_real_starts(db: State, race_id: Str) -> Bool {
  db.wave_starts.count_under(race_id) > 0 or db.runner_starts.count_under(race_id) > 0
}

// Returns every change to a race's starts, newest first, with their ids. Only timekeepers see them.
pub fn start_changes(db: State, user: User, race_id: Str) -> List<(Text, StartChange)> {
  _ = race_to_time(db, user.id, user.role, race_id)
  db.start_log.all().under(race_id).reversed().to_list().map(((key, change)) => (key.1, change))
}

// ## Times
// Every member may see the times.

pub fn passed(db: State, race_id: Str, saved: Race, runner_id: Str) -> List<Seconds?> {
  db.times.get((race_id, runner_id))?.passed else saved.course.map(_ => none)
}

pub fn has_times(db: State, race_id: Str) -> Bool { db.times.count_under(race_id) > 0 }

pub fn may_time(db: State, user_id: Str, role: Int, race_id: Str) -> Bool {
  claim if result { db.entries.row((race_id, user_id)) is none }
  claim if result and db.timekeepers.row((race_id, user_id)) is none {
    may_manage(db, user_id, role, race_id)
  }

  claim if may_manage(db, user_id, role, race_id) { result }
  claim if db.timekeepers.row((race_id, user_id)) is not none
      and db.entries.row((race_id, user_id)) is none {
    result
  }

  may_manage(db, user_id, role, race_id)
    or (db.timekeepers.has((race_id, user_id)) and not db.entries.has((race_id, user_id)))
}

pub fn race_to_time(db: State, user_id: Str, role: Int, id: Str) -> Race {
  saved = race(db, id)
  if not may_time(db, user_id, role, id) {
    fail calls.forbidden("Only this race's timekeepers can do that.")
  }

  saved
}

// Returns the newest changes at a checkpoint, with their ids. Only timekeepers see who made them.
pub fn latest_changes(
  db: State,
  user: User,
  race_id: Str,
  checkpoint: Int,
) -> List<(Text, TimeChange)> {
  claim if succeeds { may_time(db, user.id, user.role, race_id) }

  _ = race_to_time(db, user.id, user.role, race_id)
  newest_first = db.time_log.all_by(it => it.checkpoint).under((race_id, checkpoint)).reversed()
  newest_first.limit(12).map(row => (row.key().2, row.value()))
}

// Returns every change to one runner's time at a checkpoint, newest first, with their ids.
pub fn changes_to_time(
  db: State,
  user: User,
  race_id: Str,
  checkpoint: Int,
  bib: Int,
) -> List<(Text, TimeChange)> {
  claim if succeeds { may_time(db, user.id, user.role, race_id) }
  claim every runner_id: Text {
    if db.races.row(race_id) is not none
        and may_time(db, user.id, user.role, race_id)
        and db.entries.row((race_id, runner_id))?.bib == bib {
      succeeds
        and (every (id, change) in result {
          db.time_log.row((race_id, runner_id, id)) == change and change.checkpoint == checkpoint
        })
        and every id: Text {
          if db.time_log.row((race_id, runner_id, id)) is some(change)
              and change.checkpoint == checkpoint {
            result.has((id, change))
          }
        }
    }
  }

  _ = race_to_time(db, user.id, user.role, race_id)
  (runner_id, _) = runner_with_bib(db, race_id, bib)
  spec runner = runner_id
  newest_first = db.time_log.all().under((race_id, runner_id)).reversed().to_list()
  prove every (key, change) in newest_first { db.time_log.row((race_id, runner, key.2)) == change }
  prove every id: Text {
    if db.time_log.row((race_id, runner, id)) is some(change) {
      newest_first.has(((race_id, runner, id), change))
    }
  }

  newest_first
    .map(((key, change)) => (key.2, change))
    .filter(((_, it)) => it.checkpoint == checkpoint)
}

// ## Predictions
// These are private rows, and main.stet lists the only functions that can look inside one.

// The prediction that a runner has sealed, for claims to speak of.
pub spec fn sealed_by(db: State, race_id: Str, runner_id: Str) -> Prediction? {
  stored = try db.predictions.row((race_id, runner_id))
  stored.read(private_rows.read_as(runner_id))
}

pub fn own_prediction(db: State, user: User, race_id: Str) -> Prediction? {
  claim if result is not none { db.predictions.row((race_id, user.id))?.owner == user.id }
  claim result == sealed_by(db, race_id, user.id)

  stored = try db.predictions.get((race_id, user.id))
  stored.read(private_rows.read_as(user.id))
}

// Gives an entrant's prediction to anyone, once the race has started.
pub fn revealed_prediction(db: State, race_id: Str, runner_id: Str) -> Prediction {
  claim succeeds == (db.races.row(race_id) is some(saved) and saved.status is :started | :final)
  claim if succeeds { sealed_by(db, race_id, runner_id) == result }

  if not race(db, race_id).has_started() {
    fail calls.forbidden("Predictions stay sealed until the start.")
  }

  stored = db.predictions.get((race_id, runner_id)) else panic("every entrant has a prediction")
  stored.read(private_rows.read_as(runner_id)) else panic("a prediction belongs to its runner")
}

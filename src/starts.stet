// Setting when a wave or a runner really left.
import calls { Seen }
import server/backend { Tx, User }
import ../share/clock { StartSeconds, clock_text }
import ../share/waves { Start }
import ./access
import ./account
import ./race { Race }
import ./state { StartChange, Starter, State }

// Whose start it is, as a page knows them.
pub type Whose = wave(id: Int) | runner(bib: Int)

// A press says when it was made, so that a slow connection doesn't make the start later. `unset`
// puts a wave back to its plan, or a runner back with their wave.
pub type NewStart = typed(StartSeconds) | pressed(Moment) | unset

pub data WaveStart { key id: Int, name: Text, planned: Int, start: Start }

pub data RunnerStart { key bib: Int, name: Text, wave_id: Int, start: Start }

pub data Starts { waves: List<WaveStart>, runners: List<RunnerStart> }

export query list(user: User, db: State, id: Text) -> Starts {
  race = access.race_to_time(db, user.id, user.role, id)
  Starts {
    waves: race.waves.map(wave => WaveStart {
      id: wave.id,
      name: wave.name,
      planned: wave.minutes * 60,
      start: access.start_of(db, id, race, :wave(wave.id)) else panic("the race has this wave"),
    }),
    runners: access.entries(db, id).map(((runner_id, entry)) => RunnerStart {
      bib: entry.bib,
      name: account.name_of(db, runner_id),
      wave_id: entry.wave_id,
      start: access.entrant_start(db, id, race, runner_id),
    }),
  }
}

// Replaces the start that the timekeeper saw.
export mutation set(
  edit db: State,
  edit tx: Tx,
  id: Text,
  whose: Whose,
  seen: Seen<Start>,
  to: NewStart,
) {
  race = access.race_to_time(db, tx.user_id, tx.role, id)
  race.check_phase(:running, tx.now)
  starter = find_starter(db, id, whose)
  was = access.start_of(db, id, race, starter) else fail calls.not_found("There's no such wave.")
  changed = "That start has changed since you saw it, and is now {clock_text(was.seconds)}."
  seen.check_unchanged(was, message: changed)

  match (starter, read_start(race, tx.now, to)) {
    (:wave(wave_id), some(seconds)) => db.wave_starts.put((id, wave_id), seconds)
    (:wave(wave_id), none) => { db.wave_starts.remove((id, wave_id)) }
    (:runner(runner_id), some(seconds)) => db.runner_starts.put((id, runner_id), seconds)
    (:runner(runner_id), none) => { db.runner_starts.remove((id, runner_id)) }
  }

  // Failing undoes the change.
  if access.timed_too_early(db, id) is some(runner_id) {
    fail calls.invalid(why_too_late(db, id, race, runner_id))
  }

  start = access.start_of(db, id, race, starter) else panic("they had a start a moment ago")
  if start == was { return }
  change = StartChange { starter, was, start, made_by: tx.user_id, made_at: tx.now }
  db.start_log.insert((id, tx.new_id()), change)
}

fn find_starter(db: State, race_id: Str, whose: Whose) -> Starter {
  match whose {
    :wave(wave_id) => :wave(wave_id)
    :runner(bib) => :runner(access.runner_with_bib(db, race_id, bib).0)
  }
}

fn read_start(race: Race, now: Moment, to: NewStart) -> StartSeconds? {
  seconds: Int = match to {
    :unset => return none
    :typed(typed) => typed
    :pressed(moment) => {
      if moment < race.gun_at() { fail calls.invalid("Nobody can start before the gun.") }
      (moment - race.gun_at()).seconds()
    }
  }

  race.check_not_ahead(seconds, now)
  StartSeconds.of(seconds) else fail calls.invalid("The race clock stops at 99:59:59.")
}

fn why_too_late(db: State, race_id: Str, race: Race, runner_id: Str) -> Text {
  runner = name_of(db, race_id, race, :runner(runner_id))
  start = access.entrant_start(db, race_id, race, runner_id).seconds
  for checkpoint, passed in access.passed(db, race_id, race, runner_id) {
    time = passed else continue
    return "{runner} passed {race.course[checkpoint].name} at {clock_text(time)}, so they can't have started at {clock_text(start)}."
  }

  panic("a runner who was timed too early has a time")
}

fn name_of(db: State, race_id: Str, race: Race, starter: Starter) -> Text {
  match starter {
    :wave(wave_id) => waves.with_id(race.waves, wave_id)?.name else panic("the waves are fixed")
    :runner(runner_id) => {
      entry = access.entry(db, race_id, runner_id) else panic("the entries are fixed")
      "{account.name_of(db, runner_id)} (bib {entry.bib})"
    }
  }
}

// `name` is the wave's or the runner's.
pub data LoggedStart {
  key id: Text,
  name: Text,
  is_wave: Bool,
  was: Start,
  start: Start,
  made_by: Text,
  made_at: Moment,
}

// Gives every change to the race's starts, newest first.
export query history(user: User, db: State, id: Text) -> List<LoggedStart> {
  race = access.race(db, id)
  access.start_changes(db, user, id).map(((change_id, change)) => LoggedStart {
    id: change_id,
    name: name_of(db, id, race, change.starter),
    is_wave: change.starter is :wave(_),
    was: change.was,
    start: change.start,
    made_by: account.name_of(db, change.made_by),
    made_at: change.made_at,
  })
}

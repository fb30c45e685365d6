// Setting when a wave or a runner really left.
import calls { Seen }
import server/backend { Tx, User }
import ../share/clock { StartSeconds, clock_text }
import ../share/race_clock
import ../share/waves { Start }
import ./access
import ./account
import ./race { Race }
import ./start_times
import ./state { StartChange, Starter, State }

// Whose start it is, as a page knows them.
pub type Whose = wave(id: Int) | runner(bib: Int)

// A press says when it was made, so that a slow connection doesn't make the start later. `unset`
// puts a wave back to its plan, or a runner back with their wave.
pub type NewStart = typed(StartSeconds) | pressed(Moment) | unset

pub data WaveStart { key id: Int, name: Text, planned: Int, start: Start }

pub data RunnerStart { key bib: Int, name: Text, wave_id: Int, start: Start }

pub data Starts { waves: List<WaveStart>, runners: List<RunnerStart> }

export query list(user: User, db: State, id: Text) -> Starts {
  race = access.race_to_time(db, user.id, user.role, id)
  Starts {
    waves: race.waves.map(wave => WaveStart {
      id: wave.id,
      name: wave.name,
      planned: wave.minutes * 60,
      start: start_times.start_of(db, id, race, :wave(wave.id))
        else panic("the race has this wave"),
    }),
    runners: access.entries(db, id).map(((runner_id, entry)) => RunnerStart {
      bib: entry.bib,
      name: account.name_of(db, runner_id),
      wave_id: entry.wave_id,
      start: start_times.entrant_start(db, id, race, runner_id),
    }),
  }
}

// Replaces the start that the timekeeper saw.
export mutation set(
  edit db: State,
  edit tx: Tx,
  id: Text,
  whose: Whose,
  seen: Seen<Start>,
  to: NewStart,
) {
  spec seconds = asked_for(old db, id, to)
  claim succeeds == (any starter: Starter {
    may_set(old db, old tx, id, whose, starter, seen.value, to)
      and suits_times(old db, id, starter, seconds)
  })

  claim every starter: Starter {
    if succeeds and names(old db, id, whose, starter) {
      sets_just(old db, db, id, starter, seconds)
    }
  }

  // No time on the race clock changes, and nor does the gun.
  claim identical(db.times, (old db).times) and identical(db.races, (old db).races)

  race = access.race_to_time(db, tx.user_id, tx.role, id)
  race.check_phase(:running, tx.now)
  starter = find_starter(db, id, whose)
  was = start_times.start_of(db, id, race, starter)
    else fail calls.not_found("There's no such wave.")
  changed = "That start has changed since you saw it, and is now {clock_text(was.seconds)}."
  seen.check_unchanged(was, message: changed)

  match (starter, read_start(race, tx.now, to)) {
    (:wave(wave_id), some(real)) => db.wave_starts.put((id, wave_id), real)
    (:wave(wave_id), none) => { db.wave_starts.remove((id, wave_id)) }
    (:runner(runner_id), some(real)) => db.runner_starts.put((id, runner_id), real)
    (:runner(runner_id), none) => { db.runner_starts.remove((id, runner_id)) }
  }

  // Failing undoes the change.
  if start_times.timed_too_early(db, id) is some(runner_id) {
    fail calls.invalid(why_too_late(db, id, race, runner_id))
  }

  start = start_times.start_of(db, id, race, starter) else panic("they had a start a moment ago")
  if start == was { return }
  change = StartChange { starter, was, start, made_by: tx.user_id, made_at: tx.now }
  db.start_log.insert((id, tx.new_id()), change)
}

fn find_starter(db: State, race_id: Str, whose: Whose) -> Starter {
  match whose {
    :wave(wave_id) => :wave(wave_id)
    :runner(bib) => :runner(access.runner_with_bib(db, race_id, bib).0)
  }
}

fn read_start(race: Race, now: Moment, to: NewStart) -> StartSeconds? {
  seconds: Int = match to {
    :unset => return none
    :typed(typed) => typed
    :pressed(moment) => race_clock.seconds_at(race.gun_at(), moment)
  }

  if seconds < 0 { fail calls.invalid("Nobody can start before the gun.") }
  race.check_not_ahead(seconds, now)
  StartSeconds.of(seconds) else fail calls.invalid("The race clock stops at 99:59:59.")
}

fn why_too_late(db: State, race_id: Str, race: Race, runner_id: Str) -> Text {
  runner = name_of(db, race_id, race, :runner(runner_id))
  start = start_times.entrant_start(db, race_id, race, runner_id).seconds
  for checkpoint, passed in access.passed(db, race_id, race, runner_id) {
    time = passed else continue
    return "{runner} passed {race.course[checkpoint].name} at {clock_text(time)}, so they can't have started at {clock_text(start)}."
  }

  panic("a runner who was timed too early has a time")
}

fn name_of(db: State, race_id: Str, race: Race, starter: Starter) -> Text {
  match starter {
    :wave(wave_id) => waves.with_id(race.waves, wave_id)?.name else panic("the waves are fixed")
    :runner(runner_id) => {
      entry = access.entry(db, race_id, runner_id) else panic("the entries are fixed")
      "{account.name_of(db, runner_id)} (bib {entry.bib})"
    }
  }
}

// `name` is the wave's or the runner's.
pub data LoggedStart {
  key id: Text,
  name: Text,
  is_wave: Bool,
  was: Start,
  start: Start,
  made_by: Text,
  made_at: Moment,
}

// Gives every change to the race's starts, newest first.
export query history(user: User, db: State, id: Text) -> List<LoggedStart> {
  claim succeeds == (db.races.row(id) is not none and access.may_time(db, user.id, user.role, id))
  claim if succeeds {
    (every shown in result { is_logged(db, id, shown) }) and every change_id: Text {
      if db.start_log.row((id, change_id)) is not none {
        any shown in result { shown.id == change_id }
      }
    }
  }

  race = access.race(db, id)
  access.start_changes(db, user, id).map(((change_id, change)) => LoggedStart {
    id: change_id,
    name: name_of(db, id, race, change.starter),
    is_wave: change.starter is :wave(_),
    was: change.was,
    start: change.start,
    made_by: account.name_of(db, change.made_by),
    made_at: change.made_at,
  })
}

// ## What the claims above mean

spec fn names(db: State, race_id: Str, whose: Whose, starter: Starter) -> Bool {
  match (whose, starter) {
    (:wave(id), :wave(wave_id)) => id == wave_id
    (:runner(bib), :runner(runner_id)) => db.entries.row((race_id, runner_id))?.bib == bib
    else => false
  }
}

// The real start that's asked for, on the race clock.
spec fn asked_for(db: State, race_id: Str, to: NewStart) -> Int? {
  race = try db.races.row(race_id)
  match to {
    :typed(seconds) => seconds
    :pressed(moment) => (moment - (race.starts_at + race.gun_delay)).seconds()
    :unset => none
  }
}

// The sender may time the race, saw this start as it is, and asks for one that the clock allows.
spec fn may_set(
  db: State,
  tx: Tx,
  race_id: Str,
  whose: Whose,
  starter: Starter,
  seen: Start,
  to: NewStart,
) -> Bool {
  race = db.races.row(race_id) else return false
  gun_at = race.starts_at + race.gun_delay
  access.may_time(db, tx.user_id, tx.role, race_id)
    and race.status is :started
    and names(db, race_id, whose, starter)
    and start_times.start_of(db, race_id, race, starter) == seen
    and (if to is :pressed(moment) { moment >= gun_at })
    and if asked_for(db, race_id, to) is some(seconds) {
      seconds <= (tx.now - gun_at).seconds() + 60 and seconds < 100 * 3600
    }
}

// With this real start, or without any, everyone's times would be after their start.
spec fn suits_times(db: State, race_id: Str, starter: Starter, seconds: Int?) -> Bool {
  every runner_id: Text {
    if db.times.row((race_id, runner_id)) is some(times) {
      start_with(db, race_id, runner_id, starter, seconds) is some(start) and times.are_after(start)
    }
  }
}

spec fn start_with(
  db: State,
  race_id: Str,
  runner_id: Text,
  starter: Starter,
  seconds: Int?,
) -> Int? {
  wave_id = try db.entries.row((race_id, runner_id))?.wave_id
  wave = try (try db.races.row(race_id)).waves.first_where(it => it.id == wave_id)
  if real_start_with(db, race_id, :runner(runner_id), starter, seconds) is some(own) { return own }
  real_start_with(db, race_id, :wave(wave_id), starter, seconds) else (wave.minutes * 60)
}

spec fn real_start_with(
  db: State,
  race_id: Str,
  any_one: Starter,
  starter: Starter,
  seconds: Int?,
) -> Int? {
  if any_one == starter { seconds } else { real_start(db, race_id, any_one) }
}

spec fn real_start(db: State, race_id: Str, starter: Starter) -> Int? {
  match starter {
    :wave(wave_id) => try db.wave_starts.row((race_id, wave_id))
    :runner(runner_id) => try db.runner_starts.row((race_id, runner_id))
  }
}

// This wave or runner has this real start, or none, and every other is as it was.
spec fn sets_just(before: State, after: State, id: Str, starter: Starter, seconds: Int?) -> Bool {
  every race_id: Text, other: Starter {
    real_start(after, race_id, other)
      == if race_id == id and other == starter {
        seconds
      } else {
        real_start(before, race_id, other)
      }
  }
}

// What's shown is a row of this race's log, figure for figure.
spec fn is_logged(db: State, race_id: Str, shown: LoggedStart) -> Bool {
  row = db.start_log.row((race_id, shown.id)) else return false
  shown.was == row.was
    and shown.start == row.start
    and shown.made_by == (db.names.row(row.made_by) else "")
    and shown.made_at == row.made_at
}

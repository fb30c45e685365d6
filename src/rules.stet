// The rules that `State.rules` holds every change to. Each is given the State before and after the
// change, and returns whether the change is allowed.
import server/private_rows
import server/saved_state { Tx }
import ../share/clock { Seconds, StartSeconds }
import ../share/course { max_checkpoints, same_distances }
import ../share/phase { Phase }
import ./access
import ./race { Race }
import ./roles { Role }
import ./start_times
import ./state { InRace, Starter, State }
import ./times { Times }

fn is_in_phase(db: State, race_id: Str, phase: Phase, now: Moment) -> Bool {
  db.races.get(race_id) is some(race) and race.phase(now) == phase
}

pub fn own_names(before: State, after: State, tx: Tx) -> Bool {
  tx.role >= Role.organizer.rank()
    or after.names.all_changes(before.names, (member_id, _, _) => member_id == tx.user_id)
}

// ## Races

pub fn new_races(before: State, after: State, tx: Tx) -> Bool {
  after.races.all_changes(before.races, (_, old_race, new_race) => {
    if old_race is not none { return true }
    race = new_race else return true
    tx.role >= Role.organizer.rank()
      and race.organizer_id == tx.user_id
      and race.phase(tx.now) is :entering
  })
}

pub fn managed_races(before: State, after: State, tx: Tx) -> Bool {
  after.races.all_changes(before.races, (id, old_race, new_race) => {
    was = old_race else return true

    // A race starts by itself when its time has come.
    if was.phase(tx.now) is :starting and new_race == (Race { ..was, status: :started }) {
      return true
    }

    access.may_manage(before, tx.user_id, tx.role, id)
      and new_race?.organizer_id == was.organizer_id
  })
}

// If a race could go back to before its start, its predictions could be read and then changed.
pub fn start_is_for_good(before: State, after: State, tx: Tx) -> Bool {
  after.races.all_changes(before.races, (_, old_race, new_race) => {
    was = old_race else return true
    race = new_race else return false
    match was.phase(tx.now) {
      :entering =>
        race.status is not :final and (race.status is not :started or race.starts_at == tx.now)
      :called_off => race.status is :called_off
      :starting | :running | :final => race.phase(tx.now).has_started()
        and race.starts_at == was.starts_at
        and race.course == was.course
    }
  })
}

// A start in the past would come before predictions that were changed since.
pub fn fair_start(before: State, after: State, tx: Tx) -> Bool {
  after.races.all_changes(before.races, (_, old_race, new_race) => {
    was = old_race else return true
    race = new_race else return true
    race.starts_at == was.starts_at
      or race.starts_at == tx.now
      or (race.starts_at > tx.now and was.starts_at - tx.now >= 1m)
  })
}

// Saved times and real starts count from the gun, so moving it under them would make them wrong.
pub fn fair_gun(before: State, after: State, tx: Tx) -> Bool {
  after.races.all_changes(before.races, (id, old_race, new_race) => {
    race = new_race else return true
    race.gun_delay == (old_race?.gun_delay else 0s)
      or (is_in_phase(before, id, :running, tx.now)
        and before.times.count_under(id) == 0
        and before.wave_starts.count_under(id) == 0
        and before.runner_starts.count_under(id) == 0
        and race.starts_at <= race.starts_at + race.gun_delay <= tx.now)
  })
}

pub fn fixed_distances(before: State, after: State, _tx: Tx) -> Bool {
  after.races.all_changes(before.races, (id, old_race, new_race) => {
    was = old_race else return true
    after.entries.count_under(id) == 0
      or (new_race is some(race) and same_distances(was.course, race.course))
  })
}

pub fn fixed_waves(before: State, after: State, tx: Tx) -> Bool {
  after.races.all_changes(before.races, (_, old_race, new_race) => {
    was = old_race else return true
    new_race?.waves == was.waves or was.phase(tx.now) is :entering
  })
}

// ## Entries and predictions

pub fn sealed_predictions(before: State, after: State, tx: Tx) -> Bool {
  after.predictions.all_changes(before.predictions, ((race_id, runner_id), _, prediction) => {
    is_removal = prediction is none and access.may_manage(before, tx.user_id, tx.role, race_id)
    (runner_id == tx.user_id or is_removal) and is_in_phase(before, race_id, :entering, tx.now)
  })
}

pub fn whole_predictions(before: State, after: State, _tx: Tx) -> Bool {
  after.entries.all_changes(before.entries, (key, old_entry, new_entry) => {
    (old_entry is none) == (new_entry is none)
      or after.predictions.has(key) == (new_entry is not none)
  })
    and after.predictions.all_changes(before.predictions, (key, _, new_prediction) => {
      stored = new_prediction else return not after.entries.has(key)
      prediction = stored.read(private_rows.read_as(key.1)) else return false
      after.entries.has(key) and after.races.get(key.0)?.course.size == prediction.sections.size
    })
}

pub fn own_entries(before: State, after: State, tx: Tx) -> Bool {
  after.entries.all_changes(before.entries, ((race_id, runner_id), old_entry, new_entry) => {
    if old_entry is some(was) and new_entry is some(entry) { return entry.bib == was.bib }
    is_removal = new_entry is none and access.may_manage(before, tx.user_id, tx.role, race_id)
    (runner_id == tx.user_id or is_removal) and is_in_phase(before, race_id, :entering, tx.now)
  })
}

pub fn own_waves(before: State, after: State, tx: Tx) -> Bool {
  after.entries.all_changes(before.entries, ((race_id, runner_id), old_entry, new_entry) => {
    was = old_entry else return true
    entry = new_entry else return true
    entry.wave_id == was.wave_id
      or (runner_id == tx.user_id and is_in_phase(before, race_id, :entering, tx.now))
  })
}

pub fn known_waves(before: State, after: State, _tx: Tx) -> Bool {
  after.entries.all_changes(before.entries, ((race_id, _), old_entry, new_entry) => {
    entry = new_entry else return true
    old_entry?.wave_id == entry.wave_id or has_wave(after.races.get(race_id), entry.wave_id)
  })
    and after.races.all_changes(before.races, (id, old_race, new_race) => {
      was = old_race else return true
      was.waves.all(wave => {
        has_wave(new_race, wave.id) or after.entries.count_by(it => it.wave, (id, wave.id)) == 0
      })
    })
}

fn has_wave(race: Race?, wave_id: Int) -> Bool {
  race is some(it) and it.waves.any(wave => wave.id == wave_id)
}

pub fn explained_removals(before: State, after: State, tx: Tx) -> Bool {
  after.entries.all_changes(before.entries, (key, old_entry, new_entry) => {
    if old_entry is none { return not after.removals.has(key) }
    new_entry is not none or key.1 == tx.user_id or after.removals.has(key)
  })
    and after.removals.all_changes(before.removals, (key, _, removal) => {
      if removal is none { return after.entries.has(key) }
      key.1 != tx.user_id and before.entries.has(key) and not after.entries.has(key)
    })
}

pub fn unique_bibs(before: State, after: State, _tx: Tx) -> Bool {
  after.entries.all_changes(before.entries, ((race_id, _), old_entry, new_entry) => {
    entry = new_entry else return true
    old_entry?.bib == entry.bib or after.entries.count_by(it => it.bib, (race_id, entry.bib)) == 1
  })
}

pub fn fair_disqualifications(before: State, after: State, tx: Tx) -> Bool {
  after.entries.all_changes(before.entries, ((race_id, _), old_entry, new_entry) => {
    entry = new_entry else return true
    was = old_entry else return entry.disqualified_for is none
    was.disqualified_for == entry.disqualified_for
      or (access.may_manage(before, tx.user_id, tx.role, race_id)
        and is_in_phase(before, race_id, :running, tx.now))
  })
}

// ## Timekeepers and times

pub fn officials_stay_out(before: State, after: State, _tx: Tx) -> Bool {
  after.entries.all_changes(before.entries, ((race_id, runner_id), old_entry, _) => {
    old_entry is not none or not access.is_official(after, runner_id, race_id)
  })
    and after.timekeepers.all_changes(before.timekeepers, (key, _, timekeeper) => {
      timekeeper is none or not after.entries.has(key)
    })
}

pub fn managed_timekeepers(before: State, after: State, tx: Tx) -> Bool {
  after.timekeepers.all_changes(before.timekeepers, ((race_id, member_id), _, timekeeper) => {
    access.may_manage(before, tx.user_id, tx.role, race_id)
      or (timekeeper is none and not after.names.has(member_id))
  })
}

// Every member has a name, and nobody else does.
pub fn named_timekeepers(before: State, after: State, _tx: Tx) -> Bool {
  after.timekeepers.all_changes(before.timekeepers, ((_, member_id), _, timekeeper) => {
    timekeeper is none or after.names.has(member_id)
  })
    and after.names.all_changes(before.names, (member_id, _, name) => {
      name is not none or after.timekeepers.count_by(it => it.member, member_id) == 0
    })
}

pub fn official_times(before: State, after: State, tx: Tx) -> Bool {
  after.times.all_changes(before.times, ((race_id, _), _, _) => {
    access.may_time(before, tx.user_id, tx.role, race_id)
      and is_in_phase(before, race_id, :running, tx.now)
  })
}

pub fn whole_times(before: State, after: State, _tx: Tx) -> Bool {
  after.times.all_changes(before.times, (key, old_times, new_times) => {
    size = new_times?.passed.size else return true
    if old_times is some(was) { return size == was.passed.size }
    after.entries.has(key) and after.races.get(key.0)?.course.size == size
  })
}

pub fn logged_times(before: State, after: State, tx: Tx) -> Bool {
  after.times.all_changes(before.times, (key, _, _) => {
    after.time_log.count_under(key) > before.time_log.count_under(key)
  })
    and after.time_log.all_new_values(before.time_log, it => it.made_by, id => id == tx.user_id)
    and after.time_log.all_old_rows(before.time_log, _ => false)
}

fn time_at(times: Times?, checkpoint: Int) -> Seconds? { try (try times).passed.get(checkpoint) }

// Each new row of the log tells of a time that this change really made different.
pub fn truthful_log(before: State, after: State, tx: Tx) -> Bool {
  after.time_log.all_changes(before.time_log, ((race_id, runner_id, _), _, new_row) => {
    row = new_row else return true
    key = (race_id, runner_id)
    row.was == time_at(before.times.get(key), row.checkpoint)
      and row.time == time_at(after.times.get(key), row.checkpoint)
      and row.was != row.time
      and after.entries.get(key)?.bib == row.bib
      and row.made_at == tx.now
  })
}

// One row can't stand for changes at several checkpoints.
pub fn complete_log(before: State, after: State, _tx: Tx) -> Bool {
  after.times.all_changes(before.times, (key, old_times, new_times) => {
    for checkpoint in 0..max_checkpoints {
      is_changed = time_at(old_times, checkpoint) != time_at(new_times, checkpoint)
      if is_changed and not adds_log_row(before, after, key, checkpoint) { return false }
    }

    true
  })
}

fn adds_log_row(before: State, after: State, key: InRace, checkpoint: Int) -> Bool {
  not after.time_log.all_changes(before.time_log, ((race_id, runner_id, _), _, new_row) => {
    (race_id, runner_id) != key or new_row?.checkpoint != checkpoint
  })
}

pub fn lasting_stamps(before: State, after: State, tx: Tx) -> Bool {
  after.saved_stamps.all_changes(before.saved_stamps, ((_, sender_id, _), _, accepted_at) => {
    sender_id == tx.user_id and accepted_at is not none
  })
}

// ## Starts

// Whether `holds` is true of each real start that changed. It's given the race's id, whose start it
// is, and what it's now set to.
fn all_start_changes(
  before: State,
  after: State,
  holds: fn(Text, Starter, StartSeconds?) -> Bool,
) -> Bool {
  after.wave_starts.all_changes(before.wave_starts, ((race_id, wave_id), _, seconds) => {
    holds(race_id, :wave(wave_id), seconds)
  })
    and after.runner_starts.all_changes(
      before.runner_starts,
      ((race_id, runner_id), _, seconds) => { holds(race_id, :runner(runner_id), seconds) },
    )
}

pub fn official_starts(before: State, after: State, tx: Tx) -> Bool {
  all_start_changes(before, after, (race_id, _, _) => {
    access.may_time(before, tx.user_id, tx.role, race_id)
      and is_in_phase(before, race_id, :running, tx.now)
  })
}

pub fn possible_starts(before: State, after: State, tx: Tx) -> Bool {
  all_start_changes(before, after, (race_id, starter, new_seconds) => {
    seconds = new_seconds else return true
    race = after.races.get(race_id) else return false
    start_times.start_of(after, race_id, race, starter) is not none
      and seconds <= (tx.now - (race.starts_at + race.gun_delay)).seconds() + 60
  })
}

// A planned start can't move under a time, since it only changes before there can be any.
pub fn times_after_start(before: State, after: State, _tx: Tx) -> Bool {
  after.times.all_changes(before.times, ((race_id, runner_id), _, _) => {
    start_times.is_timed_after_start(after, race_id, runner_id)
      or not start_times.is_timed_after_start(before, race_id, runner_id)
  })
    and all_start_changes(before, after, (race_id, _, _) => {
      start_times.timed_too_early(after, race_id) is none
    })
}

pub fn logged_starts(before: State, after: State, _tx: Tx) -> Bool {
  all_start_changes(before, after, (race_id, starter, _) => {
    not after.start_log.all_changes(before.start_log, ((id, _), _, new_row) => {
      id != race_id or new_row?.starter != starter
    })
  })
}

pub fn truthful_start_log(before: State, after: State, tx: Tx) -> Bool {
  after.start_log.all_changes(before.start_log, ((race_id, _), old_row, new_row) => {
    row = new_row else return false
    race = after.races.get(race_id) else return false
    old_row is none
      and start_times.start_of(before, race_id, race, row.starter) == row.was
      and start_times.start_of(after, race_id, race, row.starter) == row.start
      and row.was != row.start
      and row.made_by == tx.user_id
      and row.made_at == tx.now
  })
}

// Each of a runner's times is after their start, and only a race that has started has any.
pub spec fn has_no_early_times(db: State) -> Bool {
  every race_id: Text, runner_id: Text {
    if db.times.row((race_id, runner_id)) is some(times) {
      db.races.row(race_id) is some(race)
        and race.status is :started | :final
        and start_times.start_seconds(db, race_id, runner_id) is some(start)
        and times.are_after(start)
    }
  }
}

pub proof fn new_state_has_no_early_times() { claim has_no_early_times(State {}) }

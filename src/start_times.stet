// When each wave and each runner starts on the race clock, and whether their times come after that.
// A runner's start is their separate one, or else their wave's real one, or else its planned one.
import ../share/waves { Start }
import ./access
import ./race { Race }
import ./state { Starter, State }

// When a runner starts on the race clock, for claims to speak of.
pub spec fn start_seconds(db: State, race_id: Str, runner_id: Str) -> Int? {
  wave_id = try db.entries.row((race_id, runner_id))?.wave_id
  wave = try (try db.races.row(race_id)).waves.first_where(it => it.id == wave_id)
  if db.runner_starts.row((race_id, runner_id)) is some(separate) { return separate }
  if db.wave_starts.row((race_id, wave_id)) is some(real) { return real }
  wave.minutes * 60
}

// Returns none if the race has no such wave or entrant.
pub fn start_of(db: State, race_id: Str, saved: Race, starter: Starter) -> Start? {
  // The rules and the mutations both call this, so only these claims would notice a mistake in it.
  claim if starter is :wave(id) {
    real = db.wave_starts.row((race_id, id))
    if saved.waves.first_where(it => it.id == id) is some(wave) {
      result is some(start)
        and start.seconds == (real else (wave.minutes * 60))
        and start.is_set == (real is not none)
    } else {
      result is none
    }
  }

  claim if starter is :runner(id) and db.races.row(race_id) == saved {
    result?.seconds == start_seconds(db, race_id, id)
      and if result is some(start) {
        start.is_set == (db.runner_starts.row((race_id, id)) is not none)
      }
  }

  match starter {
    :wave(wave_id) => wave_start(db, race_id, saved, wave_id)
    :runner(runner_id) => runner_start(db, race_id, saved, runner_id)
  }
}

fn wave_start(db: State, race_id: Str, saved: Race, wave_id: Int) -> Start? {
  wave = try waves.with_id(saved.waves, wave_id)
  real = db.wave_starts.get((race_id, wave_id))
  Start { seconds: real else (wave.minutes * 60), is_set: real is not none }
}

fn runner_start(db: State, race_id: Str, saved: Race, runner_id: Str) -> Start? {
  claim if db.races.row(race_id) == saved {
    result?.seconds == start_seconds(db, race_id, runner_id)
  }

  with_wave = try wave_start(db, race_id, saved, try access.entry(db, race_id, runner_id)?.wave_id)
  separate = db.runner_starts.get((race_id, runner_id))
  Start { seconds: separate else with_wave.seconds, is_set: separate is not none }
}

// The start of someone who is known to have entered.
pub fn entrant_start(db: State, race_id: Str, saved: Race, runner_id: Str) -> Start {
  runner_start(db, race_id, saved, runner_id) else panic("every entrant is in a wave")
}

// Whether each of a runner's times is after their start.
pub fn is_timed_after_start(db: State, race_id: Str, runner_id: Str) -> Bool {
  claim result
    == if db.times.row((race_id, runner_id)) is some(times) {
      start_seconds(db, race_id, runner_id) is some(start) and times.are_after(start)
    }

  times = db.times.get((race_id, runner_id)) else return true
  saved = db.races.get(race_id) else return false
  start = runner_start(db, race_id, saved, runner_id) else return false
  times.passed.all(time => not (time is some(seconds) and seconds <= start.seconds))
}

// Returns the id of a runner who has a time that isn't after their start.
pub fn timed_too_early(db: State, race_id: Str) -> Text? {
  claim (result is none) == every runner_id: Text { is_timed_after_start(db, race_id, runner_id) }

  timed = db.times.all().under(race_id).keys()
  timed.first_where(key => not is_timed_after_start(db, race_id, key.1)).map(key => key.1)
}

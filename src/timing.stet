// Recording and correcting when each runner passed each checkpoint.
import calls { Edit }
import server/backend { Tx }
import ../share/clock { ClockTime, Seconds, clock_text }
import ../share/race_clock
import ./access
import ./race { Race }
import ./start_times
import ./state { State, TimeChange }
import ./times { Times }

// One runner at one checkpoint. Checkpoints count from 0.
pub data Passing { race_id: Text, checkpoint: Int, bib: Int }

// Records a time that was typed. A desk gives each time that it takes a `stamp_id`, so that one
// that's sent again can't undo a correction. A page from an earlier release sends none.
export mutation record(
  edit db: State,
  edit tx: Tx,
  passing: Passing,
  seconds: Seconds,
  stamp_id: Int? = none,
) {
  // A page sends times by itself, on any screen, so a try mustn't hold up its links or other calls.
  run in background

  spec is_repeat = has_stamp(old db, old tx, passing, stamp_id)
  claim if succeeds and not is_repeat {
    sets_just(old db, db, passing, seconds) and keeps_times(old db, db)
  }

  claim succeeds == (is_repeat or may_record(old db, old tx, passing, seconds))
  claim if is_repeat { identical(db, old db) }
  claim if succeeds and stamp_id is not none { has_stamp(db, tx, passing, stamp_id) }

  if has_stamp(db, tx, passing, stamp_id) { return }
  (race, runner_id) = find_runner(db, tx, passing)
  save_first(edit db, edit tx, race, runner_id, passing, seconds, stamp_id)
}

// Records a tap, or a bib that was entered without a time. The page only says when that was, since
// a desk without signal may not have heard when the gun went.
export mutation record_press(
  edit db: State,
  edit tx: Tx,
  passing: Passing,
  pressed_at: Moment,
  stamp_id: Int? = none,
) {
  // A page sends presses by itself too, so a try mustn't hold up its links or other calls.
  run in background

  spec seconds = seconds_since_gun(old db, passing.race_id, pressed_at)
  spec is_repeat = has_stamp(old db, old tx, passing, stamp_id)
  claim if succeeds and not is_repeat {
    sets_just(old db, db, passing, seconds) and keeps_times(old db, db)
  }

  claim succeeds
    == (is_repeat or (1 <= seconds < 100 * 3600 and may_record(old db, old tx, passing, seconds)))
  claim if is_repeat { identical(db, old db) }
  claim if succeeds and stamp_id is not none { has_stamp(db, tx, passing, stamp_id) }

  if has_stamp(db, tx, passing, stamp_id) { return }
  (race, runner_id) = find_runner(db, tx, passing)
  time = time_of_press(race, pressed_at) else fail too_early(db, race, runner_id, passing)
  save_first(edit db, edit tx, race, runner_id, passing, time, stamp_id)
}

// Returns none for a press that's too early to be anyone's time.
fn time_of_press(race: Race, pressed_at: Moment) -> Seconds? {
  spec elapsed = pressed_at - (race.starts_at + race.gun_delay)
  claim succeeds == (elapsed < 100h)
  claim if succeeds {
    if result is some(time) { 1s * time <= elapsed < 1s * (time + 1) } else { elapsed < 1s }
  }

  seconds = race_clock.seconds_at(race.gun_at(), pressed_at)
  if seconds < 1 { return none }
  Seconds.of(seconds) else fail calls.invalid("The race clock stops at 99:59:59.")
}

fn has_stamp(db: State, tx: Tx, passing: Passing, stamp_id: Int?) -> Bool {
  // The claims above call this too, so only this one would notice a mistake in it.
  claim result
    == (stamp_id is some(id) and db.saved_stamps.row((passing.race_id, tx.user_id, id)) is not none)

  stamp_id is some(id) and db.saved_stamps.has((passing.race_id, tx.user_id, id))
}

// Replaces the time that the timekeeper saw. With none, the runner counts as missed there.
export mutation correct(
  edit db: State,
  edit tx: Tx,
  passing: Passing,
  change: Edit<ClockTime?>,
) -> ClockTime? {
  claim if succeeds { sets_just(old db, db, passing, result?.seconds) }
  claim if succeeds { may_correct(old db, old tx, passing, change, result) }
  claim every time: ClockTime? {
    if may_correct(old db, old tx, passing, change, time) { succeeds }
  }

  (race, runner_id) = find_runner(db, tx, passing)
  saved = access.passed(db, passing.race_id, race, runner_id)[passing.checkpoint]
  time = change.over(saved.map(seconds => ClockTime { seconds }))
  save(edit db, edit tx, race, runner_id, passing, time?.seconds)
  time
}

// Returns the race and the runner's id, if the caller may change this time now.
fn find_runner(db: State, tx: Tx, passing: Passing) -> (Race, Text) {
  Passing { race_id, checkpoint, bib } = passing
  race = access.race_to_time(db, tx.user_id, tx.role, race_id)
  race.check_phase(:running, tx.now)
  race.check_checkpoint(checkpoint)
  (race, access.runner_with_bib(db, race_id, bib).0)
}

// Saves a time where there isn't one yet, so that a mistyped bib can't overwrite anything.
fn save_first(
  edit db: State,
  edit tx: Tx,
  race: Race,
  runner_id: Str,
  passing: Passing,
  seconds: Seconds,
  stamp_id: Int?,
) {
  saved = access.passed(db, passing.race_id, race, runner_id)[passing.checkpoint]
  if saved is some(time) and time != seconds {
    name = race.course[passing.checkpoint].name
    fail calls.invalid("Bib {passing.bib} already has {clock_text(time)} at {name}.")
  }

  save(edit db, edit tx, race, runner_id, passing, seconds)
  if stamp_id is some(id) {
    db.saved_stamps.put((passing.race_id, tx.user_id, id), tx.now)
  }
}

fn save(edit db: State, edit tx: Tx, race: Race, runner_id: Str, passing: Passing, time: Seconds?) {
  Passing { race_id, checkpoint, bib } = passing
  var passed = access.passed(db, race_id, race, runner_id)
  was = passed[checkpoint]
  if time == was { return }
  if time is some(seconds) {
    race.check_not_ahead(seconds, tx.now)
    check_after_start(db, race, runner_id, passing, seconds)
    check_order(race, passed, passing, seconds)
  }

  passed[checkpoint] = time
  if passed.all(it => it is none) {
    db.times.remove((race_id, runner_id))
  } else {
    db.times.put((race_id, runner_id), Times { passed })
  }

  change = TimeChange { bib, checkpoint, was, time, made_by: tx.user_id, made_at: tx.now }
  db.time_log.insert((race_id, runner_id, tx.new_id()), change)
}

fn check_after_start(db: State, race: Race, runner_id: Str, passing: Passing, seconds: Seconds) {
  start = start_times.entrant_start(db, passing.race_id, race, runner_id).seconds
  if seconds <= start { fail too_early(db, race, runner_id, passing) }
}

// The refusal of a time that isn't after the runner's start, which may be the gun itself.
fn too_early(db: State, race: Race, runner_id: Str, passing: Passing) -> calls.CallError {
  start = start_times.entrant_start(db, passing.race_id, race, runner_id).seconds
  if start == 0 {
    return calls.invalid("A runner can't pass until at least a second after the gun.")
  }

  here = race.course[passing.checkpoint].name
  calls.invalid(
    "Bib {passing.bib} starts at {clock_text(start)} on the race clock, so their time at {here} has to be later than that."
  )
}

fn check_order(race: Race, passed: [Seconds?], passing: Passing, seconds: Seconds) {
  (other, time) = times.clash(passed, passing.checkpoint, seconds) else return
  (here, there) = (race.course[passing.checkpoint].name, race.course[other].name)
  side = if other < passing.checkpoint { "later" } else { "earlier" }
  fail calls.invalid(
    "Bib {passing.bib} passed {there} at {clock_text(time)}, so their time at {here} has to be {side} than that."
  )
}

// ## What the claims above mean

spec fn saved_time(db: State, race_id: Str, runner_id: Str, checkpoint: Int) -> Seconds? {
  times = db.times.row((race_id, runner_id)) else return none
  if 0 <= checkpoint < times.passed.size and times.passed[checkpoint] is some(time) {
    time
  } else {
    none
  }
}

spec fn wears_bib(db: State, passing: Passing, runner_id: Str) -> Bool {
  db.entries.row((passing.race_id, runner_id))?.bib == passing.bib
}

spec fn seconds_since_gun(db: State, race_id: Str, moment: Moment) -> Int {
  race = db.races.row(race_id) else return 0
  (moment - (race.starts_at + race.gun_delay)).seconds()
}

// The runner with that bib has this time at that checkpoint, and every other time is as it was.
spec fn sets_just(before: State, after: State, passing: Passing, time: Int?) -> Bool {
  every race_id: Text, runner_id: Text, checkpoint: Int {
    is_meant = race_id == passing.race_id
      and checkpoint == passing.checkpoint
      and wears_bib(before, passing, runner_id)
    saved_time(after, race_id, runner_id, checkpoint)
      == if is_meant { time } else { saved_time(before, race_id, runner_id, checkpoint) }
  }
}

// No time is overwritten or lost.
spec fn keeps_times(before: State, after: State) -> Bool {
  every race_id: Text, runner_id: Text, checkpoint: Int {
    if saved_time(before, race_id, runner_id, checkpoint) is some(time) {
      saved_time(after, race_id, runner_id, checkpoint) == time
    }
  }
}

spec fn may_record(db: State, tx: Tx, passing: Passing, seconds: Int) -> Bool {
  any runner_id: Text {
    may_change(db, tx, passing, runner_id)
      and match saved_time(db, passing.race_id, runner_id, passing.checkpoint) {
        some(time) => time == seconds
        none => could_be_right(db, tx.now, passing, runner_id, seconds)
      }
  }
}

// The timekeeper saw the time that's saved, and changed it to `time`.
spec fn may_correct(
  db: State,
  tx: Tx,
  passing: Passing,
  change: Edit<ClockTime?>,
  time: ClockTime?,
) -> Bool {
  any runner_id: Text {
    saved = saved_time(db, passing.race_id, runner_id, passing.checkpoint)
    may_change(db, tx, passing, runner_id)
      and change.over(saved.map(seconds => ClockTime { seconds })) returns typed
      and typed == time
      and if time is some(new) and new.seconds != saved {
        could_be_right(db, tx.now, passing, runner_id, new.seconds)
      }
  }
}

spec fn may_change(db: State, tx: Tx, passing: Passing, runner_id: Str) -> Bool {
  db.races.row(passing.race_id) is some(race)
    and access.may_time(db, tx.user_id, tx.role, passing.race_id)
    and race.phase(tx.now) is :running
    and 0 <= passing.checkpoint < race.course.size
    and wears_bib(db, passing, runner_id)
}

// It's after the runner's start, at most a minute ahead of the race clock, and in order with their
// other times.
spec fn could_be_right(
  db: State,
  now: Moment,
  passing: Passing,
  runner_id: Str,
  seconds: Int,
) -> Bool {
  start_times.start_seconds(db, passing.race_id, runner_id) is some(start)
    and start < seconds
    and seconds <= seconds_since_gun(db, passing.race_id, now) + 60
    and every other: Int {
      if saved_time(db, passing.race_id, runner_id, other) is some(time) {
        (if other < passing.checkpoint { time < seconds })
          and (if other > passing.checkpoint { time > seconds })
      }
    }
}

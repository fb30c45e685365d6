// Recording and correcting when each runner passed each checkpoint.
import calls { Edit }
import server/backend { Tx }
import ../share/clock { ClockTime, Seconds, clock_text }
import ./access
import ./race { Race }
import ./state { State, TimeChange }
import ./times { Times }

// A timekeeper's own stopwatch may be a little ahead of the race clock.
const max_seconds_ahead = 60

// One runner at one checkpoint. Checkpoints count from 0.
pub data Passing { race_id: Text, checkpoint: Int, bib: Int }

// Records a time that was typed.
export mutation record(edit db: State, edit tx: Tx, passing: Passing, seconds: Seconds) {
  (race, runner_id) = find_runner(db, tx, passing)
  save_first(edit db, edit tx, race, runner_id, passing, seconds)
}

// Records a tap, or a bib that was entered without a time. The page only says when that was, since
// a desk without signal may not have heard when the gun went.
export mutation record_press(edit db: State, edit tx: Tx, passing: Passing, pressed_at: Moment) {
  (race, runner_id) = find_runner(db, tx, passing)
  save_first(edit db, edit tx, race, runner_id, passing, race.clock_at(pressed_at))
}

// Replaces the time that the timekeeper saw. With none, the runner counts as missed there.
export mutation correct(
  edit db: State,
  edit tx: Tx,
  passing: Passing,
  change: Edit<ClockTime?>,
) -> ClockTime? {
  (race, runner_id) = find_runner(db, tx, passing)
  saved = access.passed(db, passing.race_id, race, runner_id)[passing.checkpoint]
  time = change.over(saved.map(seconds => ClockTime { seconds }))
  save(edit db, edit tx, race, runner_id, passing, time?.seconds)
  time
}

// Returns the race and the runner's id, if the caller may change this time now.
fn find_runner(db: State, tx: Tx, passing: Passing) -> (Race, Text) {
  Passing { race_id, checkpoint, bib } = passing
  race = access.race_to_time(db, tx.user_id, tx.role, race_id)
  race.check_phase(:running, tx.now)
  race.check_checkpoint(checkpoint)
  (race, access.runner_with_bib(db, race_id, bib).0)
}

// Saves a time where there isn't one yet, so that a mistyped bib can't overwrite anything.
fn save_first(
  edit db: State,
  edit tx: Tx,
  race: Race,
  runner_id: Str,
  passing: Passing,
  seconds: Seconds,
) {
  saved = access.passed(db, passing.race_id, race, runner_id)[passing.checkpoint]
  if saved is some(time) and time != seconds {
    name = race.course[passing.checkpoint].name
    fail calls.invalid("Bib {passing.bib} already has {clock_text(time)} at {name}.")
  }

  save(edit db, edit tx, race, runner_id, passing, seconds)
}

fn save(edit db: State, edit tx: Tx, race: Race, runner_id: Str, passing: Passing, time: Seconds?) {
  Passing { race_id, checkpoint, bib } = passing
  var passed = access.passed(db, race_id, race, runner_id)
  was = passed[checkpoint]
  if time == was { return }
  if time is some(seconds) {
    check_not_ahead(race, tx.now, seconds)
    check_order(race, passed, passing, seconds)
  }

  passed[checkpoint] = time
  if passed.all(it => it is none) {
    db.times.remove((race_id, runner_id))
  } else {
    db.times.put((race_id, runner_id), Times { passed })
  }

  change = TimeChange { bib, checkpoint, was, time, made_by: tx.user_id, made_at: tx.now }
  db.time_log.insert((race_id, runner_id, tx.new_id()), change)
}

fn check_not_ahead(race: Race, now: Moment, seconds: Seconds) {
  elapsed = (now - race.gun_at()).seconds()
  if seconds > elapsed + max_seconds_ahead {
    fail calls.invalid(
      "{clock_text(seconds)} hasn't come yet. The race clock reads {clock_text(elapsed)}."
    )
  }
}

fn check_order(race: Race, passed: [Seconds?], passing: Passing, seconds: Seconds) {
  (other, time) = times.clash(passed, passing.checkpoint, seconds) else return
  (here, there) = (race.course[passing.checkpoint].name, race.course[other].name)
  side = if other < passing.checkpoint { "later" } else { "earlier" }
  fail calls.invalid(
    "Bib {passing.bib} passed {there} at {clock_text(time)}, so their time at {here} has to be {side} than that."
  )
}

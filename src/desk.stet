// What a timekeeper sees at one checkpoint.
import server/backend { User }
import ../share/clock { ClockTime, Seconds, is_superhuman }
import ../share/course { Checkpoint }
import ./access
import ./account
import ./state { State, TimeChange }
import ./timing { Passing }

// `is_past` says that a later checkpoint has timed them, so there's no use waiting for them here.
pub data Expected { key bib: Int, name: Text, time: ClockTime?, is_past: Bool, is_doubtful: Bool }

pub data LoggedChange {
  key id: Text,
  bib: Int,
  was: Int?,
  time: Int?,
  made_by: Text,
  made_at: Moment,
}

// `log` has the latest changes, newest first.
pub data Desk { runners: List<Expected>, log: List<LoggedChange> }

export query at(user: User, db: State, id: Text, checkpoint: Int) -> Desk {
  race = access.race_to_time(db, user.id, user.role, id)
  race.check_checkpoint(checkpoint)

  runners = access.entries(db, id).map(((runner_id, entry)) => {
    passed = access.passed(db, id, race, runner_id)
    Expected {
      bib: entry.bib,
      name: account.name_of(db, runner_id),
      time: passed[checkpoint].map(seconds => ClockTime { seconds }),
      is_past: passed[checkpoint + 1..].any(time => time is not none),
      is_doubtful: is_doubtful(race.course, passed, checkpoint),
    }
  })

  Desk { runners, log: with_names(db, access.latest_changes(db, user, id, checkpoint)) }
}

// Gives every change to one time, newest first.
export query history(user: User, db: State, passing: Passing) -> List<LoggedChange> {
  Passing { race_id, checkpoint, bib } = passing
  access.race_to_time(db, user.id, user.role, race_id).check_checkpoint(checkpoint)
  with_names(db, access.changes_to_time(db, user, race_id, checkpoint, bib))
}

fn with_names(db: State, changes: [(Text, TimeChange)]) -> List<LoggedChange> {
  changes.map(((id, change)) => LoggedChange {
    id,
    bib: change.bib,
    was: change.was,
    time: change.time,
    made_by: account.name_of(db, change.made_by),
    made_at: change.made_at,
  })
}

// Whether the runner would have had to come impossibly fast from where they were last timed.
fn is_doubtful(course: [Checkpoint], passed: [Seconds?], checkpoint: Int) -> Bool {
  seconds = passed[checkpoint] else return false
  meters = course[checkpoint].km.units
  for earlier in reverse 0..checkpoint {
    if passed[earlier] is some(time) {
      return is_superhuman(seconds - time, meters - course[earlier].km.units)
    }
  }

  is_superhuman(seconds, meters)
}

// What a timekeeper sees at one checkpoint, and in choosing it.
import server/backend { User }
import ../share/clock { ClockTime, is_superhuman }
import ../share/course { Checkpoint }
import ./access
import ./account
import ./due { Progress, ToCome }
import ./state { State, TimeChange }
import ./timing { Passing }

// `is_past` says that a later checkpoint has timed them, so there's no use waiting for them here.
// `due` is on the race clock. Only those who are still to come have one, and only from the start.
pub data Expected {
  key bib: Int,
  name: Text,
  time: ClockTime?,
  due: Int?,
  is_past: Bool,
  is_doubtful: Bool,
}

pub data LoggedChange {
  key id: Text,
  bib: Int,
  was: Int?,
  time: Int?,
  made_by: Text,
  made_at: Moment,
}

// `log` has the latest changes, newest first.
pub data Desk { runners: List<Expected>, log: List<LoggedChange> }

export query at(user: User, db: State, id: Text, checkpoint: Int) -> Desk {
  claim if succeeds {
    entries = access.entries(db, id)
    result.runners.size == entries.size and every i, (runner_id, entry) in entries {
      result.runners[i].bib == entry.bib
        and result.runners[i].time?.seconds == due.time_at(db, id, runner_id, checkpoint)
        and result.runners[i].due == due.due_seconds(db, id, runner_id, checkpoint)
    }
  }

  race = access.race_to_time(db, user.id, user.role, id)
  race.check_checkpoint(checkpoint)

  entries = access.entries(db, id)
  field = due.progress_of(db, id, race, entries)
  runners = List.filled_by(entries.size, i => {
    (runner_id, entry) = entries[i]
    progress = field[i]
    Expected {
      bib: entry.bib,
      name: account.name_of(db, runner_id),
      time: progress.passed[checkpoint].map(seconds => ClockTime { seconds }),
      due: progress.due_at(checkpoint),
      is_past: not progress.is_to_come(checkpoint + 1),
      is_doubtful: is_doubtful(race.course, progress, checkpoint),
    }
  })

  Desk { runners, log: with_names(db, access.latest_changes(db, user, id, checkpoint)) }
}

// Says who's still to come at each checkpoint.
export query to_come(user: User, db: State, id: Text) -> List<ToCome> {
  claim succeeds == (db.races.row(id) is not none and access.may_time(db, user.id, user.role, id))
  claim if succeeds {
    result.size == db.races.row(id)?.course.size and every checkpoint, here in result {
      due.sums_up(db, id, access.entries(db, id), checkpoint, here)
    }
  }

  // Every entrant who has no finish time is counted at the finish.
  claim if succeeds {
    finish = result.size - 1
    result[finish].runners
      == access.entries(db, id).count(it => due.time_at(db, id, it.0, finish) is none)
  }

  race = access.race_to_time(db, user.id, user.role, id)
  entries = access.entries(db, id)
  field = due.progress_of(db, id, race, entries)
  all = List.filled_by(race.course.size, checkpoint => ToCome(field, checkpoint))
  prove every checkpoint, here in all { due.sums_up(db, id, entries, checkpoint, here) } by {
    due.field_agrees(db, id, entries, field, checkpoint)
  }

  spec last = race.course.size - 1
  proof count_same(
    entries,
    it => due.is_awaited(db, id, it.0, last),
    it => due.time_at(db, id, it.0, last) is none,
  )
  all
}

// Gives every change to one time, newest first.
export query history(user: User, db: State, passing: Passing) -> List<LoggedChange> {
  claim every runner_id: Text {
    if may_trace(db, user, passing, runner_id) {
      succeeds
        and (every shown in result { is_logged(db, passing, runner_id, shown) })
        and every id: Text {
          if db.time_log.row((passing.race_id, runner_id, id))?.checkpoint == passing.checkpoint {
            any shown in result { shown.id == id }
          }
        }
    }
  }

  Passing { race_id, checkpoint, bib } = passing
  access.race_to_time(db, user.id, user.role, race_id).check_checkpoint(checkpoint)
  with_names(db, access.changes_to_time(db, user, race_id, checkpoint, bib))
}

spec fn may_trace(db: State, user: User, passing: Passing, runner_id: Str) -> Bool {
  db.races.row(passing.race_id) is some(race)
    and 0 <= passing.checkpoint < race.course.size
    and access.may_time(db, user.id, user.role, passing.race_id)
    and db.entries.row((passing.race_id, runner_id))?.bib == passing.bib
}

// What's shown is a row of this runner's log at this checkpoint, figure for figure.
spec fn is_logged(db: State, passing: Passing, runner_id: Str, shown: LoggedChange) -> Bool {
  row = db.time_log.row((passing.race_id, runner_id, shown.id)) else return false
  row.checkpoint == passing.checkpoint
    and shown.bib == row.bib
    and shown.was == row.was
    and shown.time == row.time
    and shown.made_by == (db.names.row(row.made_by) else "")
    and shown.made_at == row.made_at
}

fn with_names(db: State, changes: [(Text, TimeChange)]) -> List<LoggedChange> {
  changes.map(((id, change)) => LoggedChange {
    id,
    bib: change.bib,
    was: change.was,
    time: change.time,
    made_by: account.name_of(db, change.made_by),
    made_at: change.made_at,
  })
}

// Whether the runner would have had to come impossibly fast from where they were last timed, or
// from their own start.
fn is_doubtful(course: [Checkpoint], progress: Progress, checkpoint: Int) -> Bool {
  seconds = progress.passed[checkpoint] else return false
  meters = course[checkpoint].km.units
  for earlier in reverse 0..checkpoint {
    if progress.passed[earlier] is some(time) {
      return is_superhuman(seconds - time, meters - course[earlier].km.units)
    }
  }

  is_superhuman(seconds - progress.start, meters)
}

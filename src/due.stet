// When runners are due at the checkpoints. This is worked out for each query, and is never saved.
import ../share/clock { Seconds, StartSeconds }
import ./access
import ./race { Race }
import ./start_times
import ./state { Entry, State }

// How far a runner has got. They're still to come at checkpoint `next` and those after it.
pub type Progress {
  pub readonly start: StartSeconds,
  pub readonly passed: List<Seconds?>,
  next: Size,
  since: Int,                 // their latest time, or else their start
  predicted: List<Seconds>?,  // It's none while it's sealed.
}

fn Progress.new(
  race: Race,
  start: StartSeconds,
  take passed: List<Seconds?>,
  take predicted: List<Seconds>?,
) -> Progress {
  if passed.size != race.course.size { panic("a runner's times have a place for each checkpoint") }
  (next, since) = last_seen(passed) else (0, start)
  Progress { start, passed, next, since, predicted }
}

fn prediction(db: State, race_id: Str, race: Race, runner_id: Str) -> List<Seconds>? {
  if not race.has_started() { return none }
  access.revealed_prediction(db, race_id, runner_id).sections
}

// Returns the progress of each of these entrants, in the same order. The steps are in the closure,
// since secrecy.stet's proof doesn't follow them into a function of their own.
pub fn progress_of(
  db: State,
  race_id: Str,
  race: Race,
  entries: [(Text, Entry)],
) -> List<Progress> {
  proved require db.races.row(race_id) == race

  claim succeeds and result.size == entries.size
  claim if succeeds {
    every i, (runner_id, _) in entries {
      every checkpoint in 0..race.course.size {
        is_progress_of(db, race_id, runner_id, result[i], checkpoint)
      }
    }
  }

  claim every (runner_id, _) in entries {
    is_awaited(db, race_id, runner_id, race.course.size - 1)
      == (time_at(db, race_id, runner_id, race.course.size - 1) is none)
  }

  entries.map(((runner_id, _)) => {
    passed = access.passed(db, race_id, race, runner_id)
    start = start_times.entrant_start(db, race_id, race, runner_id)
    Progress(race, start.seconds, passed, prediction(db, race_id, race, runner_id))
  })
}

// Returns the checkpoint after a runner's latest time, and that time.
fn last_seen(passed: [Seconds?]) -> (Size, Int)? {
  claim if passed.find_last_where(time => time is not none) is some(latest) {
    result is some((next, since)) and next == latest + 1 and passed[latest] == since
  } else {
    result is none
  }

  for checkpoint, time in reverse passed {
    if time is some(seconds) { return (checkpoint + 1, seconds) }
  }

  none
}

pub fn Progress.is_to_come(self, checkpoint: Int) -> Bool { checkpoint >= @next }

// This is on the race clock, but isn't Seconds, since it may be past the clock's last hour.
pub fn Progress.due_at(self, checkpoint: Int) -> Int? {
  claim result == @spec_due_at(checkpoint)

  if not @is_to_come(checkpoint) { return none }
  @since + (try @predicted)[@next..checkpoint + 1].sum()
}

// Who's still to come at a checkpoint. `earliest` and `latest` are when they're due there.
pub data ToCome { runners: Int, earliest: Int?, latest: Int? }

pub fn ToCome.new(field: [Progress], checkpoint: Int) -> ToCome {
  claim result.runners == field.count(it => it.is_to_come(checkpoint))
  claim spans(result, field.filter_map(it => it.spec_due_at(checkpoint)))

  times = field.filter_map(it => it.due_at(checkpoint))
  ToCome {
    runners: field.count(it => it.is_to_come(checkpoint)),
    earliest: times.min(),
    latest: times.max(),
  }
}

// ## What the claims mean

// This is `due_at` in a form that can't panic.
pub spec fn Progress.spec_due_at(self, checkpoint: Int) -> Int? {
  sections = try @predicted
  if @next <= checkpoint < sections.size {
    @since + sections[@next..checkpoint + 1].sum()
  } else {
    none
  }
}

pub spec fn time_at(db: State, race_id: Str, runner_id: Str, checkpoint: Int) -> Seconds? {
  try (try db.times.row((race_id, runner_id))).passed.get(checkpoint)
}

// They have no saved time at this checkpoint or a later one.
pub spec fn is_awaited(db: State, race_id: Str, runner_id: Str, checkpoint: Int) -> Bool {
  times = db.times.row((race_id, runner_id)) else return true
  every later in 0..times.passed.size { later < checkpoint or times.passed[later] is none }
}

// Their latest time, or else their start, plus their predictions for the sections from there.
pub spec fn due_seconds(db: State, race_id: Str, runner_id: Str, checkpoint: Int) -> Int? {
  if (try db.races.row(race_id)).status is :on | :called_off { return none }
  sections = (try access.sealed_by(db, race_id, runner_id)).sections
  if not 0 <= checkpoint < sections.size or not is_awaited(db, race_id, runner_id, checkpoint) {
    return none
  }

  if db.times.row((race_id, runner_id)) is some(times)
      and times.passed.find_last_where(time => time is not none) is some(latest) {
    return (try times.passed[latest]) + sections[latest + 1..checkpoint + 1].sum()
  }

  (try start_times.start_seconds(db, race_id, runner_id)) + sections[..checkpoint + 1].sum()
}

// A runner is due at each checkpoint later than at the one before.
pub proof fn is_due_in_order(db: State, race_id: Text, runner_id: Text, checkpoint: Int) {
  claim if due_seconds(db, race_id, runner_id, checkpoint) is some(before)
      and checkpoint + 1 < (access.sealed_by(db, race_id, runner_id)?.sections.size else 0) {
    due_seconds(db, race_id, runner_id, checkpoint + 1) is some(after) and before < after
  }
}

// It counts just the entrants who are awaited, and has the earliest and latest that they're due.
pub spec fn sums_up(
  db: State,
  race_id: Str,
  entries: [(Text, Entry)],
  checkpoint: Int,
  here: ToCome,
) -> Bool {
  times = entries.filter_map(it => due_seconds(db, race_id, it.0, checkpoint))
  here.runners == entries.count(it => is_awaited(db, race_id, it.0, checkpoint))
    and spans(here, times)
}

spec fn spans(here: ToCome, times: [Int]) -> Bool {
  if times.size == 0 { return here.earliest is none and here.latest is none }
  here.earliest is some(earliest)
    and here.latest is some(latest)
    and times.has(earliest)
    and times.has(latest)
    and every time in times { earliest <= time <= latest }
}

// At this checkpoint, it gives the same answers as this runner's saved rows do.
pub spec fn is_progress_of(
  db: State,
  race_id: Str,
  runner_id: Str,
  progress: Progress,
  checkpoint: Int,
) -> Bool {
  (progress.passed.get(checkpoint) else none) == time_at(db, race_id, runner_id, checkpoint)
    and progress.is_to_come(checkpoint) == is_awaited(db, race_id, runner_id, checkpoint)
    and progress.spec_due_at(checkpoint) == due_seconds(db, race_id, runner_id, checkpoint)
}

pub proof fn field_agrees(
  db: State,
  race_id: Str,
  entries: [(Text, Entry)],
  field: [Progress],
  checkpoint: Int,
) {
  require entries.size == field.size
  require every i, it in entries { is_progress_of(db, race_id, it.0, field[i], checkpoint) }

  claim field.count(it => it.is_to_come(checkpoint))
    == entries.count(it => is_awaited(db, race_id, it.0, checkpoint))
  claim field.filter_map(it => it.spec_due_at(checkpoint))
    == entries.filter_map(it => due_seconds(db, race_id, it.0, checkpoint))

  if entries.size > 0 {
    field_agrees(db, race_id, entries[..entries.size - 1], field[..field.size - 1], checkpoint)
  }
}

// When runners are due at the checkpoints. This is worked out for each query, and is never saved.
import ../share/clock { Seconds }
import ./access
import ./race { Race }
import ./state { State }

// How far a runner has got. They're still to come at checkpoint `next` and those after it. `since`
// is their latest time or else their start, and `predicted` is none while it's sealed.
pub type Progress { next: Size, since: Int, predicted: List<Seconds>? }

pub fn Progress.new(db: State, race_id: Str, race: Race, runner_id: Str) -> Progress {
  predicted = if race.has_started() {
    some(access.revealed_prediction(db, race_id, runner_id).sections)
  } else {
    none
  }

  for checkpoint, time in reverse access.passed(db, race_id, race, runner_id) {
    if time is some(since) { return Progress { next: checkpoint + 1, since, predicted } }
  }

  Progress { next: 0, since: access.entrant_start(db, race_id, race, runner_id).seconds, predicted }
}

pub fn Progress.is_to_come(self, checkpoint: Int) -> Bool { checkpoint >= @next }

// This is on the race clock, but isn't Seconds, since it may be past the clock's last hour.
pub fn Progress.due_at(self, checkpoint: Int) -> Int? {
  if not @is_to_come(checkpoint) { return none }
  @since + (try @predicted)[@next..checkpoint + 1].sum()
}

// A button for each runner at a checkpoint. They stay in order of bib, and keep their size
// whatever they say, so that none moves under a timekeeper's finger.
import ../../share/clock { clock_text }
import ../../src/desk { Expected }
import ../../src/races { Overview }
import ./stamps

pub view RunnerTiles(
  race: Overview,
  checkpoint: Int,
  runners: [Expected],
  is_open: Bool,
  on.pick: Expected,
) {
  // A time that was refused mustn't stop its runner from being tapped when they really come by.
  live here = stamps.waiting_at(race.id, checkpoint)

  if runners.is_empty() { <p class="empty">"Nobody has entered."</p> }
  <div class="tiles" role="group" aria-label="Runners">
    for runner in runners {
      unsaved = if runner.time is none {
        @here.first_where(it => it.bib == runner.bib)?.time_text(race)
      } else {
        none
      }
      verb = if runner.time is none and not runner.is_past { "Record" } else { "Correct" }
      <button
        class="plain tile"
        class.timed={runner.time is not none}
        class.flagged={runner.is_doubtful or (runner.is_past and runner.time is none)}
        aria-label="{verb} bib {runner.bib}, {runner.name}"
        disabled={not is_open or unsaved is not none}
        on.click={on.pick(runner)}
      >
        <b>"{runner.bib}"</b>
        <span class="who">{runner.name}</span>
        <span class="state" class.due={runner.due is not none and unsaved is none}>
          {state_of(runner, unsaved)}
        </span>
      </button>
    }
  </div>
}

fn state_of(runner: Expected, unsaved: Text?) -> Text {
  if unsaved is some(time) { return "{time} unsaved" }
  match runner.time {
    some(time) if runner.is_doubtful => "{time}, too fast?"
    some(time) => "{time}"
    none if runner.is_past => "Missed"
    none if runner.due is some(due) => "Due {clock_text(due)}"
    none => "Not yet"
  }
}

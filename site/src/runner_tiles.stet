// A button for each runner at a checkpoint. They stay in order of bib, and keep their size
// whatever they say, so that none moves under a timekeeper's finger.
import ../../share/clock { clock_text }
import ../../src/desk { Expected }
import ../../src/races { Overview }
import ./listing { TileTime }
import ./stamps

pub view RunnerTiles(
  race: Overview,
  checkpoint: Int,
  runners: [Expected],
  is_open: Bool,
  on.pick: Expected,
) {
  live here = stamps.waiting_at(race.id, checkpoint)

  if runners.is_empty() { <p class="empty">"Nobody has entered."</p> }
  <div class="tiles" role="group" aria-label="Runners">
    for runner in runners {
      time = listing.tile_time(runner, @here)
      verb = if runner.time is none and not runner.is_past { "Record" } else { "Correct" }
      <button
        class="plain tile"
        class.timed={runner.time is not none}
        class.flagged={runner.is_doubtful or (runner.is_past and runner.time is none)}
        aria-label="{verb} bib {runner.bib}, {runner.name}"
        disabled={not is_open or time is :waiting(_)}
        on.click={on.pick(runner)}
      >
        <b>"{runner.bib}"</b>
        <span class="who">{runner.name}</span>
        <span class="state" class.due={runner.due is not none and time is :no_time}>
          {state_of(race, runner, time)}
        </span>
      </button>
    }
  </div>
}

fn state_of(race: Overview, runner: Expected, time: TileTime) -> Text {
  match time {
    :waiting(stamp) => "{stamp.time_text(race)} unsaved"
    :saved(saved) if runner.is_doubtful => "{saved}, too fast?"
    :saved(saved) => "{saved}"
    :no_time if runner.is_past => "Missed"
    :no_time if runner.due is some(due) => "Due {clock_text(due)}"
    :no_time => "Not yet"
  }
}

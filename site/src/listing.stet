// Where an unsaved time is shown: on its runner's tile, in the list of unsaved times, or both.
import ../../share/clock { ClockTime }
import ../../src/desk { Expected }
import ../../src/races { Overview }
import ./signal
import ./stamps { Stamp }
import ./waits

// The ids of the stamps that this tab has only just taken, which will usually be saved in a moment.
var fresh = Set<Int>()

pub fn mark_fresh(stamp: Stamp) { @fresh.add(stamp.id) }

task forget_fresh {
  restart on @fresh

  await sleep(waits.before_listing)
  @fresh.clear()
}

pub type TileTime = saved(ClockTime) | waiting(Stamp) | no_time

// A tile has the runner's saved time, or else the oldest of theirs that's waiting. It never has a
// refused one, which mustn't stop them from being tapped when they really come by.
pub fn tile_time(runner: Expected, waiting_here: [Stamp]) -> TileTime {
  if runner.time is some(time) { return :saved(time) }
  :waiting(waiting_here.first_where(it => it.bib == runner.bib) else return :no_time)
}

// Returns the race's unsaved times, apart from any that's on its way and on one of these runners'
// tiles. Only a desk has a checkpoint and runners.
pub fn listed(race: Overview, checkpoint: Int?, runners: [Expected]) -> List<Stamp> {
  stamps.unsaved.filter(stamp => {
    stamp.race_id == race.id
      and not (is_on_its_way(stamp)
        and stamp.checkpoint == checkpoint
        and is_on_tile(stamp, race, runners))
  })
}

fn is_on_its_way(stamp: Stamp) -> Bool {
  @fresh.has(stamp.id) and stamp.is_waiting() and not signal.is_lost
}

// The desk may hear that the time is saved before the try that sent it does.
fn is_on_tile(stamp: Stamp, race: Overview, runners: [Expected]) -> Bool {
  runner = runners.first_where(it => it.bib == stamp.bib) else return false
  match tile_time(runner, stamps.waiting_at(race.id, stamp.checkpoint)) {
    :saved(time) => "{time}" == stamp.time_text(race)
    :waiting(shown) => shown.id == stamp.id
    :no_time => false
  }
}

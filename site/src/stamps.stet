// Times that a timekeeper has taken and the server doesn't have yet. A runner only goes by once,
// and signal is poor out on a course, so each is kept on the device until it's saved or discarded.
import json { Json }
import storage
import widgets/toasts
import ../../share/clock { Seconds, clock_text }
import ../../src/races { Overview }
import ../../src/timing { Passing }
import ./bib { Bib }

pub data Stamp { key id: Int, race_id: Text, checkpoint: Int, bib: Int, seconds: Seconds }

data Kept { stamps: List<Stamp> = [] }

Stamp is Json
Kept is Json

live kept = storage.slot("stamps", Kept {}, area: :unsent)

// The stamps that this tab is sending, in order.
var queued: List<Stamp> = []

// Why each stamp wasn't saved, by its id.
var problems = Map<Int, Text>()

pub live unsaved = @kept.value.stamps

pub fn take_time(race_id: Text, checkpoint: Int, bib: Int, seconds: Seconds) {
  stamp = Stamp { id: Random.below(1 << 50), race_id, checkpoint, bib, seconds }
  @kept.change(it => it.stamps.push(stamp))
  @queued.push(stamp)
}

// This is a task, and not an action, so that the form that took a time doesn't wait for it.
task send_queued {
  run while not @queued.is_empty()

  while @queued.first() is some(stamp) {
    await send(copy stamp)
    _ = @queued.remove(0)
  }
}

// Sending a time twice does no harm, since the server accepts one that it already has.
fn send(stamp: Stamp) {
  Stamp { id, race_id, checkpoint, bib, seconds } = stamp
  await Server.timing.record(Passing { race_id, checkpoint, bib }, seconds) catch error {
    @problems[id] = error.message
    toasts.show("The time for bib {bib} wasn't saved. {error.message}", kind: :error)
    return
  }

  discard(id)
}

fn discard(id: Int) {
  @kept.change(it => it.stamps.retain(stamp => stamp.id != id))
  _ = @problems.swap_remove(id)
}

pub view UnsavedStamps(race: Overview) {
  live stuck = @unsaved.filter(stamp => stamp.race_id == race.id and not @queued.has(stamp))

  if not @stuck.is_empty() {
    <div class="card stack tight unsaved" role="alert">
      <div class="row">
        <h2 class="danger">"{@stuck.size.with_noun("time isn't", "times aren't")} saved"</h2>
        <button class="small end" on.click={@queued.append(copy @stuck)}>"Send again"</button>
      </div>
      <ul class="list" tabindex="-1">
        for stamp in @stuck {
          time = clock_text(stamp.seconds)
          <li>
            <Bib number={stamp.bib}/>
            <div>
              <b>"{time} at {race.course.get(stamp.checkpoint)?.name else "a checkpoint"}"</b>
              <small>{@problems.get(stamp.id) else "The server hasn't confirmed this one."}</small>
            </div>
            <button
              class="ghost small"
              aria-label="Discard {time} for bib {stamp.bib}"
              on.click={discard(stamp.id)}
            >
              "Discard"
            </button>
          </li>
        }
      </ul>
    </div>
  }
}

// Times that a timekeeper has taken and the server doesn't have yet. A runner only goes by once,
// and signal is poor out on a course, so each is kept on the device until it's saved or discarded.
import json { Json }
import storage
import widgets/toasts
import ../../share/clock { Seconds, clock_text }
import ../../src/races { Overview }
import ../../src/timing { Passing }
import ./bib { Bib }
import ./wording { signed_text }

// A press is kept as its moment by the server's clock, since the gun that the desk knows may not be
// the real one.
pub type Reading = typed(Seconds) | pressed(Moment)

// `refusal` is the server's reason for not saving it.
pub data Stamp {
  key id: Int,
  race_id: Text,
  checkpoint: Int,
  bib: Int,
  reading: Reading,
  refusal: Text? = none,
}

// A device may still hold these. They don't say which were pressed, so each counts as typed.
data StampV1 { id: Int, race_id: Text, checkpoint: Int, bib: Int, seconds: Seconds }

data Kept { stamps: List<Stamp> = [] }

Reading is Json
StampV1 is Json

Stamp is Json {
  version = 2

  fn upgrade(take old: StampV1) -> Stamp {
    Stamp {
      id: old.id,
      race_id: old.race_id,
      checkpoint: old.checkpoint,
      bib: old.bib,
      reading: :typed(old.seconds),
    }
  }
}

Kept is Json { is_saved = true }

live kept = storage.slot("stamps", Kept {}, area: :unsent)

// The stamps that this tab is sending, in order.
var queued: List<Stamp> = []

// Why each stamp didn't get through to the server, by its id.
var problems = Map<Int, Text>()

pub live unsaved = @kept.value.stamps

// Writes the stamp's time by the gun that was last heard of, with a minus if it's before that.
pub fn Stamp.time_text(self, race: Overview) -> Text {
  seconds = match @reading {
    :typed(typed) => typed
    :pressed(moment) => (moment - race.gun_at).round_down(1s).seconds()
  }

  if seconds < 0 { signed_text(seconds) } else { clock_text(seconds) }
}

pub fn take_time(race_id: Text, checkpoint: Int, bib: Int, reading: Reading) {
  stamp = Stamp { id: Random.below(1 << 50), race_id, checkpoint, bib, reading }
  @kept.change(it => it.stamps.push(stamp))
  @queued.push(stamp)
}

// This is a task, and not an action, so that the form that took a time doesn't wait for it.
task send_queued {
  run while not @queued.is_empty()

  while @queued.first() is some(stamp) {
    await send(copy stamp)
    _ = @queued.remove(0)
  }
}

// Sending a time twice does no harm, since the server knows the ids of those that it has accepted.
fn send(stamp: Stamp) {
  Stamp { id, bib, .. } = stamp
  await record(stamp) catch error {
    if error.kind is :invalid | :forbidden | :not_found {
      note_refusal(id, error.message)
    } else {
      @problems[id] = error.message
    }

    toasts.show("The time for bib {bib} wasn't saved. {error.message}", kind: :error)
    return
  }

  discard_saved(stamp)
}

// app.stet claims that this is only called once the server has the time.
fn discard_saved(stamp: Stamp) { discard(stamp.id) }

fn record(stamp: Stamp) {
  spec meant = Passing { race_id: stamp.race_id, checkpoint: stamp.checkpoint, bib: stamp.bib }
  claim if succeeds {
    match stamp.reading {
      :typed(seconds) => Server.timing.record(meant, seconds, stamp.id) returned _
      :pressed(moment) => Server.timing.record_press(meant, moment, stamp.id) returned _
    }
  }

  Stamp { race_id, checkpoint, bib, reading, .. } = stamp
  passing = Passing { race_id, checkpoint, bib }
  match reading {
    :typed(seconds) => await Server.timing.record(passing, seconds, stamp.id)
    :pressed(moment) => await Server.timing.record_press(passing, moment, stamp.id)
  }
}

fn note_refusal(id: Int, reason: Str) {
  @kept.change(it => {
    for edit stamp in it.stamps {
      if stamp.id == id { stamp.refusal = reason }
    }
  })
}

fn discard(id: Int) {
  @kept.change(it => it.stamps.retain(stamp => stamp.id != id))
  _ = @problems.swap_remove(id)
}

pub view UnsavedStamps(race: Overview) {
  live stuck =
    @unsaved.filter(stamp => stamp.race_id == race.id and not @queued.any(it => it.id == stamp.id))

  if not @stuck.is_empty() {
    <div class="card stack tight unsaved" role="alert">
      <div class="row">
        <h2 class="danger">"{@stuck.size.with_noun("time isn't", "times aren't")} saved"</h2>
        <button class="small end" on.click={@queued.append(copy @stuck)}>"Send again"</button>
      </div>
      <ul class="list" tabindex="-1">
        for stamp in @stuck {
          time = stamp.time_text(race)
          problem = stamp.refusal else @problems.get(stamp.id)
          <li>
            <Bib number={stamp.bib}/>
            <div>
              <b>"{time} at {race.course.get(stamp.checkpoint)?.name else "a checkpoint"}"</b>
              <small>{problem else "The server hasn't confirmed this one."}</small>
            </div>
            <button
              class="ghost small"
              aria-label="Discard {time} for bib {stamp.bib}"
              on.click={discard(stamp.id)}
            >
              "Discard"
            </button>
          </li>
        }
      </ul>
    </div>
  }
}

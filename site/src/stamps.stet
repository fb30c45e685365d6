// Times that a timekeeper has taken and the server doesn't have yet. A runner only goes by once,
// and signal is poor out on a course, so each is kept on the device until it's saved or discarded.
import calls
import json { Json }
import storage
import widgets/toasts
import ../../share/clock { Seconds, clock_text }
import ../../share/race_clock
import ../../src/desk { Expected }
import ../../src/races { Overview }
import ../../src/timing { Passing }
import ./bib { Bib }
import ./signal
import ./turn
import ./waits
import ./wording { signed_text }

// A press is kept as its moment by the server's clock, since the gun that the desk knows may not be
// the real one.
pub type Reading = typed(Seconds) | pressed(Moment)

// `refusal` is the server's reason for not saving it. A stamp that has none is waiting to be sent.
pub data Stamp {
  key id: Int,
  race_id: Text,
  checkpoint: Int,
  bib: Int,
  reading: Reading,
  refusal: Text? = none,
}

// A device may still hold these. They don't say which were pressed, so each counts as typed.
data StampV1 { id: Int, race_id: Text, checkpoint: Int, bib: Int, seconds: Seconds }

data Kept { stamps: List<Stamp> = [] }

Reading is Json
StampV1 is Json

Stamp is Json {
  version = 2

  fn upgrade(take old: StampV1) -> Stamp {
    Stamp {
      id: old.id,
      race_id: old.race_id,
      checkpoint: old.checkpoint,
      bib: old.bib,
      reading: :typed(old.seconds),
    }
  }
}

Kept is Json { is_saved = true }

live kept = storage.slot("stamps", Kept {}, area: :unsent)

// Why each stamp didn't get through to the server, by its id.
var problems = Map<Int, Text>()

// The bibs for which a try has just failed. A runner's times go in the order that they were taken,
// but one that keeps failing holds up nobody else's.
var resting = Set<Int>()

// The ids of the stamps that this tab has only just taken, which will usually be saved in a moment.
var fresh = Set<Int>()

live unsaved = @kept.value.stamps

live next = @unsaved.first_where(it => it.refusal is none and not @resting.has(it.bib))

live may_send =
  @next is not none and turn.being_sent is none and not signal.is_lost and not Server.session_ended

pub fn waiting_at(race_id: Str, checkpoint: Int) -> List<Stamp> {
  @unsaved.filter(
    it => it.race_id == race_id and it.checkpoint == checkpoint and it.refusal is none
  )
}

// Writes the stamp's time by the gun that was last heard of, with a minus if it's before that.
pub fn Stamp.time_text(self, race: Overview) -> Text {
  seconds = match @reading {
    :typed(typed) => typed
    :pressed(moment) => race_clock.seconds_at(race.gun_at, moment)
  }

  if seconds < 0 { signed_text(seconds) } else { clock_text(seconds) }
}

pub fn take_time(race_id: Text, checkpoint: Int, bib: Int, reading: Reading) {
  stamp = Stamp { id: Random.below(1 << 50), race_id, checkpoint, bib, reading }
  @kept.change(it => it.stamps.push(stamp))
  @fresh.add(stamp.id)
  turn.take_now()
}

task forget_fresh {
  restart on @fresh

  await sleep(waits.before_listing)
  @fresh.clear()
}

// A lost signal holds up every try anyway, and there's no need to wait once it's back.
task rest {
  run while not @resting.is_empty()
  restart on signal.is_lost

  if not signal.is_lost { await sleep(waits.after_failed_try) }
  @resting.clear()
}

task watch_signal_while_waiting {
  run while @unsaved.any(stamp => stamp.refusal is none)

  await signal.watch()
}

// The turn goes to the tab that's in use, which is the last to be opened or to take a time.
task take_first_turn {
  if @next is not none { turn.take_now() }
}

// The tab that has it may have been closed or frozen.
task take_unused_turn {
  run while @may_send and not turn.is_mine

  await sleep(waits.for_unused_turn)
  turn.take_now()
}

// A task starts each try, so that the form that took a time doesn't wait for it.
task send_next {
  run while @may_send and turn.is_mine and not send.running
  restart on @next

  if @next is some(stamp) { send(stamp) }
}

// Sending a time twice does no harm, since the server knows the ids of those that it has accepted.
action send(stamp: Stamp) {
  skip if running

  turn.begin_try(stamp.id)
  on_exit(() => turn.end_try(stamp.id))
  if not is_waiting(stamp.id) { return }
  await calls.with_timeout(waits.for_try, () => await record(stamp)) catch error {
    note_failure(stamp, error)
    return
  }

  discard_saved(stamp)
}

// This reads the device again, since a tab that was frozen hasn't heard what the others did.
fn is_waiting(id: Int) -> Bool {
  @kept.read_again()
  @unsaved.any(stamp => stamp.id == id and stamp.refusal is none)
}

fn note_failure(stamp: Stamp, error: calls.CallError) {
  if error.kind is :invalid | :forbidden | :not_found {
    set_refusal([stamp.id], error.message)
    toasts.show("The time for bib {stamp.bib} wasn't saved. {error.message}", kind: :error)
  } else {
    if error.kind is not :uncertain { @problems[stamp.id] = error.message }
    @resting.add(stamp.bib)
  }
}

// app.stet claims that this is only called once the server has the time.
fn discard_saved(stamp: Stamp) { discard(stamp.id) }

fn record(stamp: Stamp) {
  spec meant = Passing { race_id: stamp.race_id, checkpoint: stamp.checkpoint, bib: stamp.bib }
  claim if succeeds {
    match stamp.reading {
      :typed(seconds) => Server.timing.record(meant, seconds, stamp.id) returned _
      :pressed(moment) => Server.timing.record_press(meant, moment, stamp.id) returned _
    }
  }

  Stamp { race_id, checkpoint, bib, reading, .. } = stamp
  passing = Passing { race_id, checkpoint, bib }
  match reading {
    :typed(seconds) => await Server.timing.record(passing, seconds, stamp.id)
    :pressed(moment) => await Server.timing.record_press(passing, moment, stamp.id)
  }
}

fn set_refusal(ids: [Int], reason: Text?) {
  @kept.change(it => {
    for edit stamp in it.stamps {
      if ids.has(stamp.id) { stamp.refusal = reason }
    }
  })
}

fn send_again(stamps: [Stamp]) {
  set_refusal(stamps.map(stamp => stamp.id), none)
  @resting.clear()
  turn.take_now()
}

fn discard(id: Int) {
  @kept.change(it => it.stamps.retain(stamp => stamp.id != id))
  _ = @problems.swap_remove(id)
}

// Whether a desk's tile has this time, as unsaved or because the server has just saved it.
fn is_on_tile(stamp: Stamp, race: Overview, runners: [Expected]) -> Bool {
  runner = runners.first_where(it => it.bib == stamp.bib) else return false
  if runner.time is some(time) { return "{time}" == stamp.time_text(race) }
  waiting_at(race.id, stamp.checkpoint).first_where(it => it.bib == stamp.bib)?.id == stamp.id
}

// A desk gives its checkpoint and its runners, so that a tap isn't listed while it's on its way.
pub view UnsavedStamps(race: Overview, checkpoint: Int? = none, runners: [Expected] = []) {
  live stuck = @unsaved.filter(stamp => {
    is_on_its_way = @fresh.has(stamp.id) and stamp.refusal is none and not signal.is_lost
    stamp.race_id == race.id
      and not (is_on_its_way
        and stamp.checkpoint == checkpoint
        and is_on_tile(stamp, race, runners))
  })

  if not @stuck.is_empty() {
    <div class="card stack tight unsaved" role="alert">
      <div class="row">
        <h2 class="danger">"{@stuck.size.with_noun("time isn't", "times aren't")} saved"</h2>
        <button class="small end" on.click={send_again(@stuck)}>"Send again"</button>
      </div>
      <ul class="list" tabindex="-1">
        for stamp in @stuck {
          time = stamp.time_text(race)
          problem = @problems.get(stamp.id) else "The server hasn't confirmed this one."
          <li>
            <Bib number={stamp.bib}/>
            <div>
              <b>"{time} at {race.course.get(stamp.checkpoint)?.name else "a checkpoint"}"</b>
              <small>{stamp.refusal else "{problem} It will be sent by itself."}</small>
            </div>
            <button
              class="ghost small"
              aria-label="Discard {time} for bib {stamp.bib}"
              disabled={turn.being_sent == stamp.id}
              on.click={discard(stamp.id)}
            >
              "Discard"
            </button>
          </li>
        }
      </ul>
    </div>
  }
}

// Sends the waiting times by itself, one at a time, from whichever tab has the turn.
import calls
import widgets/toasts
import ../../src/timing { Passing }
import ./signal
import ./stamps { Stamp }
import ./turn
import ./waits

// The bibs for which a try has just failed. A runner's times go in the order that they were taken,
// but one that keeps failing holds up nobody else's.
var resting = Set<Int>()

live next = stamps.unsaved.first_where(it => it.is_waiting() and not @resting.has(it.bib))

live may_send =
  @next is not none and turn.being_sent is none and not signal.is_lost and not Server.session_ended

pub fn send_new(stamp: Stamp) {
  stamps.add(stamp)
  turn.take_now()
}

pub fn send_again(listed: [Stamp]) {
  stamps.set_refusal(listed.map(stamp => stamp.id), none)
  @resting.clear()
  turn.take_now()
}

// A lost signal holds up every try anyway, and there's no need to wait once it's back.
task rest {
  run while not @resting.is_empty()
  restart on signal.is_lost

  if not signal.is_lost { await sleep(waits.after_failed_try) }
  @resting.clear()
}

task watch_signal_while_waiting {
  run while stamps.unsaved.any(stamp => stamp.is_waiting())

  await signal.watch()
}

// The turn goes to the tab that's in use, which is the last to be opened or to take a time.
task take_first_turn {
  if @next is not none { turn.take_now() }
}

// The tab that has it may have been closed or frozen.
task take_unused_turn {
  run while @may_send and not turn.is_mine

  await sleep(waits.for_unused_turn)
  turn.take_now()
}

// A task starts each try, so that the form that took a time doesn't wait for it.
task send_next {
  run while @may_send and turn.is_mine and not send.running
  restart on @next

  if @next is some(stamp) { send(stamp) }
}

// Sending a time twice does no harm, since the server knows the ids of those that it has accepted.
action send(stamp: Stamp) {
  skip if running

  turn.begin_try(stamp.id)
  on_exit(() => turn.end_try(stamp.id))
  if not stamps.is_still_waiting(stamp.id) { return }
  await calls.with_timeout(waits.for_try, () => await record(stamp)) catch error {
    note_failure(stamp, error)
    return
  }

  discard_saved(stamp)
}

fn note_failure(stamp: Stamp, error: calls.CallError) {
  if error.kind is :invalid | :forbidden | :not_found {
    stamps.set_refusal([stamp.id], error.message)
    toasts.show("The time for bib {stamp.bib} wasn't saved. {error.message}", kind: :error)
  } else {
    if error.kind is not :uncertain { stamps.set_problem(stamp.id, error.message) }
    @resting.add(stamp.bib)
  }
}

// app.stet claims that this is only called once the server has the time.
fn discard_saved(stamp: Stamp) { stamps.discard(stamp.id) }

fn record(stamp: Stamp) {
  spec meant = Passing { race_id: stamp.race_id, checkpoint: stamp.checkpoint, bib: stamp.bib }
  claim if succeeds {
    match stamp.reading {
      :typed(seconds) => Server.timing.record(meant, seconds, stamp.id) returned _
      :pressed(moment) => Server.timing.record_press(meant, moment, stamp.id) returned _
    }
  }

  Stamp { race_id, checkpoint, bib, reading, .. } = stamp
  passing = Passing { race_id, checkpoint, bib }
  match reading {
    :typed(seconds) => await Server.timing.record(passing, seconds, stamp.id)
    :pressed(moment) => await Server.timing.record_press(passing, moment, stamp.id)
  }
}

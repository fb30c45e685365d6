// Times that a timekeeper has taken and the server doesn't have yet. A runner only goes by once,
// and signal is poor out on a course, so each is kept on the device until it's saved or discarded.
// sending.stet sends them, and listing.stet decides where each is shown.
import json { Json }
import storage
import ../../share/clock { Seconds, clock_text }
import ../../share/race_clock
import ../../src/races { Overview }
import ./wording { signed_text }

// A press is kept as its moment by the server's clock, since the gun that the desk knows may not be
// the real one.
pub type Reading = typed(Seconds) | pressed(Moment)

// `refusal` is the server's reason for not saving it.
pub data Stamp {
  key id: Int,
  race_id: Text,
  checkpoint: Int,
  bib: Int,
  reading: Reading,
  refusal: Text? = none,
}

pub fn Stamp.new(race_id: Text, checkpoint: Int, bib: Int, reading: Reading) -> Stamp {
  Stamp { id: Random.below(1 << 50), race_id, checkpoint, bib, reading }
}

// One that's waiting is sent by itself. Any other needs Send again.
pub fn Stamp.is_waiting(self) -> Bool { @refusal is none }

// Writes the stamp's time by the gun that was last heard of, with a minus if it's before that.
pub fn Stamp.time_text(self, race: Overview) -> Text {
  seconds = match @reading {
    :typed(typed) => typed
    :pressed(moment) => race_clock.seconds_at(race.gun_at, moment)
  }

  if seconds < 0 { signed_text(seconds) } else { clock_text(seconds) }
}

// A device may still hold these. They don't say which were pressed, so each counts as typed.
data StampV1 { id: Int, race_id: Text, checkpoint: Int, bib: Int, seconds: Seconds }

data Kept { stamps: List<Stamp> = [] }

Reading is Json
StampV1 is Json

Stamp is Json {
  version = 2

  fn upgrade(take old: StampV1) -> Stamp {
    Stamp {
      id: old.id,
      race_id: old.race_id,
      checkpoint: old.checkpoint,
      bib: old.bib,
      reading: :typed(old.seconds),
    }
  }
}

Kept is Json { is_saved = true }

live kept = storage.slot("stamps", Kept {}, area: :unsent)

// Why each stamp's last try didn't get through to the server, by its id. Only this tab knows.
var problems = Map<Int, Text>()

// They're oldest first.
pub live unsaved = @kept.value.stamps

pub fn waiting_at(race_id: Str, checkpoint: Int) -> List<Stamp> {
  @unsaved.filter(it => it.race_id == race_id and it.checkpoint == checkpoint and it.is_waiting())
}

// This reads the device again, since a tab that was frozen hasn't heard what the others did.
pub fn is_still_waiting(id: Int) -> Bool {
  @kept.read_again()
  @unsaved.any(stamp => stamp.id == id and stamp.is_waiting())
}

pub fn problem_with(id: Int) -> Text? { @problems.get(id) }

pub fn add(stamp: Stamp) { @kept.change(it => it.stamps.push(stamp)) }

pub fn set_problem(id: Int, problem: Text) { @problems[id] = problem }

pub fn set_refusal(ids: [Int], reason: Text?) {
  @kept.change(it => {
    for edit stamp in it.stamps {
      if ids.has(stamp.id) { stamp.refusal = reason }
    }
  })
}

pub fn discard(id: Int) {
  @kept.change(it => it.stamps.retain(stamp => stamp.id != id))
  _ = @problems.swap_remove(id)
}

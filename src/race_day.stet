// The start of a race, and what its organizer decides on the day.
import calls { Seen }
import server/backend { Tx, User }
import server/jobs
import ../share/phase { Phase }
import ./access
import ./race { Race, Status }
import ./results { Standing }
import ./state { Entry, Reason, State, database }

// Saves each race's start when its time comes, until the server stops.
pub fn start_races() {
  jobs.when_due(database, db => db.races.times(it => it.start), start)
}

fn start(edit db: State, edit tx: Tx, id: Str) {
  claim if (old db).races.row(id) is some(was) and was.status is :on and tx.now >= was.starts_at {
    db.races.row(id) == Race { ..was, status: :started }
  }

  race = db.races.get(id) else panic("a race that's due is there")

  // If the clock has just been set back, the race stays due, and this is run again.
  if race.phase(tx.now) is :starting { db.races.put(id, Race { ..race, status: :started }) }
}

// Starts the race ahead of its advertised time.
export mutation start_now(edit db: State, edit tx: Tx, id: Text) {
  claim succeeds == may_decide(old db, old tx, id, :entering)
  claim if succeeds { db.races.row(id)?.starts_at == tx.now }
  claim if succeeds { db.races.row(id)?.status == Status.started }

  race = access.race_to_manage(db, tx.user_id, tx.role, id)
  race.check_phase(:entering, tx.now)
  db.races.put(id, Race { ..race, starts_at: tx.now, status: :started })
}

// Sets the race clock after a late gun. The predictions stay locked. The page says when the gun
// went, so that a slow connection doesn't make it later.
export mutation set_gun(edit db: State, edit tx: Tx, id: Text, fired_at: Moment) {
  claim succeeds
    == (may_decide(old db, old tx, id, :running)
      and (old db).times.count_in(:under(id)) == 0
      and (old db).wave_starts.count_in(:under(id)) == 0
      and (old db).runner_starts.count_in(:under(id)) == 0
      and (old db).races.row(id) is some(was)
      and min(fired_at, tx.now) >= was.starts_at)
  claim if succeeds {
    db.races.row(id) is some(saved) and saved.starts_at + saved.gun_delay == min(fired_at, tx.now)
  }

  race = access.race_to_manage(db, tx.user_id, tx.role, id)
  race.check_phase(:running, tx.now)
  if access.has_times(db, id) {
    fail calls.invalid("Times have been recorded by this clock, so it can no longer be set.")
  }

  if access.has_real_starts(db, id) {
    fail calls.invalid(
      "A real start has been set by this clock, so it can't be set until that's taken back."
    )
  }

  gun_at = min(fired_at, tx.now)
  if gun_at < race.starts_at {
    fail calls.invalid("That would put the gun before the start, when predictions were still open.")
  }

  db.races.put(id, Race { ..race, gun_delay: gun_at - race.starts_at })
}

export mutation disqualify(edit db: State, edit tx: Tx, id: Text, bib: Int, reason: Reason) {
  claim if succeeds { disqualifies_just(old db, db, id, bib, reason) }
  claim succeeds == (may_decide(old db, old tx, id, :running) and has_bib(old db, id, bib))

  set_disqualification(edit db, tx, id, bib, reason)
}

export mutation reinstate(edit db: State, edit tx: Tx, id: Text, bib: Int) {
  claim if succeeds { disqualifies_just(old db, db, id, bib, none) }
  claim succeeds == (may_decide(old db, old tx, id, :running) and has_bib(old db, id, bib))

  set_disqualification(edit db, tx, id, bib, none)
}

fn set_disqualification(edit db: State, tx: Tx, id: Str, bib: Int, reason: Reason?) {
  access.race_to_manage(db, tx.user_id, tx.role, id).check_phase(:running, tx.now)
  (runner_id, entry) = access.runner_with_bib(db, id, bib)
  db.entries.put((id, runner_id), Entry { ..entry, disqualified_for: reason })
}

// What an organizer goes by in making the results final.
pub data Outcome { winners: List<Text>, unfinished: Int }

fn Outcome.new(db: State, race_id: Str) -> Outcome {
  claim succeeds == (db.races.row(race_id) is not none)
  claim if succeeds and results.rank(db, race_id) returns all {
    result.winners == all.filter(it => is_unbeaten(it, all)).map(it => "{it.name} (bib {it.bib})")
  }

  // Everyone has finished, been disqualified or is counted.
  claim if succeeds and results.rank(db, race_id) returns all {
    result.unfinished
      == all.size - all.count(it => it.finish is not none or it.disqualified_for is not none)
  }

  standings = results.rank(db, race_id)
  Outcome {
    winners: standings.filter(it => it.place == 1).map(it => "{it.name} (bib {it.bib})"),
    unfinished: standings.count(it => it.finish is none and it.disqualified_for is none),
  }
}

export query outcome(user: User, db: State, id: Text) -> Outcome {
  _ = access.race_to_manage(db, user.id, user.role, id)
  Outcome(db, id)
}

// If a late time has changed the winner since the organizer looked, they're asked to look again.
export mutation make_final(edit db: State, edit tx: Tx, id: Text, seen: Seen<Outcome>) {
  claim if succeeds { db.races.row(id)?.status == Status.final }
  claim succeeds == (may_decide(old db, old tx, id, :running) and seen.value == Outcome(old db, id))

  race = access.race_to_manage(db, tx.user_id, tx.role, id)
  race.check_phase(:running, tx.now)
  seen.check_unchanged(Outcome(db, id))
  db.races.put(id, Race { ..race, status: :final })
}

// Lets times be corrected again, as after a protest. The predictions stay locked.
export mutation reopen(edit db: State, edit tx: Tx, id: Text) {
  claim succeeds == may_decide(old db, old tx, id, :final)
  claim if succeeds { db.races.row(id)?.status == Status.started }

  race = access.race_to_manage(db, tx.user_id, tx.role, id)
  race.check_phase(:final, tx.now)
  db.races.put(id, Race { ..race, status: :started })
}

// ## What the claims above mean

spec fn may_decide(db: State, tx: Tx, race_id: Str, phase: Phase) -> Bool {
  access.may_manage(db, tx.user_id, tx.role, race_id)
    and db.races.row(race_id)?.phase(tx.now) == phase
}

// They have a score, and nobody has a smaller one.
spec fn is_unbeaten(standing: Standing, all: [Standing]) -> Bool {
  standing.score is some(own) and not all.any(other => other.score is some(score) and score < own)
}

spec fn has_bib(db: State, race_id: Str, bib: Int) -> Bool {
  any runner_id: Text { db.entries.row((race_id, runner_id))?.bib == bib }
}

// The runner with that bib is given this reason, or none, and every other entry is as it was.
spec fn disqualifies_just(before: State, after: State, id: Str, bib: Int, reason: Reason?) -> Bool {
  every race_id: Text, runner_id: Text {
    was = before.entries.row((race_id, runner_id))
    after.entries.row((race_id, runner_id))
      == if race_id == id and was is some(entry) and entry.bib == bib {
        Entry { ..entry, disqualified_for: reason }
      } else {
        was
      }
  }
}

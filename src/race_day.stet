// What an organizer decides on the day of the race.
import calls
import server/backend { Tx }
import ./access
import ./race { Race }
import ./state { State }

// Starts the race ahead of its advertised time.
export mutation start_now(edit db: State, edit tx: Tx, id: Text) {
  race = access.race_to_manage(db, tx.user_id, tx.role, id)
  race.check_phase(:entering, tx.now)
  db.races.put(id, Race { ..race, starts_at: tx.now })
}

// Sets the race clock after a late gun. The predictions stay locked. The page says when the gun
// went, so that a slow connection doesn't make it later.
export mutation set_gun(edit db: State, edit tx: Tx, id: Text, fired_at: Moment) {
  race = access.race_to_manage(db, tx.user_id, tx.role, id)
  race.check_phase(:running, tx.now)
  if access.has_times(db, id) {
    fail calls.invalid("Times have been recorded by this clock, so it can no longer be set.")
  }

  if fired_at < race.starts_at {
    fail calls.invalid("That would put the gun before the start, when predictions were still open.")
  }

  db.races.put(id, Race { ..race, gun_delay: min(fired_at, tx.now) - race.starts_at })
}

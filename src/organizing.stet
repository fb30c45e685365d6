// Creating a race, and changing it until it starts.
import calls { Edit }
import unicode
import server/backend { Now, Staff, Tx, User }
import ../share/course {
  Checkpoint, CheckpointName, Course, Distance, max_checkpoints, same_distances,
}
import ../share/waves { Wave, Waves, max_wave_name, max_waves }
import ./access
import ./race { About, Place, Race, RaceName }
import ./state { State }

// `id` only tells the form's rows apart.
pub data CheckpointRow { key id: Int, name: CheckpointName, km: Distance }

// What an organizer types. The checkpoints may be in any order.
pub data Details {
  name: RaceName,
  place: Place,
  starts_at: Moment,
  about: About,
  checkpoints: List<CheckpointRow>,
}

fn Details.new(race: Race) -> Details {
  Race { name, place, starts_at, about, .. } = race
  checkpoints = race.course.map(it => CheckpointRow { id: it.km.units, name: it.name, km: it.km })
  Details { name, place, starts_at, about, checkpoints }
}

// Returns the new race's id.
export mutation create(_: Staff, edit db: State, edit tx: Tx, details: Details) -> Text {
  Details { name, place, starts_at, about, checkpoints } = details
  check_start(starts_at, tx.now)
  course = read_course(checkpoints)
  id = tx.new_id()
  db.races.insert(id, Race { organizer_id: tx.user_id, name, place, about, starts_at, course })
  id
}

export query details_of(user: User, db: State, id: Text) -> Details {
  Details(access.race_to_manage(db, user.id, user.role, id))
}

export mutation update(edit db: State, edit tx: Tx, id: Text, change: Edit<Details>) -> Details {
  race = access.race_to_manage(db, tx.user_id, tx.role, id)
  race.check_phase(:entering, tx.now)
  Details { name, place, starts_at, about, checkpoints } = change.over(Details(race))
  if starts_at != race.starts_at {
    check_start(starts_at, tx.now)
    check_start_can_move(race, tx.now)
  }

  changed = Race { ..race, name, place, about, starts_at, course: read_course(checkpoints) }
  if access.entrant_count(db, id) > 0 and not same_distances(race.course, changed.course) {
    fail calls.invalid(
      "Runners have sealed predictions for these sections, so checkpoints can only be renamed."
    )
  }

  db.races.put(id, changed)
  Details(changed)
}

// Adds, renames, retimes and removes waves, all at once. They may be in any order.
export mutation set_waves(
  edit db: State,
  edit tx: Tx,
  id: Text,
  change: Edit<List<Wave>>,
) -> List<Wave> {
  claim if succeeds {
    (old db).races.row(id) is some(was)
      and db.races.row(id)?.waves == result
      and is_permutation(result, change.over(was.waves))
  }

  claim if succeeds {
    every wave in result { wave.name.char_count() <= 30 }
  }

  race = access.race_to_manage(db, tx.user_id, tx.role, id)
  race.check_phase(:entering, tx.now)
  waves = read_waves(change.over(race.waves))
  removed = race.waves.filter(was => not waves.any(wave => wave.id == was.id))
  if removed.first_where(wave => access.wave_size(db, id, wave.id) > 0) is some(wave) {
    fail calls.invalid("{wave.name} has runners in it, so it can't be removed.")
  }

  db.races.put(id, Race { ..race, waves })
  waves
}

// A race that's called off never starts, so its predictions stay private.
export mutation call_off(edit db: State, edit tx: Tx, id: Text) {
  claim succeeds
    == (access.may_manage(old db, tx.user_id, tx.role, id)
      and (old db).races.row(id) is some(was)
      and was.status is :on
      and tx.now < was.starts_at)
  claim if succeeds {
    db.races.row(id) is some(saved) and saved.status is :called_off
  }

  race = access.race_to_manage(db, tx.user_id, tx.role, id)
  race.check_phase(:entering, tx.now)
  db.races.put(id, Race { ..race, status: :called_off })
}

fn check_start(starts_at: Moment, now: Moment) {
  if starts_at <= now {
    fail calls.invalid("That time has already passed.", field: "starts_at")
  }

  if starts_at - now > 5 * 366 * 24h {
    fail calls.invalid("Choose a start within the next five years.", field: "starts_at")
  }
}

// This leaves the desks a minute to hear of a new start, before they open at the old one.
fn check_start_can_move(race: Race, now: Moment) {
  if race.starts_at - now < 1m {
    fail calls.invalid(
      "The start is too close to move. If the gun is late, set the race clock afterward.",
      field: "starts_at",
    )
  }
}

fn read_course(rows: [CheckpointRow]) -> Course {
  if rows.is_empty() {
    fail calls.invalid("Add at least one checkpoint, for the finish.")
  }

  if rows.size > max_checkpoints {
    fail calls.invalid("A course can have up to {max_checkpoints} checkpoints.")
  }

  checkpoints = rows.map(row => Checkpoint { name: row.name, km: row.km })
  Course.of(checkpoints.sorted_by(checkpoint => checkpoint.km.units))
    else fail calls.invalid("Two checkpoints are at the same distance. Move or remove one.")
}

fn read_waves(typed: [Wave]) -> Waves {
  if typed.size > max_waves {
    fail calls.invalid("A race can have up to {max_waves} waves.")
  }

  if typed.find_where(wave => wave.name.char_count() > max_wave_name) is some(row) {
    fail calls.invalid("Name it, in up to {max_wave_name} characters.", field: "change[{row}].name")
  }

  if not typed.any(wave => wave.minutes == 0) {
    fail calls.invalid("One wave has to leave at the gun, which is 0 minutes after it.")
  }

  if Set.of(typed.map(wave => wave.minutes)).size < typed.size {
    fail calls.invalid("Two waves leave at the same time. Retime or remove one.")
  }

  if Set.of(typed.map(wave => unicode.name_key(wave.name))).size < typed.size {
    fail calls.invalid("Two waves have the same name. Rename or remove one.")
  }

  Waves.of(typed.sorted_by(wave => wave.minutes))
    else fail calls.invalid("Two waves have the same id. Reload the page and try again.")
}

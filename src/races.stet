// Listing races, and creating one.
import calls
import server/backend { Now, Staff, Tx, User }
import ../share/course { Checkpoint, CheckpointName, Course, Distance, max_checkpoints }
import ../share/phase { Phase }
import ./access
import ./race { About, Place, Race, RaceName }
import ./state { State }

// `id` only tells the form's rows apart.
pub data CheckpointRow { key id: Int, name: CheckpointName, km: Distance }

// What an organizer types. The checkpoints may be in any order.
pub data Details {
  name: RaceName,
  place: Place,
  starts_at: Moment,
  about: About,
  checkpoints: List<CheckpointRow>,
}

pub data ListedRace {
  key id: Text,
  name: Text,
  place: Text,
  starts_at: Moment,
  meters: Int,
  phase: Phase,
}

// Gives the races in the order that they start.
export query list(user: User, db: State, now: Now) -> List<ListedRace> {
  access.races(db, user)
    .map(((id, race)) => ListedRace {
      id,
      name: race.name,
      place: race.place,
      starts_at: race.starts_at,
      meters: course.total_meters(race.course),
      phase: race.phase(now),
    })
    .sorted_by(listed => listed.starts_at)
}

// Returns the new race's id.
export mutation create(_: Staff, edit db: State, edit tx: Tx, details: Details) -> Text {
  Details { name, place, starts_at, about, checkpoints } = details
  check_start(starts_at, tx.now)
  id = tx.new_id()
  db.races.insert(id, Race {
    organizer_id: tx.user_id,
    name,
    place,
    about,
    starts_at,
    course: read_course(checkpoints),
  })

  id
}

fn check_start(starts_at: Moment, now: Moment) {
  if starts_at <= now {
    fail calls.invalid("That time has already passed.", field: "starts_at")
  }

  if starts_at - now > 5 * 366 * 24h {
    fail calls.invalid("Choose a start within the next five years.", field: "starts_at")
  }
}

fn read_course(rows: [CheckpointRow]) -> Course {
  if rows.is_empty() {
    fail calls.invalid("Add at least one checkpoint, for the finish.")
  }

  if rows.size > max_checkpoints {
    fail calls.invalid("A course can have up to {max_checkpoints} checkpoints.")
  }

  checkpoints = rows.map(row => Checkpoint { name: row.name, km: row.km })
  Course.of(checkpoints.sorted_by(checkpoint => checkpoint.km.units))
    else fail calls.invalid("Two checkpoints are at the same distance. Move or remove one.")
}

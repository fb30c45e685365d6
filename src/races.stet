// What every member may know about the races.
import server/backend { Now, User }
import ../share/course { Checkpoint }
import ../share/phase { Phase }
import ../share/waves { Start, Wave }
import ./access
import ./account
import ./race { Race }
import ./start_times
import ./state { State }

// A race, and this user's part in it.
pub data Overview {
  key id: Text,
  name: Text,
  place: Text,
  about: Text,
  organizer: Text,
  starts_at: Moment,
  gun_at: Moment,
  course: List<Checkpoint>,
  waves: List<Wave>,
  phase: Phase,
  entrants: Int,
  has_times: Bool,
  has_real_starts: Bool,
  my_bib: Int?,
  my_wave_id: Int?,
  my_start: Start?,
  removed_for: Text?,  // Why their entry was removed, until they enter again.
  is_official: Bool,
  may_time: Bool,
  may_manage: Bool,
}

fn describe(db: State, user: User, now: Moment, id: Str, race: Race) -> Overview {
  entry = access.entry(db, id, user.id)
  Overview {
    id,
    name: race.name,
    place: race.place,
    about: race.about,
    organizer: account.name_of(db, race.organizer_id),
    starts_at: race.starts_at,
    gun_at: race.gun_at(),
    course: race.course,
    waves: race.waves,
    phase: race.phase(now),
    entrants: access.entrant_count(db, id),
    has_times: access.has_times(db, id),
    has_real_starts: access.has_real_starts(db, id),
    my_bib: entry?.bib,
    my_wave_id: entry?.wave_id,
    my_start: start_times.start_of(db, id, race, :runner(user.id)),
    removed_for: access.own_removal(db, user, id)?.reason,
    is_official: access.is_official(db, user.id, id),
    may_time: access.may_time(db, user.id, user.role, id),
    may_manage: access.may_manage(db, user.id, user.role, id),
  }
}

// Gives the races in the order that they start. One that's called off is listed until a day after
// it would have started, so that its runners find out.
export query list(user: User, db: State, now: Now) -> List<Overview> {
  access.races(db)
    .map(((id, race)) => describe(db, user, now, id, race))
    .filter(race => race.phase is not :called_off or now < race.starts_at + 24h)
    .sorted_by(race => race.starts_at)
}

export query overview(user: User, db: State, now: Now, id: Text) -> Overview {
  claim if succeeds { result.removed_for == db.removals.row((id, user.id))?.reason }

  describe(db, user, now, id, access.race(db, id))
}

export query current_time(now: Now) -> Moment { now }

// The rules that `State.rules` holds every change to. Each is given the State before and after the
// change, and returns whether the change is allowed.
import server/saved_state { Tx }
import ./access
import ./roles { Role }
import ./state { State }

pub fn own_names(before: State, after: State, tx: Tx) -> Bool {
  tx.role >= Role.organizer.rank()
    or after.names.all_changes(before.names, (member_id, _, _) => member_id == tx.user_id)
}

// ## Races

pub fn new_races(before: State, after: State, tx: Tx) -> Bool {
  after.races.all_changes(before.races, (_, old_race, new_race) => {
    if old_race is not none { return true }
    race = new_race else return true
    tx.role >= Role.organizer.rank()
      and race.organizer_id == tx.user_id
      and race.phase(tx.now) is :entering
  })
}

pub fn managed_races(before: State, after: State, tx: Tx) -> Bool {
  after.races.all_changes(before.races, (id, old_race, new_race) => {
    was = old_race else return true
    access.may_manage(before, tx.user_id, tx.role, id)
      and new_race?.organizer_id == was.organizer_id
  })
}

// If a race could go back to before its start, its predictions could be read and then changed.
pub fn start_is_for_good(before: State, after: State, tx: Tx) -> Bool {
  after.races.all_changes(before.races, (_, old_race, new_race) => {
    was = old_race else return true
    race = new_race else return false
    match was.phase(tx.now) {
      :entering => race.status is not :final
      :called_off => race.status is :called_off
      :running | :final => race.status is not :called_off
        and race.starts_at == was.starts_at
        and race.course == was.course
    }
  })
}

// The rules that `State.rules` holds every change to. Each is given the State before and after the
// change, and returns whether the change is allowed.
import server/saved_state { Tx }
import ./roles { Role }
import ./state { State }

pub fn own_names(before: State, after: State, tx: Tx) -> Bool {
  tx.role >= Role.organizer.rank()
    or after.names.all_changes(before.names, (member_id, _, _) => member_id == tx.user_id)
}

// ## Races

pub fn new_races(before: State, after: State, tx: Tx) -> Bool {
  after.races.all_changes(before.races, (_, old_race, new_race) => {
    if old_race is not none { return true }
    race = new_race else return true
    tx.role >= Role.organizer.rank()
      and race.organizer_id == tx.user_id
      and race.phase(tx.now) is :entering
  })
}

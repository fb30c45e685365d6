// Who may see and do what. Queries and mutations get their rows from these functions, and don't
// test the user themselves. A mutation passes its transaction's `user_id` and `role`, since those
// are what the rules are proved against.
import calls
import ./race { Race }
import ./roles { Role }
import ./state { State }

// ## Races
// Every member may see every race.

pub fn races(db: State) -> List<(Text, Race)> { db.races.all().to_list() }

pub fn race(db: State, id: Str) -> Race {
  db.races.get(id) else fail calls.not_found("There's no such race.")
}

pub fn may_manage(db: State, user_id: Str, role: Int, race_id: Str) -> Bool {
  saved = db.races.get(race_id) else return false
  role >= Role.admin.rank() or (role >= Role.organizer.rank() and saved.organizer_id == user_id)
}

pub fn race_to_manage(db: State, user_id: Str, role: Int, id: Str) -> Race {
  saved = race(db, id)
  if not may_manage(db, user_id, role, id) {
    fail calls.forbidden("Only this race's organizer can do that.")
  }

  saved
}

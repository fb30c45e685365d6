// Who may see and do what. Queries and mutations get their rows from these functions, and don't
// test the user themselves.
import server/backend { User }
import ./race { Race }
import ./state { State }

// Every member may see every race.
pub fn races(db: State, _user: User) -> List<(Text, Race)> { db.races.all().to_list() }

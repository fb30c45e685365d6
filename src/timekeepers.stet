// Appointing a race's timekeepers.
import calls
import server/backend { Tx, User }
import ./access
import ./account
import ./state { State, Timekeeper, Timekeepers }

pub data Appointed { key user_id: Text, name: Text }

export query list(user: User, db: State, id: Text) -> List<Appointed> {
  access.timekeeper_ids(db, user, id)
    .map(user_id => Appointed { user_id, name: account.name_of(db, user_id) })
}

// This works during the race too, in case someone has to stand in.
export mutation appoint(edit db: State, edit tx: Tx, id: Text, user_id: Text) {
  _ = access.race_to_manage(db, tx.user_id, tx.role, id)
  name = db.names.get(user_id) else fail calls.invalid("There's no such member.", field: "user_id")
  if access.entry(db, id, user_id) is not none {
    fail calls.invalid("{name} is running in this race, so can't time it.", field: "user_id")
  }

  db.timekeepers.put((id, user_id), Timekeeper { appointed_by: tx.user_id })
}

// The times that they've recorded stay.
export mutation dismiss(edit db: State, edit tx: Tx, id: Text, user_id: Text) {
  _ = access.race_to_manage(db, tx.user_id, tx.role, id)
  db.timekeepers.remove((id, user_id))
}

pub fn dismiss_everywhere(edit appointed: Timekeepers, member_id: Text) {
  claim every key: (Text, Text) {
    appointed.row(key) == if key.1 == member_id { none } else { (old appointed).row(key) }
  }

  claim appointed.rows_with(it => it.member, member_id).size() == 0

  keys = appointed.all_with_key(it => it.member, member_id).keys()
  for done, next in keys {
    invariant every key: (Text, Text) {
      appointed.row(key) == if keys[..done].has(key) { none } else { (old appointed).row(key) }
    }

    appointed.remove(next)
  }
}

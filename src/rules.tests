// These tests break each rule on purpose. The mutations never do, so nothing else would notice if a
// rule were weakened or removed.
import server/saved_state
import ../share/course { Checkpoint, Course }
import ./race { Race }

const start = Moment.from_seconds(1_000_000)
const early = start - 1ms

fn olgas_race() -> Race {
  Race {
    organizer_id: "olga",
    name: "River Marathon",
    place: "Leeds",
    about: "",
    starts_at: start,
    course: [Checkpoint { name: "Mill", km: 20 }, Checkpoint { name: "Finish", km: 42.195 }],
  }
}

fn sample_state() -> State {
  var sample = State {}
  sample.races.insert("race", olgas_race())
  sample
}

table role_of(user_id: Str) -> Role {
  "olga" or "omar" => :organizer
  "admin"          => :admin
  else             => :member
}

// Returns the name of the first rule that the edit breaks, or "" if it's allowed.
fn broken(user_id: Str, now: Moment, make_edit: fn(edit State)) -> Text {
  before = sample_state()
  var after = copy before, tx = saved_state.fake_tx(user_id, now, role_of(user_id).rank())
  make_edit(edit after)
  saved_state.run_rules(before, after, edit tx)
  tx.broken_rule?.text() else ""
}

test "only staff can set someone else's name" {
  expect broken(each("ann", "olga"), early, db => db.names.put("ann", "Ann")) == ""
  expect broken("bo", early, db => db.names.put("ann", "Ann")).contains("someone else's name")
}

test "only an organizer creates a race, in their own name and before its start" {
  rule = "creates a race"
  expect broken("olga", early, db => db.races.put("new", olgas_race())) == ""
  expect broken("olga", start, db => db.races.put("new", olgas_race())).contains(rule)
  expect broken("omar", early, db => db.races.put("new", olgas_race())).contains(rule)
  anns = Race { ..olgas_race(), organizer_id: "ann" }
  expect broken("ann", early, db => db.races.put("new", anns)).contains(rule)
}

fn change_race(edit db: State, make_edit: fn(edit Race)) { _ = db.races.update("race", make_edit) }

test "only its organizer or an admin changes a race" {
  rule = "changes a race"
  expect broken(each("olga", "admin"), early, db => change_race(edit db, it => it.place = "York"))
    == ""
  expect broken(each("omar", "ann"), early, db => change_race(edit db, it => it.place = "York"))
    .contains(rule)
  expect broken("olga", early, db => change_race(edit db, it => it.organizer_id = "ann"))
    .contains(rule)
}

test "a race that has started stays started, on the same course" {
  rule = "stays started"
  expect broken("olga", early, db => change_race(edit db, it => it.starts_at = start + 1h)) == ""
  expect broken("olga", start, db => change_race(edit db, it => it.starts_at = start + 1h))
    .contains(rule)
  expect broken("olga", start, db => change_race(edit db, it => it.status = :called_off))
    .contains(rule)
  expect broken("olga", early, db => change_race(edit db, it => it.status = :final)).contains(rule)

  shorter: Course = [Checkpoint { name: "Mill", km: 20 }, Checkpoint { name: "Finish", km: 40 }]
  expect broken("olga", start, db => change_race(edit db, it => it.course = shorter)).contains(rule)
}

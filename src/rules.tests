// These tests break each rule on purpose. The mutations never do, so nothing else would notice if a
// rule were weakened or removed.
import server/saved_state
import ../share/course { Checkpoint }
import ./race { Race }

const start = Moment.from_seconds(1_000_000)
const early = start - 1ms

fn olgas_race() -> Race {
  Race {
    organizer_id: "olga",
    name: "River Marathon",
    place: "Leeds",
    about: "",
    starts_at: start,
    course: [Checkpoint { name: "Mill", km: 20 }, Checkpoint { name: "Finish", km: 42.195 }],
  }
}

fn sample_state() -> State {
  var sample = State {}
  sample.races.insert("race", olgas_race())
  sample
}

table role_of(user_id: Str) -> Role {
  "olga" or "omar" => :organizer
  "admin"          => :admin
  else             => :member
}

// Returns the name of the first rule that the edit breaks, or "" if it's allowed.
fn broken(user_id: Str, now: Moment, make_edit: fn(edit State)) -> Text {
  before = sample_state()
  var after = copy before, tx = saved_state.fake_tx(user_id, now, role_of(user_id).rank())
  make_edit(edit after)
  saved_state.run_rules(before, after, edit tx)
  tx.broken_rule?.text() else ""
}

test "only staff can set someone else's name" {
  expect broken(each("ann", "olga"), early, db => db.names.put("ann", "Ann")) == ""
  expect broken("bo", early, db => db.names.put("ann", "Ann")).contains("someone else's name")
}

test "only an organizer creates a race, in their own name and before its start" {
  rule = "creates a race"
  expect broken("olga", early, db => db.races.put("new", olgas_race())) == ""
  expect broken("olga", start, db => db.races.put("new", olgas_race())).contains(rule)
  expect broken("omar", early, db => db.races.put("new", olgas_race())).contains(rule)
  anns = Race { ..olgas_race(), organizer_id: "ann" }
  expect broken("ann", early, db => db.races.put("new", anns)).contains(rule)
}

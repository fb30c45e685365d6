// These tests break each rule on purpose. The mutations never do, so nothing else would notice if a
// rule were weakened or removed.
import server/private_rows { Private }
import server/saved_state
import ../share/clock { Seconds }
import ../share/course { Checkpoint, Course }
import ../share/waves { Start, Wave }
import ./race { Race, Status }
import ./state { Entry, Prediction, Removal, StartChange, TimeChange, Timekeeper }
import ./times { Times }

const start = Moment.from_seconds(1_000_000)
const early = start - 1ms

fn olgas_race() -> Race {
  Race {
    organizer_id: "olga",
    name: "River Marathon",
    place: "Leeds",
    about: "",
    starts_at: start,
    course: [Checkpoint { name: "Mill", km: 20 }, Checkpoint { name: "Finish", km: 42.195 }],
    waves: [Wave { id: 0, name: "Early", minutes: 0 }, Wave { id: 1, name: "Main", minutes: 60 }],
  }
}

// Ann has entered Olga's race, and Tim times it. So that the log has a row, she has a time too.
fn sample_state() -> State {
  var sample = State {}
  for id in ["ann", "bo", "tim"] { sample.names.insert(id, "A member") }
  sample.races.insert("race", olgas_race())
  enter(edit sample, "ann", 1)
  appoint(edit sample, "tim")
  set_times(edit sample, "ann", [7100, none])
  log(edit sample, "ann", "1", "tim")
  sample
}

fn set_times(edit db: State, runner_id: Str, passed: List<Seconds?>) {
  db.times.put(("race", runner_id), Times { passed })
}

// The row of the log for Ann's finishing in 15,000 seconds.
fn finish_row(made_by: Str) -> TimeChange {
  TimeChange { bib: 1, checkpoint: 1, was: none, time: 15_000, made_by, made_at: start }
}

fn log(edit db: State, runner_id: Str, id: Str, made_by: Str) {
  db.time_log.put(("race", runner_id, id), finish_row(made_by))
}

fn record(edit db: State, runner_id: Str, passed: List<Seconds?>, made_by: Str) {
  set_times(edit db, runner_id, passed)
  log(edit db, runner_id, "2", made_by)
}

fn appoint(edit db: State, user_id: Str) {
  db.timekeepers.put(("race", user_id), Timekeeper { appointed_by: "olga" })
}

fn enter(edit db: State, runner_id: Str, bib: Int) {
  db.entries.put(("race", runner_id), Entry { bib })
  predict(edit db, runner_id, [7000, 8000])
}

fn predict(edit db: State, runner_id: Str, sections: List<Seconds>) {
  db.predictions.put(("race", runner_id), Private(runner_id, Prediction { sections }))
}

fn withdraw(edit db: State, runner_id: Str) {
  db.entries.remove(("race", runner_id))
  db.predictions.remove(("race", runner_id))
}

fn explain(edit db: State, runner_id: Str) {
  db.removals.put(("race", runner_id), Removal { reason: "Entered twice" })
}

fn remove(edit db: State, runner_id: Str) {
  withdraw(edit db, runner_id)
  explain(edit db, runner_id)
}

table role_of(user_id: Str) -> Role {
  "olga" or "omar" => :organizer
  "admin"          => :admin
  else             => :member
}

// Returns the name of the first rule that the edit breaks, or "" if it's allowed. From its start
// time, the race's start has been saved.
fn broken(user_id: Str, now: Moment, make_edit: fn(edit State)) -> Text {
  var before = sample_state()
  if now >= start { save_start(edit before) }
  broken_from(before, user_id, now, make_edit)
}

fn broken_from(before: State, user_id: Str, now: Moment, make_edit: fn(edit State)) -> Text {
  var after = copy before, tx = saved_state.fake_tx(user_id, now, role_of(user_id).rank())
  make_edit(edit after)
  saved_state.run_rules(before, after, edit tx)
  tx.broken_rule?.text() else ""
}

test "only staff can set someone else's name" {
  expect broken(each("ann", "olga"), early, db => db.names.put("ann", "Ann")) == ""
  expect broken("bo", early, db => db.names.put("ann", "Ann")).contains("someone else's name")
}

test "only an organizer creates a race, in their own name and before its start" {
  rule = "creates a race"
  expect broken("olga", early, db => db.races.put("new", olgas_race())) == ""
  expect broken("olga", start, db => db.races.put("new", olgas_race())).contains(rule)
  expect broken("omar", early, db => db.races.put("new", olgas_race())).contains(rule)
  anns = Race { ..olgas_race(), organizer_id: "ann" }
  expect broken("ann", early, db => db.races.put("new", anns)).contains(rule)
}

fn change_race(edit db: State, make_edit: fn(edit Race)) { _ = db.races.update("race", make_edit) }

fn save_start(edit db: State) { change_race(edit db, it => it.status = :started) }

fn move_start(edit db: State, starts_at: Moment) {
  change_race(edit db, it => it.starts_at = starts_at)
}

fn delay_gun(edit db: State, delay: Duration) { change_race(edit db, it => it.gun_delay = delay) }

test "only its organizer or an admin changes a race" {
  rule = "changes a race"
  expect broken(each("olga", "admin"), early, db => change_race(edit db, it => it.place = "York"))
    == ""
  expect broken(each("omar", "ann"), early, db => change_race(edit db, it => it.place = "York"))
    .contains(rule)
  expect broken("olga", early, db => change_race(edit db, it => it.organizer_id = "ann"))
    .contains(rule)
}

test "a race that has started stays started, on the same course" {
  rule = "stays started"
  expect broken("olga", start - 1m, db => move_start(edit db, start + 1h)) == ""
  expect broken("olga", start, db => change_race(edit db, it => it.starts_at = start + 1h))
    .contains(rule)
  expect broken("olga", start, db => change_race(edit db, it => it.status = :called_off))
    .contains(rule)
  expect broken("olga", early, db => change_race(edit db, it => it.status = :final)).contains(rule)

  shorter: Course = [Checkpoint { name: "Mill", km: 20 }, Checkpoint { name: "Finish", km: 40 }]
  expect broken("olga", start, db => change_race(edit db, it => it.course = shorter)).contains(rule)
}

test "a race's start is saved once its time has come, and nothing else changes meanwhile" {
  due = sample_state()
  expect broken_from(due, "", start, db => save_start(edit db)) == ""
  expect broken("", early, db => save_start(edit db)).contains("changes a race")
  expect broken("olga", early, db => save_start(edit db)).contains("stays started")
  moved = Race { ..olgas_race(), status: :started, place: "York" }
  expect broken_from(due, "", start, db => db.races.put("race", moved)).contains("changes a race")

  expect broken_from(due, "olga", start, db => move_start(edit db, start + 1h))
    .contains("stays started")
  expect broken_from(due, "olga", start, db => change_race(edit db, it => it.status = :called_off))
    .contains("stays started")
  expect broken_from(due, "ann", start, db => predict(edit db, "ann", [1, 2]))
    .contains("changes a prediction")
  expect broken_from(due, "tim", start, db => record(edit db, "ann", [7100, 15_000], "tim"))
    .contains("change its times")
}

test "a start is never backdated, or put off in its last minute" {
  (rule, now) = ("never backdated", start - 2h)
  expect broken("olga", now, db => move_start(edit db, now + each(0ms, 1ms, 3h))) == ""
  expect broken("olga", now, db => move_start(edit db, now - each(1ms, 1h))).contains(rule)
  expect broken("olga", early, db => move_start(edit db, early)) == ""
  expect broken("olga", start - 59_999ms, db => move_start(edit db, start + 1h)).contains(rule)
}

test "a race can be called off until its start" {
  expect broken("olga", early, db => change_race(edit db, it => it.status = :called_off)) == ""
  expect broken("olga", start, db => change_race(edit db, it => it.status = :called_off))
    .contains("stays started")
}

test "the gun is between the start and now, and is only set while there are no times" {
  (rule, now) = ("the gun is between", start + 5m)
  var untimed = sample_state()
  untimed.times.remove(("race", "ann"))
  expect broken_from(untimed, "olga", early, db => delay_gun(edit db, 1m)).contains(rule)

  save_start(edit untimed)
  for delay in [1ms, 5m] {
    expect broken_from(untimed, "olga", now, db => delay_gun(edit db, delay)) == ""
    expect broken("olga", now, db => delay_gun(edit db, delay)).contains(rule)
  }

  for delay in [0ms - 1ms, 5m + 1ms] {
    expect broken_from(untimed, "olga", now, db => delay_gun(edit db, delay)).contains(rule)
  }

  late = Race { ..olgas_race(), gun_delay: 1m }
  expect broken("olga", early, db => db.races.put("new", late)).contains(rule)

  change_race(edit untimed, it => it.status = :final)
  expect broken_from(untimed, "olga", now, db => delay_gun(edit db, 1m)).contains(rule)
}

test "no checkpoint moves once someone has entered" {
  renamed: Course = [Checkpoint { name: "Lock", km: 20 }, Checkpoint { name: "Finish", km: 42.195 }]
  moved: Course = [Checkpoint { name: "Mill", km: 21 }, Checkpoint { name: "Finish", km: 42.195 }]
  expect broken("olga", early, db => change_race(edit db, it => it.course = renamed)) == ""
  expect broken("olga", early, db => change_race(edit db, it => it.course = moved))
    .contains("no checkpoint moves")
}

fn keep_wave(edit db: State, id: Int) {
  change_race(edit db, it => it.waves = [Wave { id, name: "Only", minutes: 0 }])
}

test "a race's waves only change before its start" {
  rule = "waves only change"
  expect broken("olga", early, db => keep_wave(edit db, 0)) == ""
  expect broken("tim", early, db => keep_wave(edit db, 0)).contains("changes a race")
  expect broken("olga", start, db => keep_wave(edit db, 0)).contains(rule)
}

test "only its runner changes a prediction, and only before the start" {
  rule = "changes a prediction"
  expect broken("ann", early, db => predict(edit db, "ann", [1, 2])) == ""
  expect broken("ann", start, db => predict(edit db, "ann", [1, 2])).contains(rule)
  expect broken("ann", start, db => withdraw(edit db, "ann")).contains(rule)
  expect broken(each("bo", "olga", "admin"), early, db => predict(edit db, "ann", [1, 2]))
    .contains(rule)
}

test "every entrant has a prediction, with a time for each section" {
  rule = "every entrant has a prediction"
  expect broken("ann", early, db => predict(edit db, "ann", [1])).contains(rule)
  expect broken("ann", early, db => db.predictions.remove(("race", "ann"))).contains(rule)
  expect broken("ann", early, db => db.entries.remove(("race", "ann"))).contains(rule)
  expect broken("bo", early, db => db.entries.put(("race", "bo"), Entry { bib: 2 })).contains(rule)
  expect broken("bo", early, db => predict(edit db, "bo", [1, 2])).contains(rule)
}

test "only a runner enters or withdraws, and only before the start" {
  expect broken("bo", early, db => enter(edit db, "bo", 2)) == ""
  expect broken("ann", early, db => withdraw(edit db, "ann")) == ""
  expect broken("bo", start, db => enter(edit db, "bo", 2)) != ""
  expect broken("olga", early, db => withdraw(edit db, "ann")) != ""
  expect broken("ann", early, db => enter(edit db, "ann", 7)).contains("enters or withdraws")
}

test "only its organizer or an admin removes a race's entry, and only before the start" {
  rule = "a manager removes"
  for user in ["olga", "admin"] {
    expect broken(user, early, db => remove(edit db, "ann")) == ""
    expect broken(user, start, db => remove(edit db, "ann")).contains(rule)
    expect broken_from(sample_state(), user, start, db => remove(edit db, "ann")).contains(rule)
    expect broken(user, early, db => enter(edit db, "bo", 2)).contains(rule)
  }

  for user in ["bo", "tim", "omar"] {
    expect broken(user, early, db => remove(edit db, "ann")).contains(rule)
  }

  var called_off = sample_state(), admin_runs = sample_state()
  change_race(edit called_off, it => it.status = :called_off)
  expect broken_from(called_off, "olga", early, db => remove(edit db, "ann")).contains(rule)
  enter(edit admin_runs, "admin", 2)
  expect broken_from(admin_runs, "admin", early, db => remove(edit db, "ann")).contains(rule)
}

fn move_ann(edit db: State, wave_id: Int) {
  db.entries.put(("race", "ann"), Entry { bib: 1, wave_id })
}

test "only a runner changes their wave, and only before the start" {
  rule = "changes their wave"
  expect broken("ann", early, db => move_ann(edit db, 1)) == ""
  expect broken("ann", start, db => move_ann(edit db, 1)).contains(rule)
  expect broken(each("bo", "tim", "olga"), each(early, start), db => move_ann(edit db, 1))
    .contains(rule)
}

test "every entrant is in one of their race's waves" {
  rule = "in one of their race's waves"
  expect broken("ann", early, db => move_ann(edit db, 2)).contains(rule)
  expect broken("olga", early, db => keep_wave(edit db, 1)).contains(rule)
}

test "a runner who is removed has a reason, until they enter again" {
  rule = "has a reason"
  expect broken("olga", early, db => withdraw(edit db, "ann")).contains(rule)
  expect broken("olga", early, db => explain(edit db, each("ann", "bo"))).contains(rule)
  expect broken("ann", early, db => remove(edit db, "ann")).contains(rule)

  var removed = sample_state()
  explain(edit removed, "bo")
  expect broken_from(removed, "olga", early, db => db.removals.remove(("race", "bo")))
    .contains(rule)
  expect broken_from(removed, "bo", early, db => enter(edit db, "bo", 2)).contains(rule)
  expect broken_from(removed, "bo", early, db => {
    enter(edit db, "bo", 2)
    db.removals.remove(("race", "bo"))
  }) == ""
}

test "no two runners in a race have the same bib" {
  expect broken("bo", early, db => enter(edit db, "bo", 1)).contains("the same bib")
}

test "nobody runs in a race that they organize or time" {
  rule = "nobody runs in a race"
  expect broken("omar", early, db => enter(edit db, "omar", 2)) == ""
  expect broken("olga", early, db => enter(edit db, "olga", 2)).contains(rule)
  expect broken("tim", early, db => enter(edit db, "tim", 2)).contains(rule)
  expect broken("olga", early, db => appoint(edit db, "ann")).contains(rule)
}

test "only its organizer or an admin chooses a race's timekeepers" {
  rule = "chooses a race's timekeepers"
  expect broken(each("olga", "admin"), start, db => appoint(edit db, "bo")) == ""
  expect broken(each("bo", "tim", "omar"), start, db => appoint(edit db, "bo")).contains(rule)
  expect broken("ann", start, db => db.timekeepers.remove(("race", "tim"))).contains(rule)
}

test "every timekeeper is a member" {
  rule = "is a member"
  expect broken("olga", start, db => appoint(edit db, "nobody")).contains(rule)
  expect broken("olga", start, db => db.names.remove("tim")).contains(rule)
  expect broken("olga", start, db => db.names.remove("bo")) == ""
}

test "only a race's timekeepers change its times, and only while it's under way" {
  rule = "change its times"
  for user in ["tim", "olga", "admin"] {
    expect broken(user, start, db => record(edit db, "ann", [7100, 15_000], user)) == ""
    expect broken(user, early, db => record(edit db, "ann", [7100, 15_000], user)).contains(rule)
  }

  for user in ["ann", "bo", "omar"] {
    expect broken(user, start, db => record(edit db, "ann", [7100, 15_000], user)).contains(rule)
  }
}

test "times are an entrant's, with a place for each checkpoint" {
  rule = "times are an entrant's"
  expect broken("tim", start, db => record(edit db, "bo", [7100, none], "tim")).contains(rule)
  expect broken("tim", start, db => record(edit db, "ann", [7100], "tim")).contains(rule)
}

test "each of a runner's times is after their start" {
  var before = sample_state()
  save_start(edit before)
  move_ann(edit before, 1)
  for (time, is_allowed) in [(3599, false), (3600, false), (3601, true)] {
    rule = broken_from(before, "tim", start, db => {
      set_times(edit db, "ann", [time, none])
      row = TimeChange { ..finish_row("tim"), checkpoint: 0, was: 7100, time }
      db.time_log.put(("race", "ann", "2"), row)
    })

    expect if is_allowed { rule == "" } else { rule.contains("after their start") }
  }
}

test "every change to a time is logged in its maker's name, for good" {
  rule = "is logged"
  expect broken("tim", start, db => set_times(edit db, "ann", [7200, none])).contains(rule)
  expect broken("tim", start, db => record(edit db, "ann", [7200, none], "olga")).contains(rule)
  expect broken("olga", start, db => log(edit db, "ann", "1", "olga")).contains(rule)
  expect broken("tim", start, db => db.time_log.remove(("race", "ann", "1"))).contains(rule)
}

// Has Tim give Ann these times, and add these rows to her log.
fn broken_by_logging(passed: List<Seconds?>, rows: [TimeChange]) -> Text {
  broken("tim", start, db => {
    set_times(edit db, "ann", passed)
    for i, row in rows { db.time_log.put(("race", "ann", "2{i}"), row) }
  })
}

test "a row of the log has the bib, the old time, the new time and the moment of a real change" {
  rule = "a row of the log has"
  corrected = TimeChange { ..finish_row("tim"), checkpoint: 0, was: 7100, time: 7200 }
  expect broken_by_logging([7200, none], [corrected]) == ""
  expect broken_by_logging([none, none], [TimeChange { ..corrected, time: none }]) == ""

  for wrong in [
    TimeChange { ..corrected, was: 7200, time: 7100 },
    TimeChange { ..corrected, was: none },
    TimeChange { ..corrected, time: 7201 },
    TimeChange { ..corrected, bib: 2 },
    TimeChange { ..corrected, checkpoint: 1 },
    TimeChange { ..corrected, made_at: early },
  ] {
    expect broken_by_logging([7200, none], [wrong]).contains(rule)
  }

  expect broken_by_logging([7100, none], [TimeChange { ..corrected, time: 7100 }]).contains(rule)
}

test "each time that changes gets a row of its own in the log" {
  finished = finish_row("tim")
  corrected = TimeChange { ..finished, checkpoint: 0, was: 7100, time: 7200 }
  expect broken_by_logging([7200, 15_000], [corrected, finished]) == ""
  expect broken_by_logging([7200, 15_000], [finished]).contains("a row of its own")
  expect broken_by_logging([7200, 15_000], [corrected, corrected]).contains("a row of its own")
}

test "a stamp is saved in its sender's name, and is never forgotten" {
  rule = "a stamp is saved"
  expect broken("tim", start, db => db.saved_stamps.put(("race", "tim", 7), start)) == ""
  expect broken("olga", start, db => db.saved_stamps.put(("race", "tim", 7), start)).contains(rule)

  var before = sample_state()
  before.saved_stamps.put(("race", "tim", 7), start)
  expect broken_from(before, "tim", start, db => db.saved_stamps.remove(("race", "tim", 7)))
    .contains(rule)
}

test "only its organizer or an admin disqualifies a race's runner, while it's under way" {
  rule = "disqualifies"
  disqualified = Entry { bib: 1, disqualified_for: "Wore a watch" }
  expect broken("olga", start, db => db.entries.put(("race", "ann"), disqualified)) == ""
  expect broken("olga", early, db => db.entries.put(("race", "ann"), disqualified)).contains(rule)
  expect broken(each("tim", "ann"), start, db => db.entries.put(("race", "ann"), disqualified))
    .contains(rule)
}

test "while the results are final, nothing that they're worked out from changes" {
  var before = sample_state()
  change_race(edit before, it => it.status = :final)
  expect broken_from(before, "tim", start, db => record(edit db, "ann", [7200, none], "tim"))
    .contains("change its times")
  expect broken_from(before, "ann", start, db => predict(edit db, "ann", [1, 2]))
    .contains("changes a prediction")

  disqualified = Entry { bib: 1, disqualified_for: "Wore a watch" }
  expect broken_from(before, "olga", start, db => db.entries.put(("race", "ann"), disqualified))
    .contains("disqualifies")
}

test "a race can't be reopened for entries, even if the clock is set back" {
  var before = sample_state()
  status = each(Status.started, Status.final, Status.called_off)
  change_race(edit before, it => it.status = status)
  expect broken_from(before, "olga", early, db => change_race(edit db, it => it.status = :on))
    .contains("stays started")
}

// ## Real starts

fn put_start(edit db: State, starter: Starter, seconds: StartSeconds) {
  match starter {
    :wave(id) => db.wave_starts.put(("race", id), seconds)
    :runner(id) => db.runner_starts.put(("race", id), seconds)
  }
}

// The row of the log for setting a start that was at the gun.
fn start_row(
  starter: Starter,
  seconds: StartSeconds,
  made_by: Str,
  made_at: Moment,
) -> StartChange {
  (was, set) = (Start { seconds: 0, is_set: false }, Start { seconds, is_set: true })
  StartChange { starter, was, start: set, made_by, made_at }
}

fn set_start(edit db: State, starter: Starter, seconds: StartSeconds, user: Str, now: Moment) {
  put_start(edit db, starter, seconds)
  db.start_log.put(("race", "1"), start_row(starter, seconds, user, now))
}

// Either of these moves Ann's start.
const anns_starts: List<Starter> = [:wave(0), :runner("ann")]

test "only a race's timekeepers change its real starts, and only while it's under way" {
  (rule, starter) = ("change its real starts", anns_starts[each(0, 1)])
  var final = sample_state()
  change_race(edit final, it => it.status = :final)
  for user in ["tim", "olga", "admin"] {
    expect broken(user, start, db => set_start(edit db, starter, 20, user, start)) == ""
    expect broken(user, early, db => put_start(edit db, starter, 20)).contains(rule)
    expect broken_from(final, user, start, db => put_start(edit db, starter, 20)).contains(rule)
  }

  for user in ["ann", "bo", "omar"] {
    expect broken(user, start, db => put_start(edit db, starter, 20)).contains(rule)
  }
}

test "a real start is a wave's or an entrant's, and is at most a minute ahead of the race clock" {
  (rule, starter) = ("a real start is a wave's", anns_starts[each(0, 1)])
  expect broken("tim", start, db => set_start(edit db, starter, 60, "tim", start)) == ""
  expect broken("tim", start, db => put_start(edit db, starter, 61)).contains(rule)
  expect broken("tim", start, db => put_start(edit db, :wave(2), 20)).contains(rule)
  expect broken("tim", start, db => put_start(edit db, :runner("bo"), 20)).contains(rule)
}

test "a real start isn't put at or after one of its runners' times" {
  (now, starter) = (start + 3h, anns_starts[each(0, 1)])
  expect broken("tim", now, db => set_start(edit db, starter, 7099, "tim", now)) == ""
  expect broken("tim", now, db => put_start(edit db, starter, 7100)).contains("after their start")

  // She isn't in this wave, so all that's wrong is that the change isn't logged.
  expect broken("tim", now, db => put_start(edit db, :wave(1), 7100)).contains("start is logged")
}

test "the gun isn't set while there's a real start" {
  var before = sample_state()
  before.times.remove(("race", "ann"))
  save_start(edit before)
  put_start(edit before, anns_starts[each(0, 1)], 20)
  expect broken_from(before, "olga", start + 5m, db => delay_gun(edit db, 1m))
    .contains("the gun is between")
}

test "every change to a real start is logged, truthfully and for good" {
  (starter, rule) = (anns_starts[each(0, 1)], "a logged start has")
  expect broken("tim", start, db => put_start(edit db, starter, 20)).contains("start is logged")
  expect broken("tim", start, db => {
    put_start(edit db, starter, 20)
    set_start(edit db, :wave(1), 20, "tim", start)
  }).contains("start is logged")

  row = start_row(starter, 20, "tim", start)
  expect broken("tim", start, db => db.start_log.put(("race", "1"), row)).contains(rule)
  for wrong in [
    StartChange { ..row, was: Start { seconds: 5, is_set: false } },
    StartChange { ..row, start: Start { seconds: 21, is_set: true } },
    StartChange { ..row, made_by: "olga" },
    StartChange { ..row, made_at: early },
  ] {
    expect broken("tim", start, db => {
      put_start(edit db, starter, 20)
      db.start_log.put(("race", "1"), wrong)
    }).contains(rule)
  }

  var logged = sample_state()
  save_start(edit logged)
  logged.start_log.put(("race", "1"), StartChange { ..row, made_by: "olga" })
  expect broken_from(logged, "tim", start, db => db.start_log.remove(("race", "1"))).contains(rule)
  expect broken_from(logged, "tim", start, db => set_start(edit db, starter, 20, "tim", start))
    .contains(rule)
}

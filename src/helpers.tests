// What the scenes share: people, races and the calls that a page would make. Most scenes begin with
// `river_at`, `in_waves` or `run_race`. For working a desk, see desk_helpers.tests.
import calls { Edit, ExportCall, Seen }
import tasks
import time
import server/scenarios { Call, TestClient, wait }
import ../share/clock { ClockTime, StartSeconds, clock_text, read_seconds }
import ../share/waves { Start, Wave }
import ./account { joined, signed_in }
import ./entering { Plan }
import ./people { invited }
import ./timekeepers
import ./timing { Passing }
import ./organizing { CheckpointRow, Details }
import ./race_day
import ./races
import ./results
import ./roles { Role }
import ./starts { NewStart, Whose }
import ./state { Reason }

// A scene begins just after 09:00 UTC on this day.
pub fn at(time_of_day: Str) -> Moment {
  time.parse("2027-03-01T{time_of_day}:00Z") else panic("that isn't a time of day")
}

// This goes a little past the minute, so that the page's clock isn't on the edge of a second.
pub fn wait_until(time_of_day: Str) {
  wait(at(time_of_day) + 200ms - signed_in("admin").send(Server.races.current_time()))
}

// A race that starts at 10:00, with sections of 10, 10, 10 and 12.195 km.
pub fn details(name: Str = "River Marathon") -> Details {
  Details {
    name,
    place: "Leeds",
    starts_at: at("10:00"),
    about: "",
    checkpoints: [
      CheckpointRow { id: 1, name: "Bridge", km: 10 },
      CheckpointRow { id: 2, name: "Mill", km: 20 },
      CheckpointRow { id: 3, name: "Park", km: 30 },
      CheckpointRow { id: 4, name: "Finish", km: 42.195 },
    ],
  }
}

// That race's checkpoints, as the server numbers them.
pub const bridge = 0
pub const mill = 1
pub const park = 2
pub const finish = 3

pub fn organizer(name: Str = "Olga") -> TestClient { invited(name, :organizer).0 }

pub fn new_race(organizer: TestClient) -> Text {
  organizer.send(Server.organizing.create(details()))
}

pub const early_wave = Wave { id: 0, name: "Early", minutes: 0 }

// The page picks large ids.
pub const main_wave = Wave { id: (1 << 50) - 1, name: "Main", minutes: 60 }

// The call that a manager would make to replace the waves that they now see.
pub fn planning(manager: TestClient, race_id: Str, waves: List<Wave>) -> ExportCall<List<Wave>> {
  saved = manager.send(Server.races.overview(race_id)).waves
  Server.organizing.set_waves(race_id, Edit.of(saved, waves))
}

pub const steady: [Str] = ["1:00:00", "1:00:00", "1:00:00", "1:15:00"]

// The call that a runner's form would make, with these times typed into it.
pub fn sealing(
  runner: TestClient,
  race_id: Str,
  times: [Str],
  wave: Wave? = none,
) -> ExportCall<Plan> {
  saved = runner.send(Server.entering.my_plan(race_id))
  var plan = copy saved
  for i, time in times { plan.sections[i].time = ClockTime.read(time) }
  if wave is some(chosen) { plan.wave_id = chosen.id }
  Server.entering.seal(race_id, Edit.of(saved, plan))
}

// Has someone new enter with this prediction. A member joins, and anyone else is invited.
pub fn enter(
  name: Str,
  race_id: Str,
  times: [Str],
  wave: Wave? = none,
  role: Role = :member,
) -> TestClient {
  runner = if role is :member { joined(name) } else { invited(name, role).0 }
  _ = runner.send(sealing(runner, race_id, times, wave))
  runner
}

pub fn times_of(runner: TestClient, race_id: Str) -> List<Text> {
  runner.send(Server.entering.my_plan(race_id)).sections.filter_map(it => it.time).map(it => "{it}")
}

pub fn timekeeper(name: Str, organizer: TestClient, race_id: Str) -> TestClient {
  (member, user_id) = invited(name)
  organizer.send(Server.timekeepers.appoint(race_id, user_id))
  member
}

pub fn recording(race_id: Str, checkpoint: Int, bib: Int, time: Str) -> ExportCall<()> {
  seconds = ClockTime.read(time)?.seconds else panic("that isn't a time")
  Server.timing.record(Passing { race_id, checkpoint, bib }, seconds)
}

pub fn pressing(race_id: Str, checkpoint: Int, bib: Int, pressed_at: Moment) -> ExportCall<()> {
  Server.timing.record_press(Passing { race_id, checkpoint, bib }, pressed_at)
}

// Either time may be "", for none.
pub fn correcting(
  race_id: Str,
  checkpoint: Int,
  bib: Int,
  was: Str,
  time: Str,
) -> ExportCall<ClockTime?> {
  change = Edit.of(ClockTime.read(was), ClockTime.read(time))
  Server.timing.correct(Passing { race_id, checkpoint, bib }, change)
}

// The call that replaces a start, which is "" for none. `was` begins with * if it had been set.
pub fn starting(race_id: Str, whose: Whose, was: Str, start: Str) -> ExportCall<()> {
  seen = Start { seconds: start_at(was.strip_prefix("*") else was), is_set: was.starts_with("*") }
  to: NewStart = if start == "" { :unset } else { :typed(start_at(start)) }
  Server.starts.set(race_id, whose, Seen.of(seen), to)
}

fn start_at(time: Str) -> StartSeconds {
  StartSeconds.of(read_seconds(time) else -1) else panic("that isn't a start")
}

// The call that a manager would make to make final the results that they now see.
pub fn making_final(manager: TestClient, race_id: Str) -> ExportCall<()> {
  Server.race_day.make_final(race_id, Seen.of(manager.send(Server.race_day.outcome(race_id))))
}

pub data River { id: Text, olga: TestClient, tim: TestClient, ann: TestClient, bo: TestClient }

// A race that's still to start. Olga organizes it and Tim times it. Ann and Bo have bibs 1 and 2,
// and any others are Runner3 and so on. They all predict `steady`.
pub fn river(runners: Int = 2) -> River {
  olga = organizer()
  id = new_race(olga)
  (ann, bo) = (enter("Ann", id, steady), enter("Bo", id, steady))
  for bib in 3..=runners { _ = enter("Runner{bib}", id, steady) }
  River { id, tim: timekeeper("Tim", olga, id), olga, ann, bo }
}

// The same race, at this time of day.
pub fn river_at(time_of_day: Str, runners: Int = 2) -> River {
  race = river(runners)
  wait_until(time_of_day)
  race
}

pub data InWaves {
  id: Text,
  olga: TestClient,
  tim: TestClient,
  ann: TestClient,
  bo: TestClient,
  cy: TestClient,
}

// A race that's still to start. Ann has bib 1 and is in Early, and Bo and Cy are in Main.
pub fn in_waves(bos: [Str] = steady, cys: [Str] = steady) -> InWaves {
  olga = organizer()
  id = new_race(olga)
  _ = olga.send(planning(olga, id, [early_wave, main_wave]))
  ann = enter("Ann", id, steady, early_wave)
  (bo, cy) = (enter("Bo", id, bos, main_wave), enter("Cy", id, cys, main_wave))
  InWaves { id, tim: timekeeper("Tim", olga, id), olga, ann, bo, cy }
}

// The same race at 15:30. Ann and Bo have run alike, and Cy was missed at Bridge.
pub fn run_in_waves() -> InWaves {
  race = in_waves()
  wait_until("15:30")
  record_all(race.tim, race.id, [
    ["1:00:30", "2:00:00", "3:00:00", "4:15:00"],
    ["2:00:30", "3:00:00", "4:00:00", "5:15:00"],
    ["", "3:01:10", "4:01:10", "5:16:10"],
  ])

  race
}

// Each runner's place, name and score, in the order of the standings.
pub fn scores(member: TestClient, race_id: Str) -> List<Text> {
  member.send(Server.results.standings(race_id))
    .filter_map(it => { "{try it.place} {it.name} {clock_text(try it.score)}" })
}

// The call that a manager would make to remove the runner whom they now see with this bib.
pub fn removing(manager: TestClient, race_id: Str, bib: Int, reason: Reason) -> ExportCall<()> {
  shown = manager.send(Server.entering.start_list(race_id)).first_where(it => it.bib == bib)
  Server.entering.remove(race_id, Seen.of(shown else panic("nobody has that bib")), reason)
}

pub data RunRace { id: Text, olga: TestClient, ann: TestClient }

// A race that's nearly over. The bibs are 1 to 6, in this order, and "" is a missing time.
pub fn run_race() -> RunRace {
  olga = organizer()
  id = new_race(olga)
  ann = enter("Ann", id, ["42:00", "42:00", "42:00", "54:00"])
  for name in ["Bo", "Cy"] { _ = enter(name, id, steady) }
  _ = enter("Di", id, ["1:25:00", "1:30:00", "1:30:00", "1:55:00"])
  for name in ["Ed", "Flo"] { _ = enter(name, id, steady) }
  wait_until("16:30")

  passed: List<List<Text>> = [
    ["40:00", "1:20:00", "2:03:00", "3:00:00"],  // The finish is exact, but it's −2, −2, +1, +3.
    ["1:01:30", "2:01:30", "3:01:30", "4:16:30"],  // Only the first section is off.
    ["", "1:59:00", "2:59:30", "4:14:30"],  // The first two together are −1:00, and then +0:30.
    ["1:25:10", "2:54:55", "4:25:15", "6:20:15"],  // +0:10, −0:15, +0:20 and exact.
    [],
    ["1:00:00", "2:00:05"],
  ]

  record_all(olga, id, passed)
  RunRace { id, olga, ann }
}

// `passed` has a row for each bib, from 1.
fn record_all(timer: TestClient, race_id: Str, passed: List<List<Text>>) {
  for runner, times in passed {
    for checkpoint, time in times {
      if time != "" { timer.send(recording(race_id, checkpoint, runner + 1, time)) }
    }
  }
}

// Returns the message that a call is refused with, or none if it works.
pub fn refusal<T: Owned>(client: TestClient, call: ExportCall<T>) -> Text? {
  _ = client.send(call) catch error { return error.message }
  none
}

// Sends two calls at once, and returns whether each was saved.
pub fn at_once(calls: [Call]) -> (Bool, Bool) {
  replies = tasks.map_index(2, i => calls[i].send())
  expect replies.all(reply => reply.status() < 500)
  (replies[0].status() == 200, replies[1].status() == 200)
}

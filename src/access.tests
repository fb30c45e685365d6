import calls { Edit, ExportCall }
import server/access_test { Customer }
import server/scenarios { Reply, TestClient, anonymous }
import server/two_worlds
import ./account { joined, signed_in }
import ./desk
import ./helpers {
  at, bridge, correcting, details, enter, making_final, mill, new_race, organizer, pressing,
  recording, removing, sealing, starting, steady, timekeeper,
}
import ./main { play }
import ./people { invited }
import ./organizing
import ./race_day
import ./races
import ./timekeepers
import ./timing { Passing }
import ./starts

// This fails if a user can see or change what's another's, or use what's only for staff. It finds
// each export by itself, and what's meant to be shared is listed here.
test "each route keeps users apart" with scenarios {
  set_time_limit(5m)
  access_test.run(play, set_up_users, [
    :shared("/_calls/account/join"),
    :shared("/_calls/reset/*"),
    :shared("/_calls/races/*"),
    :shared("/_calls/results/*"),
    :shared("/_calls/entering/start_list"),
    :shared_input("/_calls/entering/*", "id"),  // Anyone may enter any race.
  ])
}

// The test above lets a `:shared` route send anything. This one plays a scene twice, changing only
// a secret, and fails if any route then sends an outsider something different.
test "only staff can tell what a member's email address is" with scenarios {
  set_time_limit(5m)
  two_worlds.run(play, worlds => {
    (admin, (bo, bo_id)) = (signed_in("admin"), invited("bo"))
    (open_id, started_id) = (new_race(admin), new_race(admin))
    _ = enter("Cy", started_id, steady)
    admin.send(Server.timekeepers.appoint(started_id, bo_id))
    admin.send(Server.race_day.start_now(started_id))
    outsiders = [copy bo, anonymous()]
    _ = worlds.secretly_either(
      owner: admin,
      outsiders: outsiders,
      () => admin.post_call(Server.people.invite("Ann", "ann@example.com", :member)),
      () => admin.post_call(Server.people.invite("Ann", "amy@example.com", :member)),
    )

    // The test can't make up a plan or a time by itself.
    entry = sealing(bo, open_id, steady)
    expect outsiders.map(it => works(it, entry)) == [true, false]
    expect outsiders.map(it => try_timing(it, admin, started_id)) == [3, 0]
    passing = Passing { race_id: started_id, checkpoint: bridge, bib: 1 }
    expect outsiders.map(it => works(it, Server.desk.history(passing))) == [true, false]
  })
}

test "before the start, not even the organizer or an admin can tell what a runner has predicted"
    with scenarios {
  set_time_limit(5m)
  two_worlds.run(
    play,
    worlds => {
      (olga, ann) = (organizer(), joined("Ann"))
      id = new_race(olga)
      rival = enter("Bo", id, ["55:00", "55:00", "55:00", "1:05:00"])
      (tim, tim_id) = invited("Tim")

      // Ann also runs in a race that's under way, where the writes of race day do work.
      started_id = new_race(olga)
      _ = ann.send(sealing(ann, started_id, steady))
      olga.send(Server.race_day.start_now(started_id))
      outsiders = [copy olga, signed_in("admin"), tim, rival, anonymous()]
      removed_id = new_race(olga)
      _ = worlds.secretly_either(
        owner: ann,
        outsiders: outsiders,
        () => seal_both(ann, id, removed_id, ["50:00", "51:00", "52:00", "1:03:00"]),
        () => seal_both(ann, id, removed_id, ["1:10:00", "1:11:00", "1:12:00", "1:33:00"]),
      )

      // She's removed from one of those two races, which then starts.
      removal = removing(olga, removed_id, 1, "Entered twice")
      expect outsiders.map(it => works(it, removal)) == [true, false, false, false, false]
      olga.send(Server.race_day.start_now(removed_id))

      // On the sealed race, only appointing a timekeeper works.
      expect outsiders.map(it => try_managing(it, olga, id, tim_id)) == [1, 1, 0, 0, 0]
      expect outsiders.map(it => try_timing(it, olga, id)) == [0, 0, 0, 0, 0]
      expect outsiders.map(it => try_managing(it, olga, started_id, tim_id)) == [6, 6, 0, 0, 0]
      expect outsiders.map(it => try_timing(it, olga, started_id)) == [3, 3, 3, 0, 0]

      expect outsiders.map(it => try_starting(it, id)) == [0, 0, 0, 0, 0]
      expect outsiders.map(it => try_starting(it, started_id)) == [2, 2, 2, 0, 0]
      trace = Server.desk.history(Passing { race_id: id, checkpoint: bridge, bib: 2 })
      expect outsiders.map(it => works(it, trace)) == [true, true, true, false, false]

      // The test can't make up an invitation to withdraw, a new name or a plan by itself.
      for outsider in outsiders {
        olga.send(Server.people.invite("Uma", "uma@example.com", :member))
        uma = olga.send(Server.people.list()).first_where(it => it.is_invited)
        _ = outsider.post_call(Server.people.withdraw(uma?.id else panic("Uma was invited")))
        _ = outsider.post_call(Server.account.rename(Edit.of("Bo", "Bob")))
      }

      guess = sealing(olga, id, ["50:00", "51:00", "52:00", "1:03:00"])
      for outsider in outsiders { _ = outsider.post_call(guess) }
    },
    except: ["POST /_calls/race_day/start_now"],
  )  // The start is meant to reveal it.
}

test "only a race's own timekeepers can tell who recorded a time" with scenarios {
  set_time_limit(5m)
  two_worlds.run(play, worlds => {
    (olga, omar) = (organizer(), organizer("Omar"))
    id = new_race(olga)
    (ann, tim) = (enter("Ann", id, steady), timekeeper("Tim", olga, id))
    outsiders = [ann, timekeeper("Tess", omar, new_race(omar)), copy omar, anonymous()]
    olga.send(Server.race_day.start_now(id))
    _ = worlds.secretly_either(
      owner: olga,
      outsiders: outsiders,
      () => tim.post_call(recording(id, bridge, 1, "0:10")),
      () => olga.post_call(recording(id, bridge, 1, "0:10")),
    )

    // The test can't work out by itself which time to ask about.
    for outsider in outsiders {
      _ = outsider.post_call(Server.desk.history(Passing {
        race_id: id,
        checkpoint: bridge,
        bib: 1,
      }))

      _ = outsider.post_call(pressing(id, bridge, 1, at("09:01")))
    }

    expect outsiders.all(it => try_timing(it, olga, id) == 0)
  })
}

test "only a race's own timekeepers can tell who set a start" with scenarios {
  set_time_limit(5m)
  two_worlds.run(play, worlds => {
    (olga, omar) = (organizer(), organizer("Omar"))
    id = new_race(olga)
    (ann, tim) = (enter("Ann", id, steady), timekeeper("Tim", olga, id))
    outsiders = [ann, timekeeper("Tess", omar, new_race(omar)), copy omar, anonymous()]
    olga.send(Server.race_day.start_now(id))
    _ = worlds.secretly_either(
      owner: olga,
      outsiders: outsiders,
      () => tim.post_call(starting(id, :runner(1), "0:00", "0:05")),
      () => olga.post_call(starting(id, :runner(1), "0:00", "0:05")),
    )

    expect outsiders.all(it => not works(it, starting(id, :runner(1), "*0:05", "")))
    expect outsiders.all(it => not works(it, Server.starts.history(id)))
    passing = Passing { race_id: id, checkpoint: bridge, bib: 1 }
    expect outsiders.all(it => not works(it, Server.desk.history(passing)))
    expect outsiders.all(it => try_timing(it, olga, id) == 0)
  })
}

fn seal_both(runner: TestClient, first_id: Str, second_id: Str, times: [Str]) -> Reply {
  _ = runner.send(sealing(runner, first_id, times))
  runner.post_call(sealing(runner, second_id, times))
}

fn works<T: Owned>(client: TestClient, call: ExportCall<T>) -> Bool {
  client.post_call(call).status() < 300
}

// Sends each write that changes bib 1's times, and returns how many of the three worked. It then
// removes the times, so that the next caller can do the same.
fn try_timing(client: TestClient, manager: TestClient, id: Str) -> Int {
  gun_at = manager.send(Server.races.overview(id)).gun_at
  worked = [
    works(client, recording(id, bridge, 1, "0:10")),
    works(client, pressing(id, mill, 1, gun_at + 20s)),
    works(client, correcting(id, bridge, 1, "0:10", "")),
  ]

  _ = client.post_call(correcting(id, mill, 1, "0:20", ""))
  worked.count(it => it)
}

// Gives bib 1 a separate start and takes it away, and returns how many of the two worked.
fn try_starting(client: TestClient, id: Str) -> Int {
  worked = [
    works(client, starting(id, :runner(1), "0:00", "0:05")),
    works(client, starting(id, :runner(1), "*0:05", "")),
  ]

  worked.count(it => it)
}

// Sends each write that an organizer makes on the day, and returns how many of the six worked.
fn try_managing(client: TestClient, manager: TestClient, id: Str, timekeeper_id: Str) -> Int {
  as_seen = making_final(manager, id)
  worked = [
    works(client, Server.timekeepers.appoint(id, timekeeper_id)),
    works(client, Server.race_day.set_gun(id, manager.send(Server.races.current_time()))),
    works(client, Server.race_day.disqualify(id, 1, "Wore a watch")),
    works(client, Server.race_day.reinstate(id, 1)),
    works(client, as_seen),
    works(client, Server.race_day.reopen(id)),
  ]

  worked.count(it => it)
}

// List what a lower role may use after `except`, so that a route that's added later is refused too.
const only_for_admins = """
  /_calls/people/* except /_calls/people/list /_calls/people/invite /_calls/people/withdraw
  /_calls/people/set_disabled
  """

// This is called for each of two users, on one server. If the test can't make an export work, it
// prints a line to add here, and a release waits for that.
fn set_up_users(name: Str) -> Customer {
  (user, signed_out, admin) = (joined(name), joined("old-{name}"), signed_in("admin"))
  expect signed_out.post("/_calls/sign_out", "").status() == 204
  ((clerk, _), (leaver, leaver_id)) =
    (invited("clerk-{name}", :organizer), invited("left-{name}", :organizer))
  race_id = clerk.send(Server.organizing.create(details("{name}'s race")))
  _ = user.send(sealing(user, race_id, steady))
  clerk.send(removing(clerk, race_id, 1, "Entered twice"))
  _ = user.send(sealing(user, race_id, ["50:00", "51:00", "52:00", "1:03:00"]))
  time_a_race(clerk, user, name)
  Customer {
    people: [user],
    staff: [copy admin, copy clerk],  // They may see every user's data.
    staff_only: [
      "/_calls/people/*", "/_calls/organizing/*", "/_calls/race_day/*", "/_calls/timekeepers/*",
      "/_calls/timing/*", "/_calls/desk/*", "/_calls/starts/*", "/_calls/entering/remove",
    ],
    refused: [(signed_out, "/_calls/account/my_name"), (clerk, only_for_admins)],
    leavers: [(leaver, admin.new_call(Server.people.set_disabled(leaver_id, true)))],
  }
}

// The test can't work out by itself how to get a race under way, or how to write a time.
fn time_a_race(clerk: TestClient, runner: TestClient, name: Str) {
  id = clerk.send(Server.organizing.create(details("{name}'s timed race")))
  _ = runner.send(sealing(runner, id, steady))
  clerk.send(Server.race_day.start_now(id))
  clerk.send(starting(id, :wave(0), "0:00", "0:05"))
  clerk.send(recording(id, bridge, 1, "0:10"))
  _ = clerk.send(correcting(id, bridge, 1, "0:10", "0:20"))
  clerk.send(pressing(id, mill, 1, clerk.send(Server.races.current_time()) + 30s))
}

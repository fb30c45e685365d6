import server/access_test { Customer }
import server/scenarios { TestClient, anonymous }
import server/two_worlds
import ./account { joined, signed_in }
import ./desk
import ./helpers {
  at, correcting, details, enter, new_race, organizer, pressing, recording, sealing, steady,
  timekeeper,
}
import ./main { play }
import ./people { invited }
import ./organizing
import ./race_day
import ./races
import ./timing { Passing }

// This fails if a user can see or change what's another's, or use what's only for staff. It finds
// each export by itself, and what's meant to be shared is listed here.
test "each route keeps users apart" with scenarios {
  set_time_limit(5m)
  access_test.run(play, set_up_users, [
    :shared("/_calls/account/join"),
    :shared("/_calls/reset/*"),
    :shared("/_calls/races/*"),
    :shared("/_calls/results/*"),
    :shared("/_calls/entering/start_list"),
    :shared_input("/_calls/entering/*", "id"),  // Anyone may enter any race.
  ])
}

// The test above lets a `:shared` route send anything. This one plays a scene twice, changing only
// a secret, and fails if any route then sends an outsider something different.
test "only staff can tell what a member's email address is" with scenarios {
  set_time_limit(5m)
  two_worlds.run(play, worlds => {
    (admin, (bo, _)) = (signed_in("admin"), invited("bo"))
    _ = worlds.secretly_either(
      owner: admin,
      outsiders: [bo, anonymous()],
      () => admin.post_call(Server.people.invite("Ann", "ann@example.com", :member)),
      () => admin.post_call(Server.people.invite("Ann", "amy@example.com", :member)),
    )
  })
}

test "before the start, not even the organizer or an admin can tell what a runner has predicted"
    with scenarios {
  set_time_limit(5m)
  two_worlds.run(
    play,
    worlds => {
      (olga, ann) = (organizer(), joined("Ann"))
      id = new_race(olga)
      rival = enter("Bo", id, ["55:00", "55:00", "55:00", "1:05:00"])
      outsiders = [olga, signed_in("admin"), rival, anonymous()]
      _ = worlds.secretly_either(
        owner: ann,
        outsiders: outsiders,
        () => ann.post_call(sealing(ann, id, ["50:00", "51:00", "52:00", "1:03:00"])),
        () => ann.post_call(sealing(ann, id, ["1:10:00", "1:11:00", "1:12:00", "1:33:00"])),
      )

      // The test can't make up a plan by itself.
      guess = sealing(olga, id, ["50:00", "51:00", "52:00", "1:03:00"])
      for outsider in outsiders { _ = outsider.post_call(guess) }
    },
    except: ["POST /_calls/race_day/start_now"],
  )  // The start is meant to reveal it.
}

test "only a race's own timekeepers can tell who recorded a time" with scenarios {
  set_time_limit(5m)
  two_worlds.run(play, worlds => {
    (olga, omar) = (organizer(), organizer("Omar"))
    id = new_race(olga)
    (ann, tim) = (enter("Ann", id, steady), timekeeper("Tim", olga, id))
    outsiders = [ann, timekeeper("Tess", omar, new_race(omar)), copy omar, anonymous()]
    olga.send(Server.race_day.start_now(id))
    _ = worlds.secretly_either(
      owner: olga,
      outsiders: outsiders,
      () => tim.post_call(recording(id, 0, 1, "0:10")),
      () => olga.post_call(recording(id, 0, 1, "0:10")),
    )

    // The test can't work out by itself which time to ask about.
    for outsider in outsiders {
      _ = outsider.post_call(Server.desk.history(Passing { race_id: id, checkpoint: 0, bib: 1 }))
      _ = outsider.post_call(pressing(id, 0, 1, at("09:01")))
    }
  })
}

// List what a lower role may use after `except`, so that a route that's added later is refused too.
const only_for_admins = """
  /_calls/people/* except /_calls/people/list /_calls/people/invite /_calls/people/withdraw
  /_calls/people/set_disabled
  """

// This is called for each of two users, on one server. If the test can't make an export work, it
// prints a line to add here, and a release waits for that.
fn set_up_users(name: Str) -> Customer {
  (user, signed_out, admin) = (joined(name), joined("old-{name}"), signed_in("admin"))
  expect signed_out.post("/_calls/sign_out", "").status() == 204
  ((clerk, _), (leaver, leaver_id)) =
    (invited("clerk-{name}", :organizer), invited("left-{name}", :organizer))
  race_id = clerk.send(Server.organizing.create(details("{name}'s race")))
  _ = user.send(sealing(user, race_id, ["50:00", "51:00", "52:00", "1:03:00"]))
  time_a_race(clerk, user, name)
  Customer {
    people: [user],
    staff: [copy admin, copy clerk],  // They may see every user's data.
    staff_only: [
      "/_calls/people/*", "/_calls/organizing/*", "/_calls/race_day/*", "/_calls/timekeepers/*",
      "/_calls/timing/*", "/_calls/desk/*",
    ],
    refused: [(signed_out, "/_calls/account/my_name"), (clerk, only_for_admins)],
    leavers: [(leaver, admin.new_call(Server.people.set_disabled(leaver_id, true)))],
  }
}

// The test can't work out by itself how to get a race under way, or how to write a time.
fn time_a_race(clerk: TestClient, runner: TestClient, name: Str) {
  id = clerk.send(Server.organizing.create(details("{name}'s timed race")))
  _ = runner.send(sealing(runner, id, steady))
  clerk.send(Server.race_day.start_now(id))
  clerk.send(recording(id, 0, 1, "0:10"))
  _ = clerk.send(correcting(id, 0, 1, "0:10", "0:20"))
  clerk.send(pressing(id, 1, 1, clerk.send(Server.races.current_time()) + 30s))
}

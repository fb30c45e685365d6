import tasks
import test_tabs { BrowserTab, css }
import server/scenarios { becomes_true, wait }
import ./account { joined, signed_in }
import ./helpers { enter, new_race, organizer, refusal, sealing, steady, times_of }
import ./main { play }
import ./organizing
import ./races

with scenarios

const brisk: [Str] = ["50:00", "50:00", "50:00", "1:00:00"]

test "a runner keeps their bib when they change their prediction, and can withdraw" {
  play(() => {
    id = new_race(organizer())
    (ann, bo) = (enter("Ann", id, steady), enter("Bo", id, steady))
    _ = ann.send(sealing(ann, id, brisk))
    expect times_of(ann, id) == ["50:00", "50:00", "50:00", "1:00:00"]
    expect ann.send(Server.races.overview(id)).my_bib == 1

    ann.send(Server.entering.withdraw(id))
    expect times_of(ann, id).is_empty() and times_of(bo, id).size == 4
    expect bo.send(Server.races.overview(id)).entrants == 1
    _ = ann.send(sealing(ann, id, brisk))
    expect ann.send(Server.races.overview(id)).my_bib == 3
  })
}

test "from the start, nobody can enter, change their prediction or withdraw" {
  play(() => {
    id = new_race(organizer())
    (ann, bo) = (enter("Ann", id, steady), joined("Bo"))
    wait(1h)
    too_late = "It's too late for that, since the race has started."
    expect refusal(ann, sealing(ann, id, brisk)) == too_late
    expect refusal(ann, Server.entering.withdraw(id)) == too_late
    expect refusal(bo, sealing(bo, id, brisk)) == too_late
    expect times_of(ann, id) == ["1:00:00", "1:00:00", "1:00:00", "1:15:00"]
  })
}

test "a prediction needs a time for each of this course's sections" {
  play(() => {
    (id, ann) = (new_race(organizer()), joined("Ann"))
    expect refusal(ann, sealing(ann, id, steady[..3])) == "Predict a time for every section."
    expect refusal(ann, sealing(ann, id, ["30:00:00", "30:00:00", "30:00:00", "10:00:00"]))
      == "Your sections have to add up to less than 100 hours."

    blank = ann.send(Server.entering.my_plan(id))
    short = Plan { sections: [PlannedSection { ends_at: 10, time: ClockTime { seconds: 60 } }] }
    expect refusal(ann, Server.entering.seal(id, Edit.of(blank, short)))
      == "That prediction isn't for this course. Reload the page and try again."
  })
}

test "a plan for the old course isn't sealed, and the first entry fixes the distances" {
  play(() => {
    (olga, ann) = (organizer(), joined("Ann"))
    id = new_race(olga)
    (for_old_course, first) =
      (sealing(ann, id, steady), olga.send(Server.organizing.details_of(id)))
    var moved = copy first
    moved.checkpoints[0].km = 5
    saved = olga.send(Server.organizing.update(id, Edit.of(first, moved)))
    expect ann.send(for_old_course) fails e and e.code == "changed_elsewhere"

    _ = ann.send(sealing(ann, id, steady))
    expect olga.send(Server.organizing.update(id, Edit.of(saved, first))) fails e
      and e.message.starts_with("Runners have sealed predictions for these sections")
    var renamed = copy saved
    renamed.checkpoints[0].name = "Lock"
    expect refusal(olga, Server.organizing.update(id, Edit.of(saved, renamed))) is none
  })
}

test "an organizer can't enter their own race, and an admin who enters one can't manage it" {
  play(() => {
    (olga, admin) = (organizer(), signed_in("admin"))
    id = new_race(olga)
    expect refusal(olga, sealing(olga, id, steady))
      == "You can't run in a race that you organize or time."
    _ = admin.send(sealing(admin, id, steady))
    expect refusal(admin, Server.organizing.call_off(id))
      == "You can't manage a race that you're running in."
  })
}

test "runners who enter at the same moment get different bibs" {
  set_time_limit(2m)
  play(() => {
    simulate(only: [], () => {
      id = new_race(organizer())
      runners = ["Ann", "Bo", "Cy"].map(name => joined(name))
      call = sealing(runners[0], id, steady)
      replies = tasks.map_index(runners.size, i => runners[i].post_call(call))
      expect replies.all(reply => reply.status() == 200)
      bibs = runners.filter_map(runner => runner.send(Server.races.overview(id)).my_bib)
      expect bibs.sorted() == [1, 2, 3]
    })
  })
}

test "a prediction is saved whole and once, even if the server crashes or its disk fails" {
  set_time_limit(2m)
  play(() => {
    (id, ann) = (new_race(organizer()), joined("Ann"))
    (same_call, call) = (ann.with_header("idempotency-key", "first"), sealing(ann, id, brisk))
    _ = simulate(() => same_call.post_call(call))
    _ = same_call.send(call)
    expect times_of(ann, id) == ["50:00", "50:00", "50:00", "1:00:00"]
    expect ann.send(Server.entering.start_list(id)) == [Entrant { bib: 1, name: "Ann" }]
  })
}

// ## Through the page

fn typed_times(tab: BrowserTab) -> List<Text> {
  ["Bridge", "Mill", "Park", "Finish"].map(name => tab.value("Time to {name}"))
}

test "a runner spreads a finish time over the course, adjusts it and enters" with test_tabs {
  play(() => {
    id = new_race(organizer())
    (_, ann) = (enter("Bo", id, steady), joined("Ann"))
    tab = ann.open_tab("/races/{id}")
    tab.click("Predict and enter")
    expect tab.texts(css(".stats dd")) == ["–", "–"]

    // In four hours, they pass 10, 20 and 30 km after 3412.7, 6825.5 and 10238.2 seconds.
    tab.type("Start from a finish time", "4:00:00")
    tab.click("Spread it evenly")
    expect typed_times(tab) == ["56:53", "56:52", "56:53", "1:09:22"]

    tab.type("Time to Finish", "1.19.22")
    expect tab.texts(css(".pace")) == ["5:41 /km", "5:41 /km", "5:41 /km", "6:30 /km"]
    expect tab.texts(css("div.elapsed")) == ["56:53", "1:53:45", "2:50:38", "4:10:00"]
    expect tab.texts(css(".stats dd")) == ["4:10:00", "5:55 /km"]
    expect tab.count(css(".chart .predicted.level")) == 4 and tab.count(css(".chart .actual")) == 0

    tab.click("Seal and enter")
    expect tab.is_visible("You're in, with bib 2")
    expect times_of(ann, id) == ["56:53", "56:52", "56:53", "1:19:22"]
    tab.click("Race")
    expect tab.texts(css("tbody td")) == ["1", "Bo", "2", "Ann"] and tab.is_visible("2 runners")
    tab.click("Races")
    expect tab.texts(css(".race .bib")) == ["2"]
  })
}

test "a mistyped time is explained, and a change isn't taken for sealed" with test_tabs {
  play(() => {
    id = new_race(organizer())
    tab = enter("Ann", id, steady).open_tab("/races/{id}/prediction")
    reminder = "Your changes don't count until you seal them."
    expect not tab.is_visible(reminder) and not tab.is_visible("A world record?")
    tab.type("Time to Mill", "1:05")
    expect tab.is_visible(reminder) and tab.is_visible("A world record?")
    tab.type("Time to Mill", "65")
    tab.click("Seal the changes")
    expect tab.has_text(css(".field-error"), "27:30")
    tab.type("Time to Mill", "65:00")
    tab.click("Seal the changes")
    expect not tab.is_visible(reminder)
  })
}

test "a runner enters once, whatever the network does" with test_tabs {
  play(() => {
    (id, ann) = (new_race(organizer()), joined("Ann"))
    tab = ann.open_tab("/races/{id}/prediction")
    tab.type("Start from a finish time", "4:00:00")
    tab.click("Spread it evenly")
    tab.set_network(each(:lost_request(1), :lost_reply(1), :repeat(5s)))
    tab.click("Seal and enter")
    wait(45s)
    expect tab.is_visible("You're in, with bib 1") and tab.is_visible("1 runner")
  })
}

test "a form that's still open at the start closes, and the sealed prediction stands"
    with test_tabs {
  play(() => {
    id = new_race(organizer())
    ann = enter("Ann", id, steady)
    wait(59m + 30s)
    tab = ann.open_tab("/races/{id}/prediction")
    tab.type("Time to Mill", "40:00")
    closed = "The race has started, so predictions can no longer be made or changed."
    expect becomes_true(40s, () => tab.is_visible(closed))
    expect times_of(ann, id)[1] == "1:00:00"
  })
}

test "a form follows a course that changes while it's being filled in" with test_tabs {
  play(() => {
    olga = organizer()
    id = new_race(olga)
    tab = joined("Ann").open_tab("/races/{id}/prediction")
    tab.type("Time to Bridge", "50:00")
    saved = olga.send(Server.organizing.details_of(id))
    var shorter = copy saved
    _ = shorter.checkpoints.remove(2)
    _ = olga.send(Server.organizing.update(id, Edit.of(saved, shorter)))
    expect becomes_true(5s, () => tab.count(css(".section input")) == 3)
    expect tab.value("Time to Bridge") == "50:00" and tab.is_visible("22.195 km")
  })
}

test "a runner withdraws, and leaves the start list" with test_tabs {
  play(() => {
    id = new_race(organizer())
    tab = enter("Ann", id, steady).open_tab("/races/{id}")
    tab.click("Review it")
    tab.click("Withdraw from the race")
    tab.click("Withdraw")
    expect tab.is_visible("Nobody has entered yet.") and tab.is_visible("Predict and enter")
  })
}

test "a runner corrects their name, and the start list shows it" with test_tabs {
  play(() => {
    id = new_race(organizer())
    tab = enter("Ann", id, steady).open_tab("/account")
    tab.type("Your name in start lists and results", "Ann Okafor")
    tab.click("Change name")
    tab.visit("/races/{id}")
    expect tab.texts(css("tbody td")) == ["1", "Ann Okafor"]
  })
}

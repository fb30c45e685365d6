import test_server
import test_tabs { browser_only, css }
import server/scenarios { becomes_true, kill, start, wait }
import ./account { joined, signed_in }
import ./desk_helpers { listed, logged, open_desk, states, type_time }
import ./helpers {
  River, at, bridge, correcting, finish, mill, new_race, park, recording, refusal, river_at,
  wait_until,
}
import ./main { play }
import ./people { invited }
import ./race_day
import ./roles { Role }
import ./timekeepers

with scenarios, test_tabs

test "a timekeeper records runners by tapping, by their bib alone, and from paper" {
  play(() => {
    River { id, tim, .. } = river_at("12:00", runners: 3)
    tab = tim.open_tab("/races/{id}")
    tab.click("Timing")
    tab.click("Mill")
    expect states(tab) == ["Due 2:00:00", "Due 2:00:00", "Due 2:00:00"]
      and tab.is_visible("0 of 3 timed")

    wait(10s)
    tab.click("Record bib 2, Bo")
    wait(20s)
    type_time(tab, "3", "")
    expect tab.value("Bib") == "" and tab.is_focused("Bib") and tab.is_visible("2 of 3 timed")
    type_time(tab, "1", "15807")
    expect states(tab) == ["1:58:07", "2:00:10", "2:00:30"]
    expect logged(tab) == ["1:58:07", "2:00:30", "2:00:10"]
    expect tab.texts(css("[aria-label='Latest here'] .bib")) == ["1", "3", "2"]

    tab.click("Change checkpoint")
    tab.click("Bridge")
    expect states(tab) == ["Missed", "Missed", "Missed"] and logged(tab).is_empty()
  })
}

test "a time that looks too fast is flagged, and can be corrected or removed" {
  play(() => {
    River { id, olga, tim, .. } = river_at("12:00", runners: 3)
    olga.send(recording(id, bridge, 1, "1:00:00"))
    olga.send(recording(id, mill, 1, "1:05:00"))
    tab = open_desk(tim, id, mill)
    expect states(tab)[0] == "1:05:00, too fast?"

    tab.click("Correct bib 1, Ann")
    tab.type("Time at Mill", "59:00")
    tab.click("Save")
    expect tab.has_text(css("dialog"), "Bib 1 passed Bridge at 1:00:00")
    tab.type("Time at Mill", "1:55:00")
    tab.click("Save")
    expect states(tab)[0] == "1:55:00"

    wait(1s)
    tab.click("Correct bib 1, Ann")
    tab.type("Time at Mill", "")
    tab.click("Save")
    expect states(tab)[0] == "Due 2:00:00"
    expect logged(tab) == ["1:55:00 removed", "1:05:00 corrected to 1:55:00", "1:05:00"]
    expect tab.texts(css("[aria-label='Latest here'] small")).map(it => Text(it.cut(',').0))
      == ["Tim", "Tim", "Olga"]
  })
}

test "a refused time stays on the screen with its reason, until it's discarded" {
  play(() => {
    River { id, tim, .. } = river_at("12:00", runners: 3)
    tab = open_desk(tim, id, mill)
    type_time(tab, "33", "1:59:00")
    expect tab.value("Bib") == "" and tab.value("Time") == ""
    expect listed(tab) == ["1:59:00 at Mill"]
    expect tab.texts(css(".unsaved small")) == ["Nobody in this race has bib 33."]
    tab.click("Discard 1:59:00 for bib 33")
    expect tab.count(css(".unsaved")) == 0
  })
}

test "a runner can be tapped while a refused time of theirs is still listed" {
  play(() => {
    River { id, tim, .. } = river_at("12:00", runners: 3)
    tab = open_desk(tim, id, mill)
    type_time(tab, "1", "3:00:00")
    tab.click("Record bib 1, Ann")
    expect states(tab)[0] == "2:00:00" and listed(tab) == ["3:00:00 at Mill"]
  })
}

test "a tile is off just while its time is waiting for an answer, whatever that turns out to be" {
  (typed, is_reloaded) = (each("3:00:00", "59:00", "1:58:00", ""), each(false, true))
  play(() => {
    River { id, olga, tim, .. } = river_at("12:00", runners: 3)
    olga.send(recording(id, bridge, 1, "1:00:00"))
    tab = open_desk(tim, id, mill)
    tab.set_network(:offline)
    type_time(tab, "1", typed)
    expect tab.is_disabled("Record bib 1, Ann")

    // The first two are ahead of the clock and out of order. Olga's time keeps out the others.
    is_taken = typed is "1:58:00" | ""
    if is_taken { olga.send(recording(id, mill, 1, "1:50:00")) }
    tab.set_network(:ok)
    expect becomes_true(10s, () => tab.is_visible("1 time isn't saved"))
    if is_taken { _ = olga.send(correcting(id, mill, 1, "1:50:00", "")) }

    if is_reloaded { tab.reload() }
    wait(2s)
    expect tab.is_enabled("Record bib 1, Ann")

    tab.set_network(:offline)
    type_time(tab, "1", "1:59:00")
    expect tab.is_disabled("Record bib 1, Ann") and states(tab)[0] == "1:59:00 unsaved"
  })
}

test "a long reason for a refusal isn't cut short, on a desktop or on a phone" {
  browser_only()
  play(() => {
    River { id, olga, tim, .. } = river_at("12:00", runners: 3)
    olga.send(recording(id, bridge, 1, "1:00:00"))
    tab = open_desk(tim, id, mill)
    tab.resize(each(1280, 390), 800)
    type_time(tab, "1", "59:00")
    expect tab.has_text(css(".unsaved small"), "has to be later than that.")
    expect not tab.overflows_horizontally(css(".unsaved small"))
  })
}

test "a time is when the timekeeper tapped, and is saved once, whatever the network does" {
  play(() => {
    River { id, tim, .. } = river_at("12:00", runners: 3)
    tab = open_desk(tim, id, mill)
    wait(10s)
    tab.set_network(each(:lost_request(3), :lost_reply(1), :late_request(9s), :repeat(5s)))
    tab.click("Record bib 1, Ann")
    wait(45s)
    expect logged(tab) == ["2:00:10"] and tab.count(css(".unsaved")) == 0
  })
}

test "times that are taken with no signal outlast a reload, and are sent later" {
  play(() => {
    River { id, tim, .. } = river_at("12:00", runners: 3)
    tab = open_desk(tim, id, mill)
    wait(10s)
    tab.set_network(:offline)
    tab.click("Record bib 1, Ann")
    wait(5s)
    tab.click("Record bib 3, Runner3")
    expect states(tab) == ["2:00:10 unsaved", "Due 2:00:00", "2:00:15 unsaved"]
    wait(1m)
    expect tab.is_visible("2 times aren't saved")

    tab.set_network(:lost_request(test_server.every_time))
    tab.visit("/races/{id}/timing/1")
    expect states(tab) == ["Due 1:00:00", "Due 1:00:00", "Due 1:00:00"]
    tab.visit("/races/{id}/timing/2")
    tab.reload()
    tab.set_network(:ok)
    expect becomes_true(5s, () => states(tab) == ["2:00:10", "Due 2:00:00", "2:00:15"])
  })
}

test "a time that the last release left on the device can still be sent" {
  play(() => {
    River { id, tim, .. } = river_at("12:00", runners: 3)
    tab = open_desk(tim, id, mill)
    kept = `{"stamps":[{"id":7,"race_id":"RACE","checkpoint":1,"bib":2,"seconds":7100}]}`
    tab.set_network(:lost_request(test_server.every_time))
    tab.store(:unsent, "stamps", kept.replace("RACE", id))
    tab.reload()
    expect states(tab) == ["Due 2:00:00", "1:58:20 unsaved", "Due 2:00:00"]
    tab.set_network(:ok)
    expect becomes_true(5s, () => logged(tab) == ["1:58:20"])
  })
}

test "a time that's taken while the server restarts is saved" {
  play(() => {
    River { id, tim, .. } = river_at("12:00", runners: 3)
    tab = open_desk(tim, id, mill)
    wait(10s)
    kill()
    tab.click("Record bib 1, Ann")
    wait(5s)
    start([])
    expect becomes_true(30s, () => logged(tab) == ["2:00:10"])
  })
}

test "a timekeeper sees what another records, and a member sees no desk" {
  play(() => {
    River { id, olga, tim, .. } = river_at("12:00", runners: 3)
    tab = open_desk(tim, id, mill)
    olga.send(recording(id, mill, 2, "1:59:00"))
    expect becomes_true(3s, () => states(tab) == ["Due 2:00:00", "1:59:00", "Due 2:00:00"])

    member = joined("Di")
    expect not member.open_tab("/races/{id}").is_visible("Timing")
    expect refusal(member, Server.desk.at(id, mill)) == "Only this race's timekeepers can do that."
  })
}

test "with no signal, the form is ready for each next runner at once" {
  play(() => {
    River { id, tim, .. } = river_at("12:00", runners: 3)
    tab = open_desk(tim, id, mill)
    wait(10s)
    tab.set_network(:offline)
    for bib in ["3", "1"] {
      type_time(tab, bib, "")
      expect tab.value("Bib") == ""
      wait(1s)
    }

    tab.set_network(:ok)
    expect becomes_true(20s, () => states(tab) == ["2:00:11", "Due 2:00:00", "2:00:10"])
  })
}

test "a time that was missed is filled in afterward" {
  play(() => {
    River { id, olga, tim, .. } = river_at("12:00", runners: 3)
    olga.send(recording(id, park, 2, "1:59:00"))
    tab = open_desk(tim, id, mill)
    expect states(tab) == ["Due 2:00:00", "Missed", "Due 2:00:00"]
    tab.click("Correct bib 2, Bo")
    tab.type("Time at Mill", "1:20:00")
    tab.click("Save")
    expect states(tab) == ["Due 2:00:00", "1:20:00", "Due 2:00:00"] and logged(tab) == ["1:20:00"]
  })
}

test "after a late gun, times count from the gun" {
  play(() => {
    River { id, olga, tim, .. } = river_at("12:00", runners: 3)
    olga.send(Server.race_day.set_gun(id, at("10:04")))
    tab = open_desk(tim, id, mill)
    wait(10s)
    tab.click("Record bib 1, Ann")
    expect logged(tab) == ["1:56:10"]
  })
}

test "a timekeeper who was replaced while they had no signal can still read the times they took" {
  play(() => {
    River { id, olga, tim, .. } = river_at("12:00", runners: 3)
    tab = open_desk(tim, id, mill)
    tab.set_network(:offline)
    tab.click("Record bib 1, Ann")
    tim_id = olga.send(Server.timekeepers.list(id))[0].user_id
    olga.send(Server.timekeepers.dismiss(id, tim_id))
    tab.set_network(:ok)
    wait(10s)
    expect tab.texts(css(".unsaved li :is(b, small)"))
      == ["2:00:00 at Mill", "Only this race's timekeepers can do that."]

    olga.send(Server.timekeepers.appoint(id, tim_id))
    tab.reload()
    tab.click("Send again")
    expect becomes_true(5s, () => logged(tab) == ["2:00:00"])
  })
}

test "whoever has lost the right to time a race sees their unsaved times on any of its screens" {
  role = each(Role.member, Role.organizer, Role.admin)
  play(() => {
    (admin, (tim, tim_id)) = (signed_in("admin"), invited("Tim", role))
    id = if role is :organizer { new_race(tim) } else { new_race(admin) }
    if role is :member { admin.send(Server.timekeepers.appoint(id, tim_id)) }
    wait_until("12:00")
    tab = open_desk(tim, id, mill)
    type_time(tab, "9", "1:59:00")

    admin.send(Server.timekeepers.dismiss(id, tim_id))
    admin.send(Server.people.set_role(tim_id, :member))
    for screen in ["", "/timing", "/timing/2", "/manage"] {
      tab.visit("/races/{id}{screen}")
      expect listed(tab) == ["1:59:00 at Mill"]
    }
  })
}

test "the editor says what removing a time does, which is more at the finish" {
  (checkpoint, warning) = each((park, "two sections then count as one"), (finish, "get no place"))
  play(() => {
    River { id, olga, tim, .. } = river_at("12:00", runners: 3)
    olga.send(recording(id, checkpoint, 1, "1:59:00"))
    tab = open_desk(tim, id, checkpoint)
    tab.click("Correct bib 1, Ann")
    expect tab.has_text(css("dialog"), warning)
  })
}

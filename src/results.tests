import test_tabs { BrowserTab, css, open_tab }
import server/scenarios { anonymous, becomes_true, wait }
import ./account { joined, signed_in }
import ./helpers {
  River, bridge, correcting, enter, finish, new_race, organizer, park, recording, refusal, river_at,
  run_race, steady, wait_until,
}
import ./main { play }
import ./organizing

with scenarios

pub fn column(tab: BrowserTab, number: Int) -> List<Text> {
  tab.texts(css("[aria-label=Standings] tbody td:nth-child({number})"))
}

test "predictions are hidden until the very start, and then shown to every member" {
  play(() => {
    olga = organizer()
    id = new_race(olga)
    (_, bo) = (enter("Ann", id, steady), joined("Bo"))
    wait_until("09:59")
    for member in [olga, signed_in("admin"), copy bo] {
      expect member.send(Server.results.standings(id)).is_empty()
      expect refusal(member, Server.results.runner(id, 1))
        == "Predictions stay sealed until the start."
    }

    wait_until("10:00")
    expect bo.send(Server.results.standings(id)).map(it => it.predicted_finish) == [15_300]
    expect anonymous().send(Server.results.standings(id)) fails e and e.kind is :signed_out
  })
}

test "screens that are open at the start move on by themselves" with test_tabs {
  play(() => {
    River { id, olga, bo, .. } = river_at("09:59")
    (first, manage) = (bo.open_tab("/races/{id}"), olga.open_tab("/races/{id}/manage"))
    wait(55s)
    expect first.is_visible("Start list") and manage.count(css(".outcome")) == 0

    wait(10s)
    expect column(first, 5) == ["4:15:00", "4:15:00"] and not first.is_visible("Start list")
    expect manage.texts(css(".outcome")) == ["Nobody has a place. 2 runners have no finish time."]
  })
}

test "a race that's called off reveals nothing when its time comes" {
  play(() => {
    olga = organizer()
    id = new_race(olga)
    _ = enter("Ann", id, steady)
    olga.send(Server.organizing.call_off(id))
    wait_until("11:00")
    expect olga.send(Server.results.standings(id)).is_empty()
  })
}

test "the slowest finisher wins, a tie shares its place, and only finishers are ranked"
    with test_tabs {
  play(() => {
    race = run_race()
    tab = race.ann.open_tab("/races/{race.id}")
    expect tab.texts(css(".runner")) == ["Di", "Bo", "Cy", "Ann", "Flo", "Ed"]
    expect column(tab, 1) == ["1st", "2nd", "2nd", "4th", "–", "–"]
    expect column(tab, 3) == ["0:45", "1:30", "1:30", "8:00", "(0:05)", "–"]
    expect column(tab, 5) == ["6:20:00", "4:15:00", "4:15:00", "3:00:00", "4:15:00", "4:15:00"]
    expect column(tab, 6)
      == ["6:20:15", "4:16:30", "4:14:30", "3:00:00", "Passed Mill", "Not seen yet"]
    expect column(tab, 7) == ["", "", "1", "", "", ""]
    expect tab.has_text(css(".progress"), "4 of 6 finished.")
    expect tab.texts(css("tr:has(.you) .runner")) == ["Ann"]

    expect tab.texts(css(".podium a")) == ["Di", "Bo", "Cy"]
    expect tab.texts(css(".podium .medal")) == ["1st", "2nd", "2nd"]
    expect tab.texts(css(".podium a + small")) == ["Ran 6:20:15", "Ran 4:16:30", "Ran 4:14:30"]
    expect tab.texts(css(".podium b")) == ["0:45", "1:30", "1:30"]
  })
}

test "the podium and a phone's standings say who was missed at a checkpoint" with test_tabs {
  play(() => {
    race = run_race()
    _ = race.olga.send(correcting(race.id, bridge, 1, "40:00", ""))
    _ = race.olga.send(correcting(race.id, park, 1, "2:03:00", ""))
    tab = race.ann.open_tab("/races/{race.id}")
    expect tab.texts(css(".podium .missed")) == ["Missed at 1 checkpoint"]
      and tab.has_text(css(".podium li:has(.missed)"), "Cy")

    tab.resize(390, 800)
    expect tab.texts(css("tr:has(.missed) .runner")) == ["Cy", "Ann"]
    expect tab.texts(css("td .missed")) == ["Missed at 1 checkpoint", "Missed at 2 checkpoints"]
  })
}

test "a runner's strip has a bar for each stretch, up for fast and down for slow" with test_tabs {
  play(() => {
    race = run_race()
    tab = race.ann.open_tab("/races/{race.id}")
    box = ["x", "y", "width", "height"]

    // Cy ran the first 20 km a minute fast, and the third section half a minute slow.
    expect box.filter_map(name => tab.attribute(css("tr:nth-child(3) rect.fast"), name))
      == ["0.0", "7.5", "93.3", "7.5"]
    expect box.filter_map(name => tab.attribute(css("tr:nth-child(3) rect:nth-of-type(2)"), name))
      == ["94.8", "15.0", "45.9", "3.8"]
  })
}

test "the standings follow a late finisher and a corrected time" with test_tabs {
  play(() => {
    race = run_race()
    tab = race.ann.open_tab("/races/{race.id}")
    race.olga.send(recording(race.id, finish, 6, "4:15:05"))
    expect becomes_true(5s, () => tab.texts(css(".podium a")) == ["Flo", "Di", "Bo", "Cy"])

    _ = race.olga.send(correcting(race.id, finish, 6, "4:15:05", "4:25:05"))
    expect becomes_true(5s, () => column(tab, 3) == ["0:45", "1:30", "1:30", "8:00", "10:05", "–"])
  })
}

test "a race that nobody entered has empty standings" with test_tabs {
  play(() => {
    olga = organizer()
    id = new_race(olga)
    wait_until("10:00")
    expect olga.open_tab("/races/{id}").is_visible("Nobody entered this race.")
  })
}

test "the standings can be downloaded, with a blank for each missing time" with test_tabs {
  play(() => {
    race = run_race()
    tab = race.ann.open_tab("/races/{race.id}")
    tab.click("Download")
    lines = tab.downloads()[0].text().lines().map(line => Text(line.trim()))
    expect lines[0].ends_with(
      "Place,Bib,Runner,Note,Wave,Start,Total error,Predicted finish,Bridge,Mill,Park,Finish"
    )
    expect lines[3] == "2,3,Cy,,Wave 1,0:00:00,0:01:30,4:15:00,,1:59:00,2:59:30,4:14:30"
    expect lines[5] == ",6,Flo,Passed Mill,Wave 1,0:00:00,,4:15:00,1:00:00,2:00:05,,"
  })
}

// ## One runner

pub fn splits(tab: BrowserTab, row: Int) -> List<Text> {
  tab.texts(css("[aria-label=Sections] tbody tr:nth-child({row}) td span"))
}

fn attributes(tab: BrowserTab, selector: Str, names: [Str]) -> List<Text> {
  names.filter_map(name => tab.attribute(css(selector), name))
}

test "a runner with a perfect finish time sees that fast and slow sections don't cancel"
    with test_tabs {
  play(() => {
    race = run_race()
    tab = race.ann.open_tab("/races/{race.id}")
    tab.click("My race")
    expect tab.texts(css(".race-nav [aria-current]")) == ["My race"]
    expect tab.texts(css(".stats dd")) == [
      "4th",
      "of 4 finishers",
      "8:00",
      "4:00 fast + 4:00 slow",
      "3:00:00",
      "3:00:00",
      "±0:00 on the prediction",
    ]
    expect splits(tab, 1) == ["Start → Bridge", "42:00", "40:00", "−2:00", "4:00 /km", "40:00"]
    expect splits(tab, 3) == ["Mill → Park", "42:00", "43:00", "+1:00", "4:18 /km", "2:03:00"]
    expect splits(tab, 4) == ["Park → Finish", "54:00", "57:00", "+3:00", "4:40 /km", "3:00:00"]
    expect splits(tab, 5)[..5] == ["Total", "3:00:00", "3:00:00", "8:00", "4:16 /km"]
  })
}

test "a missed checkpoint merges two sections, in the table and on the chart" with test_tabs {
  play(() => {
    race = run_race()
    tab = race.ann.open_tab("/races/{race.id}/runners/3")
    expect tab.texts(css(".stats dd"))[2..]
      == ["1:30", "1:00 fast + 0:30 slow", "4:15:00", "4:14:30", "−0:30 on the prediction"]
    expect splits(tab, 1) == ["Start → Mill", "2:00:00", "1:59:00", "−1:00", "5:57 /km", "1:59:00"]
    expect tab.texts(css(".note")) == ["Merged: not timed at Bridge"]

    // The chart runs from 5:55 to 6:15. Cy predicted 6:00 for the first 30 km, and ran 20 km of
    // them at 5:57 and the next 10 at 6:03.
    expect tab.texts(css(".pace-label")) == ["5:55", "6:00", "6:05", "6:10", "6:15"]
    expect tab.texts(css(".km-label")) == ["10", "20", "30", "42.2"]
    expect tab.texts(css(".error-label")) == ["−1:00", "+0:30", "±0:00"]
    box = ["x", "y", "width", "height"]
    expect attributes(tab, ".chart .fast rect", box) == ["0.0%", "10.0%", "47.4%", "15.0%"]
    expect attributes(tab, ".chart .slow rect", box) == ["47.4%", "25.0%", "23.7%", "15.0%"]
    expect attributes(tab, ".predicted.level[x1='0.0%']", ["x2", "y1"]) == ["47.4%", "25.0%"]
    expect attributes(tab, ".actual.level[x1='0.0%']", ["x2", "y1"]) == ["47.4%", "10.0%"]
    expect attributes(tab, ".grid.missed", ["x1"]) == ["23.7%"]

    // Without his time at Park, Bo's last stretch begins at Mill.
    _ = race.olga.send(correcting(race.id, park, 2, "3:01:30", ""))
    tab.visit("/races/{race.id}/runners/2")
    expect attributes(tab, ".actual.level[x2='100.0%']", ["x1"]) == ["47.4%"]
  })
}

test "a runner who is still out has their prediction for the rest, and no place" with test_tabs {
  play(() => {
    race = run_race()
    tab = race.ann.open_tab("/races/{race.id}")
    tab.click("Flo")
    expect tab.texts(css(".stats dd"))
      == ["–", "Not ranked", "0:05", "0:00 fast + 0:05 slow", "4:15:00", "–", "Passed Mill"]
    expect splits(tab, 4) == ["Park → Finish", "1:15:00", "–", "–", "–", "–"]
      and splits(tab, 5).is_empty()
    expect tab.count(css(".predicted.level")) == 4 and tab.count(css(".actual.level")) == 2

    tab.visit("/races/{race.id}/runners/7")
    expect tab.is_visible("Nobody in this race has bib 7.")
  })
}

test "a visitor who follows a link to a race is shown an example, and nothing of the race"
    with test_tabs {
  play(() => {
    tab = open_tab("/races/{new_race(organizer())}")
    expect tab.is_visible("Sign in") and not tab.screen().contains("River Marathon")
    expect tab.texts(css(".error-label")) == ["−2:00", "−1:00", "+1:00", "+2:00"]
    expect tab.has_text(css(".example"), "exactly the 4:45:00")
      and tab.texts(css(".example b")) == ["6:00"]
  })
}

// Telling the timekeepers when runners are due.
import test_tabs { BrowserTab, browser_only, css, open_blank_tab }
import server/scenarios { TestClient, becomes_true, wait }
import ./account { sign_in_by_form }
import ./desk
import ./desk_helpers { logged, open_checkpoints, open_desk, states }
import ./helpers {
  InWaves, at, bridge, correcting, details, enter, finish, in_waves, main_wave, mill, new_race,
  organizer, park, recording, refusal, scores, starting, steady, wait_until,
}
import ./main { play }
import ./organizing { Details }
import ./race_day
import ./timekeepers

with scenarios, test_tabs

// Ann is in Early, and predicts 1:00:00, 1:00:00, 1:00:00 and 1:15:00. Bo and Cy are in Main.
fn in_waves_at(time_of_day: Str) -> InWaves {
  race = in_waves(bos: ["45:00", "45:00", "50:00", "1:00:00"], cys: [
    "55:30", "55:00", "55:00", "1:10:00",
  ])

  wait_until(time_of_day)
  race
}

fn tiles_become(tab: BrowserTab, expected: List<Text>) {
  _ = becomes_true(3s, () => states(tab) == expected)
  expect states(tab) == expected
}

fn stops(tab: BrowserTab) -> List<Text> { tab.texts(css(".stops small")) }

fn stop_becomes(tab: BrowserTab, checkpoint: Int, expected: Str) {
  _ = becomes_true(3s, () => stops(tab)[checkpoint] == expected)
  expect stops(tab)[checkpoint] == expected
}

test "until they're timed, a runner is due at their own start plus their predictions" {
  play(() => {
    InWaves { id, tim, .. } = in_waves_at("10:30")
    expect stops(open_checkpoints(tim, id)) == [
      "3 to come, 11:00 AM to 11:55 AM",
      "3 to come, 12:00 PM to 12:50 PM",
      "3 to come, 1:00 PM to 1:45 PM",
      "3 to come, 2:15 PM to 2:55 PM",
    ]

    expect states(open_desk(tim, id, bridge)) == ["Due 1:00:00", "Due 1:45:00", "Due 1:55:30"]
    expect states(open_desk(tim, id, finish)) == ["Due 4:15:00", "Due 4:20:00", "Due 4:55:30"]
  })
}

test "due times follow a time that's recorded, corrected and removed" {
  play(() => {
    InWaves { id, olga, tim, .. } = in_waves_at("11:05")
    (desk, chooser) = (open_desk(olga, id, mill), open_checkpoints(tim, id))
    tim.send(recording(id, bridge, 1, "1:04:00"))
    tiles_become(desk, ["Due 2:04:00", "Due 2:30:00", "Due 2:50:30"])
    stop_becomes(chooser, bridge, "2 to come, 11:45 AM to 11:55 AM")
    stop_becomes(chooser, finish, "3 to come, 2:19 PM to 2:55 PM")

    _ = tim.send(correcting(id, bridge, 1, "1:04:00", "1:03:00"))
    tiles_become(desk, ["Due 2:03:00", "Due 2:30:00", "Due 2:50:30"])

    _ = tim.send(correcting(id, bridge, 1, "1:03:00", ""))
    tiles_become(desk, ["Due 2:00:00", "Due 2:30:00", "Due 2:50:30"])
    stop_becomes(chooser, bridge, "3 to come, 11:00 AM to 11:55 AM")
  })
}

test "a runner who was missed isn't due, and a due time that has passed stays as it is" {
  play(() => {
    InWaves { id, tim, .. } = in_waves_at("12:30")
    tim.send(recording(id, mill, 2, "2:28:00"))
    expect states(open_desk(tim, id, bridge)) == ["Due 1:00:00", "Missed", "Due 1:55:30"]
    expect stops(open_checkpoints(tim, id))[bridge] == "2 to come, 11:00 AM to 11:55 AM"
    expect states(open_desk(tim, id, park))[1] == "Due 3:18:00"
    expect states(open_desk(tim, id, finish))[1] == "Due 4:18:00"
  })
}

test "due times follow real and separate starts, until the runner has a time" {
  set_time_limit(2m)
  play(() => {
    InWaves { id, olga, tim, .. } = in_waves_at("11:03")
    (desk, chooser) = (open_desk(tim, id, bridge), open_checkpoints(olga, id))
    tim.send(starting(id, :wave(main_wave.id), "1:00:00", "1:02:00"))
    tiles_become(desk, ["Due 1:00:00", "Due 1:47:00", "Due 1:57:30"])

    wait_until("11:12")
    olga.send(starting(id, :runner(3), "1:02:00", "1:10:00"))
    tiles_become(desk, ["Due 1:00:00", "Due 1:47:00", "Due 2:05:30"])
    stop_becomes(chooser, bridge, "3 to come, 11:00 AM to 12:05 PM")
    for tab in [desk, chooser] { tab.close() }

    wait_until("11:50")
    tim.send(recording(id, bridge, 2, "1:46:00"))
    expect states(open_desk(tim, id, mill))[1] == "Due 2:31:00"
    tim.send(starting(id, :wave(main_wave.id), "*1:02:00", ""))
    expect states(open_desk(tim, id, mill))[1] == "Due 2:31:00"
  })
}

test "a late gun moves the times of day, and leaves due times where they are on the race clock" {
  play(() => {
    InWaves { id, olga, tim, .. } = in_waves_at("10:05")
    chooser = open_checkpoints(tim, id)
    olga.send(Server.race_day.set_gun(id, at("10:02")))
    stop_becomes(chooser, bridge, "3 to come, 11:02 AM to 11:57 AM")
    expect states(open_desk(tim, id, bridge)) == ["Due 1:00:00", "Due 1:45:00", "Due 1:55:30"]
  })
}

// A race with one wave, whose runners predict these times.
fn night_race(olga: TestClient, start: Str, predictions: [[Str]]) -> Text {
  id = olga.send(Server.organizing.create(Details { ..details(), starts_at: at(start) }))
  for i, times in predictions { _ = enter("Runner{i}", id, times) }
  id
}

test "a time of day names its day if that isn't the start's" {
  play(() => {
    olga = organizer()
    id = night_race(olga, "22:00", [steady])
    wait_until("22:30")
    expect stops(open_checkpoints(olga, id)) == [
      "1 to come, 11:00 PM",
      "1 to come, Mar 2, 12:00 AM",
      "1 to come, Mar 2, 1:00 AM",
      "1 to come, Mar 2, 2:15 AM",
    ]
  })
}

test "the days are those of the reader's time zone" {
  play(() => {
    olga = organizer()
    id = night_race(olga, "22:00", [steady])
    wait_until("22:30")
    abroad = open_blank_tab()
    abroad.set_time_zone("Asia/Tokyo")
    abroad.visit("/races/{id}/timing")
    sign_in_by_form(abroad, "Olga", "a-password")
    expect stops(abroad)[finish] == "1 to come, 11:15 AM"
  })
}

test "the start's day is the advertised one, even if the gun is after midnight" {
  play(() => {
    olga = organizer()
    id = night_race(olga, "23:58", [steady])
    wait_until("23:59")
    wait(5m)
    olga.send(Server.race_day.set_gun(id, at("23:58") + 4m))
    expect stops(open_checkpoints(olga, id))[bridge] == "1 to come, Mar 2, 1:02 AM"
  })
}

test "two times are given as one just if they read the same, even past the race clock's end" {
  set_time_limit(2m)
  play(() => {
    olga = organizer()
    id = night_race(olga, "10:00", [steady, ["1:00:59", "59:01", "25:00:00", "72:00:00"]])
    wait_until("12:00")
    expect stops(open_checkpoints(olga, id))[..3]
      == ["2 to come, 11:00 AM", "2 to come, 12:00 PM", "2 to come, 1:00 PM to Mar 2, 1:00 PM"]

    wait(2h)
    olga.send(recording(id, mill, 2, "3:30:00"))
    expect stops(open_checkpoints(olga, id))[finish] == "2 to come, 2:15 PM to Mar 5, 2:30 PM"
    expect states(open_desk(olga, id, finish))[1] == "Due 100:30:00"
  })
}

test "a runner who's disqualified is still to come, until they finish" {
  play(() => {
    InWaves { id, olga, tim, .. } = in_waves_at("15:00")
    tim.send(recording(id, finish, 1, "4:15:00"))
    tim.send(recording(id, finish, 2, "4:20:00"))
    olga.send(Server.race_day.disqualify(id, 3, "Wore a watch"))
    chooser = open_checkpoints(tim, id)
    expect stops(chooser)
      == ["1 to come, 11:55 AM", "1 to come, 12:50 PM", "1 to come, 1:45 PM", "1 to come, 2:55 PM"]

    tim.send(recording(id, finish, 3, "4:56:00"))
    for checkpoint in bridge..=finish { stop_becomes(chooser, checkpoint, "Nobody to come") }
  })
}

test "nobody is to come in a race that nobody has entered" {
  play(() => {
    olga = organizer()
    id = new_race(olga)
    wait_until(each("09:30", "10:30"))
    expect stops(open_checkpoints(olga, id)) == List.filled(4, Text("Nobody to come"))
  })
}

test "only a race's timekeepers are told who's to come, and only while they are that" {
  play(() => {
    InWaves { id, olga, tim, ann, .. } = in_waves_at("10:30")
    expect refusal(ann, Server.desk.to_come(id)) == "Only this race's timekeepers can do that."

    chooser = open_checkpoints(tim, id)
    olga.send(Server.timekeepers.dismiss(id, olga.send(Server.timekeepers.list(id))[0].user_id))
    wait(5s)
    for tab in [chooser, open_checkpoints(ann, id)] {
      expect tab.is_visible("Only this race's timekeepers can record its times.")
      expect stops(tab).is_empty() and not tab.screen().contains("can do that")
    }
  })
}

test "the checkpoints keep their due times without a signal" {
  play(() => {
    InWaves { id, tim, .. } = in_waves_at("10:30")
    chooser = open_checkpoints(tim, id)
    chooser.set_network(:offline)
    wait(2m)
    expect stops(chooser)[bridge] == "3 to come, 11:00 AM to 11:55 AM"
  })
}

test "due times fit a phone, even with their days" {
  browser_only()
  play(() => {
    olga = organizer()
    id = night_race(olga, "22:00", [steady, ["24:00:00", "24:00:00", "24:00:00", "24:00:00"]])
    wait_until("22:30")
    tab = open_checkpoints(olga, id)
    tab.resize(each(320, 390), 800)
    expect not tab.overflows_horizontally(css(".stops"))
    tab.click("Finish")
    expect not tab.overflows_horizontally(css(".tile:last-child"))
  })
}

test "a desk that loses its signal keeps its due times, and a tap is saved as when it was made" {
  set_time_limit(4m)
  play(() => {
    InWaves { id, tim, .. } = in_waves_at("10:30")
    desk = open_desk(tim, id, bridge)
    wait_until("10:45")
    desk.set_network(:offline)
    wait_until("11:01")
    desk.click("Record bib 1, Ann")
    wait(1m)
    expect states(desk) == ["1:01:00 unsaved", "Due 1:45:00", "Due 1:55:30"]

    desk.set_network(:ok)
    wait(10s)
    expect states(desk) == ["1:01:00", "Due 1:45:00", "Due 1:55:30"] and logged(desk) == ["1:01:00"]
  })
}

test "a due time doesn't look like a saved one, and isn't counted, scored or offered as one" {
  play(() => {
    InWaves { id, tim, .. } = in_waves_at("15:00")
    tim.send(recording(id, finish, 1, "4:16:00"))
    desk = open_desk(tim, id, finish)
    expect desk.texts(css(".timed .state")) == ["4:16:00"] and desk.is_visible("1 of 3 timed")
    expect desk.texts(css(".state.due")) == ["Due 4:20:00", "Due 4:55:30"]
    expect scores(tim, id) == ["1 Ann 1:00"]

    desk.visit("/races/{id}/timing/1")
    desk.click("Correct bib 1, Ann")
    expect desk.value("Time at Bridge") == ""
  })
}

test "there are no due times before the start, and none ever in a race that's called off" {
  is_called_off = each(false, true)
  play(() => {
    InWaves { id, olga, .. } = in_waves_at("09:59")
    (desk, chooser) = (open_desk(olga, id, bridge), open_checkpoints(olga, id))
    if is_called_off { olga.send(Server.organizing.call_off(id)) }
    wait(58s)
    expect states(desk) == ["Not yet", "Not yet", "Not yet"] and stops(chooser)[mill] == "3 to come"

    wait(5s)
    if is_called_off {
      expect states(desk) == ["Not yet", "Not yet", "Not yet"]
      expect stops(chooser)[mill] == "3 to come"
    } else {
      expect stops(chooser)[mill] == "3 to come, 12:00 PM to 12:50 PM"
      expect states(desk) == ["Due 1:00:00", "Due 1:45:00", "Due 1:55:30"]
    }
  })
}

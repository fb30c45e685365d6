// Telling the timekeepers when runners are due.
import test_tabs { BrowserTab, css }
import server/scenarios { TestClient, becomes_true, wait }
import ./desk { logged, states }
import ./helpers {
  InWaves, at, correcting, in_waves, main_wave, recording, scores, starting, wait_until,
}
import ./main { play }
import ./organizing
import ./race_day

with scenarios, test_tabs

const bridge = 0
const mill = 1
const park = 2
const finish = 3

// Ann is in Early, and predicts 1:00:00, 1:00:00, 1:00:00 and 1:15:00. Bo and Cy are in Main.
fn river_at(time_of_day: Str) -> InWaves {
  race = in_waves(bos: ["45:00", "45:00", "50:00", "1:00:00"], cys: [
    "55:30", "55:00", "55:00", "1:10:00",
  ])

  wait_until(time_of_day)
  race
}

fn open_desk(timekeeper: TestClient, race_id: Str, checkpoint: Int) -> BrowserTab {
  timekeeper.open_tab("/races/{race_id}/timing/{checkpoint + 1}")
}

fn tiles_become(tab: BrowserTab, expected: List<Text>) {
  _ = becomes_true(3s, () => states(tab) == expected)
  expect states(tab) == expected
}

test "until they're timed, a runner is due at their own start plus their predictions" {
  play(() => {
    InWaves { id, tim, .. } = river_at("10:30")
    expect states(open_desk(tim, id, bridge)) == ["Due 1:00:00", "Due 1:45:00", "Due 1:55:30"]
    expect states(open_desk(tim, id, finish)) == ["Due 4:15:00", "Due 4:20:00", "Due 4:55:30"]
  })
}

test "due times follow a time that's recorded, corrected and removed" {
  play(() => {
    InWaves { id, olga, tim, .. } = river_at("11:05")
    desk = open_desk(olga, id, mill)
    tim.send(recording(id, bridge, 1, "1:04:00"))
    tiles_become(desk, ["Due 2:04:00", "Due 2:30:00", "Due 2:50:30"])

    _ = tim.send(correcting(id, bridge, 1, "1:04:00", "1:03:00"))
    tiles_become(desk, ["Due 2:03:00", "Due 2:30:00", "Due 2:50:30"])

    _ = tim.send(correcting(id, bridge, 1, "1:03:00", ""))
    tiles_become(desk, ["Due 2:00:00", "Due 2:30:00", "Due 2:50:30"])
  })
}

test "a runner who was missed isn't due, and a due time that has passed stays as it is" {
  play(() => {
    InWaves { id, tim, .. } = river_at("12:30")
    tim.send(recording(id, mill, 2, "2:28:00"))
    expect states(open_desk(tim, id, bridge)) == ["Due 1:00:00", "Missed", "Due 1:55:30"]
    expect states(open_desk(tim, id, park))[1] == "Due 3:18:00"
    expect states(open_desk(tim, id, finish))[1] == "Due 4:18:00"
  })
}

test "due times follow real and separate starts, until the runner has a time" {
  set_time_limit(2m)
  play(() => {
    InWaves { id, olga, tim, .. } = river_at("11:03")
    desk = open_desk(tim, id, bridge)
    tim.send(starting(id, :wave(main_wave.id), "1:00:00", "1:02:00"))
    tiles_become(desk, ["Due 1:00:00", "Due 1:47:00", "Due 1:57:30"])

    wait_until("11:12")
    olga.send(starting(id, :runner(3), "1:02:00", "1:10:00"))
    tiles_become(desk, ["Due 1:00:00", "Due 1:47:00", "Due 2:05:30"])
    desk.close()

    wait_until("11:50")
    tim.send(recording(id, bridge, 2, "1:46:00"))
    expect states(open_desk(tim, id, mill))[1] == "Due 2:31:00"
    tim.send(starting(id, :wave(main_wave.id), "*1:02:00", ""))
    expect states(open_desk(tim, id, mill))[1] == "Due 2:31:00"
  })
}

test "a late gun leaves due times where they are on the race clock" {
  play(() => {
    InWaves { id, olga, tim, .. } = river_at("10:05")
    olga.send(Server.race_day.set_gun(id, at("10:02")))
    expect states(open_desk(tim, id, bridge)) == ["Due 1:00:00", "Due 1:45:00", "Due 1:55:30"]
  })
}

test "a desk that loses its signal keeps its due times, and a tap is saved as when it was made" {
  set_time_limit(4m)
  play(() => {
    InWaves { id, tim, .. } = river_at("10:30")
    desk = open_desk(tim, id, bridge)
    wait_until("10:45")
    desk.set_network(:offline)
    wait_until("11:01")
    desk.click("Record bib 1, Ann")
    wait(1m)
    expect states(desk) == ["1:01:00 unsaved", "Due 1:45:00", "Due 1:55:30"]

    desk.set_network(:ok)
    wait(5s)
    desk.click("Send again")
    wait(5s)
    expect states(desk) == ["1:01:00", "Due 1:45:00", "Due 1:55:30"] and logged(desk) == ["1:01:00"]
  })
}

test "a due time doesn't look like a saved one, and isn't counted, scored or offered as one" {
  play(() => {
    InWaves { id, tim, .. } = river_at("15:00")
    tim.send(recording(id, finish, 1, "4:16:00"))
    desk = open_desk(tim, id, finish)
    expect desk.texts(css(".timed .state")) == ["4:16:00"] and desk.is_visible("1 of 3 timed")
    expect desk.texts(css(".state.due")) == ["Due 4:20:00", "Due 4:55:30"]
    expect scores(tim, id) == ["1 Ann 1:00"]

    desk.visit("/races/{id}/timing/1")
    desk.click("Correct bib 1, Ann")
    expect desk.value("Time at Bridge") == ""
  })
}

test "there are no due times before the start, and none ever in a race that's called off" {
  is_called_off = each(false, true)
  play(() => {
    InWaves { id, olga, .. } = river_at("09:59")
    desk = open_desk(olga, id, bridge)
    if is_called_off { olga.send(Server.organizing.call_off(id)) }
    wait(58s)
    expect states(desk) == ["Not yet", "Not yet", "Not yet"]

    wait(5s)
    if is_called_off {
      expect states(desk) == ["Not yet", "Not yet", "Not yet"]
    } else {
      expect states(desk) == ["Due 1:00:00", "Due 1:45:00", "Due 1:55:30"]
    }
  })
}

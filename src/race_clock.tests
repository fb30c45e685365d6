// Turning moments into times on the race clock, at the edges of a second and before the gun.
import calls { Seen }
import test_tabs { css }
import server/scenarios { move_clock, wait }
import ../share/waves { Start }
import ./desk_helpers { listed, open_desk, states }
import ./helpers {
  InWaves, River, at, bridge, in_waves, new_race, pressing, recording, refusal, river_at,
  wait_until,
}
import ./main { play }
import ./race_day
import ./starts

with scenarios, test_tabs

test "presses and starts count whole seconds from a gun that went between two" {
  play(() => {
    InWaves { id, olga, tim, bo, .. } = in_waves()
    wait_until("11:03")
    olga.send(Server.race_day.set_gun(id, at("10:02") + 600ms))
    expect refusal(tim, pressing(id, bridge, 1, at("10:02") + 1500ms))
      == "A runner can't pass until at least a second after the gun."
    expect refusal(tim, pressing(id, bridge, 2, at("10:02") + 1500ms))
      == "Bib 2 starts at 1:00:00 on the race clock, so their time at Bridge has to be later than that."
    tim.send(pressing(id, bridge, 1, at("11:02") + 500ms))

    tab = tim.open_tab("/races/{id}/starts")
    wait(300ms)
    tab.click("Now for Main")
    expect tab.texts(css("[aria-label='Changes to starts'] b"))
      == ["Main: 1:00:00 (planned) to 1:00:59"]
    expect states(open_desk(tim, id, bridge))[..2] == ["59:59", "Due 2:00:59"]
    expect bo.open_tab("/races/{id}").texts(css(".own-start"))
      == ["You're in Main, and started at 11:02 AM"]
  })
}

test "a press from just before the gun is listed with a minus" {
  play(() => {
    River { id, olga, tim, .. } = river_at("10:01")
    tab = open_desk(tim, id, bridge)
    tab.set_network(:offline)
    tab.click("Record bib 1, Ann")
    wait(2s)
    olga.send(Server.race_day.set_gun(id, at("10:01") + 600ms))
    tab.set_network(:ok)
    wait(10s)
    expect listed(tab) == ["−0:01 at Bridge"]
  })
}

test "a press from the ends of time is refused, as a time or as a start" {
  play(() => {
    River { id, tim, .. } = river_at("10:01")
    (first, last) = (at("10:00") - 2000 * 365 * 24h, at("10:00") + 7000 * 365 * 24h)
    expect refusal(tim, pressing(id, bridge, 1, first))
      == "A runner can't pass until at least a second after the gun."
    expect refusal(tim, pressing(id, bridge, 1, last)) == "The race clock stops at 99:59:59."

    seen = Seen.of(Start { seconds: 0, is_set: false })
    expect refusal(tim, Server.starts.set(id, :wave(0), seen, :pressed(first)))
      == "Nobody can start before the gun."
    expect tim.send(Server.starts.set(id, :wave(0), seen, :pressed(last))) fails e
      and e.message.ends_with("hasn't come yet. The race clock reads 1:00.")
  })
}

test "if the server's clock is set back to before the gun, the race clock reads 0:00" {
  play(() => {
    River { id, olga, tim, .. } = river_at("10:01")

    // A store only follows a step back of over a minute, from its next change.
    move_clock(-3m)
    _ = new_race(olga)
    wait_until("09:59")
    wait(49s)  // It's now 10.8 seconds before the gun.
    expect refusal(tim, recording(id, bridge, 1, "0:50"))
      == "0:50 hasn't come yet. The race clock reads 0:00."
    expect refusal(tim, recording(id, bridge, 1, "0:49")) is none
    expect tim.open_tab("/races/{id}").texts(css(".clock b")) == ["0:00"]
  })
}

// A time that the server has saved, though the desk never heard so, and sends it again.
import test_server
import test_tabs { css }
import server/scenarios { wait }
import ./desk
import ./desk_helpers { logged, open_desk, states, type_time }
import ./helpers { River, correcting, making_final, mill, river_at }
import ./main { play }

with scenarios, test_tabs

test "a mistaken tap that has been removed doesn't come back when it's sent again" {
  play(() => {
    River { id, olga, tim, .. } = river_at("12:00")
    tab = open_desk(tim, id, mill)
    tab.set_network(:lost_reply(test_server.every_time), only: "/_calls/")
    tab.click("Record bib 1, Ann")
    wait(5s)
    _ = olga.send(correcting(id, mill, 1, "2:00:00", ""))

    tab.set_network(:ok)
    tab.reload()
    wait(3s)
    expect logged(tab) == ["2:00:00 removed", "2:00:00"]
    expect states(tab) == ["Due 2:00:00", "Due 2:00:00"] and tab.count(css(".unsaved")) == 0
  })
}

type Meanwhile = nothing | corrected | removed | made_final

test "whatever has become of a saved time, sending it again changes nothing and isn't refused" {
  set_time_limit(2m)
  (typed, meanwhile) =
    (each("", "2:00:00"), each(Meanwhile.nothing, :corrected, :removed, :made_final))
  play(() => {
    River { id, olga, tim, .. } = river_at("12:00")
    tab = open_desk(tim, id, mill)
    tab.set_network(:lost_reply(test_server.every_time), only: "/_calls/")
    type_time(tab, "1", typed)
    wait(5s)
    match meanwhile {
      :nothing => {}
      :corrected => _ = olga.send(correcting(id, mill, 1, "2:00:00", "1:59:00"))
      :removed => _ = olga.send(correcting(id, mill, 1, "2:00:00", ""))
      :made_final => olga.send(making_final(olga, id))
    }

    before = olga.send(Server.desk.at(id, mill))
    tab.set_network(:ok)
    tab.reload()
    wait(3s)
    expect olga.send(Server.desk.at(id, mill)) == before and not before.log.is_empty()
    expect tab.count(css(".unsaved")) == 0

    // Taking the same time afresh isn't a repeat.
    if meanwhile is :removed {
      type_time(tab, "1", "2:00:00")
      expect states(tab) == ["2:00:00", "Due 2:00:00"]
    }
  })
}

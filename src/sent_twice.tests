// A time that the server has saved, though the desk never heard so, and sends it again.
import test_server
import test_tabs { css }
import server/scenarios { wait }
import ./desk { logged, states }
import ./helpers { correcting, enter, new_race, organizer, steady, timekeeper, wait_until }
import ./main { play }

with scenarios, test_tabs

test "a mistaken tap that has been removed doesn't come back when it's sent again" {
  play(() => {
    olga = organizer()
    id = new_race(olga)
    (_, tim) = (enter("Ann", id, steady), timekeeper("Tim", olga, id))
    wait_until("12:00")
    tab = tim.open_tab("/races/{id}/timing/2")
    tab.set_network(:lost_reply(test_server.every_time), only: "/_calls/")
    tab.click("Record bib 1, Ann")
    wait(5s)
    _ = olga.send(correcting(id, 1, 1, "2:00:00", ""))

    tab.set_network(:ok)
    tab.reload()
    tab.click("Send again")
    wait(3s)
    expect logged(tab) == ["2:00:00 removed", "2:00:00"]
    expect states(tab) == ["Not yet"] and tab.count(css(".unsaved")) == 0
  })
}

// A time that's waiting on the device is sent by itself, unless it was refused or discarded.
import test_tabs { BrowserTab, css }
import server/scenarios { becomes_true, wait }
import ../share/clock { clock_text }
import ./desk { logged, states, type_time }
import ./helpers { Outage, River, river, scores, wait_until }
import ./main { play }

with scenarios, test_tabs

const bridge = 0
const mill = 1
const finish = 3

fn open_desk(race: River, checkpoint: Int) -> BrowserTab {
  race.tim.open_tab("/races/{race.id}/timing/{checkpoint + 1}")
}

// Every time that the server has logged at a checkpoint, newest first.
fn saved(race: River, checkpoint: Int) -> List<Text> {
  race.olga.send(Server.desk.at(race.id, checkpoint)).log
    .map(it => "bib {it.bib} {clock_text(it.time else 0)}")
}

fn listed(tab: BrowserTab) -> List<Text> { tab.texts(css(".unsaved b")) }

test "the winner's tap is sent by itself when the signal comes back, and she wins" {
  set_time_limit(2m)
  play(() => {
    race = river()
    wait_until("14:13")
    tab = race.olga.open_tab("/races/{race.id}/timing/4")
    wait_until("14:14")
    tab.set_network(:offline)
    wait_until("14:15")
    tab.click("Record bib 1, Ann")
    wait_until("14:17")
    tab.set_network(:ok)
    wait_until("14:18")
    expect saved(race, finish) == ["bib 1 4:15:00"] and logged(tab) == ["4:15:00"]

    wait_until("14:20")
    tab.click("Record bib 2, Bo")
    expect scores(race.olga, race.id) == ["1 Ann 0:00", "2 Bo 5:00"]
  })
}

type Meanwhile = two_hours | closed | on_another_screen

test "it's sent after two hours, from a page that's opened later, and from any screen" {
  set_time_limit(4m)
  meanwhile = each(Meanwhile.all)
  play(() => {
    race = river()
    wait_until("14:15")
    tab = race.olga.open_tab("/races/{race.id}/timing/4")
    tab.set_network(:offline)
    tab.click("Record bib 1, Ann")
    wait(if meanwhile is :two_hours { 2h } else { 2m })
    if meanwhile is :on_another_screen {
      tab.set_allowed(:dialogs, true)
      tab.click("Account")
    }

    if meanwhile is :closed { tab.visit("about:blank") }
    expect saved(race, finish).is_empty()
    tab.set_network(:ok)
    if meanwhile is :closed {
      tab.close()
      _ = race.olga.open_tab("/")
    }

    wait(1m)
    expect saved(race, finish) == ["bib 1 4:15:00"]
  })
}

// It's 10:55, and Tim's 59:00 for Ann has been refused as not having come yet.
fn with_refusal(race: River) -> BrowserTab {
  wait_until("10:55")
  tab = open_desk(race, bridge)
  type_time(tab, "1", "59:00")
  expect listed(tab) == ["59:00 at Bridge"]
  tab
}

test "a refused time isn't sent along with one that's waiting" {
  set_time_limit(4m)
  play(() => {
    race = river()
    tab = with_refusal(race)
    reason = tab.texts(css(".unsaved small"))
    wait_until("11:00")
    tab.set_network(:offline)
    wait_until("11:01")
    wait(2s)
    tab.click("Record bib 1, Ann")
    wait_until("11:05")
    tab.set_network(:ok)
    wait_until("11:06")
    expect saved(race, bridge) == ["bib 1 1:01:02"]

    // Another try would have been given another reason.
    expect listed(tab) == ["59:00 at Bridge"] and tab.texts(css(".unsaved small")) == reason
  })
}

test "a refused time that's sent again is waiting, like any other" {
  set_time_limit(2m)
  play(() => {
    race = river()
    tab = with_refusal(race)
    tab.set_network(:offline)
    tab.click("Send again")
    wait(10s)
    expect states(tab)[0] == "59:00 unsaved" and tab.is_disabled("Record bib 1, Ann")

    wait_until("10:59")
    tab.set_network(:ok)
    wait(1m)
    expect saved(race, bridge) == ["bib 1 59:00"]
  })
}

test "a time that's discarded in either tab is sent by neither" {
  set_time_limit(4m)
  (outage, is_at_once) = (each(Outage.offline, :silent), each(true, false))
  play(() => {
    race = river()
    wait_until("11:00")
    (at_bridge, at_mill) = (open_desk(race, bridge), open_desk(race, mill))
    outage.begin(at_bridge)
    at_bridge.click("Record bib 1, Ann")
    discard = "Discard 1:00:00 for bib 1"
    if is_at_once {
      expect becomes_true(30s, () => at_mill.is_enabled(discard))
      at_mill.click(discard)
    } else {
      wait_until("11:02")
      at_bridge.click(discard)
      wait_until("11:03")
    }

    outage.end(at_bridge)
    wait_until("11:10")
    expect saved(race, bridge).is_empty() and at_bridge.is_enabled("Record bib 1, Ann")
    expect listed(at_bridge).is_empty() and listed(at_mill).is_empty()
  })
}

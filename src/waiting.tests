// A time that's waiting on the device is sent by itself, unless it was refused or discarded.
import test_server
import test_tabs { BrowserTab, css }
import server/scenarios { becomes_true, wait }
import ./account { sign_in_by_form }
import ./desk_helpers { Outage, listed, logged, open_desk, saved_log, states, type_time }
import ./helpers {
  River, at, bridge, correcting, enter, finish, making_final, mill, new_race, recording, river,
  river_at, scores, steady, wait_until,
}
import ./main { play }
import ./people
import ./race_day
import ./races
import ./timekeepers

with scenarios, test_tabs

test "the winner's tap is sent by itself when the signal comes back, and she wins" {
  set_time_limit(2m)
  play(() => {
    race = river_at("14:13")
    tab = open_desk(race.olga, race.id, finish)
    wait_until("14:14")
    tab.set_network(:offline)
    wait_until("14:15")
    tab.click("Record bib 1, Ann")
    wait_until("14:17")
    tab.set_network(:ok)
    wait_until("14:18")
    expect saved_log(race, finish) == ["bib 1 4:15:00"] and logged(tab) == ["4:15:00"]

    wait_until("14:20")
    tab.click("Record bib 2, Bo")
    expect scores(race.olga, race.id) == ["1 Ann 0:00", "2 Bo 5:00"]
  })
}

type Meanwhile = two_hours | closed | on_another_screen

test "it's sent after two hours, from a page that's opened later, and from any screen" {
  set_time_limit(4m)
  meanwhile = each(Meanwhile.all)
  play(() => {
    race = river_at("14:15")
    tab = open_desk(race.olga, race.id, finish)
    tab.set_network(:offline)
    tab.click("Record bib 1, Ann")
    wait(if meanwhile is :two_hours { 2h } else { 2m })
    if meanwhile is :on_another_screen {
      tab.set_allowed(:dialogs, true)
      tab.click("Account")
    }

    expect saved_log(race, finish).is_empty()
    if meanwhile is :closed {
      later = race.olga.open_tab("/")
      tab.close()
      later.set_network(:ok)
      later.visit("/")
    } else {
      tab.set_network(:ok)
    }

    wait(1m)
    expect saved_log(race, finish) == ["bib 1 4:15:00"]
  })
}

// It's 10:55, and Tim's 59:00 for Ann has been refused as not having come yet.
fn with_refusal(race: River) -> BrowserTab {
  wait_until("10:55")
  tab = open_desk(race.tim, race.id, bridge)
  type_time(tab, "1", "59:00")
  expect listed(tab) == ["59:00 at Bridge"]
  tab
}

test "a refused time isn't sent along with one that's waiting" {
  set_time_limit(4m)
  play(() => {
    race = river()
    tab = with_refusal(race)
    reason = tab.texts(css(".unsaved small"))
    wait_until("11:00")
    tab.set_network(:offline)
    wait_until("11:01")
    wait(2s)
    tab.click("Record bib 1, Ann")
    wait_until("11:05")
    tab.set_network(:ok)
    wait_until("11:06")
    expect saved_log(race, bridge) == ["bib 1 1:01:02"]

    // Another try would have been given another reason.
    expect listed(tab) == ["59:00 at Bridge"] and tab.texts(css(".unsaved small")) == reason
  })
}

test "a refused time that's sent again is waiting, like any other" {
  set_time_limit(2m)
  play(() => {
    race = river()
    tab = with_refusal(race)
    tab.set_network(:offline)
    tab.click("Send again")
    wait(10s)
    expect states(tab)[0] == "59:00 unsaved" and tab.is_disabled("Record bib 1, Ann")

    wait_until("10:59")
    tab.set_network(:ok)
    wait(1m)
    expect saved_log(race, bridge) == ["bib 1 59:00"]
  })
}

test "a time that's discarded in either tab is sent by neither" {
  set_time_limit(4m)
  (outage, is_at_once) = (each(Outage.offline, :silent), each(true, false))
  play(() => {
    race = river_at("11:00")
    (at_bridge, at_mill) =
      (open_desk(race.tim, race.id, bridge), open_desk(race.tim, race.id, mill))
    outage.begin(at_bridge)
    at_bridge.click("Record bib 1, Ann")
    discard = "Discard 1:00:00 for bib 1"
    if is_at_once {
      expect becomes_true(30s, () => at_mill.is_enabled(discard))
      at_mill.click(discard)
    } else {
      wait_until("11:02")
      at_bridge.click(discard)
      wait_until("11:03")
    }

    outage.end(at_bridge)
    wait_until("11:10")
    expect saved_log(race, bridge).is_empty() and at_bridge.is_enabled("Record bib 1, Ann")
    expect listed(at_bridge).is_empty() and listed(at_mill).is_empty()
  })
}

test "failed tries bring no notices, and each time stays listed, with Discard, from half a minute" {
  set_time_limit(2m)
  outage = each(Outage.all)
  play(() => {
    race = river_at("11:00")
    tab = open_desk(race.tim, race.id, bridge)
    outage.begin(tab)
    tab.click("Record bib 1, Ann")
    type_time(tab, "33", "59:00")
    wait(30s)
    notices = tab.texts(css("#notices, .toasts"))
    for _ in 0..60 {
      expect tab.is_enabled("Discard 1:00:00 for bib 1")
        and tab.is_enabled("Discard 59:00 for bib 33")
      expect tab.texts(css("#notices, .toasts")) == notices
      wait(3s)
    }

    tab.click("Discard 59:00 for bib 33")
    outage.end(tab)
    expect becomes_true(1m, () => logged(tab) == ["1:00:00"] and listed(tab).is_empty())
    expect becomes_true(1m, () => tab.texts(css("#notices, .toasts")).all(it => it == ""))
  })
}

test "a tap is neither listed nor shown as due while it's being saved" {
  play(() => {
    race = river_at("11:00")
    tab = open_desk(race.tim, race.id, bridge)
    tab.set_network(:late_reply(1s), only: each("/record_press", "/desk/at"))
    tab.click("Record bib 1, Ann")
    always(() => states(tab)[0].starts_with("1:00:00") and listed(tab).is_empty(), () => wait(10s))
    expect states(tab)[0] == "1:00:00"
  })
}

test "a time that no tile shows is listed at once, even before the desk knows it has no signal" {
  play(() => {
    race = river_at("11:00")
    race.olga.send(recording(race.id, bridge, 2, "58:00"))
    tab = open_desk(race.tim, race.id, bridge)
    Outage.silent.begin(tab)
    tab.click("Record bib 1, Ann")
    for (bib, time) in [("1", "59:01"), ("2", "59:02"), ("33", "59:33")] {
      type_time(tab, bib, time)
    }

    expect states(tab) == ["1:00:00 unsaved", "58:00"]
    expect listed(tab) == ["59:01 at Bridge", "59:02 at Bridge", "59:33 at Bridge"]
  })
}

test "a time that keeps failing holds up no other runner's" {
  set_time_limit(2m)
  play(() => {
    race = river_at("11:00")
    tab = open_desk(race.tim, race.id, bridge)
    tab.set_network(:lost_request(test_server.every_time), only: "/record_press")
    tab.click("Record bib 1, Ann")
    type_time(tab, "1", "59:00")
    type_time(tab, "2", "59:30")
    wait(2m)
    expect saved_log(race, bridge) == ["bib 2 59:30"]

    // Ann's first time is still the one that stands.
    tab.set_network(:ok)
    wait(1m)
    expect saved_log(race, bridge) == ["bib 1 1:00:00", "bib 2 59:30"]
    expect listed(tab) == ["59:00 at Bridge"]
  })
}

test "a time is sent by another tab if the one that took it has closed or crashed" {
  set_time_limit(2m)
  has_crashed = each(false, true)
  play(() => {
    race = river_at("11:00")
    (at_bridge, other) = (open_desk(race.tim, race.id, bridge), race.tim.open_tab("/account"))
    Outage.silent.begin(at_bridge)
    at_bridge.click("Record bib 1, Ann")
    left = ["stamp-sender", "stamp-being-sent"].map(key => (key, at_bridge.stored(:local, key)))
    at_bridge.close()
    if has_crashed {
      for (key, value) in left { other.store(:local, key, value) }
    }

    other.set_network(:ok)
    wait(1m)
    expect saved_log(race, bridge) == ["bib 1 1:00:00"]
  })
}

test "a tab that was frozen doesn't send a time that was discarded meanwhile" {
  play(() => {
    race = river_at("11:00")
    tab = open_desk(race.tim, race.id, bridge)
    tab.set_network(:offline)
    tab.click("Record bib 1, Ann")
    tab.store(:unsent, "stamps", none, is_heard: false)
    tab.set_network(:ok)
    wait(1m)
    expect saved_log(race, bridge).is_empty() and tab.is_enabled("Record bib 1, Ann")
  })
}

test "times are sent by themselves even if the device has no room to keep them" {
  play(() => {
    race = river_at("11:00")
    tab = open_desk(race.tim, race.id, bridge)
    tab.set_storage_full(true)
    tab.click("Record bib 1, Ann")
    tab.set_network(:offline)
    tab.click("Record bib 2, Bo")
    wait(1m)
    expect states(tab) == ["1:00:00", "1:00:00 unsaved"]
    tab.set_network(:ok)
    wait(1m)
    expect saved_log(race, bridge) == ["bib 2 1:00:00", "bib 1 1:00:00"] and listed(tab).is_empty()
  })
}

test "a time waits while its timekeeper is signed out, and is sent when they sign in" {
  set_time_limit(2m)
  play(() => {
    race = river_at("11:00")
    tab = open_desk(race.tim, race.id, bridge)
    tab.set_network(:offline)
    tab.click("Record bib 1, Ann")
    tim_id = race.olga.send(Server.timekeepers.list(race.id))[0].user_id
    race.olga.send(Server.people.set_disabled(tim_id, true))
    tab.set_network(:ok)
    wait(1m)
    race.olga.send(Server.people.set_disabled(tim_id, false))
    expect saved_log(race, bridge).is_empty()

    sign_in_by_form(tab, "Tim", "a-password")
    wait(1m)
    expect saved_log(race, bridge) == ["bib 1 1:00:00"]
  })
}

test "discarding a time that the server already has leaves it saved, and on its tile" {
  set_time_limit(2m)
  play(() => {
    race = river_at("11:00")
    tab = open_desk(race.tim, race.id, bridge)
    tab.set_network(:lost_reply(test_server.every_time), only: "/_calls/")
    tab.click("Record bib 1, Ann")
    wait(30s)
    tab.click("Discard 1:00:00 for bib 1")
    tab.set_network(:ok)
    wait(1m)
    expect saved_log(race, bridge) == ["bib 1 1:00:00"] and states(tab)[0] == "1:00:00"
  })
}

test "a tap that arrives after the results are final waits for Send again, even once they reopen" {
  set_time_limit(4m)
  play(() => {
    River { id, olga, tim, .. } = river_at("14:14")
    tab = open_desk(tim, id, finish)
    tab.set_network(:offline)
    wait_until("14:15")
    tab.click("Record bib 1, Ann")
    wait_until("14:20")
    olga.send(recording(id, finish, 2, "4:20:00"))
    olga.send(making_final(olga, id))

    tab.set_network(:ok)
    wait(1m)
    expect tab.texts(css(".unsaved li :is(b, small)"))
      == ["4:15:00 at Finish", "The results are final. The organizer would have to reopen them."]

    olga.send(Server.race_day.reopen(id))
    wait(5m)
    expect scores(olga, id) == ["1 Bo 5:00"]
    tab.click("Send again")
    expect scores(olga, id) == ["1 Ann 0:00", "2 Bo 5:00"]
  })
}

// A tab only delays the next reply, so this keeps telling it to.
fn delay_replies_until(race: River, tab: BrowserTab, moment: Moment) {
  while race.olga.send(Server.races.current_time()) < moment + 200ms {
    tab.set_network(:late_reply(10s), only: "/_calls/", optional: true)
    wait(100ms)
  }
}

test "taps are each saved once, as they were made, while replies take ten seconds" {
  set_time_limit(2m)
  play(() => {
    race = river_at("10:59")
    tab = open_desk(race.tim, race.id, bridge)
    delay_replies_until(race, tab, at("11:00"))
    tab.click("Record bib 1, Ann")
    delay_replies_until(race, tab, at("11:00") + 3s)
    tab.click("Record bib 2, Bo")
    expect states(tab)[1] == "1:00:03 unsaved"

    delay_replies_until(race, tab, at("11:01") + 3s)
    expect states(tab) == ["1:00:00", "1:00:03"] and listed(tab).is_empty()
    expect saved_log(race, bridge) == ["bib 2 1:00:03", "bib 1 1:00:00"]
  })
}

test "two races' desks in one browser each show just their own times, and both are sent" {
  set_time_limit(2m)
  play(() => {
    race = river()
    other_id = new_race(race.olga)
    _ = enter("Cy", other_id, steady)
    wait_until("11:00")
    (anns, cys) = (open_desk(race.olga, race.id, bridge), open_desk(race.olga, other_id, bridge))
    anns.set_network(:offline)
    anns.click("Record bib 1, Ann")
    expect states(cys) == ["Due 1:00:00"]
    wait_until("11:01")
    cys.click("Record bib 1, Cy")
    expect listed(anns) == ["1:00:00 at Bridge"] and listed(cys) == ["1:01:00 at Bridge"]

    anns.set_network(:ok)
    wait(1m)
    expect states(anns) == ["1:00:00", "Due 1:00:00"] and states(cys) == ["1:01:00"]
  })
}

// ## Whatever happens at a desk

type Either = Int where 0 <= it <= 1  // Tim's tab for Bridge, or for Mill
type Pause = Int where 1 <= it <= 70  // in seconds

// A time that `clashes` is refused, since Olga has given that runner another.
type Step =
  | time(Either, clashes: Bool)
  | pause(Pause)
  | lose_signal(is_silent: Bool)
  | regain_signal
  | discard(Either)
  | send_again(Either)
  | reload(Either)

type Fate = waiting | refused | discarded

// Each time is for a runner of its own, so the first is bib 1's.
data Taken { checkpoint: Either, fate: Fate = :waiting }

data Desks { race: River, tabs: List<BrowserTab>, taken: List<Taken> = [], has_signal: Bool = true }

fn Desks.take_time(edit self, checkpoint: Either, clashes: Bool) {
  bib = @taken.size + 1
  if clashes {
    @race.olga.send(recording(@race.id, checkpoint, bib, "40:00"))
  }

  type_time(@tabs[checkpoint], "{bib}", "5{bib}:00")
  @taken.push(Taken { checkpoint })
}

fn Desks.take_step(edit self, step: Step) {
  match step {
    :time(checkpoint, clashes) => @take_time(checkpoint, clashes)
    :pause(seconds) => wait(1s * seconds)
    :lose_signal(is_silent) => {
      (if is_silent { Outage.silent } else { :offline }).begin(@tabs[0])
      @has_signal = false
    }
    :regain_signal => {
      @tabs[0].set_network(:ok)
      @has_signal = true
    }
    :discard(tab) => for i, _ in copy @taken {
      button = css("[aria-label='Discard 5{i + 1}:00 for bib {i + 1}']:enabled")
      if @tabs[tab].count(button) == 1 {
        @tabs[tab].click(button)
        @taken[i].fate = :discarded
        return
      }
    }
    :send_again(tab) => if not listed(@tabs[tab]).is_empty() {
      @tabs[tab].click("Send again")
      for edit taken in @taken {
        if taken.fate is :refused { taken.fate = :waiting }
      }
    }
    :reload(tab) => if @has_signal { @tabs[tab].reload() }
  }
}

// Olga takes away the reason for each refusal, so that a try that nobody asked for would be saved.
fn Desks.note_refusals(edit self) {
  for i, taken in copy @taken {
    bib = i + 1
    is_refused = @tabs[0].count(css(".unsaved li"), showing: "Bib {bib} already has") == 1
    if is_refused and taken.fate is :waiting {
      _ = @race.olga.send(correcting(@race.id, taken.checkpoint, bib, "40:00", ""))
      @taken[i].fate = :refused
    }
  }
}

// Returns how many times are still waiting.
fn Desks.check(self) -> Int {
  var waiting = 0
  for i, taken in @taken {
    (tab, time) = (@tabs[taken.checkpoint], "5{i + 1}:00")
    saves = saved_log(@race, taken.checkpoint).count(it => it == "bib {i + 1} {time}")
    is_shown = states(tab)[i] == "{time} unsaved" or listed(tab).any(it => it.starts_with(time))
    match taken.fate {
      :waiting => expect saves == if is_shown { 0 } else { 1 }
      :refused => expect saves == 0 and is_shown
      :discarded => expect saves == 0 and not is_shown
    }

    if taken.fate is :waiting and is_shown { waiting += 1 }
  }

  waiting
}

test "every time is saved once, or discarded, or shown as unsaved, and none waits for long" (
  clashes: Bool,
  is_silent: Bool,
  steps: [Step; 7],
) {
  set_time_limit(4m)
  play(() => {
    race = river_at("11:00", runners: 9)
    var desks = Desks {
      race,
      tabs: [open_desk(race.tim, race.id, bridge), open_desk(race.tim, race.id, mill)],
    }

    // Most steps do nothing until there's a time that isn't saved.
    opening: List<Step> = [:time(mill, clashes), :lose_signal(is_silent), :time(bridge, false)]
    ending: List<Step> = [:pause(40), :regain_signal, :pause(60)]
    for step in opening + steps.list() + ending {
      desks.take_step(step)
      desks.note_refusals()
      _ = desks.check()
    }

    expect desks.check() == 0
  })
}

// A desk that has lost its signal, and what it can't hear of meanwhile.
import test_server
import test_tabs { BrowserTab, css }
import server/scenarios { TestClient, wait }
import ../share/clock { clock_text }
import ./desk
import ./desk_helpers { Outage, logged, states, type_time }
import ./helpers { at, enter, new_race, organizer, refusal, steady, timekeeper, wait_until }
import ./main { play }
import ./organizing { move_start }
import ./race_day
import ./races
import ./results

with scenarios, test_tabs

data Bridge { race_id: Text, olga: TestClient, tab: BrowserTab }

// Ann and Bo have entered a race that starts at 10:00, and Tim opens his desk at Bridge. Time
// passes slowly in a test while a tab is open, so he opens it as late as the test allows.
fn Bridge.new(opened_at: Str) -> Bridge {
  olga = organizer()
  race_id = new_race(olga)
  for name in ["Ann", "Bo"] { _ = enter(name, race_id, steady) }
  tim = timekeeper("Tim", olga, race_id)
  wait_until(opened_at)
  Bridge { race_id, olga, tab: tim.open_tab("/races/{race_id}/timing/1") }
}

// This goes on to the middle of that second, so that no clock is on the edge of one.
fn Bridge.wait_for(self, moment: Moment) {
  wait(moment + 600ms - @olga.send(Server.races.current_time()))
}

fn Bridge.lose_signal(self, moment: Moment) {
  @wait_for(moment)
  @tab.set_network(:offline)
}

fn Bridge.regain_signal(self) {
  @tab.set_network(:ok)
  wait(10s)
}

// What the server has for Ann and Bo, with "" for no time.
fn Bridge.saved(self) -> List<Text> {
  @olga.send(Server.desk.at(@race_id, 0)).runners.map(it => it.time.map(time => "{time}") else "")
}

fn Bridge.is_shut(self) -> Bool {
  @tab.is_visible("Entries open")
    and @tab.is_visible("You can record times once the race has started.")
    and @tab.is_disabled("Record bib 1, Ann")
    and not @tab.is_visible("Record")
}

fn Bridge.is_open(self) -> Bool {
  @tab.is_visible("Under way")
    and @tab.is_enabled("Record bib 1, Ann")
    and @tab.is_visible("Record")
}

test "a desk that lost its signal before the start opens by itself" {
  set_time_limit(4m)
  play(() => {
    bridge = Bridge("09:49")
    tab = bridge.tab
    bridge.lose_signal(at("09:50"))
    bridge.wait_for(at("09:59"))
    expect bridge.is_shut()

    bridge.wait_for(at("11:00"))
    expect bridge.is_open() and tab.texts(css(".clock > *")) == ["Race clock", "1:00:00"]
    tab.click("Record bib 1, Ann")
    type_time(tab, "2", "58:30")
    expect states(tab) == ["1:00:00 unsaved", "58:30 unsaved"]
    wait(2m)
    bridge.regain_signal()
    expect bridge.saved() == ["1:00:00", "58:30"] and tab.count(css(".unsaved")) == 0
  })
}

test "a desk that didn't hear that the race was called off saves nothing and reveals nothing" {
  set_time_limit(4m)
  play(() => {
    bridge = Bridge("09:49")
    Bridge { race_id, olga, tab } = bridge
    bridge.lose_signal(at("09:50"))
    bridge.wait_for(at("09:55"))
    olga.send(Server.organizing.call_off(race_id))
    bridge.wait_for(at("11:00"))
    tab.click("Record bib 1, Ann")
    wait(2m)
    bridge.regain_signal()

    expect tab.texts(css(".unsaved small")) == ["This race has been called off."]
    expect tab.is_visible("Called off") and tab.is_disabled("Record bib 2, Bo")
    expect bridge.saved() == ["", ""] and olga.send(Server.results.standings(race_id)).is_empty()
    expect refusal(olga, Server.results.runner(race_id, 1))
      == "Predictions stay sealed until the start."
  })
}

type Minute = Int where 0 <= it <= 2
type Pause = Int where 1 <= it <= 150  // in seconds

test "in any outage, a desk is shut until the start that it last heard of, and open from then" (
  outage: Outage,
  postponed_by: Minute,
  lost_after: Pause,
  looks: [Pause; 3],
) {
  set_time_limit(4m)
  play(() => {
    bridge = Bridge("09:58")
    expect move_start(bridge.olga, bridge.race_id, "10:0{postponed_by}") is none
    bridge.wait_for(at("09:59") + 1s * lost_after)
    outage.begin(bridge.tab)

    // These are seconds since the start.
    var elapsed = lost_after - 60 - 60 * postponed_by
    for next in (looks.map(pause => elapsed + pause) + [-1, 0]).sorted() {
      if next < elapsed { continue }
      wait(1s * (next - elapsed))
      elapsed = next
      if elapsed < 0 {
        expect bridge.is_shut()
      } else {
        expect bridge.is_open()
        expect bridge.tab.texts(css(".clock > *")) == ["Race clock", clock_text(elapsed)]
      }
    }
  })
}

test "a desk that was never told the server's time opens too, and asks for typed times" {
  play(() => {
    bridge = Bridge("09:59")
    tab = bridge.tab
    tab.set_network(:lost_request(test_server.every_time), only: "/_calls/races/current_time")
    tab.reload()
    bridge.lose_signal(at("09:59") + 30s)
    expect bridge.is_shut()

    bridge.wait_for(at("10:01"))
    type_time(tab, "1", "")
    expect tab.has_text(css(".form-error"), "The race clock isn't known yet. Type the time.")
    type_time(tab, "1", "0:55")
    expect states(tab) == ["0:55 unsaved", "Not yet"]
  })
}

test "a tap that's made without signal counts from a late gun, and a typed time is as typed" {
  set_time_limit(4m)
  play(() => {
    lost_at = each("09:50", "10:01")
    bridge = Bridge(lost_at)
    tab = bridge.tab
    bridge.lose_signal(at(lost_at) + 5s)
    bridge.wait_for(at("10:05"))
    bridge.olga.send(Server.race_day.set_gun(bridge.race_id, at("10:04")))
    bridge.wait_for(at("11:04"))
    tab.click("Record bib 1, Ann")
    type_time(tab, "2", "59:10")

    bridge.wait_for(at("11:10"))
    tab.set_network(:lost_request(test_server.every_time))
    tab.reload()
    unsaved = states(tab)
    bridge.regain_signal()
    expect bridge.saved() == ["1:00:00", "59:10"]
    expect unsaved == ["1:00:00 unsaved", "59:10 unsaved"]
  })
}

test "a bib that's entered without signal counts from an early start" {
  set_time_limit(4m)
  play(() => {
    bridge = Bridge("09:49")
    bridge.lose_signal(at("09:50"))
    bridge.wait_for(at("09:55") - 500ms)
    bridge.olga.send(Server.race_day.start_now(bridge.race_id))
    bridge.wait_for(at("11:00"))
    type_time(bridge.tab, "1", "")
    wait(1m)
    bridge.regain_signal()
    expect bridge.saved() == ["1:05:00", ""]
  })
}

test "after the start is moved, a tap from before the gun stays on the screen with the reason" {
  set_time_limit(4m)
  play(() => {
    bridge = Bridge("09:49")
    tab = bridge.tab
    bridge.lose_signal(at("09:50"))
    bridge.wait_for(at("09:55"))
    expect move_start(bridge.olga, bridge.race_id, "10:30") is none
    bridge.wait_for(at("10:10"))
    tab.click("Record bib 2, Bo")
    bridge.wait_for(at("11:30"))
    tab.click("Record bib 1, Ann")
    bridge.wait_for(at("11:40"))
    bridge.regain_signal()
    expect bridge.saved() == ["1:00:00", ""]

    refused: List<Text> = [
      "−20:00 at Bridge",
      "A runner can't pass until at least a second after the gun.",
    ]
    expect tab.texts(css(".unsaved li :is(b, small)")) == refused
    tab.reload()
    expect tab.texts(css(".unsaved li :is(b, small)")) == refused
    tab.click("Discard −20:00 for bib 2")
    expect tab.count(css(".unsaved")) == 0 and states(tab) == ["1:00:00", "Due 1:00:00"]
  })
}

type Gun = on_time | early(Pause) | late(Pause) | moved(Minute)
type Press = tap | bib_alone | typed(Pause)

// Has Olga fire the gun like this, or announce it, and returns the second in which it goes.
fn Bridge.arrange(self, gun: Gun) -> Moment {
  match gun {
    :on_time => at("10:00")
    :early(by) => {
      @wait_for(at("10:00") - 1s * by - 500ms)
      @olga.send(Server.race_day.start_now(@race_id))
      at("10:00") - 1s * by
    }
    :late(by) => at("10:00") + 1s * by
    :moved(choice) => {
      start = ["09:59", "10:01", "10:02"][choice]
      expect move_start(@olga, @race_id, start) is none
      at(start)
    }
  }
}

test "whatever a desk has missed, a press counts from the real gun, and a typed time is as typed" (
  gun: Gun,
  press: Press,
  pressed_after: Pause,
  is_reloaded: Bool,
  is_repeated: Bool,
) {
  set_time_limit(4m)
  play(() => {
    bridge = Bridge("09:57")
    tab = bridge.tab
    bridge.lose_signal(at("09:57") + 5s)
    gun_at = bridge.arrange(gun)
    pressed_at = at("10:00") + 1s * pressed_after
    bridge.wait_for(pressed_at)
    match press {
      :tap => tab.click("Record bib 1, Ann")
      :bib_alone => type_time(tab, "1", "")
      :typed(seconds) => type_time(tab, "1", clock_text(seconds))
    }

    bridge.wait_for(at("10:04"))
    if gun is :late(_) {
      bridge.olga.send(Server.race_day.set_gun(bridge.race_id, gun_at))
    }

    tab.set_network(if is_repeated { :repeat(1s) } else { :ok })
    if is_reloaded { tab.reload() }
    wait(10s)

    seconds = if press is :typed(typed) { typed } else { (pressed_at - gun_at).seconds() }
    if seconds >= 1 {
      expect bridge.saved() == [clock_text(seconds), ""] and logged(tab) == [clock_text(seconds)]
      expect tab.count(css(".unsaved")) == 0
    } else {
      expect bridge.saved() == ["", ""] and tab.has_text(css(".unsaved"), "after the gun")
    }
  })
}

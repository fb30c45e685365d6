// A desk that has lost its signal, and what it can't hear of meanwhile. Time passes slowly in a
// test while a tab is open, so Tim opens his desk as late as each test allows.
import test_server
import test_tabs { BrowserTab, css }
import server/scenarios { wait }
import ../share/clock { clock_text }
import ./desk_helpers { Outage, logged, open_desk, saved_times, states, type_time }
import ./helpers { River, at, bridge, refusal, river_at }
import ./main { play }
import ./organizing { move_start }
import ./race_day
import ./races
import ./results

with scenarios, test_tabs

// This goes on to the middle of that second, so that no clock is on the edge of one.
fn wait_for(race: River, moment: Moment) {
  wait(moment + 600ms - race.olga.send(Server.races.current_time()))
}

fn lose_signal(race: River, tab: BrowserTab, moment: Moment) {
  wait_for(race, moment)
  tab.set_network(:offline)
}

fn regain_signal(tab: BrowserTab) {
  tab.set_network(:ok)
  wait(10s)
}

fn is_shut(tab: BrowserTab) -> Bool {
  tab.is_visible("Entries open")
    and tab.is_visible("You can record times once the race has started.")
    and tab.is_disabled("Record bib 1, Ann")
    and not tab.is_visible("Record")
}

fn is_open(tab: BrowserTab) -> Bool {
  tab.is_visible("Under way") and tab.is_enabled("Record bib 1, Ann") and tab.is_visible("Record")
}

test "a desk that lost its signal before the start opens by itself" {
  set_time_limit(4m)
  play(() => {
    race = river_at("09:49")
    tab = open_desk(race.tim, race.id, bridge)
    lose_signal(race, tab, at("09:50"))
    wait_for(race, at("09:59"))
    expect is_shut(tab)

    wait_for(race, at("11:00"))
    expect is_open(tab) and tab.texts(css(".clock > *")) == ["Race clock", "1:00:00"]
    tab.click("Record bib 1, Ann")
    type_time(tab, "2", "58:30")
    expect states(tab) == ["1:00:00 unsaved", "58:30 unsaved"]
    wait(2m)
    regain_signal(tab)
    expect saved_times(race, bridge) == ["1:00:00", "58:30"] and tab.count(css(".unsaved")) == 0
  })
}

test "a desk that didn't hear that the race was called off saves nothing and reveals nothing" {
  set_time_limit(4m)
  play(() => {
    race = river_at("09:49")
    tab = open_desk(race.tim, race.id, bridge)
    River { id, olga, .. } = race
    lose_signal(race, tab, at("09:50"))
    wait_for(race, at("09:55"))
    olga.send(Server.organizing.call_off(id))
    wait_for(race, at("11:00"))
    tab.click("Record bib 1, Ann")
    wait(2m)
    regain_signal(tab)

    expect tab.texts(css(".unsaved small")) == ["This race has been called off."]
    expect tab.is_visible("Called off") and tab.is_disabled("Record bib 2, Bo")
    expect saved_times(race, bridge) == ["", ""]
      and olga.send(Server.results.standings(id)).is_empty()
    expect refusal(olga, Server.results.runner(id, 1)) == "Predictions stay sealed until the start."
  })
}

type Minute = Int where 0 <= it <= 2
type Pause = Int where 1 <= it <= 150  // in seconds

test "in any outage, a desk is shut until the start that it last heard of, and open from then" (
  outage: Outage,
  postponed_by: Minute,
  lost_after: Pause,
  looks: [Pause; 3],
) {
  set_time_limit(4m)
  play(() => {
    race = river_at("09:58")
    tab = open_desk(race.tim, race.id, bridge)
    expect move_start(race.olga, race.id, "10:0{postponed_by}") is none
    wait_for(race, at("09:59") + 1s * lost_after)
    outage.begin(tab)

    // These are seconds since the start.
    var elapsed = lost_after - 60 - 60 * postponed_by
    for next in (looks.map(pause => elapsed + pause) + [-1, 0]).sorted() {
      if next < elapsed { continue }
      wait(1s * (next - elapsed))
      elapsed = next
      if elapsed < 0 {
        expect is_shut(tab)
      } else {
        expect is_open(tab)
        expect tab.texts(css(".clock > *")) == ["Race clock", clock_text(elapsed)]
      }
    }
  })
}

test "a desk that was never told the server's time opens too, and asks for typed times" {
  play(() => {
    race = river_at("09:59")
    tab = open_desk(race.tim, race.id, bridge)
    tab.set_network(:lost_request(test_server.every_time), only: "/_calls/races/current_time")
    tab.reload()
    lose_signal(race, tab, at("09:59") + 30s)
    expect is_shut(tab)

    wait_for(race, at("10:01"))
    type_time(tab, "1", "")
    expect tab.has_text(css(".form-error"), "The race clock isn't known yet. Type the time.")
    type_time(tab, "1", "0:55")
    expect states(tab) == ["0:55 unsaved", "Not yet"]
  })
}

test "a tap that's made without signal counts from a late gun, and a typed time is as typed" {
  set_time_limit(4m)
  play(() => {
    lost_at = each("09:50", "10:01")
    race = river_at(lost_at)
    tab = open_desk(race.tim, race.id, bridge)
    lose_signal(race, tab, at(lost_at) + 5s)
    wait_for(race, at("10:05"))
    race.olga.send(Server.race_day.set_gun(race.id, at("10:04")))
    wait_for(race, at("11:04"))
    tab.click("Record bib 1, Ann")
    type_time(tab, "2", "59:10")

    wait_for(race, at("11:10"))
    tab.set_network(:lost_request(test_server.every_time))
    tab.reload()
    unsaved = states(tab)
    regain_signal(tab)
    expect saved_times(race, bridge) == ["1:00:00", "59:10"]
    expect unsaved == ["1:00:00 unsaved", "59:10 unsaved"]
  })
}

test "a bib that's entered without signal counts from an early start" {
  set_time_limit(4m)
  play(() => {
    race = river_at("09:49")
    tab = open_desk(race.tim, race.id, bridge)
    lose_signal(race, tab, at("09:50"))
    wait_for(race, at("09:55") - 500ms)
    race.olga.send(Server.race_day.start_now(race.id))
    wait_for(race, at("11:00"))
    type_time(tab, "1", "")
    wait(1m)
    regain_signal(tab)
    expect saved_times(race, bridge) == ["1:05:00", ""]
  })
}

test "after the start is moved, a tap from before the gun stays on the screen with the reason" {
  set_time_limit(4m)
  play(() => {
    race = river_at("09:49")
    tab = open_desk(race.tim, race.id, bridge)
    lose_signal(race, tab, at("09:50"))
    wait_for(race, at("09:55"))
    expect move_start(race.olga, race.id, "10:30") is none
    wait_for(race, at("10:10"))
    tab.click("Record bib 2, Bo")
    wait_for(race, at("11:30"))
    tab.click("Record bib 1, Ann")
    wait_for(race, at("11:40"))
    regain_signal(tab)
    expect saved_times(race, bridge) == ["1:00:00", ""]

    refused: List<Text> = [
      "−20:00 at Bridge",
      "A runner can't pass until at least a second after the gun.",
    ]
    expect tab.texts(css(".unsaved li :is(b, small)")) == refused
    tab.reload()
    expect tab.texts(css(".unsaved li :is(b, small)")) == refused
    tab.click("Discard −20:00 for bib 2")
    expect tab.count(css(".unsaved")) == 0 and states(tab) == ["1:00:00", "Due 1:00:00"]
  })
}

type Gun = on_time | early(Pause) | late(Pause) | moved(Minute)
type Press = tap | bib_alone | typed(Pause)

// Has Olga fire the gun like this, or announce it, and returns the second in which it goes.
fn arrange(race: River, gun: Gun) -> Moment {
  match gun {
    :on_time => at("10:00")
    :early(by) => {
      wait_for(race, at("10:00") - 1s * by - 500ms)
      race.olga.send(Server.race_day.start_now(race.id))
      at("10:00") - 1s * by
    }
    :late(by) => at("10:00") + 1s * by
    :moved(choice) => {
      start = ["09:59", "10:01", "10:02"][choice]
      expect move_start(race.olga, race.id, start) is none
      at(start)
    }
  }
}

test "whatever a desk has missed, a press counts from the real gun, and a typed time is as typed" (
  gun: Gun,
  press: Press,
  pressed_after: Pause,
  is_reloaded: Bool,
  is_repeated: Bool,
) {
  set_time_limit(4m)
  play(() => {
    race = river_at("09:57")
    tab = open_desk(race.tim, race.id, bridge)
    lose_signal(race, tab, at("09:57") + 5s)
    gun_at = arrange(race, gun)
    pressed_at = at("10:00") + 1s * pressed_after
    wait_for(race, pressed_at)
    match press {
      :tap => tab.click("Record bib 1, Ann")
      :bib_alone => type_time(tab, "1", "")
      :typed(seconds) => type_time(tab, "1", clock_text(seconds))
    }

    wait_for(race, at("10:04"))
    if gun is :late(_) { race.olga.send(Server.race_day.set_gun(race.id, gun_at)) }

    tab.set_network(if is_repeated { :repeat(1s) } else { :ok })
    if is_reloaded { tab.reload() }
    wait(10s)

    seconds = if press is :typed(typed) { typed } else { (pressed_at - gun_at).seconds() }
    if seconds >= 1 {
      expect saved_times(race, bridge) == [clock_text(seconds), ""]
        and logged(tab) == [clock_text(seconds)]
      expect tab.count(css(".unsaved")) == 0
    } else {
      expect saved_times(race, bridge) == ["", ""]
        and tab.has_text(css(".unsaved"), "after the gun")
    }
  })
}

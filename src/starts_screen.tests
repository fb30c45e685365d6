// Setting real starts through the page.
import test_tabs { BrowserTab, css }
import server/scenarios { becomes_true, wait }
import ./desk_helpers { open_desk, states }
import ./helpers {
  InWaves, River, bridge, in_waves, main_wave, making_final, river_at, run_in_waves, scores,
  starting, wait_until,
}
import ./main { play }
import ./race_day
import ./results

with scenarios, test_tabs

fn shown(tab: BrowserTab, group: Str) -> List<Text> {
  tab.texts(css("[aria-label='{group}'] .summary :is(b, small, strong)"))
}

fn set_start(tab: BrowserTab, name: Str, time: Str) {
  tab.type("Start of {name}", time)
  tab.click("Set the start of {name}")
}

fn find_runner(tab: BrowserTab, name: Str) {
  tab.type("Runner to start separately", name)
  tab.press("enter")
}

test "a timekeeper types a wave's real start, puts it back, and can read both changes" {
  play(() => {
    InWaves { id, olga, tim, ann, .. } = run_in_waves()
    tab = tim.open_tab("/races/{id}")
    tab.click("Starts")
    expect shown(tab, "Waves") == ["Early", "As planned", "0:00", "Main", "As planned", "1:00:00"]
    set_start(tab, "Main", "2:00:30")
    expect tab.has_text(css(".form-error"), "Bo (bib 2) passed Bridge at 2:00:30")
    set_start(tab, "Main", "1:00:20")
    expect shown(tab, "Waves")[3..] == ["Main", "Real start, planned for 1:00:00", "1:00:20"]
    expect scores(ann, id)[0] == "1 Bo 0:40"

    tab.type("Runner to start separately", "Cy")
    olga.send(making_final(olga, id))
    expect becomes_true(5s, () => tab.count(css(".start button")) == 0)
    expect not tab.is_visible("Runner to start separately")
    olga.send(Server.race_day.reopen(id))
    wait(5s)
    expect tab.value("Runner to start separately") == "Cy"
    tab.click("Back to the plan for Main")
    expect tab.texts(css("[aria-label='Changes to starts'] b"))
      == ["Main: 1:00:20 to 1:00:00 (planned)", "Main: 1:00:00 (planned) to 1:00:20"]
    expect tab.has_text(
      css("[aria-label='Changes to starts'] li:last-child"),
      "Tim, Mar 1, 2027, 3:30",
    )

    runner = ann.open_tab("/races/{id}")
    expect not runner.is_visible("Starts")
    runner.visit("/races/{id}/starts")
    expect runner.is_visible("Only this race's timekeepers can do that.")
  })
}

test "a runner who left with the wrong wave gets a separate start, and their refused tap is saved" {
  play(() => {
    InWaves { id, olga, tim, bo, .. } = in_waves()
    wait_until("10:58")
    at_bridge = open_desk(tim, id, bridge)
    at_bridge.click("Record bib 2, Bo")
    expect at_bridge.has_text(css(".unsaved small"), "Bib 2 starts at 1:00:00 on the race clock")

    tab = olga.open_tab("/races/{id}/starts")
    find_runner(tab, "Bo")
    expect shown(tab, "Separate starts") == ["Bo (bib 2)", "With Main", "1:00:00"]
    set_start(tab, "Bo (bib 2)", "0:00")
    expect shown(tab, "Separate starts") == ["Bo (bib 2)", "Separate from Main", "0:00"]
    at_bridge.click("Send again")
    expect states(at_bridge)[1] == "58:00" and at_bridge.count(css(".unsaved")) == 0
    expect bo.send(Server.results.runner(id, 2)).standing.stretches[0].actual == 3480

    tab.click("Take it away for Bo (bib 2)")
    expect tab.is_visible(
      "Bo (bib 2) passed Bridge at 58:00, so they can't have started at 1:00:00."
    )
    expect tab.texts(css("[aria-label='Changes to starts'] b"))
      == ["Bo (bib 2): 1:00:00 (their wave's) to 0:00"]
  })
}

test "Now is when it was pressed, and is saved once, whatever the network does" {
  play(() => {
    InWaves { id, tim, .. } = in_waves()
    wait_until("11:00")
    tab = tim.open_tab("/races/{id}/starts")
    wait(20s)
    tab.set_network(each(:ok, :lost_request(3), :lost_reply(1), :late_request(9s), :repeat(5s)))
    tab.click("Now for Main")
    wait(45s)
    expect tab.texts(css("[aria-label='Changes to starts'] b"))
      == ["Main: 1:00:00 (planned) to 1:00:20"]
  })
}

test "without a signal, the page says that a start wasn't saved, and what to type later" {
  play(() => {
    InWaves { id, tim, .. } = in_waves()
    wait_until("11:00")
    tab = tim.open_tab("/races/{id}/starts")
    wait(20s)
    tab.set_network(:offline)
    tab.click("Now for Main")
    set_start(tab, "Early", "0:05")
    wait(45s)
    expect tab.is_visible(
      "The start of Main wasn't saved, since that needs a signal. You pressed Now at 1:00:20, so type that when you have one."
    )
    expect tab.is_visible(
      "The start of Early wasn't saved, since that needs a signal. Try again when you have one."
    )

    tab.set_network(:ok)
    wait(1m)
    expect tab.is_visible("No start has been changed.") and tab.value("Start of Early") == "0:05"
  })
}

test "a timekeeper is told of a start that has changed since they were shown it" {
  play(() => {
    InWaves { id, olga, tim, .. } = in_waves()
    wait_until("10:30")
    tab = tim.open_tab("/races/{id}/starts")
    tab.type("Start of Main", "30:00")
    olga.send(starting(id, :wave(main_wave.id), "1:00:00", "31:00"))
    wait(each(0s, 5s))
    tab.click("Set the start of Main")
    expect tab.has_text(css(".form-error"), "changed")
    expect shown(tab, "Waves")[5] == "31:00"
  })
}

test "every member sees a separate start marked, and a runner's banner follows their start" {
  play(() => {
    InWaves { id, olga, ann, cy, .. } = run_in_waves()
    (page, own) = (ann.open_tab("/races/{id}/runners/3"), cy.open_tab("/races/{id}"))
    olga.send(starting(id, :runner(3), "1:00:00", "1:01:10"))
    olga.send(starting(id, :wave(main_wave.id), "1:00:00", "1:02:00"))
    wait(5s)
    expect page.texts(css(".start-facts span"))
      == ["Main", "Separate start", "Timed from 1:01:10 on the race clock (11:01 AM)"]
    expect own.texts(css(".own-start")) == ["You started at 11:01 AM, with a separate start"]

    olga.send(starting(id, :runner(3), "*1:01:10", ""))
    wait(5s)
    expect page.texts(css(".start-facts span"))
      == ["Main", "Timed from 1:02:00 on the race clock (11:02 AM)"]
    expect own.texts(css(".own-start")) == ["You're in Main, and started at 11:02 AM"]
  })
}

test "once the only wave's start is set, its runners are told, and Manage doesn't offer the gun" {
  play(() => {
    River { id, olga, ann, .. } = river_at("10:05")
    olga.send(starting(id, :wave(0), "0:00", "3:00"))
    expect ann.open_tab("/races/{id}").texts(css(".own-start")) == ["You started at 10:03 AM"]
    tab = olga.open_tab("/races/{id}/manage")
    expect not tab.is_visible("Set the race clock")
      and tab.screen().contains("The race clock can't be set while a real start is.")
  })
}

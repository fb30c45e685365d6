// Timing each runner from their own start.
import test_tabs { css }
import server/scenarios
import ./desk { states, type_time }
import ./helpers {
  InWaves, at, correcting, in_waves, pressing, recording, refusal, run_in_waves, scores, wait_until,
}
import ./main { play }
import ./race_day
import ./results

with scenarios, test_tabs

test "runners who run alike in different waves get the same score, and are ranked together" {
  play(() => {
    InWaves { id, ann, .. } = run_in_waves()
    expect scores(ann, id) == ["1 Ann 1:00", "1 Bo 1:00", "3 Cy 1:10"]
    all = ann.send(Server.results.standings(id))
    expect all.map(it => it.finish) == [15_300, 15_300, 15_370]
    expect all[0].stretches == all[1].stretches and all[2].stretches[0].actual == 7270
  })
}

test "a time that isn't after the runner's start is refused, saying when that is" {
  play(() => {
    InWaves { id, tim, .. } = in_waves()
    wait_until("11:20")
    too_early = "Bib 3 starts at 1:00:00 on the race clock, so their time at Bridge has to be later than that."
    expect refusal(tim, recording(id, 0, 3, "1:00:00")) == too_early
    expect refusal(tim, pressing(id, 0, 3, at("11:00") + 999ms)) == too_early
    expect refusal(tim, pressing(id, 0, 3, at("09:59"))) == too_early
    expect refusal(tim, recording(id, 0, 3, "1:00:01")) is none
    expect refusal(tim, correcting(id, 0, 3, "1:00:01", "1:00:00")) == too_early
  })
}

test "a desk keeps to the race clock, and its pace warning counts from each runner's start" {
  play(() => {
    InWaves { id, tim, .. } = in_waves()
    wait_until("11:20")
    tab = tim.open_tab("/races/{id}/timing/1")
    type_time(tab, "3", "1:00:00")
    expect tab.has_text(css(".unsaved small"), "Bib 3 starts at 1:00:00")
    type_time(tab, "3", "1:15:00")
    type_time(tab, "1", "1:15:00")
    expect states(tab) == ["1:15:00", "Not yet", "1:15:00, too fast?"]
  })
}

test "after a late gun, a later wave's first section counts from its moved start" {
  play(() => {
    InWaves { id, olga, tim, bo, .. } = in_waves()
    wait_until("10:05")
    olga.send(Server.race_day.set_gun(id, at("10:02")))
    wait_until("12:02")
    expect bo.open_tab("/races/{id}").has_text(css(".own-start"), "starting at 11:02")
    tab = tim.open_tab("/races/{id}/timing/1")
    tab.click("Record bib 2, Bo")
    expect states(tab)[1] == "2:00:00"
    expect bo.send(Server.results.runner(id, 2)).standing.stretches[0].actual == 3600
  })
}

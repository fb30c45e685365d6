// Timing each runner from their own start.
import test_tabs { BrowserTab, css }
import server/scenarios { wait }
import ./desk_helpers { open_desk, states, type_time }
import ./helpers {
  InWaves, River, at, bridge, correcting, in_waves, pressing, recording, refusal, river_at,
  run_in_waves, scores, starting, wait_until,
}
import ./main { play }
import ./race_day
import ./results { column, splits }

with scenarios, test_tabs

test "runners who run alike in different waves get the same score, and are ranked together" {
  play(() => {
    InWaves { id, ann, .. } = run_in_waves()
    expect scores(ann, id) == ["1 Ann 1:00", "1 Bo 1:00", "3 Cy 1:10"]
    all = ann.send(Server.results.standings(id))
    expect all.map(it => it.finish) == [15_300, 15_300, 15_370]
    expect all[0].stretches == all[1].stretches and all[2].stretches[0].actual == 7270
  })
}

test "a time that isn't after the runner's start is refused, saying when that is" {
  play(() => {
    InWaves { id, tim, .. } = in_waves()
    wait_until("11:20")
    too_early = "Bib 3 starts at 1:00:00 on the race clock, so their time at Bridge has to be later than that."
    expect refusal(tim, recording(id, bridge, 3, "1:00:00")) == too_early
    expect refusal(tim, pressing(id, bridge, 3, at("11:00") + 999ms)) == too_early
    expect refusal(tim, pressing(id, bridge, 3, at("09:59"))) == too_early
    expect refusal(tim, recording(id, bridge, 3, "1:00:01")) is none
    expect refusal(tim, correcting(id, bridge, 3, "1:00:01", "1:00:00")) == too_early
  })
}

test "a desk keeps to the race clock, and its pace warning counts from each runner's start" {
  play(() => {
    InWaves { id, tim, .. } = in_waves()
    wait_until("11:20")
    tab = open_desk(tim, id, bridge)
    type_time(tab, "3", "1:00:00")
    expect tab.has_text(css(".unsaved small"), "Bib 3 starts at 1:00:00")
    type_time(tab, "3", "1:15:00")
    type_time(tab, "1", "1:15:00")
    expect states(tab) == ["1:15:00", "Due 2:00:00", "1:15:00, too fast?"]
  })
}

test "after a late gun, a later wave's first section counts from its moved start" {
  play(() => {
    InWaves { id, olga, tim, bo, .. } = in_waves()
    wait_until("10:05")
    olga.send(Server.race_day.set_gun(id, at("10:02")))
    wait_until("12:02")
    expect bo.open_tab("/races/{id}").has_text(css(".own-start"), "started at 11:02")
    tab = open_desk(tim, id, bridge)
    tab.click("Record bib 2, Bo")
    expect states(tab)[1] == "2:00:00"
    expect bo.send(Server.results.runner(id, 2)).standing.stretches[0].actual == 3600
  })
}

test "a later wave's predictions are shown from the start, and the standings say when it's due" {
  play(() => {
    InWaves { id, ann, .. } = in_waves()
    wait_until("10:30")
    tab = ann.open_tab("/races/{id}")
    expect column(tab, 6) == ["Not seen yet", "Starts at 11:00 AM", "Starts at 11:00 AM"]
    tab.click("Bo")
    expect splits(tab, 4)[..2] == ["Park → Finish", "1:15:00"]
    tab.close()

    wait_until("10:59")
    board = ann.open_tab("/races/{id}")
    wait(58s)
    expect column(board, 6)[1] == "Starts at 11:00 AM"
    wait(3s)
    expect column(board, 6)[1] == "Not seen yet"
  })
}

fn banner(tab: BrowserTab) -> List<Text> { tab.texts(css(".own-start")) }

test "a runner's banner says that they started once their start has come, even with no signal" {
  play(() => {
    InWaves { id, ann, bo, .. } = in_waves()
    wait_until("10:30")
    (anns, bos) = (ann.open_tab("/races/{id}"), bo.open_tab("/races/{id}"))
    expect banner(anns) == ["You're in Early, and started at 10:00 AM"]
    expect banner(bos) == ["You're in Main, starting at 11:00 AM"]
    for tab in [anns, bos] { tab.close() }

    wait_until("10:59")
    tab = bo.open_tab("/races/{id}")
    tab.set_network(each(:ok, :offline))
    wait(58s)
    expect banner(tab) == ["You're in Main, starting at 11:00 AM"]
    wait(3s)
    expect banner(tab) == ["You're in Main, and started at 11:00 AM"]
    tab.set_network(:ok)
    tab.close()

    wait_until("11:30")
    expect banner(bo.open_tab("/races/{id}")) == ["You're in Main, and started at 11:00 AM"]
  })
}

test "so does the banner of a runner with a separate start, or whose only wave left late" {
  play(() => {
    River { id, tim, ann, bo, .. } = river_at("10:05")
    (anns, bos) = (ann.open_tab("/races/{id}"), bo.open_tab("/races/{id}"))
    expect banner(anns).is_empty()
    tim.send(starting(id, :runner(2), "0:00", "6:00"))
    tim.send(starting(id, :wave(0), "0:00", "5:30"))
    wait(5s)
    expect banner(anns) == ["Your start is at 10:05 AM"]
    expect banner(bos) == ["You have a separate start, at 10:06 AM"]
    wait(30s)
    expect banner(anns) == ["You started at 10:05 AM"]
    expect banner(bos) == ["You have a separate start, at 10:06 AM"]
    wait(30s)
    expect banner(bos) == ["You started at 10:06 AM, with a separate start"]
  })
}

fn chart(tab: BrowserTab) -> List<Text> {
  tab.texts(css(".chart text"))
    + ["y", "height"].filter_map(it => tab.attribute(css(".chart .slow rect"), it))
}

test "a runner's page gives their wave and start, and counts from it but for the race clock" {
  play(() => {
    InWaves { id, ann, .. } = run_in_waves()
    tab = ann.open_tab("/races/{id}/runners/1")
    (anns_chart, anns_figures) = (chart(tab), tab.texts(css(".stats dd")))
    expect tab.texts(css(".start-facts span"))
      == ["Early", "Timed from 0:00 on the race clock (10:00 AM)"]

    tab.visit("/races/{id}/runners/2")
    expect tab.texts(css(".start-facts span"))
      == ["Main", "Timed from 1:00:00 on the race clock (11:00 AM)"]
    expect chart(tab) == anns_chart and tab.texts(css(".error-label"))[..2] == ["+0:30", "−0:30"]
    expect tab.texts(css(".stats dd")) == anns_figures
    expect splits(tab, 1)
      == ["Start → Bridge", "1:00:00", "1:00:30", "+0:30", "6:03 /km", "2:00:30"]
    expect splits(tab, 5)[..5] == ["Total", "4:15:00", "4:15:00", "1:00", "6:03 /km"]

    tab.visit("/races/{id}/runners/3")
    expect splits(tab, 1) == ["Start → Mill", "2:00:00", "2:01:10", "+1:10", "6:04 /km", "3:01:10"]
  })
}

test "the podium and the spreadsheet count from each runner's start" {
  play(() => {
    InWaves { id, ann, .. } = run_in_waves()
    tab = ann.open_tab("/races/{id}")
    expect tab.texts(css(".podium a ~ small"))
      == ["Ran 4:15:00", "Ran 4:15:00", "Ran 4:16:10", "Missed at 1 checkpoint"]
    tab.click("Download")
    expect tab.downloads()[0].text().lines().map(line => Text(line.trim()))[1..] == [
      "1,1,Ann,,Early,0:00:00,0:01:00,4:15:00,1:00:30,2:00:00,3:00:00,4:15:00",
      "1,2,Bo,,Main,1:00:00,0:01:00,4:15:00,1:00:30,2:00:00,3:00:00,4:15:00",
      "3,3,Cy,,Main,1:00:00,0:01:10,4:15:00,,2:01:10,3:01:10,4:16:10",
    ]
  })
}

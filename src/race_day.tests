import test_tabs { css }
import server/scenarios { wait }
import ./helpers {
  River, RunRace, at, correcting, details, enter, finish, making_final, new_race, organizer,
  recording, refusal, river_at, run_race, sealing, steady,
}
import ./main { play }
import ./organizing { Details }

with scenarios

test "the clock counts down to the start, and then up from it" with test_tabs {
  play(() => {
    olga = organizer()
    id = new_race(olga)
    wait(59m)
    tab = olga.open_tab("/races/{id}")
    wait(1s)
    expect tab.has_text(css(".clock"), "Starts in")
      and tab.texts(css(".clock b"))[0].starts_with("0:5")
    wait(2m + 20s)
    expect tab.has_text(css(".clock"), "Race clock")
      and tab.texts(css(".clock b"))[0].starts_with("1:2")
  })
}

test "starting early locks the predictions at once" with test_tabs {
  play(() => {
    olga = organizer()
    id = new_race(olga)
    ann = enter("Ann", id, steady)
    expect refusal(ann, Server.race_day.start_now(id))
      == "You can't manage a race that you're running in."

    tab = olga.open_tab("/races/{id}/manage")
    tab.click("Start now")
    tab.click("Start the race")
    expect tab.is_visible("Under way")
    expect refusal(ann, sealing(ann, id, steady))
      == "It's too late for that, since the race has started."
  })
}

test "a late gun sets the clock back, and doesn't unlock the predictions" with test_tabs {
  play(() => {
    olga = organizer()
    id = new_race(olga)
    ann = enter("Ann", id, steady)
    expect refusal(olga, Server.race_day.set_gun(id, at("10:00"))) == "The race hasn't started yet."
    wait(70m)
    tab = olga.open_tab("/races/{id}/manage")
    tab.type("The starter's watch now reads", "15:00")
    tab.click("Set the race clock")
    expect tab.has_text(css(".form-error"), "That would put the gun before the start")

    tab.type("The starter's watch now reads", "2:00")
    tab.click("Set the race clock")
    wait(5700ms)
    expect tab.texts(css(".clock b")) == ["2:05"]
    expect refusal(ann, sealing(ann, id, steady)) is not none
    expect ann.send(Server.race_day.set_gun(id, at("10:01"))) fails e and e.kind is :forbidden
  })
}

test "final results can't be changed until they're reopened" with test_tabs {
  play(() => {
    RunRace { id, olga, ann } = run_race()
    tab = olga.open_tab("/races/{id}/manage")
    expect tab.texts(css(".outcome")) == ["Di (bib 4) is first. 2 runners have no finish time."]
    expect not tab.is_visible("Set the race clock")
    tab.click("Make the results final")
    tab.click("Make them final")

    frozen = "The results are final. The organizer would have to reopen them."
    expect refusal(olga, recording(id, finish, 6, "4:15:05")) == frozen
    expect refusal(olga, correcting(id, finish, 4, "6:20:15", "")) == frozen
    expect refusal(olga, Server.race_day.disqualify(id, 4, "Wore a watch")) == frozen
    expect ann.send(Server.race_day.reopen(id)) fails e and e.kind is :forbidden
    runner = ann.open_tab("/races/{id}")
    expect runner.texts(css("tbody td:nth-child(6)"))[4..] == ["Did not finish", "Did not finish"]
    runner.click("Races")
    expect runner.texts(css("[aria-label=Results] h3")) == ["River Marathon"]

    tab.click("Reopen the results")
    expect refusal(olga, recording(id, finish, 6, "4:15:45")) is none
    expect olga.send(Server.race_day.outcome(id)).winners == ["Di (bib 4)", "Flo (bib 6)"]
    expect refusal(ann, sealing(ann, id, steady)) is not none
  })
}

test "nobody is named first without a place, and the disqualified aren't waited for"
    with test_tabs {
  play(() => {
    River { id, olga, .. } = river_at("11:30")
    olga.send(Server.race_day.disqualify(id, 2, "Wore a watch"))
    expect olga.open_tab("/races/{id}/manage").texts(css(".outcome"))
      == ["Nobody has a place. 1 runner has no finish time."]
  })
}

test "results aren't made final if a late time has changed the winner" {
  play(() => {
    RunRace { id, olga, ann } = run_race()
    as_she_saw = making_final(olga, id)
    expect ann.send(as_she_saw) fails e and e.kind is :forbidden
    _ = olga.send(correcting(id, finish, 4, "6:20:15", "6:30:15"))
    expect olga.send(as_she_saw) fails e and e.code == "changed_elsewhere"
  })
}

test "a runner who wore a watch loses their place, until they're reinstated" with test_tabs {
  play(() => {
    RunRace { id, olga, ann } = run_race()
    expect not ann.open_tab("/races/{id}/runners/4").is_visible("Disqualify…")
    expect ann.send(Server.race_day.disqualify(id, 4, "Beat me")) fails e and e.kind is :forbidden

    tab = olga.open_tab("/races/{id}/runners/4")
    tab.click("Disqualify…")
    tab.type("Reason", "Wore a watch")
    tab.click("Disqualify")
    expect tab.is_visible("Disqualified: Wore a watch") and tab.is_visible("Not ranked")
    expect ann.send(Server.race_day.reinstate(id, 4)) fails e and e.kind is :forbidden
    board = ann.open_tab("/races/{id}")
    expect board.texts(css(".runner")) == ["Bo", "Cy", "Ann", "Flo", "Ed", "Di"]
    expect board.texts(css("tbody td:nth-child(1)")) == ["1st", "1st", "3rd", "–", "–", "–"]

    tab.click("Reinstate")
    expect tab.texts(css(".stats dd"))[0] == "1st"
  })
}

test "a reason for disqualifying has up to 200 characters, and Cancel forgets it" with test_tabs {
  play(() => {
    River { id, olga, .. } = river_at("11:00")
    tab = olga.open_tab("/races/{id}/runners/1")
    tab.click("Disqualify…")
    tab.type("Reason", "x".repeat(201))
    tab.click("Disqualify")
    expect tab.texts(css(".field-error")) == ["Give a reason of up to 200 characters."]
    tab.click("Cancel")
    expect olga.send(Server.results.runner(id, 1)).standing.disqualified_for is none

    tab.click("Disqualify…")
    expect tab.value("Reason") == ""
    tab.type("Reason", "x".repeat(200))
    tab.click("Disqualify")
    expect tab.is_visible("Disqualified: {"x".repeat(200)}") and not tab.is_visible("Reason")
  })
}

test "a start that's far off is counted down in days" with test_tabs {
  play(() => {
    olga = organizer()
    id = olga.send(Server.organizing.create(Details {
      ..details(),
      starts_at: at("10:00") + 9 * 24h,
    }))

    expect olga.open_tab("/races/{id}").texts(css(".clock b")) == ["9 days"]
  })
}

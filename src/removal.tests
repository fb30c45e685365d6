// Removing someone else's entry.
import calls { Edit }
import test_tabs { BrowserTab, css }
import server/scenarios { TestClient, becomes_true, kill, start }
import ./account { signed_in }
import ./entering
import ./helpers {
  River, at, at_once, details, enter, organizer, refusal, removing, river, sealing, steady,
  times_of, wait_until,
}
import ./main { play }
import ./organizing { Details }
import ./race_day
import ./results

with scenarios

const steady_times: List<Text> = ["1:00:00", "1:00:00", "1:00:00", "1:15:00"]
const too_late = "It's too late for that, since the race has started."
const changed = "That entry has changed or gone, so nobody was removed. Check the start list."

fn start_list(client: TestClient, race_id: Str) -> List<Text> {
  client.send(Server.entering.start_list(race_id)).map(it => "{it.bib} {it.name}")
}

test "a removed runner's prediction goes, the other bibs stay, and they can enter again" {
  play(() => {
    River { id, olga, ann, bo, .. } = river()
    stale_form = sealing(ann, id, ["55:00"])
    olga.send(removing(olga, id, 1, "Entered twice"))
    expect start_list(bo, id) == ["2 Bo"]
    expect times_of(ann, id).is_empty() and times_of(bo, id) == steady_times

    expect ann.send(stale_form) fails e and e.code == "changed_elsewhere"
    _ = ann.send(sealing(ann, id, steady))
    expect start_list(bo, id) == ["2 Bo", "3 Ann"]
  })
}

test "once everyone is removed the course can change, and no prediction is ever shown" {
  play(() => {
    River { id, olga, ann, bo, .. } = river()
    saved = olga.send(Server.organizing.details_of(id))
    var moved = copy saved
    moved.checkpoints[0].km = 5
    moving = Server.organizing.update(id, Edit.of(saved, moved))
    olga.send(removing(olga, id, 1, "Entered twice"))
    expect refusal(olga, moving) is not none
    olga.send(removing(olga, id, 2, "A stranger"))
    expect olga.send(moving).checkpoints[0].km == 5

    wait_until("10:01")
    for reader in [olga, ann, bo, signed_in("admin")] {
      expect reader.send(Server.results.standings(id)).is_empty()
        and times_of(reader, id).is_empty()
      for bib in [1, 2] {
        expect reader.send(Server.results.runner(id, bib)) fails e and e.kind is :not_found
      }
    }
  })
}

test "a removal spares whoever has since been given the bib, even if they have the same name" {
  play(() => {
    River { id, olga, bo, .. } = river()
    call = removing(olga, id, 2, "Entered twice")
    bo.send(Server.entering.withdraw(id))
    expect refusal(olga, call) == changed

    cy = enter("Cy", id, steady)
    _ = cy.send(Server.account.rename(Edit.of("Cy", "Bo")))
    expect refusal(olga, call) == changed
    expect start_list(cy, id) == ["1 Ann", "2 Bo"] and times_of(cy, id) == steady_times
  })
}

test "only someone who may manage the race removes an entry, and not from its start" {
  play(() => {
    River { id, olga, tim, bo, .. } = river()
    (rex, ada, admin) =
      (organizer("Rex"), enter("Ada", id, steady, role: :admin), signed_in("admin"))
    call = removing(olga, id, 1, "Entered twice")
    for other in [tim, bo, rex, ada] {
      expect other.send(call) fails e and e.kind is :forbidden
      expect other.send(Server.entering.start_list(id)).all(it => it.runner_id is none)
    }

    admin.send(removing(admin, id, 2, "A stranger"))
    wait_until("10:00")
    expect refusal(olga, call) == too_late
    expect olga.send(Server.results.standings(id)).map(it => it.name) == ["Ann", "Ada"]
    expect olga.send(Server.results.runner(id, 1)).predicted == [3600, 3600, 3600, 4500]
  })
}

test "nobody is removed from a race that's called off" {
  play(() => {
    River { id, olga, .. } = river()
    olga.send(Server.organizing.call_off(id))
    expect refusal(olga, removing(olga, id, 1, "Entered twice")) == "This race has been called off."
  })
}

test "a runner whose removal crosses an early start is in the standings just if it was refused" {
  set_time_limit(2m)
  play(() => {
    River { id, olga, .. } = river()
    calls = [
      olga.new_call(Server.race_day.start_now(id)),
      signed_in("admin").new_call(removing(olga, id, 1, "Entered twice")),
    ]

    simulate(only: [], () => {
      (has_started, is_removed) = at_once(calls)
      expect has_started
      expect olga.send(Server.results.standings(id)).any(it => it.name == "Ann") != is_removed
    })
  })
}

// ## Through the page

fn notices(tab: BrowserTab) -> List<Text> { tab.texts(css(".removal")) }

const entered_twice = "You were removed from this race: Entered twice"

test "a removed runner is told why and gets a blank form, until they enter again" with test_tabs {
  is_typing = each(false, true)
  play(() => {
    River { id, olga, ann, .. } = river()
    tab = ann.open_tab("/races/{id}/prediction")
    if is_typing { tab.type("Time to Mill", "55:00") }
    olga.send(removing(olga, id, 1, "Entered twice"))
    expect becomes_true(5s, () => notices(tab) == [entered_twice])
    expect ["Bridge", "Mill", "Park", "Finish"].all(name => tab.value("Time to {name}") == "")

    // A page drops keys until the next click, if a field goes while it's being typed in.
    tab.click("Start from a finish time")
    tab.type("Start from a finish time", "4:00:00")
    tab.click("Spread it evenly")
    tab.click("Seal and enter")
    expect tab.is_visible("You're in, with bib 3") and notices(tab).is_empty()
    expect tab.is_visible("Your prediction is sealed.")

    tab.click("Withdraw from the race")
    tab.click("Withdraw")
    expect tab.is_visible("Predict and enter") and notices(tab).is_empty()
  })
}

test "the reason is shown to that runner alone, in that race, even after the start" with test_tabs {
  play(() => {
    River { id, olga, ann, bo, .. } = river()
    olga.send(removing(olga, id, 1, "Entered twice"))
    kill()
    start([])

    for time in ["09:30", "10:01"] {
      wait_until(time)
      for path in ["/races/{id}", "/races/{id}/prediction"] {
        (anns, bos) = (ann.open_tab(path), bo.open_tab(path))
        expect notices(anns) == [entered_twice] and not bos.screen().contains("Entered twice")
        for tab in [anns, bos] { tab.close() }
      }
    }

    other_id = olga.send(Server.organizing.create(Details { ..details(), starts_at: at("12:00") }))
    expect notices(ann.open_tab("/races/{other_id}")).is_empty()
  })
}

test "an organizer removes an entry from the start list, once they give a reason" with test_tabs {
  play(() => {
    River { id, olga, ann, .. } = river()
    tab = olga.open_tab("/races/{id}")
    tab.click("Remove Bo (bib 2)")
    tab.click("Cancel")
    tab.click("Remove Ann (bib 1)")
    tab.type("Reason", " ")
    tab.click("Remove")
    expect tab.is_visible("Give a reason of up to 200 characters.") and tab.is_visible("2 runners")

    tab.type("Reason", "Entered twice")
    tab.set_network(each(:ok, :lost_reply(1)))
    tab.click("Remove")
    expect becomes_true(10s, () => not tab.is_visible("Reason"))
    expect tab.texts(css("tbody td")) == ["2", "Bo", "Remove…"] and tab.is_visible("1 runner")
    expect notices(ann.open_tab("/races/{id}")) == [entered_twice]
  })
}

test "a reason that's typed for one runner and canceled isn't offered for the next" with test_tabs {
  play(() => {
    River { id, olga, .. } = river()
    tab = olga.open_tab("/races/{id}")
    tab.click("Remove Ann (bib 1)")
    tab.type("Reason", "Entered twice")
    tab.click("Cancel")
    tab.click("Remove Bo (bib 2)")
    expect tab.value("Reason") == "" and start_list(olga, id) == ["1 Ann", "2 Bo"]
  })
}

test "an organizer is told if the entry changes while they're giving their reason" with test_tabs {
  play(() => {
    River { id, olga, bo, .. } = river()
    tab = olga.open_tab("/races/{id}")
    tab.click("Remove Bo (bib 2)")
    tab.type("Reason", "Entered twice")
    bo.send(Server.entering.withdraw(id))
    cy = enter("Cy", id, steady)
    expect becomes_true(5s, () => tab.texts(css("tbody td:nth-child(2)")) == ["Ann", "Cy"])

    // A second press doesn't move on to Cy either.
    for _ in 0..2 {
      tab.click("Remove")
      expect tab.has_text(css(".form-error"), changed)
    }

    expect start_list(cy, id) == ["1 Ann", "2 Cy"] and times_of(cy, id) == steady_times
  })
}

test "the start list only offers Remove to a manager, while entries are open" with test_tabs {
  play(() => {
    River { id, olga, tim, bo, .. } = river()
    buttons = css("tbody button")
    for other in [tim, bo, organizer("Rex"), enter("Ada", id, steady, role: :admin)] {
      expect other.open_tab("/races/{id}").count(buttons) == 0
    }

    expect signed_in("admin").open_tab("/races/{id}").count(buttons) == 3
    olga.send(Server.organizing.call_off(id))
    expect olga.open_tab("/races/{id}").count(buttons) == 0
  })
}

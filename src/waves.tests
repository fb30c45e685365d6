// Planning a race's waves, and choosing one.
import test_tabs { BrowserTab, css }
import server/scenarios { TestClient, becomes_true, wait }
import ../share/waves { Wave }
import ./account { joined }
import ./helpers {
  InWaves, at, at_once, early_wave, enter, in_waves, main_wave, new_race, organizer, planning,
  refusal, removing, sealing, steady, timekeeper, times_of, wait_until,
}
import ./main { play }
import ./entering
import ./organizing { move_start }
import ./race_day
import ./races

with scenarios, test_tabs

const late_wave = Wave { id: 1 << 49, name: "Late", minutes: 90 }
const too_late = "It's too late for that, since the race has started."

fn planned(member: TestClient, race_id: Str) -> List<Text> {
  member.send(Server.races.overview(race_id)).waves.map(it => "{it.name} {it.minutes}")
}

test "an organizer renames the one wave that a race begins with, and adds and removes others" {
  play(() => {
    olga = organizer()
    id = new_race(olga)
    tab = olga.open_tab("/races/{id}/manage")
    expect planned(olga, id) == ["Wave 1 0"] and tab.is_disabled("Remove wave 1")
    tab.type("Name of wave 1", "Early")
    for (row, name, minutes) in [(2, "Late", "361"), (3, "Main", "60")] {
      tab.click("Add a wave")
      tab.type("Name of wave {row}", name)
      tab.type("Minutes to wave {row}", minutes)
    }

    tab.click("Save the waves")
    expect tab.texts(css(".field-error")) == ["Enter whole minutes, from 0 to 360."]
    tab.type("Minutes to wave 2", "60")
    tab.click("Save the waves")
    expect tab.has_text(css(".form-error"), "Two waves leave at the same time.")
    expect planned(olga, id) == ["Wave 1 0"]

    tab.type("Minutes to wave 2", "360")
    tab.click("Save the waves")
    expect planned(olga, id) == ["Early 0", "Main 60", "Late 360"]
    tab.click("Remove wave 3")
    tab.click("Save the waves")
    expect planned(olga, id) == ["Early 0", "Main 60"]
  })
}

test "a race has 1 to 10 waves, with different names, and one leaves at the gun" {
  play(() => {
    olga = organizer()
    id = new_race(olga)
    none_at_gun = "One wave has to leave at the gun, which is 0 minutes after it."
    expect refusal(olga, planning(olga, id, [])) == none_at_gun
    expect refusal(olga, planning(olga, id, [main_wave])) == none_at_gun
    for name in ["Early", " EARLY "] {
      expect refusal(olga, planning(olga, id, [early_wave, Wave { ..main_wave, name }]))
        == "Two waves have the same name. Rename or remove one."
    }

    expect refusal(olga, planning(olga, id, [early_wave, Wave { ..main_wave, id: 0 }]))
      == "Two waves have the same id. Reload the page and try again."

    eleven = List.filled_by(11, i => Wave { id: i, name: "Wave {i}", minutes: i })
    expect refusal(olga, planning(olga, id, eleven)) == "A race can have up to 10 waves."
    expect olga.send(planning(olga, id, eleven[..10])) == eleven[..10]
  })
}

test "a wave's name has up to 30 characters, however many bytes they take" {
  letter = each("m", "é")
  play(() => {
    InWaves { id, olga, .. } = in_waves()
    tab = olga.open_tab("/races/{id}/manage")
    tab.type("Name of wave 2", letter.repeat(31))
    tab.click("Save the waves")
    expect tab.texts(css(".field-error")) == ["Name it, in up to 30 characters."]
    expect tab.is_focused("Name of wave 2") and planned(olga, id) == ["Early 0", "Main 60"]

    tab.type("Name of wave 2", letter.repeat(30))
    tab.click("Save the waves")
    expect planned(olga, id) == ["Early 0", "{letter.repeat(30)} 60"]
  })
}

test "only a race's managers change its waves, as they last saw them, and only until the start" {
  play(() => {
    olga = organizer()
    id = new_race(olga)
    first = planning(olga, id, [early_wave, late_wave])
    for other in [joined("Ann"), timekeeper("Tim", olga, id), organizer("Omar")] {
      expect other.send(first) fails e and e.kind is :forbidden
    }

    _ = olga.send(planning(olga, id, [early_wave, main_wave]))
    expect olga.send(first) fails e and e.code == "changed_elsewhere"

    wait_until("10:00")
    expect refusal(olga, planning(olga, id, [early_wave, main_wave, late_wave])) == too_late
    expect refusal(olga, planning(olga, id, [early_wave, Wave { ..main_wave, minutes: 45 }]))
      == too_late
    expect refusal(olga, planning(olga, id, [early_wave])) == too_late
    expect not olga.open_tab("/races/{id}/manage").is_visible("Save the waves")
  })
}

// ## Choosing a wave

fn entered_waves(member: TestClient, race_id: Str) -> List<Int> {
  member.send(Server.entering.start_list(race_id)).map(it => it.wave_id)
}

fn banner_says(tab: BrowserTab, words: Str) -> Bool {
  becomes_true(5s, () => tab.has_text(css(".own-start"), words))
}

test "a runner changes their wave until the start, and keeps their bib and their prediction" {
  play(() => {
    InWaves { id, bo, cy, .. } = in_waves()
    tab = cy.open_tab("/races/{id}/prediction")
    expect banner_says(tab, "You're in Main, starting at 11:00")
    expect tab.value("Your wave") == "{main_wave.id}"
    tab.type("Your wave", "{early_wave.id}")
    expect tab.is_visible("Your changes don't count until you seal them.")
    tab.click("Seal the changes")
    expect banner_says(tab, "You're in Early, starting at 10:00")
    expect times_of(cy, id) == ["1:00:00", "1:00:00", "1:00:00", "1:15:00"]
    tab.click("Race")
    expect tab.texts(css("tbody td"))
      == ["1", "Ann", "Early", "2", "Bo", "Main", "3", "Cy", "Early"]
    tab.close()

    di = joined("Di")
    wait_until("10:00")
    expect refusal(bo, sealing(bo, id, steady, early_wave)) == too_late
    expect refusal(bo, sealing(bo, id, ["55:00"])) == too_late
    expect refusal(bo, Server.entering.withdraw(id)) == too_late
    expect refusal(di, sealing(di, id, steady, main_wave)) == too_late
  })
}

test "a runner is only asked to choose a wave if there are several, and then has to" {
  play(() => {
    olga = organizer()
    id = new_race(olga)
    (tab, bo) = (enter("Ann", id, steady).open_tab("/races/{id}/prediction"), joined("Bo"))
    expect not tab.is_visible("Your wave") and tab.count(css(".own-start")) == 0

    _ = olga.send(planning(olga, id, [early_wave, main_wave]))
    expect banner_says(tab, "You're in Early") and tab.value("Your wave") == "{early_wave.id}"
    expect refusal(bo, sealing(bo, id, steady)) == "Choose a wave."
  })
}

test "a wave that anyone is in can be retimed, and can't be removed" {
  play(() => {
    InWaves { id, olga, bo, .. } = in_waves()
    occupied = "Main has runners in it, so it can't be removed."
    expect refusal(olga, planning(olga, id, [early_wave])) == occupied
    expect refusal(olga, planning(olga, id, [early_wave, Wave { ..main_wave, id: 7 }])) == occupied

    (editor, tab) = (olga.open_tab("/races/{id}/manage"), bo.open_tab("/races/{id}"))
    editor.click("Remove wave 2")
    editor.click("Save the waves")
    expect editor.has_text(css(".form-error"), occupied)
    editor.click("Undo")
    editor.type("Minutes to wave 2", "45")
    editor.click("Save the waves")
    expect banner_says(tab, "starting at 10:45")
  })
}

test "a runner whose wave is removed before they seal is refused, and keeps what they typed" {
  (is_only_one_left, hears_of_it) = (each(false, true), each(false, true))
  play(() => {
    olga = organizer()
    id = new_race(olga)
    others: List<Wave> = if is_only_one_left { [early_wave] } else { [early_wave, main_wave] }
    _ = olga.send(planning(olga, id, others + [late_wave]))
    tab = joined("Di").open_tab("/races/{id}/prediction")
    tab.type("Your wave", "{late_wave.id}")
    tab.type("Start from a finish time", "4:00:00")
    tab.click("Spread it evenly")
    if not hears_of_it { tab.set_network(:offline) }
    _ = olga.send(planning(olga, id, others))
    if hears_of_it { wait(5s) } else { tab.set_network(:ok) }

    tab.click("Seal and enter")
    expect tab.texts(css(".field-error")) == ["That wave has been removed. Choose another."]
    expect entered_waves(olga, id).is_empty() and tab.value("Time to Bridge") == "56:53"

    tab.type("Your wave", "{early_wave.id}")
    tab.click("Seal and enter")
    expect entered_waves(olga, id) == [early_wave.id]
    expect not tab.is_visible("Your changes don't count until you seal them.")
  })
}

test "of choosing a wave and removing it at once, just one is saved" {
  set_time_limit(2m)
  play(() => {
    (olga, di) = (organizer(), joined("Di"))
    id = new_race(olga)
    _ = olga.send(planning(olga, id, [early_wave, late_wave]))
    calls = [
      olga.new_call(planning(olga, id, [early_wave])),
      di.new_call(sealing(di, id, steady, late_wave)),
    ]

    simulate(only: [], () => {
      (is_removed, has_entered) = at_once(calls)
      expect is_removed != has_entered
      expect entered_waves(olga, id) == if has_entered { [late_wave.id].list() } else { [] }
    })
  })
}

test "a moved start, an early start and a late gun each move every wave" {
  play(() => {
    InWaves { id, olga, bo, .. } = in_waves()
    tab = bo.open_tab("/races/{id}")
    expect move_start(olga, id, "10:30") is none
    expect banner_says(tab, "starting at 11:30")

    wait_until("09:05")
    olga.send(Server.race_day.start_now(id))
    expect banner_says(tab, "starting at 10:05")

    wait_until("09:08")
    olga.send(Server.race_day.set_gun(id, at("09:07")))
    expect banner_says(tab, "starting at 10:07")
  })
}

test "a runner can't dodge being removed by changing their wave" {
  play(() => {
    InWaves { id, olga, bo, .. } = in_waves()
    removal = removing(olga, id, 2, "Entered twice")
    _ = bo.send(sealing(bo, id, steady, early_wave))
    expect refusal(olga, removal) is none
  })
}

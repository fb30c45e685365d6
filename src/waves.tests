// Planning a race's waves, and choosing one.
import test_tabs { css }
import server/scenarios { TestClient }
import ../share/waves { Wave }
import ./account { joined }
import ./helpers {
  early_wave, main_wave, new_race, organizer, planning, refusal, timekeeper, wait_until,
}
import ./main { play }
import ./races

with scenarios, test_tabs

const late_wave = Wave { id: 2, name: "Late", minutes: 90 }
const too_late = "It's too late for that, since the race has started."

fn planned(member: TestClient, race_id: Str) -> List<Text> {
  member.send(Server.races.overview(race_id)).waves.map(it => "{it.name} {it.minutes}")
}

test "an organizer renames the one wave that a race begins with, and adds and removes others" {
  play(() => {
    olga = organizer()
    id = new_race(olga)
    tab = olga.open_tab("/races/{id}/manage")
    expect planned(olga, id) == ["Wave 1 0"] and tab.is_disabled("Remove wave 1")
    tab.type("Name of wave 1", "Early")
    for (row, name, minutes) in [(2, "Late", "361"), (3, "Main", "60")] {
      tab.click("Add a wave")
      tab.type("Name of wave {row}", name)
      tab.type("Minutes to wave {row}", minutes)
    }

    tab.click("Save the waves")
    expect tab.texts(css(".field-error")) == ["Enter whole minutes, from 0 to 360."]
    tab.type("Minutes to wave 2", "60")
    tab.click("Save the waves")
    expect tab.has_text(css(".form-error"), "Two waves leave at the same time.")
    expect planned(olga, id) == ["Wave 1 0"]

    tab.type("Minutes to wave 2", "360")
    tab.click("Save the waves")
    expect planned(olga, id) == ["Early 0", "Main 60", "Late 360"]
    tab.click("Remove wave 3")
    tab.click("Save the waves")
    expect planned(olga, id) == ["Early 0", "Main 60"]
  })
}

test "a race has 1 to 10 waves, with different names, and one leaves at the gun" {
  play(() => {
    olga = organizer()
    id = new_race(olga)
    none_at_gun = "One wave has to leave at the gun, which is 0 minutes after it."
    expect refusal(olga, planning(olga, id, [])) == none_at_gun
    expect refusal(olga, planning(olga, id, [main_wave])) == none_at_gun
    for name in ["Early", " EARLY "] {
      expect refusal(olga, planning(olga, id, [early_wave, Wave { ..main_wave, name }]))
        == "Two waves have the same name. Rename or remove one."
    }

    expect refusal(olga, planning(olga, id, [early_wave, Wave { ..main_wave, id: 0 }]))
      == "Two waves have the same id. Reload the page and try again."

    eleven = List.filled_by(11, i => Wave { id: i, name: "Wave {i}", minutes: i })
    expect refusal(olga, planning(olga, id, eleven)) == "A race can have up to 10 waves."
    expect olga.send(planning(olga, id, eleven[..10])) == eleven[..10]
  })
}

test "only a race's managers change its waves, as they last saw them, and only until the start" {
  play(() => {
    olga = organizer()
    id = new_race(olga)
    first = planning(olga, id, [early_wave, late_wave])
    for other in [joined("Ann"), timekeeper("Tim", olga, id), organizer("Omar")] {
      expect other.send(first) fails e and e.kind is :forbidden
    }

    _ = olga.send(planning(olga, id, [early_wave, main_wave]))
    expect olga.send(first) fails e and e.code == "changed_elsewhere"

    wait_until("10:00")
    expect refusal(olga, planning(olga, id, [early_wave, main_wave, late_wave])) == too_late
    expect refusal(olga, planning(olga, id, [early_wave, Wave { ..main_wave, minutes: 45 }]))
      == too_late
    expect refusal(olga, planning(olga, id, [early_wave])) == too_late
    expect not olga.open_tab("/races/{id}/manage").is_visible("Save the waves")
  })
}

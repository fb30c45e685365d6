import test_tabs { css }
import server/scenarios { TestClient, anonymous, wait }
import ./account { joined, signed_in }
import ./helpers { at, details, new_race, organizer, refusal }
import ./main { play }
import ./races

with scenarios

test "an organizer creates a race, and members find it on the first screen" with test_tabs {
  play(() => {
    member = joined("Ann").open_tab("/")
    expect member.has_text(css(".empty"), "No races yet") and not member.is_visible("New race")

    member.visit("/new-race")
    expect member.has_text(css(".empty"), "Only an organizer can create a race.")

    tab = organizer().open_tab("/")
    tab.click("New race")
    tab.type("Name of the race", "Canal Half")
    tab.type("Place", "Leeds")
    tab.type("Start", "2027-04-04T09:30")
    tab.click("Half marathon")
    tab.click("Remove checkpoint 1")
    tab.click("Create the race")
    expect tab.texts(css(".course b")) == ["Start", "10 km", "15 km", "Finish"]
    expect tab.texts(css(".course small")) == ["10 km section", "5 km section", "6.098 km section"]

    member.visit("/")
    expect member.texts(css(".race h3")) == ["Canal Half"]
    expect member.texts(css(".race .distance")) == ["21.098 km"]
    expect member.has_text(css(".race"), "Apr 4, 2027, 9:30")
  })
}

test "the organizer only gets a card of their own if the race has notes" with test_tabs {
  play(() => {
    olga = organizer()
    tab = olga.open_tab("/races/{new_race(olga)}")
    expect tab.texts(css(".card h2")) == ["The course"] and tab.is_visible("Organized by Olga")

    id = olga.send(Server.organizing.create(Details { ..details(), about: "Bring water." }))
    tab.visit("/races/{id}")
    expect tab.texts(css(".card h2")) == ["The course", "Organized by Olga"]
    expect tab.texts(css(".card .notes")) == ["Bring water."]
  })
}

test "races are listed by their start, and move up once they're under way" with test_tabs {
  play(() => {
    olga = organizer()
    for (name, time) in [("Noon", "12:00"), ("Ten", "10:00"), ("Eleven", "11:00")] {
      _ = olga.send(Server.organizing.create(Details { ..details(name), starts_at: at(time) }))
    }

    wait(1h)
    tab = olga.open_tab("/")
    expect tab.texts(css("[aria-label='Under way'] h3")) == ["Ten"]
    expect tab.texts(css("[aria-label='Coming up'] h3")) == ["Eleven", "Noon"]
  })
}

test "a race needs a start that's still to come, and a course that makes sense" {
  play(() => {
    olga = organizer()
    expect refusal(olga, Server.organizing.create(Details { ..details(), starts_at: at("08:59") }))
      == "That time has already passed."
    far_off = Details { ..details(), starts_at: at("10:00") + 100_000 * 24h }
    expect refusal(olga, Server.organizing.create(far_off))
      == "Choose a start within the next five years."
    expect refusal(olga, Server.organizing.create(Details { ..details(), checkpoints: [] }))
      == "Add at least one checkpoint, for the finish."

    var doubled = details()
    doubled.checkpoints.push(CheckpointRow { id: 5, name: "Lock", km: 20 })
    expect refusal(olga, Server.organizing.create(doubled))
      == "Two checkpoints are at the same distance. Move or remove one."
  })
}

test "a member can't create a race, and a visitor can't see any" {
  play(() => {
    expect joined("Ann").send(Server.organizing.create(details())) fails e and e.kind is :forbidden
    expect anonymous().send(Server.races.list()) fails e and e.kind is :signed_out
  })
}

test "a checkpoint that's added goes in its place along the course" with test_tabs {
  play(() => {
    olga = organizer()
    tab = olga.open_tab("/races/{new_race(olga)}")
    tab.click("Manage")
    tab.click("Add a checkpoint")
    tab.type("Name of checkpoint 5", "Lock")
    tab.type("Km to checkpoint 5", "0")
    tab.click("Save changes")
    expect tab.is_visible("Enter a distance of up to 250 km.")
    tab.type("Km to checkpoint 5", "12.5")
    tab.click("Save changes")
    expect tab.is_visible("Your changes are saved.") and tab.value("Name of checkpoint 2") == "Lock"

    tab.click("Race")
    expect tab.texts(css(".course b")) == ["Start", "Bridge", "Lock", "Mill", "Park", "Finish"]
    expect tab.texts(css(".course span"))
      == ["at 10 km", "at 12.5 km", "at 20 km", "at 30 km", "at 42.195 km"]
  })
}

pub fn move_start(organizer: TestClient, id: Str, time: Str) -> Text? {
  saved = organizer.send(Server.organizing.details_of(id))
  moved = Details { ..saved, starts_at: at(time) }
  refusal(organizer, Server.organizing.update(id, Edit.of(saved, moved)))
}

test "the start can be moved, but not in its last minute or once it has passed" {
  play(() => {
    olga = organizer()
    id = new_race(olga)
    expect move_start(olga, id, "08:00") == "That time has already passed."
    expect move_start(olga, id, "09:10") is none
    wait(9m + 10s)
    expect move_start(olga, id, "11:00")?.starts_with("The start is too close to move.") == true
    wait(1m)
    too_late = "It's too late for that, since the race has started."
    expect move_start(olga, id, "11:00") == too_late
    expect refusal(olga, Server.organizing.call_off(id)) == too_late
  })
}

test "an edit from a screen that's out of date doesn't undo someone else's" {
  play(() => {
    olga = organizer()
    id = new_race(olga)
    seen = olga.send(Server.organizing.details_of(id))
    expect move_start(signed_in("admin"), id, "11:00") is none
    renaming = Server.organizing.update(id, Edit.of(seen, Details { ..seen, name: "Spring Run" }))
    expect olga.send(renaming) fails e and e.code == "changed_elsewhere"
  })
}

test "a member or another organizer can't manage a race" with test_tabs {
  play(() => {
    (id, saved) = (new_race(organizer()), details())
    outsider = if each(true, false) { joined("Ann") } else { organizer("Omar") }
    expect not outsider.open_tab("/races/{id}").is_visible("Manage")
    only_organizer = "Only this race's organizer can do that."
    expect refusal(outsider, Server.organizing.details_of(id)) == only_organizer
    expect refusal(outsider, Server.organizing.update(id, Edit.of(saved, saved))) == only_organizer
    expect refusal(outsider, Server.organizing.call_off(id)) == only_organizer
  })
}

test "a race that's called off never starts, and leaves the list after a day" with test_tabs {
  play(() => {
    olga = organizer()
    id = new_race(olga)
    tab = olga.open_tab("/races/{id}/manage")
    tab.click("Call off the race")
    tab.click("Call it off")
    tab.click("Races")
    expect tab.texts(css("[aria-label='Called off'] h3")) == ["River Marathon"]
    tab.close()

    wait(2h)
    expect olga.send(Server.races.overview(id)).phase is :called_off
    wait(24h)
    expect olga.send(Server.races.list()).is_empty()
  })
}

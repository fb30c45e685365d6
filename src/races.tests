import test_tabs { css }
import server/scenarios { anonymous, wait }
import ./account { joined }
import ./helpers { at, details, organizer, refusal }
import ./main { play }

with scenarios

test "an organizer creates a race, and members find it on the first screen" with test_tabs {
  play(() => {
    member = joined("Ann").open_tab("/")
    expect member.has_text(css(".empty"), "No races yet") and not member.is_visible("New race")

    tab = organizer().open_tab("/")
    tab.click("New race")
    tab.type("Name of the race", "Canal Half")
    tab.type("Place", "Leeds")
    tab.type("Start", "2027-04-04T09:30")
    tab.click("Half marathon")
    tab.click("Remove checkpoint 1")
    tab.click("Create the race")

    member.reload()
    expect member.texts(css(".race h3")) == ["Canal Half"]
    expect member.texts(css(".race .distance")) == ["21.098 km"]
    expect member.has_text(css(".race"), "Apr 4, 2027, 9:30")
  })
}

test "races are listed by their start, and move up once they're under way" with test_tabs {
  play(() => {
    olga = organizer()
    for (name, time) in [("Noon", "12:00"), ("Ten", "10:00"), ("Eleven", "11:00")] {
      _ = olga.send(Server.races.create(Details { ..details(name), starts_at: at(time) }))
    }

    wait(1h)
    tab = olga.open_tab("/")
    expect tab.texts(css("[aria-label='Under way'] h3")) == ["Ten"]
    expect tab.texts(css("[aria-label='Coming up'] h3")) == ["Eleven", "Noon"]
  })
}

test "a race needs a start that's still to come, and a course that makes sense" {
  play(() => {
    olga = organizer()
    expect refusal(olga, Server.races.create(Details { ..details(), starts_at: at("08:59") }))
      == "That time has already passed."
    far_off = Details { ..details(), starts_at: at("10:00") + 100_000 * 24h }
    expect refusal(olga, Server.races.create(far_off))
      == "Choose a start within the next five years."
    expect refusal(olga, Server.races.create(Details { ..details(), checkpoints: [] }))
      == "Add at least one checkpoint, for the finish."

    var doubled = details()
    doubled.checkpoints.push(CheckpointRow { id: 5, name: "Lock", km: 20 })
    expect refusal(olga, Server.races.create(doubled))
      == "Two checkpoints are at the same distance. Move or remove one."
  })
}

test "a member can't create a race, and a visitor can't see any" {
  play(() => {
    expect joined("Ann").send(Server.races.create(details())) fails e and e.kind is :forbidden
    expect anonymous().send(Server.races.list()) fails e and e.kind is :signed_out
  })
}

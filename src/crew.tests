// What a runner who is staff may do to the accounts of their own race's organizer and timekeepers.
import calls
import test_tabs { BrowserTab, css }
import server/scenarios { becomes_true }
import ./account { address_of, signed_in }
import ./helpers {
  River, at_once, bridge, enter, making_final, new_race, recording, refusal, river, sealing, steady,
  timekeeper, wait_until,
}
import ./main { play }
import ./people { Person, invited }
import ./race_day
import ./roles { Role }
import ./timekeepers
import ./entering
import ./organizing

with scenarios

const protected = "You're running in River Marathon, so you can't disable its organizer or timekeepers, change their roles or delete their invitations."

fn account_of(name: Str) -> Person {
  everyone = signed_in("admin").send(Server.people.list())
  everyone.first_where(it => it.email == address_of(name)) else panic("{name} has no account")
}

// Appoints Ivy, who hasn't accepted her invitation, and returns her id.
fn appoint_ivy(race: River, role: Role) -> Text {
  signed_in("admin").send(Server.people.invite("Ivy", address_of("Ivy"), role))
  ivy_id = account_of("Ivy").id
  race.olga.send(Server.timekeepers.appoint(race.id, ivy_id))
  ivy_id
}

test "a runner can't disable their race's timekeeper, but can disable another race's" {
  play(() => {
    race = river()
    rex = enter("Rex", race.id, steady, role: :organizer)
    _ = timekeeper("Max", race.olga, new_race(race.olga))
    for time in ["09:30", "11:00"] {
      wait_until(time)
      expect refusal(rex, Server.people.set_disabled(account_of("Tim").id, true)) == protected
    }

    expect refusal(race.tim, recording(race.id, bridge, 1, "59:00")) is none
    rex.send(Server.people.set_disabled(account_of("Max").id, true))
    expect account_of("Max").is_disabled
  })
}

test "a runner can't delete the invitation of their race's timekeeper" {
  play(() => {
    race = river()
    (rex, ivy_id) = (enter("Rex", race.id, steady, role: :organizer), appoint_ivy(race, :member))
    expect refusal(rex, Server.people.withdraw(ivy_id)) == protected
    expect race.olga.send(Server.timekeepers.list(race.id)).any(it => it.user_id == ivy_id)
  })
}

test "a runner can invite their race's timekeeper again, but not in another role" {
  play(() => {
    race = river()
    (ada, _) = (enter("Ada", race.id, steady, role: :admin), appoint_ivy(race, :organizer))
    expect refusal(ada, Server.people.invite("Ivy", address_of("Ivy"), :member)) == protected
    expect refusal(ada, Server.people.invite("Ivy", address_of("Ivy"), :organizer)) is none
    expect account_of("Ivy").role is :organizer
  })
}

test "an admin who's running can't disable or demote the crew, unless the results are final" {
  play(() => {
    race = river()
    ada = enter("Ada", race.id, steady, role: :admin)
    (olga_id, tim_id) = (account_of("Olga").id, account_of("Tim").id)
    wait_until("11:00")
    expect refusal(ada, Server.people.set_disabled(olga_id, true)) == protected
    expect refusal(ada, Server.people.set_role(olga_id, :member)) == protected
    race.olga.send(Server.race_day.disqualify(race.id, 3, "Wore a watch"))
    expect refusal(ada, Server.people.set_disabled(tim_id, true)) == protected

    race.olga.send(making_final(race.olga, race.id))
    ada.send(Server.people.set_disabled(tim_id, true))
    expect account_of("Tim").is_disabled

    race.olga.send(Server.race_day.reopen(race.id))
    ada.send(Server.people.set_disabled(tim_id, false))
    expect refusal(ada, Server.people.set_disabled(tim_id, true)) == protected
    expect not account_of("Tim").is_disabled
  })
}

test "only a runner is held back, and only until they withdraw or the race is called off" {
  play(() => {
    (race, (rex, _)) = (river(), invited("Rex", :organizer))
    _ = rex.send(sealing(rex, new_race(race.olga), steady))
    tim_id = account_of("Tim").id
    (disabling, enabling) =
      (Server.people.set_disabled(tim_id, true), Server.people.set_disabled(tim_id, false))
    rex.send(disabling)

    _ = rex.send(sealing(rex, race.id, steady))
    rex.send(enabling)
    expect refusal(rex, disabling) == protected
    for call in [disabling, enabling] { race.olga.send(call) }

    if each(true, false) {
      rex.send(Server.entering.withdraw(race.id))
    } else {
      race.olga.send(Server.organizing.call_off(race.id))
    }

    rex.send(disabling)
    expect account_of("Tim").is_disabled
  })
}

test "of appointing someone and a runner's deleting their invitation at once, just one is saved" {
  set_time_limit(2m)
  play(() => {
    race = river()
    rex = enter("Rex", race.id, steady, role: :organizer)
    rex.send(Server.people.invite("Ivy", address_of("Ivy"), :member))
    ivy_id = account_of("Ivy").id
    calls = [
      race.olga.new_call(Server.timekeepers.appoint(race.id, ivy_id)),
      rex.new_call(Server.people.withdraw(ivy_id)),
    ]

    simulate(only: [], () => {
      (is_appointed, is_deleted) = at_once(calls)
      expect is_appointed != is_deleted
      expect race.olga.send(Server.timekeepers.list(race.id)).any(it => it.user_id == ivy_id)
        == is_appointed
    })
  })
}

// ## Through the page

// The buttons that People has for someone.
fn buttons_for(tab: BrowserTab, name: Str) -> List<Text> {
  tab.texts(css("li button[aria-label*=' {address_of(name)}']"))
}

const why_no_buttons = "They're on the crew of River Marathon, which you're running in, so you can't take away their access."

test "People has no Disable or Delete for a runner's own crew, and says why" with test_tabs {
  play(() => {
    race = river()
    (rex, _) = (enter("Rex", race.id, steady, role: :organizer), appoint_ivy(race, :member))
    _ = timekeeper("Max", race.olga, new_race(race.olga))
    tab = rex.open_tab("/people")
    expect buttons_for(tab, "Tim").is_empty() and buttons_for(tab, "Ivy").is_empty()
    expect buttons_for(tab, "Max") == ["Disable"]
    expect tab.texts(css(".crew")) == [why_no_buttons, why_no_buttons]

    olgas = race.olga.open_tab("/people")
    expect buttons_for(olgas, "Ivy") == ["Disable", "Delete"] and olgas.count(css(".crew")) == 0
  })
}

test "People gives an admin who's running just Enable for the crew, until the results are final"
    with test_tabs {
  play(() => {
    race = river()
    tab = enter("Ada", race.id, steady, role: :admin).open_tab("/people")
    expect buttons_for(tab, "Olga").is_empty() and buttons_for(tab, "Tim").is_empty()
    expect buttons_for(tab, "Ann") == ["Make organizer", "Make admin", "Disable"]

    race.olga.send(Server.race_day.start_now(race.id))
    race.olga.send(making_final(race.olga, race.id))
    expect becomes_true(5s, () => tab.count(css(".crew")) == 0)
    tab.click("Disable tim@example.com")

    race.olga.send(Server.race_day.reopen(race.id))
    expect becomes_true(5s, () => buttons_for(tab, "Tim") == ["Enable"])
    tab.click("Enable tim@example.com")
    expect buttons_for(tab, "Tim").is_empty() and not account_of("Tim").is_disabled
  })
}

test "Manage marks a timekeeper whom a runner disabled before entering" with test_tabs {
  play(() => {
    (race, (rex, _)) = (river(), invited("Rex", :organizer))
    _ = timekeeper("Tess", race.olga, race.id)
    people = rex.open_tab("/people")
    people.click("Disable tim@example.com")
    _ = rex.send(sealing(rex, race.id, steady))

    manage = race.olga.open_tab("/races/{race.id}/manage")
    marks = css("[aria-label=Timekeepers] .badge")
    expect manage.texts(marks) == ["Account disabled"]
    expect manage.has_text(css("[aria-label=Timekeepers] li:has(.badge)"), "Tim")
    people.click("Enable tim@example.com")
    expect becomes_true(5s, () => manage.count(marks) == 0)

    rex.send(Server.entering.withdraw(race.id))
    expect becomes_true(5s, () => buttons_for(people, "Tim") == ["Disable"])
    people.click("Disable tim@example.com")
    expect becomes_true(5s, () => manage.count(marks) == 1)
  })
}

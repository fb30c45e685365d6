import test_tabs { css }
import server/scenarios
import ./helpers { new_race, organizer, refusal, sealing, steady }
import ./main { play }
import ./people { invited }

with scenarios

test "an organizer appoints a timekeeper, who can't enter until they're removed" with test_tabs {
  play(() => {
    (olga, (tim, _)) = (organizer(), invited("Tim"))
    id = new_race(olga)
    tab = olga.open_tab("/races/{id}/manage")
    tab.type("Member to appoint", "ti")
    tab.click("Tim (tim@example.com)")
    tab.click("Appoint")
    expect tab.texts(css("[aria-label=Timekeepers] .name")) == ["Tim"]
    expect not tim.open_tab("/races/{id}").is_visible("Predict and enter")
    expect refusal(tim, sealing(tim, id, steady))
      == "You can't run in a race that you organize or time."

    tab.click("Remove Tim")
    expect refusal(tim, sealing(tim, id, steady)) is none
  })
}

test "a runner can't be appointed, and a timekeeper can't appoint or remove anyone" {
  play(() => {
    (olga, (ann, ann_id), (tim, tim_id)) = (organizer(), invited("Ann"), invited("Tim"))
    id = new_race(olga)
    _ = ann.send(sealing(ann, id, steady))
    expect refusal(olga, Server.timekeepers.appoint(id, ann_id))
      == "Ann is running in this race, so can't time it."
    expect refusal(olga, Server.timekeepers.appoint(id, "nobody")) == "There's no such member."

    olga.send(Server.timekeepers.appoint(id, tim_id))
    only_organizer = "Only this race's organizer can do that."
    expect refusal(tim, Server.timekeepers.appoint(id, ann_id)) == only_organizer
    expect refusal(tim, Server.timekeepers.dismiss(id, tim_id)) == only_organizer
    expect refusal(tim, Server.timekeepers.list(id)) == only_organizer
  })
}

test "deleting an invitation ends that person's appointments, in anyone's race" {
  play(() => {
    (olga, omar, (_, tim_id)) = (organizer(), organizer("Omar"), invited("Tim"))
    (olgas, omars) = (new_race(olga), new_race(omar))
    olga.send(Server.people.invite("Uma", "uma@example.com", :member))
    uma_id = olga.send(Server.people.list()).first_where(it => it.is_invited)?.id
      else panic("Uma was invited")
    olga.send(Server.timekeepers.appoint(olgas, uma_id))
    for id in [uma_id, tim_id] { omar.send(Server.timekeepers.appoint(omars, id)) }

    olga.send(Server.people.withdraw(uma_id))
    expect olga.send(Server.timekeepers.list(olgas)).is_empty()
    expect omar.send(Server.timekeepers.list(omars)).map(it => it.name) == ["Tim"]
  })
}

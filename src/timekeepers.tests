import test_tabs { css }
import server/scenarios
import ./helpers { new_race, organizer, refusal, sealing, steady }
import ./main { play }
import ./people { invited }

with scenarios

test "an organizer appoints a timekeeper, who can't enter until they're removed" with test_tabs {
  play(() => {
    (olga, (tim, _)) = (organizer(), invited("Tim"))
    id = new_race(olga)
    tab = olga.open_tab("/races/{id}/manage")
    tab.type("Member to appoint", "ti")
    tab.click("Tim (tim@example.com)")
    tab.click("Appoint")
    expect tab.texts(css("[aria-label=Timekeepers] .name")) == ["Tim"]
    expect not tim.open_tab("/races/{id}").is_visible("Predict and enter")
    expect refusal(tim, sealing(tim, id, steady))
      == "You can't run in a race that you organize or time."

    tab.click("Remove Tim")
    expect refusal(tim, sealing(tim, id, steady)) is none
  })
}

test "a runner can't be appointed, and a timekeeper can't appoint or remove anyone" {
  play(() => {
    (olga, (ann, ann_id), (tim, tim_id)) = (organizer(), invited("Ann"), invited("Tim"))
    id = new_race(olga)
    _ = ann.send(sealing(ann, id, steady))
    expect refusal(olga, Server.timekeepers.appoint(id, ann_id))
      == "Ann is running in this race, so can't time it."
    expect refusal(olga, Server.timekeepers.appoint(id, "nobody")) == "There's no such member."

    olga.send(Server.timekeepers.appoint(id, tim_id))
    only_organizer = "Only this race's organizer can do that."
    expect refusal(tim, Server.timekeepers.appoint(id, ann_id)) == only_organizer
    expect refusal(tim, Server.timekeepers.dismiss(id, tim_id)) == only_organizer
    expect refusal(tim, Server.timekeepers.list(id)) == only_organizer
  })
}

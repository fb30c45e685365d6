import test_tabs { css }
import server/scenarios { wait }
import ./helpers { at, enter, new_race, organizer, refusal, sealing, steady }
import ./main { play }

with scenarios

test "the clock counts down to the start, and then up from it" with test_tabs {
  play(() => {
    olga = organizer()
    id = new_race(olga)
    wait(59m)
    tab = olga.open_tab("/races/{id}")
    wait(1s)
    expect tab.has_text(css(".clock"), "Starts in")
      and tab.texts(css(".clock b"))[0].starts_with("0:5")
    wait(2m + 20s)
    expect tab.has_text(css(".clock"), "Race clock")
      and tab.texts(css(".clock b"))[0].starts_with("1:2")
  })
}

test "starting early locks the predictions at once" with test_tabs {
  play(() => {
    olga = organizer()
    id = new_race(olga)
    ann = enter("Ann", id, steady)
    expect refusal(ann, Server.race_day.start_now(id))
      == "You can't manage a race that you're running in."

    tab = olga.open_tab("/races/{id}/manage")
    tab.click("Start now")
    tab.click("Start the race")
    expect tab.is_visible("Under way")
    expect refusal(ann, sealing(ann, id, steady))
      == "It's too late for that, since the race has started."
  })
}

test "a late gun sets the clock back, and doesn't unlock the predictions" with test_tabs {
  play(() => {
    olga = organizer()
    id = new_race(olga)
    ann = enter("Ann", id, steady)
    expect refusal(olga, Server.race_day.set_gun(id, at("10:00"))) == "The race hasn't started yet."
    wait(70m)
    tab = olga.open_tab("/races/{id}/manage")
    tab.type("The starter's watch now reads", "15:00")
    tab.click("Set the race clock")
    expect tab.has_text(css(".form-error"), "That would put the gun before the start")

    tab.type("The starter's watch now reads", "2:00")
    tab.click("Set the race clock")
    wait(5700ms)
    expect tab.texts(css(".clock b")) == ["2:05"]
    expect refusal(ann, sealing(ann, id, steady)) is not none
    expect ann.send(Server.race_day.set_gun(id, at("10:01"))) fails e and e.kind is :forbidden
  })
}

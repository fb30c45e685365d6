// A stopwatch's hundredths mustn't be read as seconds, in any field that takes a time.
import test_tabs { BrowserTab, css }
import server/scenarios
import ./desk
import ./desk_helpers { open_desk, type_time }
import ./helpers { River, bridge, recording, river, river_at, times_of }
import ./main { play }
import ./races

with scenarios, test_tabs

// Types each of these with `submit`, and expects the field to say what's wrong with it.
fn refuses_hundredths(tab: BrowserTab, submit: fn(Str)) {
  for time in ["57:30.25", "57:30,25", "57.30,25", "1:05.30"] {
    submit(time)
    expect tab.has_text(css(".field-error"), "whole seconds")
  }
}

fn enter_in(tab: BrowserTab, field: Str, time: Str) {
  tab.type(field, time)
  tab.press("enter")
}

test "a prediction can't have hundredths, in a section or in its finish time" {
  play(() => {
    River { id, ann, .. } = river()
    tab = ann.open_tab("/races/{id}/prediction")
    field = each("Time to Bridge", "Start from a finish time")
    refuses_hundredths(tab, time => enter_in(tab, field, time))
    expect times_of(ann, id) == ["1:00:00", "1:00:00", "1:00:00", "1:15:00"]
    expect tab.value("Time to Mill") == "1:00:00"
  })
}

test "nor can a time at a desk, a correction, a real start or the starter's watch" {
  play(() => {
    River { id, olga, .. } = river_at("12:00")
    race = olga.send(Server.races.overview(id))
    manage = olga.open_tab("/races/{id}/manage")
    refuses_hundredths(manage, time => enter_in(manage, "The starter's watch now reads", time))
    starts = olga.open_tab("/races/{id}/starts")
    refuses_hundredths(starts, time => enter_in(starts, "Start of Wave 1", time))
    expect olga.send(Server.races.overview(id)) == race

    olga.send(recording(id, bridge, 2, "58:00"))
    times = olga.send(Server.desk.at(id, bridge))
    desk = open_desk(olga, id, bridge)
    refuses_hundredths(desk, time => type_time(desk, "1", time))
    desk.reload()
    desk.click("Correct bib 2, Bo")
    refuses_hundredths(desk, time => enter_in(desk, "Time at Bridge", time))
    expect olga.send(Server.desk.at(id, bridge)) == times and desk.count(css(".unsaved")) == 0
  })
}

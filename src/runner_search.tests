// Finding a runner by their bib or name, which a desk and Starts both offer.
import test_tabs { BrowserTab, css }
import server/scenarios
import ./desk_helpers { saved_log }
import ./helpers { bridge, river_at }
import ./main { play }
import ./starts

with scenarios, test_tabs

fn offered(tab: BrowserTab, field: Str, typed: Str) -> List<Text> {
  tab.type(field, typed)
  tab.texts(css("[role=option]"))
}

test "a search offers the first fifty runners who match, and choosing one changes nothing" {
  set_time_limit(2m)
  (screen, field, heading, chosen) = each(
    ("timing/1", "Runner to trace", ".tracer h3", "Bib 60, Runner60"),
    (
      "starts",
      "Runner to start separately",
      "[aria-label='Separate starts'] b",
      "Runner60 (bib 60)",
    ),
  )

  play(() => {
    race = river_at("11:00", runners: 60)
    tab = race.tim.open_tab("/races/{race.id}/{screen}")
    expect offered(tab, field, "runner") == List.filled_by(50, i => "Bib {i + 3}, Runner{i + 3}")
    expect offered(tab, field, "runner6") == ["Bib 6, Runner6", "Bib 60, Runner60"]

    tab.type(field, "60")
    tab.press("enter")
    expect tab.texts(css(heading)) == [chosen] and tab.value(field) == ""
    expect saved_log(race, bridge).is_empty()
    expect race.tim.send(Server.starts.history(race.id)).is_empty()
  })
}

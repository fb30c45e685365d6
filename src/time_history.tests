// Tracing who changed a runner's time at a checkpoint.
import calls { Seen }
import test_tabs { BrowserTab, css }
import server/scenarios { TestClient, wait }
import ./desk { logged, states }
import ./helpers {
  correcting, enter, new_race, organizer, recording, steady, timekeeper, wait_until,
}
import ./main { play }
import ./race_day

with scenarios, test_tabs

data Field { race_id: Text, olga: TestClient, tim: TestClient, runners: List<TestClient> }

// It's 11:30, and Ann, Bo and this many others are running.
fn Field.new(others: Int) -> Field {
  olga = organizer()
  race_id = new_race(olga)
  names: List<Text> = ["Ann", "Bo"]
  runners = (names + List.filled_by(others, i => "Runner{i}")).map(it => enter(it, race_id, steady))
  tim = timekeeper("Tim", olga, race_id)
  wait_until("11:30")
  Field { race_id, olga, tim, runners }
}

// Each change that's shown, as "what by whom, when".
fn history(tab: BrowserTab) -> List<Text> {
  tab.texts(css("[aria-label='Changes to this time'] li")).map(it => it.replace("\u{202f}", " "))
}

fn look_up(tab: BrowserTab, runner: Str) -> List<Text> {
  tab.type("Runner to trace", runner)
  tab.click(runner)
  history(tab)
}

test "opening a runner's time says who recorded it, however many have been timed since" {
  play(() => {
    Field { race_id, olga, tim, .. } = Field(11)
    tim.send(recording(race_id, 0, 1, "59:00"))
    wait(1m)
    for bib in 2..=13 { olga.send(recording(race_id, 0, bib, "1:00:00")) }

    tab = olga.open_tab("/races/{race_id}/timing/1")
    expect logged(tab) == List.filled(12, Text("1:00:00"))
    tab.click("Correct bib 1, Ann")
    expect history(tab) == ["59:00 recorded Tim, Mar 1, 2027, 11:30 AM"]
  })
}

test "a time that was removed can be traced, even once the results are final" {
  play(() => {
    Field { race_id, olga, tim, .. } = Field(0)
    tim.send(recording(race_id, 0, 1, "59:00"))
    wait_until("11:35")
    _ = olga.send(correcting(race_id, 0, 1, "59:00", "59:30"))
    wait_until("11:40")
    _ = tim.send(correcting(race_id, 0, 1, "59:30", ""))
    if each(false, true) {
      olga.send(
        Server.race_day.make_final(race_id, Seen.of(olga.send(Server.race_day.outcome(race_id))))
      )
    }

    tab = tim.open_tab("/races/{race_id}/timing/1")
    expect look_up(tab, "Bib 1, Ann") == [
      "59:30 removed Tim, Mar 1, 2027, 11:40 AM",
      "59:00 corrected to 59:30 Olga, Mar 1, 2027, 11:35 AM",
      "59:00 recorded Tim, Mar 1, 2027, 11:30 AM",
    ]
    expect look_up(tab, "Bib 2, Bo").is_empty()
    expect tab.is_visible("No time has been recorded for them here.")
    wait(5s)
    expect states(tab) == ["Not yet", "Not yet"] and logged(tab).size == 3
  })
}

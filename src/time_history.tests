// Tracing who changed a runner's time at a checkpoint.
import test_tabs { BrowserTab, css }
import server/scenarios { becomes_true, wait }
import ../share/clock { clock_text }
import ./account { signed_in }
import ./desk
import ./desk_helpers { logged, open_desk, states }
import ./helpers {
  River, bridge, correcting, making_final, new_race, organizer, recording, refusal, river_at,
  timekeeper, wait_until,
}
import ./main { play }
import ./timing { Passing }

with scenarios, test_tabs

// Each change that's shown, followed by who made it and when.
fn history(tab: BrowserTab) -> List<Text> {
  tab.texts(css("[aria-label='Changes to this time'] li")).map(it => it.replace("\u{202f}", " "))
}

fn look_up(tab: BrowserTab, runner: Str) -> List<Text> {
  tab.type("Runner to trace", runner)
  tab.click(runner)
  history(tab)
}

test "opening a runner's time says who recorded it, however many have been timed since" {
  play(() => {
    River { id, olga, tim, .. } = river_at("11:30", runners: 13)
    tim.send(recording(id, bridge, 1, "59:00"))
    wait(1m)
    for bib in 2..=13 { olga.send(recording(id, bridge, bib, "1:00:00")) }

    tab = open_desk(olga, id, bridge)
    expect logged(tab) == List.filled(12, Text("1:00:00"))
    tab.click("Correct bib 1, Ann")
    expect history(tab) == ["59:00 recorded Tim, Mar 1, 2027, 11:30 AM"]
  })
}

test "a time that was removed can be traced, even once the results are final" {
  play(() => {
    River { id, olga, tim, .. } = river_at("11:30")
    tim.send(recording(id, bridge, 1, "59:00"))
    wait_until("11:35")
    _ = olga.send(correcting(id, bridge, 1, "59:00", "59:30"))
    wait_until("11:40")
    _ = tim.send(correcting(id, bridge, 1, "59:30", ""))
    if each(false, true) { olga.send(making_final(olga, id)) }

    tab = open_desk(tim, id, bridge)
    expect look_up(tab, "Bib 1, Ann") == [
      "59:30 removed Tim, Mar 1, 2027, 11:40 AM",
      "59:00 corrected to 59:30 Olga, Mar 1, 2027, 11:35 AM",
      "59:00 recorded Tim, Mar 1, 2027, 11:30 AM",
    ]
    expect look_up(tab, "Bib 2, Bo").is_empty()
    expect tab.is_visible("No time has been recorded for them here.")
    wait(5s)
    expect states(tab) == ["Due 1:00:00", "Due 1:00:00"] and logged(tab).size == 3
  })
}

test "only those who may time a race can trace its times" {
  play(() => {
    omar = organizer("Omar")
    tess = timekeeper("Tess", omar, new_race(omar))
    River { id, olga, tim, ann, bo } = river_at("11:30")
    tim.send(recording(id, bridge, 1, "59:00"))
    if each(false, true) { olga.send(making_final(olga, id)) }

    passing = Passing { race_id: id, checkpoint: bridge, bib: 1 }
    for outsider in [ann, bo, tess, omar] {
      expect refusal(outsider, Server.desk.history(passing))
        == "Only this race's timekeepers can do that."
    }

    for reader in [tim, olga, signed_in("admin")] {
      expect reader.send(Server.desk.history(passing)).map(it => it.made_by) == ["Tim"]
    }

    expect refusal(tim, Server.desk.history(Passing { ..passing, bib: 3 }))
      == "Nobody in this race has bib 3."
    expect refusal(tim, Server.desk.history(Passing { ..passing, checkpoint: 4 }))
      == "There's no such checkpoint."
  })
}

test "tracing a time without signal says that it failed, and leaves the desk working" {
  play(() => {
    River { id, tim, .. } = river_at("11:30")
    tim.send(recording(id, bridge, 1, "59:00"))
    tab = open_desk(tim, id, bridge)
    tab.set_network(:offline)
    expect look_up(tab, "Bib 1, Ann").is_empty()
    wait(10s)
    expect tab.has_text(css(".tracer"), "reach")
    tab.click("Record bib 2, Bo")
    expect states(tab) == ["59:00", "1:30:10 unsaved"]

    tab.set_network(:ok)
    expect becomes_true(20s, () => history(tab) == ["59:00 recorded Tim, Mar 1, 2027, 11:30 AM"])
  })
}

type Either = Int where 0 <= it <= 1
type Repeats = Int where 1 <= it <= 15

// Someone gives a runner this many times in a row at a checkpoint, and may then remove the last.
data Burst { is_by_tim: Bool, runner: Either, checkpoint: Either, times: Repeats, removes: Bool }
type Bursts = List<Burst> where it.size <= 5

test "every change to any time can be read, newest first, with its maker and its moment" (
  bursts: Bursts,
  is_final: Bool,
) {
  set_time_limit(2m)
  play(() => {
    River { id, olga, tim, .. } = river_at("11:30")
    var saved = Map<(Int, Int), Text>(), expected = Map<(Int, Int), List<Text>>(), count = 0
    for step, burst in bursts {
      Burst { is_by_tim, runner, checkpoint, times, removes } = burst
      (maker, name) = if is_by_tim { (tim, "Tim") } else { (olga, "Olga") }
      for i in 0..times + Int(removes) {
        count += 1
        was = copy (saved.get((runner, checkpoint)) else "")
        time = if i < times { clock_text(1800 * (checkpoint + 1) + count) } else { "" }
        what = if was == "" {
          maker.send(recording(id, checkpoint, runner + 1, time))
          "{time} recorded"
        } else {
          _ = maker.send(correcting(id, checkpoint, runner + 1, was, time))
          if time == "" { "{was} removed" } else { "{was} corrected to {time}" }
        }

        saved[(runner, checkpoint)] = time
        line = "{what} {name}, Mar 1, 2027, 11:3{step} AM"
        expected.get_or_insert((runner, checkpoint), []).insert(0, line)
      }

      wait(1m)
    }

    if is_final { olga.send(making_final(olga, id)) }
    for checkpoint, reader in [tim, olga] {
      tab = open_desk(reader, id, checkpoint)
      before = (states(tab), logged(tab))
      for runner, label in ["Bib 1, Ann", "Bib 2, Bo"] {
        expect look_up(tab, label) == (expected.get((runner, checkpoint)) else [])
      }

      expect (states(tab), logged(tab)) == before
    }
  })
}

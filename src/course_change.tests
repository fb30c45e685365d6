// A course that changes while someone is filling in their prediction.
import calls { Edit }
import test_tabs { BrowserTab, css }
import server/scenarios { TestClient, wait }
import ../share/clock { clock_text }
import ../share/course { Km }
import ./account { joined }
import ./entering
import ./helpers {
  details, early_wave, finish, main_wave, new_race, organizer, sealing, steady, times_of,
}
import ./main { play }
import ./organizing { CheckpointRow }
import ./races

with scenarios, test_tabs

data Planning { id: Text, olga: TestClient, ann: TestClient, tab: BrowserTab }

// Nobody has entered, and Ann has typed a time for each section.
fn Planning.new() -> Planning {
  (olga, ann) = (organizer(), joined("Ann"))
  id = new_race(olga)
  tab = ann.open_tab("/races/{id}/prediction")
  for i, time in ["50:00", "51:00", "52:00", "1:05:00"] {
    tab.type("Time to {details().checkpoints[i].name}", time)
  }

  Planning { id, olga, ann, tab }
}

fn Planning.change_course(self, change: fn(edit List<CheckpointRow>)) {
  saved = @olga.send(Server.organizing.details_of(@id))
  var changed = copy saved
  change(edit changed.checkpoints)
  _ = @olga.send(Server.organizing.update(@id, Edit.of(saved, changed)))
  wait(3s)
}

fn Planning.typed(self) -> List<Text> {
  course = @ann.send(Server.races.overview(@id)).course
  expect @tab.count(css(".section input")) == course.size
  course.map(checkpoint => @tab.value("Time to {checkpoint.name}"))
}

fn Planning.is_told(self) -> Bool { @tab.has_text(css("main"), "The course has changed") }

test "when Mill is removed, the other sections keep their times, and one press seals the rest" {
  play(() => {
    planning = Planning()
    tab = planning.tab
    planning.change_course((edit rows) => _ = rows.remove(1))
    expect planning.typed() == ["50:00", "", "1:05:00"] and planning.is_told()

    tab.type("Time to Park", "1:43:00")
    tab.type("Time to Finish", "1:06:00")
    expect tab.texts(css(".stats dd"))[0] == "3:39:00"
    tab.click("Seal and enter")
    expect times_of(planning.ann, planning.id) == ["50:00", "1:43:00", "1:06:00"]
    expect not planning.is_told()
  })
}

test "moving or adding a checkpoint clears the sections beside it, and renaming one clears none" {
  play(() => {
    planning = Planning()
    match each("move", "add", "rename") {
      "move" => {
        planning.change_course((edit rows) => rows[1].km = 25)
        expect planning.typed() == ["50:00", "", "", "1:05:00"] and planning.is_told()
      }
      "add" => {
        planning.change_course((edit rows) => rows.push(CheckpointRow {
          id: 9,
          name: "Lock",
          km: 5,
        }))

        expect planning.typed() == ["", "", "51:00", "52:00", "1:05:00"] and planning.is_told()
      }
      else => {
        planning.change_course((edit rows) => rows[1].name = "Weir")
        expect planning.typed() == ["50:00", "51:00", "52:00", "1:05:00"] and not planning.is_told()
      }
    }
  })
}

test "a finish time is spread over the course that the form shows, before and after it changes" {
  play(() => {
    planning = Planning()
    tab = planning.tab
    tab.type("Start from a finish time", "4:13:10")
    tab.click("Spread it evenly")
    expect planning.typed() == ["1:00:00", "1:00:00", "1:00:00", "1:13:10"]

    planning.change_course((edit rows) => rows[finish].km = 42)
    expect planning.typed() == ["1:00:00", "1:00:00", "1:00:00", ""]
    tab.type("Start from a finish time", "3:30:00")
    tab.click("Spread it evenly")
    tab.click("Seal and enter")
    expect times_of(planning.ann, planning.id) == ["50:00", "50:00", "50:00", "1:00:00"]
  })
}

test "times stay with their sections if the course changes while she's away, or as she seals" {
  play(() => {
    planning = Planning()
    (tab, way) = (planning.tab, each("back", "link", "reload", "seal"))
    match way {
      "back" | "link" => tab.click("Race")
      "reload" => tab.hide()
      else => tab.set_network(:offline)
    }

    planning.change_course((edit rows) => _ = rows.remove(1))
    match way {
      "back" => tab.back()
      "link" => tab.click("My prediction")
      "reload" => tab.reload()
      else => tab.click("Seal and enter")
    }

    tab.show()
    tab.set_network(:ok)
    wait(10s)
    expect planning.typed() == ["50:00", "", "1:05:00"]
    expect times_of(planning.ann, planning.id).is_empty()
    tab.type("Time to Park", "1:43:00")
    tab.click("Seal and enter")
    expect times_of(planning.ann, planning.id) == ["50:00", "1:43:00", "1:05:00"]
  })
}

test "the form has a row for each of the new sections, even if the course changes during a seal" {
  is_reply_late = each(false, true)
  play(() => {
    planning = Planning()
    Planning { id, ann, tab, .. } = planning
    tab.set_network(if is_reply_late { :late_reply(8s) } else { :late_request(8s) })
    tab.click("Seal and enter")
    ann.send(Server.entering.withdraw(id))
    planning.change_course((edit rows) => rows.push(CheckpointRow { id: 9, name: "Lock", km: 5 }))
    wait(10s)
    expect planning.typed() == ["", "", "51:00", "52:00", "1:05:00"] and planning.is_told()
  })
}

test "a change of course keeps her wave, her cursor and a time that's half typed" {
  play(() => {
    planning = Planning()
    Planning { id, olga, ann, tab } = planning
    _ = olga.send(helpers.planning(olga, id, [early_wave, main_wave]))
    wait(3s)
    tab.type("Your wave", "{main_wave.id}")
    tab.type("Time to Finish", "1:0")
    planning.change_course((edit rows) => _ = rows.remove(1))
    expect planning.typed() == ["50:00", "", "1:0"] and tab.is_focused("Time to Finish")

    tab.type("Time to Park", "1:43:00")
    tab.type("Time to Finish", "1:06:00")
    tab.click("Seal and enter")
    expect ann.send(Server.races.overview(id)).my_wave_id == main_wave.id
  })
}

test "a prediction that's sealed in another tab still isn't replaced without asking" {
  play(() => {
    planning = Planning()
    Planning { id, ann, tab, .. } = planning
    _ = ann.send(sealing(ann, id, steady))
    wait(3s)
    tab.click("Seal the changes")
    expect times_of(ann, id)[0] == "1:00:00" and tab.count("Keep mine") > 0
    expect not planning.is_told()
  })
}

// Olga keeps the finish, and has a checkpoint at each of these distances or not. Ann then types in
// some of the sections.
data Round { has_checkpoint: [Bool; 4], is_typed: [Bool; 5] }

const distances: [Km] = [5, 10, 20, 30]

// Each section's first and last meter.
fn Planning.sections(self) -> List<(Int, Int)> {
  ends = @ann.send(Server.races.overview(@id)).course.map(it => it.km.units)
  List.filled_by(ends.size, i => (if i == 0 { 0 } else { ends[i - 1] }, ends[i]))
}

test "however the course changes, a time stays with its section, and what's shown is sealed" (
  rounds: [Round; 3],
) {
  set_time_limit(2m)
  play(() => {
    planning = Planning()
    tab = planning.tab
    var meant = Map<(Int, Int), Int>()
    for i, seconds in [3000, 3060, 3120, 3900] { meant[planning.sections()[i]] = seconds }

    for number, round in rounds {
      planning.change_course((edit rows) => {
        rows.retain(row => row.name == "Finish")
        for i, km in distances {
          if round.has_checkpoint[i] { rows.push(CheckpointRow { id: i, name: "Post {i}", km }) }
        }
      })

      sections = planning.sections()
      meant.retain((section, _) => sections.has(section))
      expect planning.typed() == sections.map(it => meant.get(it).map(clock_text) else "")

      // No two times are alike, and the last round leaves no blanks.
      course = planning.ann.send(Server.races.overview(planning.id)).course
      for i, section in sections {
        if round.is_typed[i] or (number == rounds.size - 1 and not meant.has(section)) {
          seconds = 4000 + 100 * number + i
          meant[section] = seconds

          // If her cursor's field has gone, a page drops her keys until she picks another.
          tab.click("Time to {course[i].name}")
          tab.type("Time to {course[i].name}", clock_text(seconds))
        }
      }
    }

    shown = planning.typed()
    expect tab.texts(css(".stats dd"))[0] == clock_text(meant.values().sum())
    tab.click("Seal and enter")
    expect times_of(planning.ann, planning.id) == shown
  })
}

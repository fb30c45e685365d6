// A course that changes while someone is filling in their prediction.
import calls { Edit }
import test_tabs { BrowserTab, css }
import server/scenarios { TestClient, wait }
import ./account { joined }
import ./helpers { details, new_race, organizer, times_of }
import ./main { play }
import ./organizing { CheckpointRow }
import ./races

with scenarios, test_tabs

data Planning { id: Text, olga: TestClient, ann: TestClient, tab: BrowserTab }

// Nobody has entered, and Ann has typed a time for each section.
fn Planning.new() -> Planning {
  (olga, ann) = (organizer(), joined("Ann"))
  id = new_race(olga)
  tab = ann.open_tab("/races/{id}/prediction")
  for i, time in ["50:00", "51:00", "52:00", "1:05:00"] {
    tab.type("Time to {details().checkpoints[i].name}", time)
  }

  Planning { id, olga, ann, tab }
}

fn Planning.change_course(self, change: fn(edit List<CheckpointRow>)) {
  saved = @olga.send(Server.organizing.details_of(@id))
  var changed = copy saved
  change(edit changed.checkpoints)
  _ = @olga.send(Server.organizing.update(@id, Edit.of(saved, changed)))
  wait(3s)
}

fn Planning.typed(self) -> List<Text> {
  course = @ann.send(Server.races.overview(@id)).course
  expect @tab.count(css(".section input")) == course.size
  course.map(checkpoint => @tab.value("Time to {checkpoint.name}"))
}

fn Planning.is_told(self) -> Bool { @tab.has_text(css("main"), "The course has changed") }

test "when Mill is removed, the other sections keep their times, and one press seals the rest" {
  play(() => {
    planning = Planning()
    tab = planning.tab
    planning.change_course((edit rows) => _ = rows.remove(1))
    expect planning.typed() == ["50:00", "", "1:05:00"] and planning.is_told()

    tab.type("Time to Park", "1:43:00")
    tab.type("Time to Finish", "1:06:00")
    expect tab.texts(css(".stats dd"))[0] == "3:39:00"
    tab.click("Seal and enter")
    expect times_of(planning.ann, planning.id) == ["50:00", "1:43:00", "1:06:00"]
    expect not planning.is_told()
  })
}

test "moving or adding a checkpoint clears the sections beside it, and renaming one clears none" {
  play(() => {
    planning = Planning()
    match each("move", "add", "rename") {
      "move" => {
        planning.change_course((edit rows) => rows[1].km = 25)
        expect planning.typed() == ["50:00", "", "", "1:05:00"] and planning.is_told()
      }
      "add" => {
        planning.change_course((edit rows) => rows.push(CheckpointRow {
          id: 9,
          name: "Lock",
          km: 5,
        }))

        expect planning.typed() == ["", "", "51:00", "52:00", "1:05:00"] and planning.is_told()
      }
      else => {
        planning.change_course((edit rows) => rows[1].name = "Weir")
        expect planning.typed() == ["50:00", "51:00", "52:00", "1:05:00"] and not planning.is_told()
      }
    }
  })
}

// What the scenes at a timekeeper's desk share.
import test_server
import test_tabs { BrowserTab, css }
import server/scenarios { TestClient, kill }
import ../share/clock { clock_text }
import ./desk
import ./helpers { River }

// ## Opening and using a desk

pub fn open_checkpoints(timekeeper: TestClient, race_id: Str) -> BrowserTab {
  timekeeper.open_tab("/races/{race_id}/timing")
}

pub fn open_desk(timekeeper: TestClient, race_id: Str, checkpoint: Int) -> BrowserTab {
  timekeeper.open_tab("/races/{race_id}/timing/{checkpoint + 1}")
}

// With "" for the time, this enters the bib alone.
pub fn type_time(tab: BrowserTab, bib: Str, time: Str) {
  tab.type("Bib", bib)
  tab.type("Time", time)
  tab.press("enter")
}

// ## What it shows

// What each tile says, in the order of the bibs.
pub fn states(tab: BrowserTab) -> List<Text> { tab.texts(css(".tile .state")) }

// The latest changes, newest first.
pub fn logged(tab: BrowserTab) -> List<Text> { tab.texts(css("[aria-label='Latest here'] b")) }

// The times that are listed as unsaved.
pub fn listed(tab: BrowserTab) -> List<Text> { tab.texts(css(".unsaved b")) }

// ## What the server has

// Each runner's time at a checkpoint, or "" for none.
pub fn saved_times(race: River, checkpoint: Int) -> List<Text> {
  race.olga.send(Server.desk.at(race.id, checkpoint)).runners
    .map(it => it.time.map(time => "{time}") else "")
}

// The latest changes at a checkpoint, newest first.
pub fn saved_log(race: River, checkpoint: Int) -> List<Text> {
  race.olga.send(Server.desk.at(race.id, checkpoint)).log
    .map(it => "bib {it.bib} {clock_text(it.time else 0)}")
}

// ## Losing the signal

// The ways to have no signal. The browser only knows of the first.
pub type Outage = offline | silent | server_down

pub fn Outage.begin(self, tab: BrowserTab) {
  match self {
    :offline => tab.set_network(:offline)
    :silent =>
      tab.set_network(:lost_request(test_server.every_time), only: "/_calls/", optional: true)
    :server_down => kill()
  }
}

pub fn Outage.end(self, tab: BrowserTab) {
  if self is :server_down { scenarios.start([]) } else { tab.set_network(:ok) }
}

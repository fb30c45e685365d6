// Whether the server can be reached. A browser knows when it has no network at all, but a weak
// signal only shows as calls that aren't answered.
import tab
import ../../src/races
import ./waits

pub var is_lost = false

// How many tasks are awaiting `watch`. However many there are, only `check_signal` asks for them.
var watchers = 0

var is_asking = false

// Notices a lost signal within 20 seconds, for as long as it's awaited.
pub fn watch() {
  @watchers += 1
  on_exit(() => @watchers -= 1)
  await until false
}

task check_signal {
  run while @watchers > 0

  on_exit(() => @is_asking = false)
  loop {
    await sleep(waits.between_checks)
    @is_asking = true
    @is_lost = not await ask_server()
    @is_asking = false
  }
}

// A call that meets silence would take too long to fail.
task expect_answer {
  run while @is_asking

  await sleep(waits.for_answer)
  @is_lost = true
}

task follow_browser {
  run while not tab.online

  @is_lost = true
}

// Only an answer shows that the signal is back, since a browser can be wrong either way.
task look_for_signal {
  run while @is_lost
  restart on tab.online

  while not await ask_server() { await sleep(waits.between_looks_for_signal) }
  @is_lost = false
}

// Returns whether it answered.
fn ask_server() -> Bool {
  _ = await Server.races.current_time() catch error { return error.kind is :signed_out }
  true
}

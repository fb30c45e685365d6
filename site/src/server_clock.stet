// The server's time. Timekeepers stamp runners with it, so a phone whose own clock is wrong mustn't
// matter.
import ../../share/clock { clock_text }
import ../../src/races { Overview }

// How far the server's clock is ahead of this device's. It's none until the server has answered.
var offset: Duration? = none

// A slower answer says too little about when the server gave it.
const max_round_trip = 2s

// Keeps `offset` right for as long as it's awaited.
pub fn follow() {
  loop {
    await measure_offset()
    await sleep(if @offset is none { 1s } else { 1m })
  }
}

fn measure_offset() {
  asked_at = Clock.now()
  server_time = await Server.races.current_time() catch _ { return }
  if offset_from(asked_at, server_time, Clock.now()) is some(measured) { @offset = measured }
}

// This takes the server to have answered halfway between the two readings of the device's clock.
fn offset_from(asked_at: Moment, server_time: Moment, heard_at: Moment) -> Duration? {
  round_trip = heard_at - asked_at
  if 0s <= round_trip <= max_round_trip { server_time - (asked_at + round_trip / 2) } else { none }
}

test "a device that's seven minutes slow is put right, but not by an answer that took long" {
  device = Moment.from_seconds(1_000)
  expect offset_from(device, device + 7m + 200ms, device + 400ms) == 7m
  expect offset_from(device, device + 7m, device + 9s) is none
}

pub fn now() -> Moment? { Clock.now() + try @offset }

// Counts down to the start, and then shows the time since the gun.
pub view RaceClock(race: Overview) {
  var shown_at: Moment? = none

  task tick {
    restart on @offset

    loop {
      @shown_at = now()
      await sleep(500ms)
    }
  }

  <div class="clock" role="timer">
    <small>
      if race.phase is :entering { "Starts in" } else { "Race clock" }
    </small>
    <b>
      match @shown_at {
        none => "–"
        some(time) if race.phase is :entering => "{countdown(race.starts_at - time)}"
        some(time) => "{clock_text(max(0, (time - race.gun_at).seconds()))}"
      }
    </b>
  </div>
}

fn countdown(left: Duration) -> Text {
  if left >= 48h { "{left / 24h} days" } else { clock_text(max(0, left.seconds())) }
}

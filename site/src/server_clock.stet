// The server's time. Timekeepers stamp runners with it, so a phone whose own clock is wrong mustn't
// matter.
import ../../share/clock { clock_text }
import ../../share/phase { Phase }
import ../../share/race_clock
import ../../src/races { Overview }

// How far the server's clock is ahead of this device's. It's none until the server has answered.
var offset: Duration? = none

// This stands in for `offset` in telling whether a race has started, so that a desk opens even if
// no answer was quick. It's from the last slow one, or else it goes by the device's clock.
var rough_offset: Duration? = none

// The device's clock at the last tick, since markup can't read a clock.
var ticked_at: Moment? = none

// A slower answer says too little about when the server gave it.
const max_round_trip = 2s

// Keeps `offset` right for as long as it's awaited.
pub fn follow() {
  loop {
    await measure_offset()
    await sleep(if @offset is none { 1s } else { 1m })
  }
}

fn measure_offset() {
  asked_at = Clock.now()
  server_time = await Server.races.current_time() catch _ {
    @rough_offset = @rough_offset else 0s
    return
  }

  heard_at = Clock.now()
  @rough_offset = server_time - heard_at
  if offset_from(asked_at, server_time, heard_at) is some(measured) { @offset = measured }
}

// This takes the server to have answered halfway between the two readings of the device's clock.
fn offset_from(asked_at: Moment, server_time: Moment, heard_at: Moment) -> Duration? {
  round_trip = heard_at - asked_at
  if 0s <= round_trip <= max_round_trip { server_time - (asked_at + round_trip / 2) } else { none }
}

test "a device that's seven minutes slow is put right, but not by an answer that took long" {
  device = Moment.from_seconds(1_000)
  expect offset_from(device, device + 7m + 200ms, device + 400ms) == 7m
  expect offset_from(device, device + 7m, device + 9s) is none
}

pub fn now() -> Moment? { Clock.now() + try @offset }

// Keeps `phase_of` and the race clock moving for as long as it's awaited.
pub fn tick() {
  loop {
    @ticked_at = Clock.now()
    await sleep(500ms)
  }
}

// A race starts at the time that was last heard of, with or without a signal.
pub fn phase_of(race: Overview) -> Phase {
  race.phase.as_of(rough_time() else return race.phase, race.starts_at)
}

pub fn is_still_to_come(moment: Moment) -> Bool { rough_time() is some(time) and time < moment }

// Like `is_still_to_come`, this is false until the page has some idea of the time.
pub fn has_come(moment: Moment) -> Bool { rough_time() is some(time) and time >= moment }

fn rough_time() -> Moment? { (try @ticked_at) + (@offset else try @rough_offset) }

// Counts down to the start, and then shows the time since the gun.
pub view RaceClock(race: Overview) {
  live is_counting_down = phase_of(race) is :entering

  <div class="clock" role="timer">
    <small>
      if @is_counting_down { "Starts in" } else { "Race clock" }
    </small>
    <b>
      match shown_time() {
        none => "–"
        some(time) if @is_counting_down => "{countdown(race.starts_at - time)}"
        some(time) => "{race_clock.text_at(race.gun_at, time)}"
      }
    </b>
  </div>
}

fn shown_time() -> Moment? { (try @ticked_at) + try @offset }

fn countdown(left: Duration) -> Text {
  if left >= 48h { "{left / 24h} days" } else { clock_text(max(0, left.seconds())) }
}

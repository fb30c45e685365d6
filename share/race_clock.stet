// The race clock, which counts whole seconds from the gun. The server and the page both convert
// here. Claims and rules do their own sums, so that they'd notice a mistake in these.
import ./clock { clock_text }

// This rounds down, so it's negative for just the moments before the gun.
pub fn seconds_at(gun_at: Moment, moment: Moment) -> Int {
  claim (result < 0) == (moment < gun_at)

  (moment - gun_at).seconds()
}

pub fn moment_at(gun_at: Moment, seconds: Int) -> Moment { gun_at + 1s * seconds }

// What the clock's face shows, which stands at 0:00 until the gun.
pub fn text_at(gun_at: Moment, moment: Moment) -> Text {
  clock_text(max(0, seconds_at(gun_at, moment)))
}

test "a second begins at its own moment, and lasts until the next" (seconds: i16) {
  gun_at = Moment.from_ms(1_000_600)
  moment = moment_at(gun_at, seconds)
  expect [-1ms, 0ms, 999ms].map(it => seconds_at(gun_at, moment + it) - seconds) == [-1, 0, 0]
}

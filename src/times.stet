// The times at which one runner passed the checkpoints.
import ../share/clock { Seconds }

// `passed` has an item for each checkpoint, which is none where the runner hasn't been timed.
pub data Times { passed: List<Seconds?> } where are_in_order(passed)

pub spec fn Times.are_after(self, start: Int) -> Bool {
  every time in @passed {
    if time is some(seconds) { seconds > start }
  }
}

pub fn are_in_order(passed: [Seconds?]) -> Bool {
  claim result == every i in 0..passed.size {
    every j in i + 1..passed.size {
      if passed[i] is some(earlier) and passed[j] is some(later) { earlier < later }
    }
  }

  var latest = 0
  for done, time in passed {
    invariant every i in 0..done { (passed[i] else 0) <= latest }

    seconds = time else continue
    if seconds <= latest { return false }
    latest = seconds
  }

  true
}

// Returns another checkpoint whose time can't be right if `seconds` is, and that time. It prefers
// the nearest one, which is the likeliest to show a timekeeper what went wrong.
pub fn clash(passed: [Seconds?], checkpoint: Int, seconds: Seconds) -> (Int, Seconds)? {
  claim (result is none) == every other in 0..passed.size {
    if passed[other] is some(time) {
      (if other < checkpoint { time < seconds }) and (if other > checkpoint { time > seconds })
    }
  }

  for earlier in reverse 0..checkpoint {
    if passed[earlier] is some(time) and time >= seconds { return (earlier, time) }
  }

  for later in checkpoint + 1..passed.size {
    if passed[later] is some(time) and time <= seconds { return (later, time) }
  }

  none
}

test "a time clashes with another just when it would put them out of order" (
  gaps: List<u8?>,
  position: u8,
  time: u8,
) {
  var passed = List<Seconds?>(), elapsed = 0
  for gap in gaps {
    elapsed += Int(gap else 0) % 20 + 1
    passed.push(if gap is none { none } else { Seconds.of(elapsed) })
  }

  passed.push(none)
  (checkpoint, seconds) = (Int(position) % passed.size, Int(time) + 1)
  found = clash(passed, checkpoint, seconds)
  passed[checkpoint] = seconds
  expect (found is none) == are_in_order(passed)
}

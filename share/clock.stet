// Times on the race clock, as people type and read them.

const max_seconds = 100 * 3600 - 1  // 99:59:59

// The length of a section, or how long after the gun a runner passed a checkpoint.
pub type Seconds = Int where 1 <= it <= max_seconds

// When someone started, on the race clock. Unlike a time, it can be at the gun itself.
pub type StartSeconds = Int where 0 <= it <= max_seconds

// A time that a form's field can hold.
pub data ClockTime { seconds: Seconds }

pub ClockTime is Shown {
  fn text(self) -> Text { clock_text(@seconds) }
}

pub ClockTime is FromText {
  misfit = "must be a time in whole seconds, such as 27:30 or 1:05:00"

  fn read(text: Str) -> ClockTime? {
    ClockTime { seconds: try Seconds.of(try read_seconds(text)) }
  }
}

// A start that a form's field can hold.
pub data StartTime { seconds: StartSeconds }

pub StartTime is Shown {
  fn text(self) -> Text { clock_text(@seconds) }
}

pub StartTime is FromText {
  misfit = "must be a time in whole seconds, such as 0:00, 27:30 or 1:05:00"

  fn read(text: Str) -> StartTime? {
    StartTime { seconds: try StartSeconds.of(try read_seconds(text)) }
  }
}

// Reads 27:30 or 1:05:00. A phone's number pad has no colon, so a dot or a comma will do, and so
// will the digits alone, as in 10500. A bare 27 could be minutes or seconds, so it isn't read.
// Nor is 57:30.25, since a second kind of mark begins a fraction of a second.
pub fn read_seconds(text: Str) -> Int? {
  typed = text.trim()
  parts = match [":", ".", ","].first_where(mark => typed.contains(mark)) {
    some(mark) => typed.split_text(mark).list()
    none => try split_digits(typed)
  }

  if parts.size > 3 or parts[0].size > 3 { return none }

  var seconds = Int(try parts[0].parse_digits(10))
  for part in parts[1..] {
    number = try part.parse_digits(10)
    if part.size != 2 or number > 59 { return none }
    seconds = seconds * 60 + Int(number)
  }

  seconds
}

fn split_digits(digits: Str) -> List<Str>? {
  if not digits.bytes.all(byte => byte.is_digit()) { return none }
  size = digits.size
  match size {
    3 | 4 => [digits[..size - 2], digits[size - 2..]]
    5 | 6 => [digits[..size - 4], digits[size - 4..size - 2], digits[size - 2..]]
    else => none
  }
}

// Writes a length of time as 0:07, 27:30 or 1:05:00.
pub fn clock_text(seconds: Int) -> Text {
  (hours, minutes, rest) = (seconds / 3600, seconds / 60 % 60, (seconds % 60).zero_pad(2))
  if hours > 0 { "{hours}:{minutes.zero_pad(2)}:{rest}" } else { "{minutes}:{rest}" }
}

// Returns the seconds that each kilometer takes, to the nearest one.
pub fn pace(seconds: Int, meters: Int) -> Int {
  require meters > 0

  (seconds * 1000 + meters / 2) / meters
}

pub fn pace_text(seconds: Int, meters: Int) -> Text { "{clock_text(pace(seconds, meters))} /km" }

// Nobody keeps up two minutes a kilometer, so such a time is probably a typing mistake.
pub fn is_superhuman(seconds: Int, meters: Int) -> Bool { seconds * 1000 < meters * 120 }

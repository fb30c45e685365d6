test "a time can be typed with colons, dots or commas, or as digits alone" {
  expect read_seconds(each("27:30", " 27.30 ", "27,30", "2730", "0:27:30")) == 1650
  expect read_seconds(each("1:05:00", "1.05.00", "10500", "010500", "65:00")) == 3900
  expect read_seconds(each("0:07", "007")) == 7
}

test "a time that could be misread is refused" {
  typed =
    each("", "27", "27.5", "27:60", "1:5:00", "1:00:00:00", "-1:00", ":30", "27:", "é30", "1234567")
  expect read_seconds(typed) is none
}

test "a time with hundredths is refused, and the same figures with one kind of mark are read" {
  expect read_seconds(each("57:30.25", "57:30,25", "57.30,25", "1:05.30")) is none
  expect read_seconds(each("57:30", "57.30", "57,30", "5730")) == 3450
  expect read_seconds(each("1:05:30", "1.05.30", "10530")) == 3930
  expect read_seconds("57.30.25") == 57 * 3600 + 30 * 60 + 25
}

expect ClockTime.read("0:00") is none
expect ClockTime.read("100:00:00") is none

expect clock_text(0) == "0:00"
expect clock_text(3599) == "59:59"
expect clock_text(3600) == "1:00:00"

// A four-hour marathon is 341.3 seconds a kilometer, and one more minute makes it 342.7.
expect pace_text(14_400, 42_195) == "5:41 /km"
expect pace_text(14_460, 42_195) == "5:43 /km"

test "every time reads back as it's written" (seconds: Seconds) {
  time = ClockTime { seconds }
  expect ClockTime.read("{time}") == time
}

type Mark = Int where 0 <= it <= 2
type Hours = Int where 0 <= it <= 99
type Sixtieths = Int where 0 <= it <= 59

test "three figures are hours, minutes and seconds just if the marks between them are alike" (
  hours: Hours,
  minutes: Sixtieths,
  seconds: Sixtieths,
  first: Mark,
  second: Mark,
) {
  marks = [":", ".", ","]
  rest = "{minutes.zero_pad(2)}{marks[second]}{seconds.zero_pad(2)}"
  expect read_seconds(rest) == minutes * 60 + seconds
  expect read_seconds("{hours}{marks[first]}{rest}")
    == if first == second { some(hours * 3600 + minutes * 60 + seconds) } else { none }
}

test "no text makes reading panic" (text: Text) { _ = ClockTime.read(text) }

fn course_of(meters: [Int]) -> List<Checkpoint> {
  meters.map(it => Checkpoint { name: "Here", km: Km.units(it) })
}

test "a finish time is spread by the sections' lengths, with no second lost to rounding" {
  expect split_evenly(course_of([10_000, 20_000, 30_000, 42_195]), 14_400)
    == [3413, 3412, 3413, 4162]
  expect split_evenly(course_of([1000, 2000, 3000]), 100) == [33, 34, 33]
  expect split_evenly(course_of([250_000]), 359_999) == [359_999]
}

test "a section that's too short for a whole second gets none" {
  expect split_evenly(course_of([1, 42_195]), 14_400) == [0, 14_400]
}

test "on any course, the sections add up to the finish time" (gaps: List<u16>, finish: Seconds) {
  var meters: List<Int> = [1]
  for gap in gaps[..min(gaps.size, max_checkpoints - 1)] {
    meters.push(meters[meters.size - 1] + Int(gap) % 5000 + 1)
  }

  sections = split_evenly(course_of(meters), finish)
  expect sections.sum() == finish and sections.all(it => it >= 0)
}

const hour_each: List<Seconds> = [3600, 3600, 3600]

fn score(passed: [Seconds?]) -> Int { total_error(stretches(hour_each, passed)) }

test "a minute fast and a minute slow make two minutes of error, despite a perfect finish" {
  expect score([3540, 7200, 10_800]) == 120
}

test "one slow section is only counted once, though every later checkpoint is late" {
  expect score([3660, 7260, 10_860]) == 60
}

test "a missed checkpoint merges the sections on either side of it" {
  expect stretches([1000, 2000, 4000], [none, 3010, 7000]) == [
    Stretch { first: 0, last: 1, predicted: 3000, actual: 3010 },
    Stretch { first: 2, last: 2, predicted: 4000, actual: 3990 },
  ]
}

test "someone who was only timed at the finish has one stretch" {
  expect stretches(hour_each, [none, none, 10_000])
    == [Stretch { first: 0, last: 2, predicted: 10_800, actual: 10_000 }]
}

test "a run that isn't over is scored as far as it has got" {
  expect score([3500, none, none]) == 100
  expect score([none, none, none]) == 0
}

expect places([]).is_empty()
expect places([50, 10, none, 70, 10, 50]) == [3, 1, none, 5, 1, 3]

// The model follows how far behind their own schedule the runner is, and adds up how much that
// moves between one recorded time and the next.
test "the score matches a model that works from running totals" (
  sections: List<(Seconds, Seconds?)>,
) {
  var due = 0, behind = 0, expected = 0
  for (predicted, time) in sections {
    due += predicted
    if time is some(passed) {
      expected += (passed - due - behind).abs()
      behind = passed - due
    }
  }

  expect total_error(stretches(sections.map(it => it.0), sections.map(it => it.1))) == expected
}

test "the same run gets the same stretches, whenever it started" (
  sections: List<(Seconds, u16?)>,
  start: u16,
) {
  (predicted, taken) = (sections.map(it => it.0), sections.map(it => it.1))
  from_gun = taken.map(time => Seconds.of(Int(try time) + 1))
  on_clock = taken.map(time => Seconds.of(Int(try time) + 1 + start))
  expect stretches(predicted, since_start(on_clock, start)) == stretches(predicted, from_gun)
}

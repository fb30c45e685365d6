import ../../share/course { Km }

test "whatever the times, everything is drawn inside the chart" (
  sections: List<(u8, Seconds, u16?)>,
) {
  var course = List<Checkpoint>(), passed = List<Seconds?>(), meters = 0, elapsed = 0
  for (length, _, took) in sections[..min(sections.size, 50)] {
    meters += Int(length) * 10 + 1
    elapsed += Int(took else 0) % 5000 + 1
    course.push(Checkpoint { name: "Stop", km: Km.units(meters) })
    passed.push(if took is none { none } else { Seconds.of(elapsed) })
  }

  predicted = sections[..course.size].map(it => it.1)
  drawn = plot(course, predicted.map(it => some(it)), scoring.stretches(predicted, passed))
  expect drawn.gridlines.size <= 8
  for step in drawn.steps {
    expect 0.0 <= step.left < step.right <= 100.0
    expect 0.0 <= step.predicted_y <= 100.0 and 0.0 <= (step.actual_y else 0.0) <= 100.0
  }
}

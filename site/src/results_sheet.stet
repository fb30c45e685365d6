// The standings as a spreadsheet, with each runner's time at every checkpoint. Those count from
// their start, which is on the race clock.
import browser
import csv
import ../../src/races { Overview }
import ../../src/results { Standing }
import ./wording { wave_name, whereabouts }

pub fn download(race: Overview, standings: [Standing]) {
  var sheet = csv.Writer.for_people(',', [:general, :general, :words, :words, :words])
  titles: List<Text> = [
    "Place", "Bib", "Runner", "Note", "Wave", "Start", "Total error", "Predicted finish",
  ]
  sheet.write_row(titles + race.course.map(checkpoint => Text(checkpoint.name)))
  for standing in standings { sheet.write_row(cells(race, standing)) }

  // Excel needs the first character to read names that aren't ASCII.
  Files.download(File(["\u{feff}{sheet.take_text()}"], "results.csv"))
}

fn cells(race: Overview, standing: Standing) -> List<Text> {
  var passed = List.filled(race.course.size, Text("")), elapsed = 0
  for stretch in standing.stretches {
    elapsed += stretch.actual
    passed[stretch.last] = with_hours(elapsed)
  }

  summary: List<Text> = [
    standing.place.map(place => "{place}") else "",
    "{standing.bib}",
    standing.name,
    note(race, standing),
    wave_name(race, standing.wave_id),
    with_hours(standing.start),
    standing.score.map(score => with_hours(score)) else "",
    with_hours(standing.predicted_finish),
  ]

  summary + passed
}

fn note(race: Overview, standing: Standing) -> Text {
  if standing.disqualified_for is some(reason) { return "Disqualified: {reason}" }
  if standing.finish is none { whereabouts(race, standing) } else { "" }
}

// A spreadsheet would take 4:30 for four and a half hours.
fn with_hours(seconds: Int) -> Text {
  "{seconds / 3600}:{(seconds / 60 % 60).zero_pad(2)}:{(seconds % 60).zero_pad(2)}"
}

// How results are put into words.
import locale
import ../../share/clock { clock_text }
import ../../share/race_clock
import ../../share/scoring
import ../../share/waves
import ../../src/due { ToCome }
import ../../src/races { Overview }
import ../../src/results { Standing }
import ./server_clock

pub fn ordinal(place: Int) -> Text {
  suffix = match (place % 100 / 10, place % 10) {
    (1, _) => "th"
    (_, 1) => "st"
    (_, 2) => "nd"
    (_, 3) => "rd"
    else => "th"
  }

  "{place}{suffix}"
}

expect [1, 2, 3, 4, 11, 12, 21, 113].map(ordinal)
  == ["1st", "2nd", "3rd", "4th", "11th", "12th", "21st", "113th"]

// This is blank for the moment in which another query has heard of a wave and `race` hasn't.
pub fn wave_name(race: Overview, wave_id: Int) -> Text {
  waves.with_id(race.waves, wave_id)?.name else ""
}

// Writes when the race clock reads `seconds`, as a time of day.
pub fn time_of_day(race: Overview, seconds: Int) -> Text {
  locale.moment_time(race_clock.moment_at(race.gun_at, seconds))
}

// The same, with the day if it isn't the start's.
fn time_and_day(race: Overview, seconds: Int) -> Text {
  moment = race_clock.moment_at(race.gun_at, seconds)
  if locale.moment_date(moment) == locale.moment_date(race.starts_at) {
    time_of_day(race, seconds)
  } else {
    locale.date_time(moment, date_style: :month_and_day)
  }
}

pub fn to_come_text(race: Overview, to_come: ToCome) -> Text {
  if to_come.runners == 0 { return "Nobody to come" }
  count = "{to_come.runners} to come"
  (some(earliest), some(latest)) = (to_come.earliest, to_come.latest) else return count
  (from, to) = (time_and_day(race, earliest), time_and_day(race, latest))
  if from == to { "{count}, {from}" } else { "{count}, {from} to {to}" }
}

// Says what has become of a runner who has no finish time.
pub fn whereabouts(race: Overview, standing: Standing) -> Text {
  if race.phase is :final { return "Did not finish" }
  if standing.stretches.last() is some(latest) { return "Passed {race.course[latest.last].name}" }
  if standing.start > 0
      and server_clock.is_still_to_come(race_clock.moment_at(race.gun_at, standing.start)) {
    return "Starts at {time_of_day(race, standing.start)}"
  }

  "Not seen yet"
}

pub fn missed_text(standing: Standing) -> Text {
  "Missed at {standing.missed.with_noun("checkpoint", "checkpoints")}"
}

pub fn error_so_far(standing: Standing) -> Text {
  if standing.stretches.is_empty() { return "–" }
  "({clock_text(scoring.total_error(standing.stretches))})"
}

// Writes how much longer something took than was predicted, or with a minus, how much less.
pub fn signed_text(difference: Int) -> Text {
  sign = if difference < 0 { "−" } else if difference > 0 { "+" } else { "±" }
  "{sign}{clock_text(difference.abs())}"
}

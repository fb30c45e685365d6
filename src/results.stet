// The standings, which every member may see from the start.
import fields
import ../share/clock { Seconds, StartSeconds }
import ../share/scoring { Run, Stretch }
import ../share/waves { Start }
import ./access
import ./account
import ./race { Race }
import ./start_times
import ./state { Entry, State }

// `start` is on the race clock, and `finish` and the stretches count from it.
pub data Standing {
  key bib: Int,
  name: Text,
  wave_id: Int,
  start: Int,
  has_separate_start: Bool,
  place: Int?,
  score: Int?,  // Only those who are ranked have one.
  predicted_finish: Int,
  finish: Seconds?,
  missed: Int,  // how many checkpoints they passed without being timed
  disqualified_for: Text?,
  stretches: List<Stretch>,
}

pub Standing is fields.Fields { writes_null = true }

// Gives the finishers by place, then the others by how far they've got, and last the disqualified.
// Until the start is saved there are none.
export query standings(db: State, id: Text) -> List<Standing> {
  claim if succeeds and not has_started(db, id) { result.is_empty() }
  claim succeeds == (db.races.row(id) is not none)
  claim if succeeds and has_started(db, id) { has_each_entrant_once(db, id, result) }
  claim if succeeds { has_right_places(result) and goes_by_place(result) }

  rank(db, id)
}

spec fn has_started(db: State, race_id: Str) -> Bool {
  db.races.row(race_id) is some(race) and race.status is :started | :final
}

// `ranked` is how many runners have a place.
pub data RunnerResult { standing: Standing, predicted: List<Seconds>, ranked: Int }

export query runner(db: State, id: Text, bib: Int) -> RunnerResult {
  claim if succeeds { has_started(db, id) }
  claim if succeeds {
    result.standing.bib == bib and rank(db, id).has(result.standing)
  }

  claim every runner_id: Text {
    if has_started(db, id) and db.entries.row((id, runner_id))?.bib == bib {
      succeeds and access.sealed_by(db, id, runner_id)?.sections == result.predicted
    }
  }

  (runner_id, _) = access.runner_with_bib(db, id, bib)
  predicted = access.revealed_prediction(db, id, runner_id).sections
  all = rank(db, id)
  standing = all.first_where(it => it.bib == bib) else panic("every entrant is in the standings")
  RunnerResult { standing, predicted, ranked: all.count(it => it.place is not none) }
}

pub fn rank(db: State, race_id: Str) -> List<Standing> {
  claim if succeeds and has_started(db, race_id) { has_each_entrant_once(db, race_id, result) }
  claim if succeeds and not has_started(db, race_id) { result.is_empty() }
  claim succeeds == (db.races.row(race_id) is not none)
  claim if succeeds { has_right_places(result) and goes_by_place(result) }
  claim if succeeds {
    every standing in result { (standing.place is none) == (standing.score is none) }
  }

  claim if succeeds {
    every one in result {
      every other in result {
        if one.score is some(better) and other.score is some(worse) and better < worse {
          one.place is some(ahead) and other.place is some(behind) and ahead < behind
        }
      }
    }
  }

  race = access.race(db, race_id)
  if not race.has_started() { return [] }

  in_order(with_places(describe_all(db, race_id, race)))
}

// Describes each entrant, with no place yet.
fn describe_all(db: State, race_id: Str, race: Race) -> List<Standing> {
  proved require db.races.row(race_id) == race and race.has_started()

  claim succeeds and has_each_entrant_once(db, race_id, result)

  entries = access.entries(db, race_id)
  var all = List<Standing>()
  for i, (runner_id, entry) in entries {
    invariant all.size == i
    invariant every j in 0..i { is_standing_of(db, race_id, entries[j].0, all[j]) }

    start = start_times.entrant_start(db, race_id, race, runner_id)
    run = Run {
      predicted: access.revealed_prediction(db, race_id, runner_id).sections,
      passed: scoring.since_start(access.passed(db, race_id, race, runner_id), start.seconds),
      is_disqualified: entry.disqualified_for is not none,
    }

    all.push(describe(entry, account.name_of(db, runner_id), start, run))
  }

  all
}

fn describe(entry: Entry, name: Str, start: Start, run: Run) -> Standing {
  stretches = scoring.stretches(run.predicted, run.passed)
  Standing {
    bib: entry.bib,
    name,
    wave_id: entry.wave_id,
    start: start.seconds,
    has_separate_start: start.is_set,
    place: none,
    score: run.score(),
    predicted_finish: run.predicted.sum(),
    finish: run.finish(),
    missed: stretches.sum(stretch => stretch.missed()),
    disqualified_for: entry.disqualified_for,
    stretches,
  }
}

fn with_places(take all: List<Standing>) -> List<Standing> {
  claim has_right_places(result)
  claim result.size == (old all).size
  claim every i in 0..result.size {
    identical(result[i], Standing { ..(old all)[i], place: result[i].place })
  }

  scores = all.map(it => it.score)
  places = scoring.places(scores)
  for i in 0..all.size { all[i].place = places[i] }

  prove every own: Int {
    count_better(all, own) == scores.filter_map(it => it).count(other => other < own)
  } by {
    counts_agree(all, own)
  }

  all
}

fn in_order(all: [Standing]) -> List<Standing> {
  all.sorted_by(
    it => (
      it.disqualified_for is not none,
      it.place is none,
      it.place else 0,
      -checkpoints_reached(it),
    )
  )
}

fn checkpoints_reached(standing: Standing) -> Int { standing.stretches.size + standing.missed }

// ## What the claims above mean

spec fn has_each_entrant_once(db: State, race_id: Str, all: [Standing]) -> Bool {
  (every standing in all {
    any runner_id: Text { is_standing_of(db, race_id, runner_id, standing) }
  })
    and (every runner_id: Text {
      if db.entries.row((race_id, runner_id)) is not none {
        any standing in all { is_standing_of(db, race_id, runner_id, standing) }
      }
    })
    and all.size == db.entries.count_in(:under(race_id))
}

// The standing is worked out from this runner's own entry, prediction, start and times.
spec fn is_standing_of(db: State, race_id: Str, runner_id: Str, standing: Standing) -> Bool {
  entry = db.entries.row((race_id, runner_id)) else return false
  race = db.races.row(race_id) else return false
  prediction = access.sealed_by(db, race_id, runner_id) else return false
  start = StartSeconds.of(standing.start) else return false
  on_clock: List<Seconds?> =
    db.times.row((race_id, runner_id))?.passed else race.course.map(_ => none)
  passed = scoring.since_start(on_clock, start)
  standing.bib == entry.bib
    and standing.wave_id == entry.wave_id
    and start_times.start_seconds(db, race_id, runner_id) == standing.start
    and standing.has_separate_start == (db.runner_starts.row((race_id, runner_id)) is not none)
    and standing.name == (db.names.row(runner_id) else "")
    and standing.disqualified_for == entry.disqualified_for
    and standing.predicted_finish == prediction.sections.sum()
    and passed.size == prediction.sections.size
    and standing.finish == (passed.last() else none)
    and standing.stretches == scoring.stretches(prediction.sections, passed)
    and (if on_clock.last() is some(some(finished_at)) {
      standing.stretches.sum(it => it.actual) == finished_at - start
    })
    and standing.missed == standing.stretches.sum(it => it.last - it.first)
    and if standing.finish is none or entry.disqualified_for is not none {
      standing.score is none
    } else {
      standing.score == standing.stretches.sum(it => (it.actual - it.predicted).abs())
    }
}

// Two runners with the same prediction, who take the same times over the same sections, get the
// same score, whenever each started.
pub proof fn start_makes_no_difference(
  db: State,
  race_id: Text,
  one_id: Text,
  one: Standing,
  other_id: Text,
  other: Standing,
) {
  claim if is_standing_of(db, race_id, one_id, one)
      and is_standing_of(db, race_id, other_id, other)
      and access.sealed_by(db, race_id, one_id) == access.sealed_by(db, race_id, other_id)
      and db.times.row((race_id, one_id)) is some(ones)
      and db.times.row((race_id, other_id)) is some(others)
      and is_shifted(ones.passed, others.passed, other.start - one.start)
      and one.disqualified_for is none
      and other.disqualified_for is none {
    one.score == other.score and one.finish == other.finish and one.stretches == other.stretches
  }
}

// They were timed at the same checkpoints, and `later` is `gap` seconds later at each.
spec fn is_shifted(passed: [Seconds?], later: [Seconds?], gap: Int) -> Bool {
  passed.size == later.size and every i in 0..passed.size {
    if passed[i] is some(time) { later[i] == time + gap } else { later[i] is none }
  }
}

// A place is one more than the number of smaller scores.
spec fn has_right_places(all: [Standing]) -> Bool {
  every standing in all {
    if standing.score is some(own) {
      standing.place == 1 + count_better(all, own)
    } else {
      standing.place is none
    }
  }
}

spec fn count_better(all: [Standing], own: Int) -> Int {
  all.count(other => other.score is some(score) and score < own)
}

proof fn counts_agree(all: [Standing], own: Int) {
  claim count_better(all, own)
    == all.map(it => it.score).filter_map(it => it).count(other => other < own)

  if all.size > 0 { counts_agree(all[..all.size - 1], own) }
}

spec fn goes_by_place(all: [Standing]) -> Bool {
  every i in 0..all.size {
    every j in i..all.size {
      if all[j].place is some(later) { all[i].place is some(earlier) and earlier <= later }
    }
  }
}
